// Why a run never loses an episode. Simulation's claims keep these true of the real controller,
// disks and network, so they cover handing each message to the right episode and server.
import ./image_server { ImageServer }
import ./message { Message }
import ./placement { Entry, Placement }
import ./replica { Replica }

spec fn is_done(entry: Entry, replica: Replica) -> Bool {
  replica.version == entry.version and replica.is_complete()
}

// No disk is ahead of the controller's orders, and a confirmed copy is whole.
pub spec fn disks_agree(placements: [Placement], servers: [ImageServer]) -> Bool {
  every id, server in servers {
    server.storage.slots.size == placements.size and every episode, slot in server.storage.slots {
      placements[episode].entries.get(id) is some(entry)
        and slot.replica.version <= entry.version
        and (entry.status != :confirmed or is_done(entry, slot.replica))
    }
  }
}

// No order or receipt is newer than the controller's entry, and a receipt that would confirm a
// copy is true. So once a server has completed the current order, no message can undo that.
pub spec fn is_harmless(message: Message, placements: [Placement], servers: [ImageServer]) -> Bool {
  match message {
    :to_server(to, :instructions(instructions)) => every given in instructions {
      placements.get(given.episode)?.entries.get(to) is some(entry)
        and given.order.version <= entry.version
    }
    :to_controller(from, :receipts(receipts)) => every (episode, receipt) in receipts {
      placements.get(episode)?.entries.get(from) is some(entry)
        and servers.get(from)?.storage.slots.get(episode) is some(slot)
        and receipt.version <= entry.version
        and (receipt.version < entry.version
          or not receipt.is_complete
          or is_done(entry, slot.replica))
    }
    :to_server(_, :panel_request(_, _) | :panel(_, _)) | :to_controller(_, :traffic(_)) => true
  }
}
