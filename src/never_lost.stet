// A proof that reclaiming never loses an episode. The program doesn't run this module.
//
// Placement's own claim is about what the controller believes. This joins the real Placement to
// the real Replicas by the worst possible network, and shows that a whole copy is on some disk.
import ./cluster { PanelCount, ServerId }
import ./placement { Entry, Placement }
import ./replica { Order, Receipt, Replica }

// Whatever can happen to one server's copy. A delivery picks any message that was ever sent, so a
// message can be lost, repeated, or overtaken by any number of others.
pub type Step =
  | add
  | reclaim
  | send_order
  | deliver_order(Size)
  | send_receipt
  | deliver_receipt(Size)
  | deliver_panel(Int)

// A server's copy, and all that has been sent to and from it.
pub data Holder { replica: Replica, orders: List<Order> = [], receipts: List<Receipt> = [] }

// No message is newer than the controller's entry. So once a server has completed the current
// order, nothing in the network can undo that.
spec fn is_consistent(entry: Entry, holder: Holder) -> Bool {
  is_done = holder.replica.version == entry.version and holder.replica.is_complete()
  holder.replica.version <= entry.version
    and (entry.status != :confirmed or is_done)
    and holder.orders.all(order => order.version <= entry.version)
    and holder.receipts.all(receipt => receipt.version <= entry.version)
    and (is_done or not holder.receipts.has(Receipt { version: entry.version, is_complete: true }))
}

fn take_step(edit placement: Placement, server: ServerId, edit holder: Holder, step: Step) {
  proved require server < placement.entries.size
  proved require is_consistent(placement.entries[server], holder)

  claim placement.entries.size == (old placement).entries.size
  claim is_consistent(placement.entries[server], holder)
  claim every other, entry in placement.entries {
    other == server or entry == (old placement).entries[other]
  }

  match step {
    :add => placement.add(server)
    :reclaim => _ = placement.reclaim(server)
    :send_order => holder.orders.push(placement.entries[server].order())
    :deliver_order(at) => holder.replica.follow(holder.orders.get(at) else return)
    :send_receipt => holder.receipts.push(holder.replica.receipt())
    :deliver_receipt(at) => placement.accept(server, holder.receipts.get(at) else return)
    :deliver_panel(panel) => holder.replica.store_panel(panel)
  }
}

pub fn after_any_history(
  panels: PanelCount,
  is_stored: [Bool],
  history: [(ServerId, Step)],
) -> List<Holder> {
  require is_stored.has(true)

  claim result.any(holder => holder.replica.is_complete())

  var placement = Placement(is_stored)
  var holders = is_stored.map(is_here => {
    Holder { replica: if is_here { Replica.complete(panels) } else { Replica.absent(panels) } }
  })

  for (server, step) in history {
    invariant every at, holder in holders { is_consistent(placement.entries[at], holder) }

    if server < holders.size {
      take_step(edit placement, server, edit holders[server], step)
    }
  }

  holders
}
