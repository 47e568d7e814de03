// A proof that reclaiming never loses an episode. The program doesn't run this module.
//
// Placement's own claim is about what the controller believes. This joins the real Placement to
// the real Replicas by the worst possible network, and shows that a whole copy is on some disk.
import ./cluster { PanelCount, ServerId }
import ./placement { Entry, Placement }
import ./replica { Order, Receipt, Replica }

// Whatever can happen to one server's copy. A delivery picks any message that was ever sent, so a
// message can be lost, repeated, or overtaken by any number of others.
pub type Step =
  | add
  | reclaim
  | send_order
  | deliver_order(Size)
  | send_receipt
  | deliver_receipt(Size)
  | deliver_panel(Int)

// A server's copy, and all that has been sent to and from it.
pub data Site { replica: Replica, orders: List<Order> = [], receipts: List<Receipt> = [] }

// No message is newer than the controller's entry. So once a server has completed the current
// order, nothing in the network can undo that.
spec fn is_consistent(entry: Entry, site: Site) -> Bool {
  is_done = site.replica.version == entry.version and site.replica.is_complete()
  site.replica.version <= entry.version
    and (entry.status != :confirmed or is_done)
    and site.orders.all(order => order.version <= entry.version)
    and site.receipts.all(receipt => receipt.version <= entry.version)
    and (is_done or not site.receipts.has(Receipt { version: entry.version, is_complete: true }))
}

fn take_step(edit placement: Placement, server: ServerId, edit site: Site, step: Step) {
  proved require server < placement.entries.size
  proved require is_consistent(placement.entries[server], site)

  claim placement.entries.size == (old placement).entries.size
  claim is_consistent(placement.entries[server], site)
  claim every other, entry in placement.entries {
    other == server or entry == (old placement).entries[other]
  }

  match step {
    :add => placement.add(server)
    :reclaim => _ = placement.reclaim(server)
    :send_order => site.orders.push(placement.entries[server].order())
    :deliver_order(at) => site.replica.follow(site.orders.get(at) else return)
    :send_receipt => site.receipts.push(site.replica.receipt())
    :deliver_receipt(at) => placement.accept(server, site.receipts.get(at) else return)
    :deliver_panel(panel) => site.replica.store_panel(panel)
  }
}

pub fn after_any_history(
  panels: PanelCount,
  is_stored: [Bool],
  history: [(ServerId, Step)],
) -> List<Site> {
  require is_stored.has(true)

  claim result.any(site => site.replica.is_complete())

  var placement = Placement(is_stored)
  var sites = is_stored.map(is_here => {
    Site { replica: if is_here { Replica.complete(panels) } else { Replica.absent(panels) } }
  })

  for (server, step) in history {
    invariant every at, site in sites { is_consistent(placement.entries[at], site) }

    if server < sites.size { take_step(edit placement, server, edit sites[server], step) }
  }

  sites
}
