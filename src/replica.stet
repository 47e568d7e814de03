// One server's copy of one episode, and how it follows the controller's orders.
import ./cluster { PanelCount }

// The controller numbers its orders for each copy, so a late or repeated one can be recognized.
pub data Order { version: Int, keep: Bool }

// A server's answer: the last order that it followed, and whether it now has every panel.
pub data Receipt { version: Int, is_complete: Bool }

pub type Replica {
  pub readonly panel_count: PanelCount,
  // This outlives the panels. Otherwise an old order could bring back a reclaimed copy.
  pub readonly version: Int = 0,
  // Which panels are on disk. It's empty unless the server is keeping this episode.
  pub readonly present: List<Bool> = [],
  pub readonly present_count: Int = 0,
}
  claim @present.size == 0 or @present.size == @panel_count
  claim @present_count == @present.count(is_there => is_there)

pub fn Replica.absent(panel_count: PanelCount) -> Replica { Replica { panel_count } }

pub fn Replica.complete(panel_count: PanelCount) -> Replica {
  Replica { panel_count, present: List.filled(panel_count, true), present_count: panel_count }
}

pub fn Replica.is_kept(self) -> Bool { not @present.is_empty() }

pub fn Replica.has_panel(self, panel: Int) -> Bool { @present.get(panel) == true }

pub fn Replica.has_any_panel(self) -> Bool { @present_count > 0 }

pub fn Replica.needs_panel(self, panel: Int) -> Bool { @present.get(panel) == false }

pub fn Replica.is_complete(self) -> Bool {
  claim result == every panel in 0..@panel_count { @has_panel(panel) }

  @present_count == @panel_count
}

pub fn Replica.receipt(self) -> Receipt {
  Receipt { version: @version, is_complete: @is_complete() }
}

pub fn Replica.follow(edit self, order: Order) {
  claim if order.version <= old @version { self == old self }
  claim if order.version > old @version { @version == order.version and @is_kept() == order.keep }

  // No order makes a panel appear.
  claim every panel in 0..@panel_count {
    if @has_panel(panel) { (old self).has_panel(panel) }
  }

  if order.version <= @version { return }
  if not order.keep {
    @present = []
    @present_count = 0
  } else if not @is_kept() {
    @present = List.filled(@panel_count, false)
  }

  @version = order.version
}

// A panel that's repeated, or that arrives after its copy was reclaimed, changes nothing.
pub fn Replica.store_panel(edit self, panel: Int) {
  claim every other in 0..@panel_count {
    @has_panel(other) == ((old self).has_panel(other) or (other == panel and @is_kept()))
  }

  if not @needs_panel(panel) { return }
  @present[panel] = true
  @present_count += 1
}
