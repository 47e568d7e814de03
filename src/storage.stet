// A server's disk. It's the only part of a server that survives a crash.
import ./cluster { Episode, EpisodeId }
import ./replica { Order, Replica }

pub data Slot { release: Moment, size_kb: Size, replica: Replica }

// A copy takes all of its room from when it's ordered, so it can always be finished.
fn Slot.used_kb(self) -> Size {
  if @replica.is_kept() { @size_kb } else { 0 }
}

pub type Storage {
  pub readonly capacity_kb: Size,
  pub readonly used_kb: Int = 0,
  pub readonly slots: List<Slot> = [],  // by episode
  // how often a copy has been finished, or a whole one removed
  pub readonly whole_changes: Int = 0,
  pub readonly episodes_with_panels: Int = 0,
}
  claim @episodes_with_panels == @slots.count(slot => slot.replica.has_any_panel())
  claim @used_kb == @slots.sum(slot => slot.used_kb())
  claim @used_kb <= @capacity_kb

pub fn Storage.new(capacity_kb: Size) -> Storage { Storage { capacity_kb } }

// Each slot has its episode's own release time, size and number of panels.
pub spec fn Storage.is_for(self, episodes: [Episode]) -> Bool {
  @slots.size == episodes.size and every at, slot in @slots {
    slot.release == episodes[at].release
      and slot.size_kb == episodes[at].panels * episodes[at].panel_kb
      and slot.replica.panel_count == episodes[at].panels
  }
}

// No copy has gone back to an earlier order, and none has stopped being whole without a new one.
pub spec fn Storage.carries_on_from(self, before: Storage) -> Bool {
  @slots.size == before.slots.size and every at, slot in @slots {
    was = before.slots[at].replica
    slot.replica.version > was.version
      or (slot.replica.version == was.version
        and (slot.replica.is_complete() or not was.is_complete()))
  }
}

// Adds the catalog's next episode, with a whole copy of it or with none.
pub fn Storage.add_episode(edit self, episode: Episode, is_stored: Bool) {
  require not is_stored or episode.size_kb() <= @capacity_kb - @used_kb

  replica = if is_stored {
    Replica.complete(episode.panels)
  } else {
    Replica.absent(episode.panels)
  }

  slot = Slot { release: episode.release, size_kb: episode.size_kb(), replica }
  @used_kb += slot.used_kb()
  if is_stored { @episodes_with_panels += 1 }
  @slots.push(slot)
}

pub fn Storage.replica(self, episode: EpisodeId) -> read Replica { @slots[episode].replica }

pub fn Storage.offers(self, episode: EpisodeId, now: Moment) -> Bool {
  require episode < @slots.size

  spec slot = @slots[episode]
  spec is_whole = every panel in 0..slot.replica.panel_count { slot.replica.has_panel(panel) }
  claim result == (now >= slot.release and is_whole)

  now >= @slots[episode].release and @replica(episode).is_complete()
}

// An order that doesn't fit is left unanswered, so the controller sends it again.
pub fn Storage.follow(edit self, episode: EpisodeId, order: Order) {
  edit slot = @slots[episode]
  others_kb = @used_kb - slot.used_kb()
  if order.keep and others_kb + slot.size_kb > @capacity_kb { return }
  was_whole = slot.replica.is_complete()
  had_panels = slot.replica.has_any_panel()
  slot.replica.follow(order)
  if had_panels and not slot.replica.has_any_panel() { @episodes_with_panels -= 1 }
  @used_kb = others_kb + slot.used_kb()
  if slot.replica.is_complete() != was_whole { @whole_changes += 1 }
}

pub fn Storage.store_panel(edit self, episode: EpisodeId, panel: Int) {
  edit replica = @slots[episode].replica
  was_whole = replica.is_complete()
  had_panels = replica.has_any_panel()
  replica.store_panel(panel)
  if replica.has_any_panel() and not had_panels { @episodes_with_panels += 1 }
  if replica.is_complete() != was_whole { @whole_changes += 1 }
}
