// One direction of a server's connection to the others. Every panel queues here.
import ./cluster { Amount, ServerId, pipeline_panels }
import ./message { Panel }

pub data Parcel { peer: ServerId, panel: Panel, size_kb: Amount }

pub type Link {
  pub readonly kb_per_second: Amount,
  max_wait: Duration,
  pub readonly queue: List<Parcel> = [],
  queued_kb: Int = 0,
  // How much of the first parcel has gone through, since one may take several seconds.
  pub readonly progress_kb: Size = 0,
}
  // A link can't save up for a burst: it only carries over part of one parcel.
  claim if @queue.is_empty() { @progress_kb == 0 } else { @progress_kb < @queue[0].size_kb }

  // No panel for readers waits behind one that's only a precaution.
  claim every at, parcel in @queue {
    if parcel.panel.purpose == :readers {
      @queue[..at].all(ahead => ahead.panel.purpose == :readers)
    }
  }

pub fn Link.new(kb_per_second: Amount, max_wait: Duration) -> Link {
  Link { kb_per_second, max_wait }
}

// A parcel goes ahead of those that give way to it, even one that's under way, which then has to
// start again. One that would still wait too long is dropped, and whoever wanted it will ask again.
pub fn Link.offer(edit self, parcel: Parcel) {
  spec before = old @queue
  spec place = (old self).place_for(parcel)
  claim @progress_kb == if place == 0 { 0 } else { old @progress_kb }
  claim @queue == before or @queue == before[..place] + [parcel] + before[place..]

  at = @place_for(parcel)
  ahead_kb = @queued_kb - @queue[at..].sum(behind => Int(behind.size_kb))
  wait = Duration.from_seconds((ahead_kb - @progress_kb) / @kb_per_second)
  if wait > @max_wait and at >= pipeline_panels { return }
  if at == 0 { @progress_kb = 0 }
  @queued_kb += parcel.size_kb
  @queue.insert(at, parcel)
}

fn Link.place_for(self, parcel: Parcel) -> Size {
  purpose = parcel.panel.purpose
  last =
    @queue.find_last_where(ahead => not ahead.panel.purpose.gives_way_to(purpose)) else return 0
  last + 1
}

// Runs the link for one second, and returns the parcels that it finished.
pub fn Link.advance(edit self) -> List<Parcel> {
  spec finished_kb = result.sum(parcel => parcel.size_kb)
  claim finished_kb + @progress_kb <= old @progress_kb + @kb_per_second
  claim @queue.is_empty() or finished_kb + @progress_kb == old @progress_kb + @kb_per_second
  claim result + @queue == old @queue

  var finished = List<Parcel>(), left_kb: Size = @progress_kb + @kb_per_second
  for parcel in @queue {
    if parcel.size_kb > left_kb { break }
    left_kb -= parcel.size_kb
    @queued_kb -= parcel.size_kb
    finished.push(parcel)
  }

  @queue.remove_range(0, finished.size)

  // An idle link can't save up for a burst.
  @progress_kb = if @queue.is_empty() { 0 } else { left_kb }
  finished
}
