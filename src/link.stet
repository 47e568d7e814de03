// One direction of a server's connection to the others. Every panel queues here.
import ./cluster { Amount, ServerId, pipeline_panels }
import ./message { Panel }

pub data Parcel { peer: ServerId, panel: Panel, size_kb: Amount }

pub type Link {
  pub readonly kb_per_second: Amount,
  max_wait: Duration,
  pub readonly queue: List<Parcel> = [],
  queued_kb: Int = 0,
  // How much of the first parcel has gone through, since one may take several seconds.
  pub readonly progress_kb: Size = 0,
}
  // A link can't save up for a burst: it only carries over part of one parcel.
  claim if @queue.is_empty() { @progress_kb == 0 } else { @progress_kb < @queue[0].size_kb }

pub fn Link.new(kb_per_second: Amount, max_wait: Duration) -> Link {
  Link { kb_per_second, max_wait }
}

// Drops a parcel that would wait too long. Whoever wanted it will ask again.
pub fn Link.offer(edit self, parcel: Parcel) {
  claim @progress_kb == old @progress_kb
  claim @queue == old @queue or @queue == old @queue + [parcel]

  wait = Duration.from_seconds((@queued_kb - @progress_kb) / @kb_per_second)
  if wait > @max_wait and @queue.size >= pipeline_panels { return }
  @queued_kb += parcel.size_kb
  @queue.push(parcel)
}

// Runs the link for one second, and returns the parcels that it finished.
pub fn Link.advance(edit self) -> List<Parcel> {
  spec finished_kb = result.sum(parcel => parcel.size_kb)
  claim finished_kb + @progress_kb <= old @progress_kb + @kb_per_second
  claim @queue.is_empty() or finished_kb + @progress_kb == old @progress_kb + @kb_per_second
  claim result + @queue == old @queue

  var finished = List<Parcel>(), left_kb: Size = @progress_kb + @kb_per_second
  for parcel in @queue {
    if parcel.size_kb > left_kb { break }
    left_kb -= parcel.size_kb
    @queued_kb -= parcel.size_kb
    finished.push(parcel)
  }

  @queue.remove_range(0, finished.size)

  // An idle link can't save up for a burst.
  @progress_kb = if @queue.is_empty() { 0 } else { left_kb }
  finished
}
