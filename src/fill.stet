// How much of its servers' reader limits one episode is expected to fill, and whether that calls
// for another copy.
//
// This doesn't look at what else is on those servers. If it did, each copy that was made would
// change who is eligible, and the plan would never settle. That's left to `crowding`.
import ./cluster { EpisodeId, ServerId }
import ./demand { Rate, one_reader }
import ./round { Round }

// An episode wants another copy while it alone would fill more than this of its servers' reader
// limits, which leaves room for other episodes and for a low forecast.
pub const popular_percent = 25

// The most that all the episodes with a single copy may add up to, since they may share a server.
const single_copies_percent = 75

pub type Fill {
  readers: Rate,
  limit: i128,  // in the unit of a Rate
  copies: Size,
  catalog_size: Size,
}

pub fn Fill.new(round: Round, episode: EpisodeId, servers: [ServerId]) -> Fill {
  Fill {
    readers: round.expected[episode],
    limit: i128(round.cluster.readers_per_second(servers) * 60) * one_reader,
    copies: servers.size,
    catalog_size: round.cluster.episodes.size,
  }
}

pub fn Fill.is_over(self, percent: u8) -> Bool { i128(@readers) * 100 > @limit * percent }

pub fn Fill.is_popular(self) -> Bool { @is_over(popular_percent) }

// A whole catalog of such episodes would be too much for its one server.
pub fn Fill.wants_second_copy(self) -> Bool {
  @copies == 1 and i128(@readers) * 100 * @catalog_size > @limit * single_copies_percent
}
