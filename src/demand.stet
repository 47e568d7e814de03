// How interest in an episode fades.
import ./cluster { Cluster, EpisodeId, ServerId }

// Readers a minute, counted in billionths of a reader.
pub type Rate = Int where it >= 0
pub const one_reader = 1_000_000_000

// The fraction of an episode's readers who come between two times.
//
// By an age of t, t / (t + rush) of them have come. That gives a sharp opening peak and a long
// tail, so that old episodes still have some readers.
pub fn share(cluster: Cluster, episode: EpisodeId, from: Moment, until: Moment) -> F64 {
  release = cluster.episodes[episode].release
  first = max(from - release, 0s).float_seconds()
  last = max(until - release, 0s).float_seconds()
  rush = cluster.rush.float_seconds()
  rush * (last - first) / ((first + rush) * (last + rush))
}

// The fraction of each server's limit that these readers fill, if the servers share them by those.
pub fn load(cluster: Cluster, readers: Rate, servers: [ServerId]) -> F64 {
  F64(readers) / F64(one_reader) / F64(cluster.readers_per_second(servers) * 60)
}
