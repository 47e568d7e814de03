// Small clusters for the tests of single nodes.
import ./cluster { Amount, Cluster, Count, Episode, ServerId, ServerLimits }
import ./placement { Placement }

pub const start = Moment.epoch()

// It takes 1,000 kB, and five seconds to copy. A tenth of its readers come in the first minute.
pub fn episode_at(release: Moment, forecast_readers: Count = 0) -> Episode {
  Episode { title: "episode", release, panels: 10, panel_kb: 100, forecast_readers }
}

pub fn with_minimum(min_copies: Amount, episode: Episode) -> Episode {
  Episode { ..episode, min_copies }
}

// Each server has a disk for this many episodes, and serves 100 readers a second.
pub fn cluster_of(disks: [Size], take episodes: List<Episode>) -> Cluster {
  servers = disks.map(room => ServerLimits {
    name: "server",
    disk_kb: room * 1000,
    transfer_kb_per_second: 200,
    readers_per_second: 100,
  })

  Cluster { servers, episodes, rush: 9m, margin: 5m, max_delay: 1s }
}

// Takes, by episode, the servers that begin with a copy.
pub fn placements_on(fleet: Cluster, held: [List<ServerId>]) -> List<Placement> {
  held.map(ids => Placement(List.filled_by(fleet.servers.size, id => ids.has(id))))
}
