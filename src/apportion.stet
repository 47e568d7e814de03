// Works out which servers should hold each episode.
//
// Every episode keeps one of its confirmed copies. The disk that's left is handed out one spare
// copy at a time, as seats are in an election, until no episode is eligible for another.
import ./cluster { Cluster, EpisodeId, ServerId }
import ./placement { Placement }

// An episode wants another copy while it alone would fill more than this of its servers' reader
// limits, which leaves room for other episodes and for a low forecast.
pub const popular_percent = 25

// The most that all the episodes with a single copy may add up to, since they may share a server.
const single_copies_percent = 75

// What the controller knows as it plans.
pub data Situation {
  cluster: read Cluster,
  placements: [Placement],  // by episode
  expected: [Size],         // readers a minute by episode, or 0 if it isn't due for copying yet
  is_reachable: [Bool],     // by server
}

pub data Spare { episode: EpisodeId, server: ServerId }

pub type Plan {
  pub readonly homes: List<List<ServerId>>,  // by episode
  pub readonly spares: List<Spare> = [],     // in the order that they were given
  // The rest are by server.
  loads: List<F64>,
  unplanned_kb: List<Int>,
  vacant_kb: List<Int>,  // what's free without reclaiming anything
}

pub fn Plan.new(known: Situation) -> Plan {
  claim every episode in 0..result.homes.size { not result.is_eligible(known, episode) }

  var plan = Plan.with_one_copy_each(known)
  while plan.next_in_line(known) is some(episode) { plan.give_spare(known, episode) }
  plan
}

// What isn't taken by the copies that a server has been told to keep.
pub fn vacant_kb(cluster: Cluster, placements: [Placement], server: ServerId) -> Int {
  var vacant: Int = cluster.servers[server].disk_kb
  for episode, placement in placements {
    if placement.status(server).is_kept { vacant -= cluster.episodes[episode].size_kb() }
  }

  vacant
}

fn Plan.with_one_copy_each(known: Situation) -> Plan {
  servers = known.cluster.servers
  var plan = Plan {
    homes: known.placements.map(_ => List<ServerId>()),
    loads: List.filled(servers.size, 0.0),
    unplanned_kb: servers.map(limits => Int(limits.disk_kb)),
    vacant_kb: List.filled_by(servers.size, id => vacant_kb(known.cluster, known.placements, id)),
  }

  // Episodes with no choice go first, so that the others can settle on the emptiest disks.
  holders = known.placements.map(placement => placement.servers_with(:confirmed))
  var episodes: List<EpisodeId> = List.filled_by(holders.size, episode => episode)
  episodes.sort_by_int(episode => holders[episode].size)
  for episode in episodes {
    home = holders[episode].max_by(id => (known.is_reachable[id], plan.unplanned_kb[id]))
    plan.add_home(known, episode, home else panic("a Placement has a confirmed copy"))
  }

  plan
}

fn Plan.copies(self, episode: EpisodeId) -> Size { @homes[episode].size }

// The two fractions of readers per copy are compared by cross-multiplying.
spec fn Plan.is_first_in_line(self, known: Situation, episode: EpisodeId) -> Bool {
  @is_eligible(known, episode) and every other in 0..@homes.size {
    if @is_eligible(known, other) {
      known.expected[other] * @homes[episode].size <= known.expected[episode] * @homes[other].size
    }
  }
}

// A tie goes to the episode that's first in the catalog.
fn Plan.next_in_line(self, known: Situation) -> EpisodeId? {
  claim if result is some(episode) { @is_first_in_line(known, episode) }
  claim if result is none {
    every episode in 0..@homes.size { not @is_eligible(known, episode) }
  }

  var first: EpisodeId? = none
  for episode in 0..@homes.size {
    // The leader is ahead of every eligible episode so far.
    invariant every other in 0..episode {
      if @is_eligible(known, other) {
        first is some(best)
          and known.expected[other] * @homes[best].size <= known.expected[best] * @homes[other].size
      }
    }

    if first is some(leader) and not @is_busier(known, episode, leader) { continue }
    if @is_eligible(known, episode) { first = episode }
  }

  first
}

fn Plan.is_busier(self, known: Situation, episode: EpisodeId, other: EpisodeId) -> Bool {
  known.expected[episode] * @copies(other) > known.expected[other] * @copies(episode)
}

fn Plan.give_spare(edit self, known: Situation, episode: EpisodeId) {
  proved require @is_first_in_line(known, episode)

  server = @best_server(known, episode) else panic("an eligible episode has a server")
  @add_home(known, episode, server)
  @spares.push(Spare { episode, server })
}

fn Plan.is_eligible(self, known: Situation, episode: EpisodeId) -> Bool {
  @best_server(known, episode) is not none
}

// Where an episode's next copy would go, or none if it can't be copied or has no use for one.
fn Plan.best_server(self, known: Situation, episode: EpisodeId) -> ServerId? {
  homes = @homes[episode]
  if known.expected[episode] == 0 or not homes.any(id => known.is_reachable[id]) { return none }
  if not @wants_copy(known, episode) { return none }

  var candidates = List<ServerId>()
  for server, is_reachable in known.is_reachable {
    fits = @unplanned_kb[server] >= known.cluster.episodes[episode].size_kb()
    if is_reachable and fits and not homes.has(server) { candidates.push(server) }
  }

  // The cheapest copy is one that's there already, and then one that displaces no other.
  try candidates.max_by(server => {
    status = known.placements[episode].status(server)
    is_vacant = @vacant_kb[server] >= known.cluster.episodes[episode].size_kb()
    idle_readers = (1.0 - @loads[server]) * F64(known.cluster.servers[server].readers_per_second)
    (status == :confirmed, status.is_kept, status.is_kept or is_vacant, idle_readers)
  })
}

// This doesn't look at what else is on the episode's servers. If it did, each copy that was made
// would change who is eligible, and the plan would never settle.
fn Plan.wants_copy(self, known: Situation, episode: EpisodeId) -> Bool {
  readers = known.expected[episode]
  limit = @limit_per_minute(known, episode)
  readers * 100 > limit * popular_percent
    or (@copies(episode) == 1 and readers * 100 * @homes.size > limit * single_copies_percent)
}

fn Plan.limit_per_minute(self, known: Situation, episode: EpisodeId) -> Int {
  @homes[episode].sum(id => Int(known.cluster.servers[id].readers_per_second)) * 60
}

// The fraction of each of its servers' limits that an episode fills, if they share it by those.
fn Plan.own_load(self, known: Situation, episode: EpisodeId) -> F64 {
  F64(known.expected[episode]) / F64(@limit_per_minute(known, episode))
}

fn Plan.add_home(edit self, known: Situation, episode: EpisodeId, server: ServerId) {
  load_before = @own_load(known, episode)
  for home in @homes[episode] { @loads[home] -= load_before }
  @homes[episode].push(server)
  load_after = @own_load(known, episode)
  for home in @homes[episode] { @loads[home] += load_after }

  size_kb = known.cluster.episodes[episode].size_kb()
  @unplanned_kb[server] -= size_kb
  if not known.placements[episode].status(server).is_kept { @vacant_kb[server] -= size_kb }
}
