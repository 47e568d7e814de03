// The rules for copies, as SPEC.md and NOTES.md word them. The claims in apportion judge the
// planner by these, so they mustn't call its code or use its constants.
//
// `homes` lists, by episode, the servers that the plan has given it so far.
import ./apportion { Situation }
import ./cluster { Cluster, EpisodeId, ServerId }
import ./placement { Placement }

// What the plan puts on one server.
pub spec fn planned_kb(cluster: Cluster, homes: [List<ServerId>], server: Int) -> Int {
  range_list(0, min(homes.size, cluster.episodes.size)).sum(episode => {
    if homes[episode].any(home => home == server) { cluster.episodes[episode].size_kb() } else { 0 }
  })
}

// What a server has been told to keep.
pub spec fn kept_kb(cluster: Cluster, placements: [Placement], server: Int) -> Int {
  range_list(0, min(placements.size, cluster.episodes.size)).sum(episode => {
    if placements[episode].keeps(server) { cluster.episodes[episode].size_kb() } else { 0 }
  })
}

pub spec fn orders_fit(cluster: Cluster, placements: [Placement]) -> Bool {
  every server, limits in cluster.servers { kept_kb(cluster, placements, server) <= limits.disk_kb }
}

pub spec fn plan_fits(cluster: Cluster, homes: [List<ServerId>]) -> Bool {
  every server, limits in cluster.servers { planned_kb(cluster, homes, server) <= limits.disk_kb }
}

pub spec fn is_draining(cluster: Cluster, server: Int, now: Moment) -> Bool {
  cluster.servers.get(server)?.drain_from is some(from) and now >= from
}

// It's neither silent nor draining.
pub spec fn is_open(known: Situation, server: Int) -> Bool {
  known.is_reachable.get(server) == true and not is_draining(known.cluster, server, known.now)
}

// Some server that isn't silent has a confirmed copy to send. It may be draining.
pub spec fn has_source(known: Situation, episode: Int) -> Bool {
  placement = known.placements.get(episode) else return false
  any server in 0..known.is_reachable.size { is_live(placement, known.is_reachable, server) }
}

// An episode's base copy is confirmed, isn't on a draining server, and is on a silent one only if
// they all are.
pub spec fn can_be_base(known: Situation, episode: Int, server: Int) -> Bool {
  placement = known.placements.get(episode) else return false
  placement.has(server, :confirmed)
    and not is_draining(known.cluster, server, known.now)
    and (known.is_reachable.get(server) == true or not has_source(known, episode))
}

// An episode's plan begins with one such copy, if it has any.
pub spec fn base_copies(known: Situation, episode: Int) -> Int {
  if any server in 0..known.is_reachable.size { can_be_base(known, episode, server) } {
    1
  } else {
    0
  }
}

pub spec fn minimum(cluster: Cluster, episode: Int) -> Int {
  cluster.episodes.get(episode)?.min_copies else 1
}

pub spec fn site(cluster: Cluster, server: Int) -> Int {
  cluster.servers.get(server)?.site else server
}

// The sites of these servers, each listed once.
pub spec fn sites(cluster: Cluster, servers: [Int]) -> [Int] {
  claim result.size <= servers.size and result.all_distinct(place => place)
  claim every id in servers { result.has(site(cluster, id)) }
  claim every place in result { servers.any(id => site(cluster, id) == place) }

  last = servers.last() else return []
  others = sites(cluster, servers[..servers.size - 1])
  if others.has(site(cluster, last)) { others } else { others + [site(cluster, last)] }
}

pub spec fn count_sites(cluster: Cluster, servers: [Int]) -> Int { sites(cluster, servers).size }

pub spec fn are_apart(cluster: Cluster, servers: [ServerId]) -> Bool {
  every at, server in servers {
    every other in 0..at { site(cluster, servers[other]) != site(cluster, server) }
  }
}

// It's confirmed, and its server isn't silent.
pub spec fn is_live(placement: Placement, is_reachable: [Bool], server: Int) -> Bool {
  is_reachable.get(server) == true and placement.has(server, :confirmed)
}

// The episode has live copies at its minimum of sites, or else at no fewer sites than before.
pub spec fn is_no_lower(
  cluster: Cluster,
  before: [Placement],
  after: [Placement],
  is_reachable: [Bool],
  episode: Int,
) -> Bool {
  was = before.get(episode) else return false
  placement = after.get(episode) else return false
  had = count_sites(cluster, live_servers(was, is_reachable))
  left = count_sites(cluster, live_servers(placement, is_reachable))
  left >= min(minimum(cluster, episode), had)
}

pub spec fn live_servers(placement: Placement, is_reachable: [Bool]) -> [Int] {
  claim result.all(id => 0 <= id < is_reachable.size and is_live(placement, is_reachable, id))
  claim every id in 0..is_reachable.size {
    if is_live(placement, is_reachable, id) { result.has(id) }
  }

  range_list(0, is_reachable.size).filter(id => is_live(placement, is_reachable, id))
}

// The live copies that may justify reclaiming this server's.
pub spec fn witnesses(
  placement: Placement,
  is_reachable: [Bool],
  has_answered: [Bool],
  server: Int,
) -> [Int] {
  claim every id: Int {
    result.has(id)
      == (id != server and is_live(placement, is_reachable, id) and has_answered.get(id) == true)
  }

  live_servers(placement, is_reachable).filter(id => id != server and has_answered.get(id) == true)
}

// Without this confirmed copy, the episode would be at fewer sites, and below its minimum. Only the
// servers that have answered count here.
pub spec fn is_needed(
  cluster: Cluster,
  placement: Placement,
  is_reachable: [Bool],
  has_answered: [Bool],
  episode: Int,
  server: Int,
) -> Bool {
  others = witnesses(placement, is_reachable, has_answered, server)
  placement.has(server, :confirmed)
    and others.all(id => site(cluster, id) != site(cluster, server))
    and count_sites(cluster, others) < minimum(cluster, episode)
}

// The episode has a copy on a server that has never answered, and isn't silent yet.
pub spec fn is_in_doubt(placement: Placement, is_reachable: [Bool], has_answered: [Bool]) -> Bool {
  any id in 0..is_reachable.size {
    is_live(placement, is_reachable, id) and has_answered.get(id) != true
  }
}

// Copies have only been taken away, from draining servers that aren't silent, and that has left the
// episode at its minimum of sites, or else at no fewer than before.
pub spec fn drains_safely(
  cluster: Cluster,
  before: Placement,
  after: Placement,
  is_reachable: [Bool],
  episode: Int,
  now: Moment,
) -> Bool {
  had = count_sites(cluster, live_servers(before, is_reachable))
  left = count_sites(cluster, live_servers(after, is_reachable))
  left >= min(minimum(cluster, episode), had)
    and after.entries.size == before.entries.size
    and every server, entry in after.entries {
      entry == before.entries[server]
        or (is_reachable.get(server) == true
          and is_draining(cluster, server, now)
          and entry.status == :removing
          and entry.version > before.entries[server].version)
    }
}

// And those servers are left with no copy that's under way, or that the minimum could do without.
pub spec fn is_drained(
  cluster: Cluster,
  before: Placement,
  after: Placement,
  is_reachable: [Bool],
  has_answered: [Bool],
  episode: Int,
  now: Moment,
) -> Bool {
  drains_safely(cluster, before, after, is_reachable, episode, now)
    and every server, answers in is_reachable {
      if answers and is_draining(cluster, server, now) and after.keeps(server) {
        is_needed(cluster, after, is_reachable, has_answered, episode, server)
      }
    }
}

// The homes begin with a minimum's worth of live copies at separate sites, or else they have a live
// copy at every site that has one on a server that isn't draining.
pub spec fn keeps_minimum(
  cluster: Cluster,
  placements: [Placement],
  is_reachable: [Bool],
  now: Moment,
  homes: [ServerId],
  episode: Int,
) -> Bool {
  placement = placements.get(episode) else return false
  count = minimum(cluster, episode)
  has_enough = 0 <= count <= homes.size
    and are_apart(cluster, homes[..count])
    and homes[..count].all(id => is_live(placement, is_reachable, id))
  has_enough or every server in 0..is_reachable.size {
    if is_live(placement, is_reachable, server) and not is_draining(cluster, server, now) {
      any id in homes {
        is_live(placement, is_reachable, id) and site(cluster, id) == site(cluster, server)
      }
    }
  }
}

// The servers that an episode is judged by. With no homes, those are the draining ones that have
// it.
pub spec fn served_by(known: Situation, homes: [ServerId], episode: Int) -> [Int] {
  placement = known.placements.get(episode) else return []
  if homes.is_empty() { live_servers(placement, known.is_reachable) } else { homes }
}

// It fills over a quarter of its servers' reader limits or, with a single copy, over 75% of its
// server's limit divided by the size of the catalog. Both sides are in billionths of a reader.
pub spec fn wants_copy(known: Situation, homes: [ServerId], episode: Int) -> Bool {
  readers = known.expected.get(episode) else 0
  servers = served_by(known, homes, episode)
  limit =
    60 * 1_000_000_000 * servers.sum(id => known.cluster.servers.get(id)?.readers_per_second else 0)
  4 * readers > limit
    or (servers.size == 1 and 4 * readers * known.cluster.episodes.size > 3 * limit)
}

pub spec fn can_take(known: Situation, homes: [List<ServerId>], episode: Int, server: Int) -> Bool {
  limits = known.cluster.servers.get(server) else return false
  details = known.cluster.episodes.get(episode) else return false
  held = homes.get(episode) else return false
  is_open(known, server)
    and not held.any(home => home == server)
    and planned_kb(known.cluster, homes, server) + details.size_kb() <= limits.disk_kb
}

// The episode has fewer homes than its minimum and can be copied, and the server has room at a site
// that it lacks.
pub spec fn may_stand_on(
  known: Situation,
  homes: [List<ServerId>],
  episode: Int,
  server: Int,
) -> Bool {
  held = homes.get(episode) else return false
  held.size < minimum(known.cluster, episode)
    and has_source(known, episode)
    and can_take(known, homes, episode, server)
    and held.all(id => site(known.cluster, id) != site(known.cluster, server))
}

// It could have another standing copy, and none of its copies is waiting for repair.
pub spec fn lacks_standing(known: Situation, homes: [List<ServerId>], episode: Int) -> Bool {
  placement = known.placements.get(episode) else return false
  known.awaited.all(id => not placement.keeps(id))
    and any server in 0..known.cluster.servers.size { may_stand_on(known, homes, episode, server) }
}

// The server has room, and the episode either wants a copy anywhere, or is crowded and may go
// there.
pub spec fn may_go_to(
  known: Situation,
  homes: [List<ServerId>],
  episode: Int,
  server: Int,
) -> Bool {
  held = homes.get(episode) else return false
  relief = known.relief.get(episode) else return false
  is_relief = (known.expected.get(episode) else 0) > 0
    and held.size < relief.copies
    and relief.servers.any(id => id == server)
  can_take(known, homes, episode, server) and (wants_copy(known, held, episode) or is_relief)
}

// It can be copied, and there's a server that it may go to.
pub spec fn is_eligible(known: Situation, homes: [List<ServerId>], episode: Int) -> Bool {
  has_source(known, episode)
    and any server in 0..known.cluster.servers.size { may_go_to(known, homes, episode, server) }
}

// Its link has under a quarter of the other's speed, and needs over 10 seconds for the episode.
pub spec fn is_much_slower(cluster: Cluster, episode: Int, server: Int, other: Int) -> Bool {
  ours = cluster.servers.get(server)?.transfer_kb_per_second else return false
  theirs = cluster.servers.get(other)?.transfer_kb_per_second else return false
  details = cluster.episodes.get(episode) else return false
  4 * ours < theirs and details.size_kb() > 10 * ours
}

// It has more expected readers per copy, or as many and is listed no later. The two fractions are
// compared by cross-multiplying.
pub spec fn is_ahead(known: Situation, homes: [List<ServerId>], episode: Int, other: Int) -> Bool {
  ours = (known.expected.get(episode) else 0) * (homes.get(other)?.size else 0)
  theirs = (known.expected.get(other) else 0) * (homes.get(episode)?.size else 0)
  ours > theirs or (ours == theirs and episode <= other)
}

pub spec fn is_first_in_line(known: Situation, homes: [List<ServerId>], episode: Int) -> Bool {
  is_eligible(known, homes, episode) and every other in 0..homes.size {
    if is_eligible(known, homes, other) { is_ahead(known, homes, episode, other) }
  }
}

// If a server keeps only planned copies, the plan has left room for one that it doesn't keep yet.
pub proof fn plan_leaves_room(
  cluster: Cluster,
  placements: [Placement],
  homes: [List<ServerId>],
  episode: EpisodeId,
  server: ServerId,
) {
  require placements.size == homes.size == cluster.episodes.size, episode < homes.size
  require homes[episode].has(server), not placements[episode].keeps(server)
  require every id, placement in placements {
    if placement.keeps(server) { homes[id].has(server) }
  }

  claim kept_kb(cluster, placements, server) + cluster.episodes[episode].size_kb()
    <= planned_kb(cluster, homes, server)

  // Counting that copy as kept changes one term of the sum, and leaves each term within the plan's.
  ids = range_list(0, homes.size)
  sum_differs_at(
    ids,
    episode,
    id => if placements[id].keeps(server) { cluster.episodes[id].size_kb() } else { 0 },
    id => if placements[id].keeps(server) or id == episode {
      cluster.episodes[id].size_kb()
    } else {
      0
    },
  )
  sum_le(
    ids,
    id => if placements[id].keeps(server) or id == episode {
      cluster.episodes[id].size_kb()
    } else {
      0
    },
    id => if homes[id].any(home => home == server) { cluster.episodes[id].size_kb() } else { 0 },
  )
}

pub proof fn one_more_copy_fits(
  cluster: Cluster,
  before: [Placement],
  after: [Placement],
  episode: EpisodeId,
  server: ServerId,
) {
  require before.size == after.size == cluster.episodes.size,
    episode < before.size,
    server < cluster.servers.size
  require orders_fit(cluster, before)
  require kept_kb(cluster, before, server) + cluster.episodes[episode].size_kb()
    <= cluster.servers[server].disk_kb
  require every id in 0..after.size { id == episode or after[id] == before[id] }
  require every at in 0..cluster.servers.size {
    at == server or after[episode].keeps(at) == before[episode].keeps(at)
  }

  claim orders_fit(cluster, after)

  prove every at, limits in cluster.servers { kept_kb(cluster, after, at) <= limits.disk_kb } by {
    sum_differs_at(
      range_list(0, after.size),
      episode,
      id => if before[id].keeps(at) { cluster.episodes[id].size_kb() } else { 0 },
      id => if after[id].keeps(at) { cluster.episodes[id].size_kb() } else { 0 },
    )
  }
}

pub proof fn kept_copies_fit(cluster: Cluster, placements: [Placement], homes: [List<ServerId>]) {
  require placements.size == homes.size == cluster.episodes.size
  require every id, placement in placements { homes[id].all(server => placement.keeps(server)) }

  claim if orders_fit(cluster, placements) { plan_fits(cluster, homes) }
}

pub proof fn sites_of_those_apart(cluster: Cluster, apart: [ServerId], servers: [Int]) {
  require are_apart(cluster, apart), apart.all(id => servers.has(id))

  claim apart.size <= count_sites(cluster, servers) <= servers.size

  pigeonhole(apart, id => site(cluster, id), sites(cluster, servers))
}

// So long as the planned and the draining copies stay confirmed, any others may be reclaimed.
pub proof fn minimum_survives(
  cluster: Cluster,
  before: [Placement],
  after: [Placement],
  is_reachable: [Bool],
  now: Moment,
  homes: [ServerId],
  episode: EpisodeId,
) {
  require episode < before.size == after.size
  require keeps_minimum(cluster, before, is_reachable, now, homes, episode)
  require every id in 0..is_reachable.size {
    stays = homes.any(home => home == id) or is_draining(cluster, id, now)
    if stays and before[episode].has(id, :confirmed) { after[episode].has(id, :confirmed) }
  }

  claim is_no_lower(cluster, before, after, is_reachable, episode)

  count = minimum(cluster, episode)
  had = live_servers(before[episode], is_reachable)
  left = live_servers(after[episode], is_reachable)

  if count <= homes.size
      and are_apart(cluster, homes[..count])
      and homes[..count].all(id => left.has(id)) {
    sites_of_those_apart(cluster, homes[..count], left)
  } else {
    pigeonhole(sites(cluster, had), place => place, sites(cluster, left))
  }
}

// Leaving out one server loses a site just if none of the others is there.
pub proof fn sites_without(cluster: Cluster, servers: [Int], others: [Int], server: Int) {
  require servers.has(server), others.all(id => id != server and servers.has(id))
  require servers.all(id => id == server or others.has(id))

  spec is_shared = others.any(id => site(cluster, id) == site(cluster, server))
  claim count_sites(cluster, servers)
    == count_sites(cluster, others) + (if is_shared { 0 } else { 1 })

  all_sites = sites(cluster, others + [server])
  pigeonhole(sites(cluster, servers), place => place, all_sites)
  pigeonhole(all_sites, place => place, sites(cluster, servers))
}

// An episode that isn't in doubt doesn't need a copy that its plan leaves out.
pub proof fn plan_can_spare(
  cluster: Cluster,
  placements: [Placement],
  is_reachable: [Bool],
  has_answered: [Bool],
  now: Moment,
  homes: [ServerId],
  episode: EpisodeId,
  server: ServerId,
) {
  require keeps_minimum(cluster, placements, is_reachable, now, homes, episode)
  require is_reachable.get(server) == true, not is_draining(cluster, server, now)
  require not homes.has(server)

  claim is_in_doubt(placements[episode], is_reachable, has_answered)
    or not is_needed(cluster, placements[episode], is_reachable, has_answered, episode, server)

  count = minimum(cluster, episode)
  others = witnesses(placements[episode], is_reachable, has_answered, server)
  if count <= homes.size
      and are_apart(cluster, homes[..count])
      and homes[..count].all(id => others.has(id)) {
    sites_of_those_apart(cluster, homes[..count], others)
  }
}

// Some of these servers are at no more sites than all of them.
proof fn sites_of_some(cluster: Cluster, few: [Int], servers: [Int]) {
  require few.all(id => servers.has(id))

  claim count_sites(cluster, few) <= count_sites(cluster, servers)

  pigeonhole(sites(cluster, few), place => place, sites(cluster, servers))
}

// Taking a copy that isn't needed keeps the minimum, and any that was needed still is.
pub proof fn one_copy_fewer(
  cluster: Cluster,
  before: Placement,
  after: Placement,
  is_reachable: [Bool],
  has_answered: [Bool],
  episode: Int,
  server: Int,
) {
  require if is_needed(cluster, before, is_reachable, has_answered, episode, server) {
    after == before
  } else {
    not after.keeps(server)
  }

  require every id in 0..is_reachable.size {
    id == server or after.has(id, :confirmed) == before.has(id, :confirmed)
  }

  spec had = live_servers(before, is_reachable)
  spec left = live_servers(after, is_reachable)
  claim count_sites(cluster, left) >= min(minimum(cluster, episode), count_sites(cluster, had))
  claim every id in 0..is_reachable.size {
    if is_needed(cluster, before, is_reachable, has_answered, episode, id) {
      is_needed(cluster, after, is_reachable, has_answered, episode, id)
    }
  } by {
    sites_of_some(
      cluster,
      witnesses(after, is_reachable, has_answered, id),
      witnesses(before, is_reachable, has_answered, id),
    )
  }

  if had.has(server) and not left.has(server) {
    sites_without(cluster, had, left, server)
    sites_of_some(cluster, witnesses(before, is_reachable, has_answered, server), left)
  } else {
    sites_of_some(cluster, had, left)
  }
}
