// Facts about the rules, which the proofs in the planner and the controller cite.
part of rules

// If a server keeps only planned copies, the plan has left room for one that it doesn't keep yet.
pub proof fn plan_leaves_room(
  cluster: Cluster,
  placements: [Placement],
  homes: [List<ServerId>],
  episode: EpisodeId,
  server: ServerId,
) {
  require placements.size == homes.size == cluster.episodes.size, episode < homes.size
  require homes[episode].has(server), not placements[episode].keeps(server)
  require every id, placement in placements {
    if placement.keeps(server) { homes[id].has(server) }
  }

  claim kept_kb(cluster, placements, server) + cluster.episodes[episode].size_kb()
    <= planned_kb(cluster, homes, server)

  // Counting that copy as kept changes one term of the sum, and leaves each term within the plan's.
  ids = range_list(0, homes.size)
  sum_differs_at(
    ids,
    episode,
    id => if placements[id].keeps(server) { cluster.episodes[id].size_kb() } else { 0 },
    id => if placements[id].keeps(server) or id == episode {
      cluster.episodes[id].size_kb()
    } else {
      0
    },
  )
  sum_le(
    ids,
    id => if placements[id].keeps(server) or id == episode {
      cluster.episodes[id].size_kb()
    } else {
      0
    },
    id => if homes[id].any(home => home == server) { cluster.episodes[id].size_kb() } else { 0 },
  )
}

pub proof fn one_more_copy_fits(
  cluster: Cluster,
  before: [Placement],
  after: [Placement],
  episode: EpisodeId,
  server: ServerId,
) {
  require before.size == after.size == cluster.episodes.size,
    episode < before.size,
    server < cluster.servers.size
  require orders_fit(cluster, before)
  require kept_kb(cluster, before, server) + cluster.episodes[episode].size_kb()
    <= cluster.servers[server].disk_kb
  require every id in 0..after.size { id == episode or after[id] == before[id] }
  require every at in 0..cluster.servers.size {
    at == server or after[episode].keeps(at) == before[episode].keeps(at)
  }

  claim orders_fit(cluster, after)

  prove every at, limits in cluster.servers { kept_kb(cluster, after, at) <= limits.disk_kb } by {
    sum_differs_at(
      range_list(0, after.size),
      episode,
      id => if before[id].keeps(at) { cluster.episodes[id].size_kb() } else { 0 },
      id => if after[id].keeps(at) { cluster.episodes[id].size_kb() } else { 0 },
    )
  }
}

pub proof fn kept_copies_fit(cluster: Cluster, placements: [Placement], homes: [List<ServerId>]) {
  require placements.size == homes.size == cluster.episodes.size
  require every id, placement in placements { homes[id].all(server => placement.keeps(server)) }

  claim if orders_fit(cluster, placements) { plan_fits(cluster, homes) }
}

pub proof fn sites_of_those_apart(cluster: Cluster, apart: [ServerId], servers: [Int]) {
  require are_apart(cluster, apart), apart.all(id => servers.has(id))

  claim apart.size <= count_sites(cluster, servers) <= servers.size

  pigeonhole(apart, id => site(cluster, id), sites(cluster, servers))
}

// So long as the planned and the draining copies stay confirmed, any others may be reclaimed.
pub proof fn minimum_survives(
  round: Round,
  before: [Placement],
  after: [Placement],
  homes: [ServerId],
  episode: EpisodeId,
) {
  require episode < before.size == after.size
  require keeps_minimum(round, before, homes, episode)
  require every id in 0..round.is_reachable.size {
    stays = homes.any(home => home == id) or is_draining(round.cluster, id, round.now)
    if stays and before[episode].has(id, :confirmed) { after[episode].has(id, :confirmed) }
  }

  claim is_no_lower(round.cluster, before, after, round.is_reachable, episode)

  cluster = round.cluster
  count = minimum(cluster, episode)
  had = live_servers(before[episode], round.is_reachable)
  left = live_servers(after[episode], round.is_reachable)

  if count <= homes.size
      and are_apart(cluster, homes[..count])
      and homes[..count].all(id => left.has(id)) {
    sites_of_those_apart(cluster, homes[..count], left)
  } else {
    pigeonhole(sites(cluster, had), place => place, sites(cluster, left))
  }
}

// Leaving out one server loses a site just if none of the others is there.
pub proof fn sites_without(cluster: Cluster, servers: [Int], others: [Int], server: Int) {
  require servers.has(server), others.all(id => id != server and servers.has(id))
  require servers.all(id => id == server or others.has(id))

  spec is_shared = others.any(id => site(cluster, id) == site(cluster, server))
  claim count_sites(cluster, servers)
    == count_sites(cluster, others) + (if is_shared { 0 } else { 1 })

  all_sites = sites(cluster, others + [server])
  pigeonhole(sites(cluster, servers), place => place, all_sites)
  pigeonhole(all_sites, place => place, sites(cluster, servers))
}

// An episode that isn't in doubt doesn't need a copy that its plan leaves out.
pub proof fn plan_can_spare(
  round: Round,
  placements: [Placement],
  homes: [ServerId],
  episode: EpisodeId,
  server: ServerId,
) {
  require keeps_minimum(round, placements, homes, episode)
  require is_open(round, server), not homes.has(server)

  claim is_in_doubt(round, placements[episode])
    or not is_needed(round, placements[episode], episode, server)

  count = minimum(round.cluster, episode)
  others = witnesses(round, placements[episode], server)
  if count <= homes.size
      and are_apart(round.cluster, homes[..count])
      and homes[..count].all(id => others.has(id)) {
    sites_of_those_apart(round.cluster, homes[..count], others)
  }
}

// Some of these servers are at no more sites than all of them.
proof fn sites_of_some(cluster: Cluster, few: [Int], servers: [Int]) {
  require few.all(id => servers.has(id))

  claim count_sites(cluster, few) <= count_sites(cluster, servers)

  pigeonhole(sites(cluster, few), place => place, sites(cluster, servers))
}

// Taking a copy that isn't needed keeps the minimum, and any that was needed still is.
pub proof fn one_copy_fewer(
  round: Round,
  before: Placement,
  after: Placement,
  episode: Int,
  server: Int,
) {
  require if is_needed(round, before, episode, server) {
    after == before
  } else {
    not after.keeps(server)
  }

  require every id in 0..round.is_reachable.size {
    id == server or after.has(id, :confirmed) == before.has(id, :confirmed)
  }

  spec cluster = round.cluster
  spec had = live_servers(before, round.is_reachable)
  spec left = live_servers(after, round.is_reachable)
  claim count_sites(cluster, left) >= min(minimum(cluster, episode), count_sites(cluster, had))
  claim every id in 0..round.is_reachable.size {
    if is_needed(round, before, episode, id) { is_needed(round, after, episode, id) }
  } by {
    sites_of_some(cluster, witnesses(round, after, id), witnesses(round, before, id))
  }

  if had.has(server) and not left.has(server) {
    sites_without(cluster, had, left, server)
    sites_of_some(cluster, witnesses(round, before, server), left)
  } else {
    sites_of_some(cluster, had, left)
  }
}
