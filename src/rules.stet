// The rules for copies, as SPEC.md, README.md and NOTES.md word them. The claims judge the planner,
// the controller and the report by these, so they mustn't call that code or use its constants.
//
// This file has the terms that the rules share: disks, drains, sites, live copies and links.
part rules/plans, rules/orders, rules/reclaiming, rules/lemmas

import ./apportion { Plan, PlannedCopy, Situation }
import ./cluster { Cluster, EpisodeId, ServerId }
import ./message { Instruction }
import ./placement { Entry, Placement }
import ./round { Round }

// What a server has been told to keep.
pub spec fn kept_kb(cluster: Cluster, placements: [Placement], server: Int) -> Int {
  range_list(0, min(placements.size, cluster.episodes.size)).sum(episode => {
    if placements[episode].keeps(server) { cluster.episodes[episode].size_kb() } else { 0 }
  })
}

pub spec fn orders_fit(cluster: Cluster, placements: [Placement]) -> Bool {
  every server, limits in cluster.servers { kept_kb(cluster, placements, server) <= limits.disk_kb }
}

pub spec fn is_draining(cluster: Cluster, server: Int, now: Moment) -> Bool {
  cluster.servers.get(server)?.drain_from is some(from) and now >= from
}

// It's neither silent nor draining.
pub spec fn is_open(round: Round, server: Int) -> Bool {
  round.is_reachable.get(server) == true and not is_draining(round.cluster, server, round.now)
}

pub spec fn minimum(cluster: Cluster, episode: Int) -> Int {
  cluster.episodes.get(episode)?.min_copies else 1
}

pub spec fn site(cluster: Cluster, server: Int) -> Int {
  cluster.servers.get(server)?.site else server
}

// The sites of these servers, each listed once.
pub spec fn sites(cluster: Cluster, servers: [Int]) -> [Int] {
  claim result.size <= servers.size and result.all_distinct(place => place)
  claim every id in servers { result.has(site(cluster, id)) }
  claim every place in result { servers.any(id => site(cluster, id) == place) }

  last = servers.last() else return []
  others = sites(cluster, servers[..servers.size - 1])
  if others.has(site(cluster, last)) { others } else { others + [site(cluster, last)] }
}

pub spec fn count_sites(cluster: Cluster, servers: [Int]) -> Int { sites(cluster, servers).size }

pub spec fn are_apart(cluster: Cluster, servers: [ServerId]) -> Bool {
  every at, server in servers {
    every other in 0..at { site(cluster, servers[other]) != site(cluster, server) }
  }
}

// It's confirmed, and its server isn't silent.
pub spec fn is_live(placement: Placement, is_reachable: [Bool], server: Int) -> Bool {
  is_reachable.get(server) == true and placement.has(server, :confirmed)
}

pub spec fn live_servers(placement: Placement, is_reachable: [Bool]) -> [Int] {
  claim result.all(id => 0 <= id < is_reachable.size and is_live(placement, is_reachable, id))
  claim every id in 0..is_reachable.size {
    if is_live(placement, is_reachable, id) { result.has(id) }
  }

  range_list(0, is_reachable.size).filter(id => is_live(placement, is_reachable, id))
}

// Its link has under a quarter of the other's speed, and needs over 10 seconds for the episode.
pub spec fn is_much_slower(cluster: Cluster, episode: Int, server: Int, other: Int) -> Bool {
  ours = cluster.servers.get(server)?.transfer_kb_per_second else return false
  theirs = cluster.servers.get(other)?.transfer_kb_per_second else return false
  details = cluster.episodes.get(episode) else return false
  4 * ours < theirs and details.size_kb() > 10 * ours
}
