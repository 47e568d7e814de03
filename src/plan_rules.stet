// The rules for spare copies, as SPEC.md and NOTES.md word them. The claims in apportion judge the
// planner by these, so they mustn't call its code or use its constants.
//
// `homes` lists, by episode, the servers that the plan has given it so far.
import ./apportion { Situation }
import ./cluster { Cluster, ServerId }
import ./placement { Placement }

// What the plan puts on one server.
pub spec fn planned_kb(cluster: Cluster, homes: [List<ServerId>], server: Int) -> Int {
  range_list(0, min(homes.size, cluster.episodes.size)).sum(episode => {
    if homes[episode].any(home => home == server) { cluster.episodes[episode].size_kb() } else { 0 }
  })
}

// What a server has been told to keep.
pub spec fn kept_kb(cluster: Cluster, placements: [Placement], server: Int) -> Int {
  range_list(0, min(placements.size, cluster.episodes.size)).sum(episode => {
    if placements[episode].keeps(server) { cluster.episodes[episode].size_kb() } else { 0 }
  })
}

pub spec fn orders_fit(cluster: Cluster, placements: [Placement]) -> Bool {
  every server, limits in cluster.servers { kept_kb(cluster, placements, server) <= limits.disk_kb }
}

pub spec fn plan_fits(cluster: Cluster, homes: [List<ServerId>]) -> Bool {
  every server, limits in cluster.servers { planned_kb(cluster, homes, server) <= limits.disk_kb }
}

// The one copy that an episode keeps is confirmed, and is on a silent server only if they all are.
pub spec fn can_rely_on(known: Situation, episode: Int, server: Int) -> Bool {
  placement = known.placements.get(episode) else return false
  placement.has(server, :confirmed) and every other, is_reachable in known.is_reachable {
    if is_reachable and placement.has(other, :confirmed) { known.is_reachable.get(server) == true }
  }
}

// It fills over a quarter of its servers' reader limits or, with a single copy, over 75% of its
// server's limit divided by the size of the catalog.
pub spec fn wants_copy(known: Situation, homes: [ServerId], episode: Int) -> Bool {
  readers = known.expected.get(episode) else 0
  limit = 60 * homes.sum(id => known.cluster.servers.get(id)?.readers_per_second else 0)
  4 * readers > limit or (homes.size == 1 and 4 * readers * known.cluster.episodes.size > 3 * limit)
}

pub spec fn can_take(known: Situation, homes: [List<ServerId>], episode: Int, server: Int) -> Bool {
  limits = known.cluster.servers.get(server) else return false
  details = known.cluster.episodes.get(episode) else return false
  held = homes.get(episode) else return false
  known.is_reachable.get(server) == true
    and not held.any(home => home == server)
    and planned_kb(known.cluster, homes, server) + details.size_kb() <= limits.disk_kb
}

// It wants a copy, a server that isn't silent can send one, and another has room for it.
pub spec fn is_eligible(known: Situation, homes: [List<ServerId>], episode: Int) -> Bool {
  held = homes.get(episode) else return false
  wants_copy(known, held, episode)
    and held.any(id => known.is_reachable.get(id) == true)
    and any server in 0..known.cluster.servers.size { can_take(known, homes, episode, server) }
}

// It has more expected readers per copy, or as many and is listed no later. The two fractions are
// compared by cross-multiplying.
pub spec fn is_ahead(known: Situation, homes: [List<ServerId>], episode: Int, other: Int) -> Bool {
  ours = (known.expected.get(episode) else 0) * (homes.get(other)?.size else 0)
  theirs = (known.expected.get(other) else 0) * (homes.get(episode)?.size else 0)
  ours > theirs or (ours == theirs and episode <= other)
}

pub spec fn is_first_in_line(known: Situation, homes: [List<ServerId>], episode: Int) -> Bool {
  is_eligible(known, homes, episode) and every other in 0..homes.size {
    if is_eligible(known, homes, other) { is_ahead(known, homes, episode, other) }
  }
}
