// The rules that the planner is judged by. `homes` lists, by episode, the servers that the plan has
// given it so far.
part of rules

// What the plan puts on one server.
pub spec fn planned_kb(cluster: Cluster, homes: [List<ServerId>], server: Int) -> Int {
  range_list(0, min(homes.size, cluster.episodes.size)).sum(episode => {
    if homes[episode].any(home => home == server) { cluster.episodes[episode].size_kb() } else { 0 }
  })
}

pub spec fn plan_fits(cluster: Cluster, homes: [List<ServerId>]) -> Bool {
  every server, limits in cluster.servers { planned_kb(cluster, homes, server) <= limits.disk_kb }
}

// Some server that isn't silent has a confirmed copy to send. It may be draining.
pub spec fn has_source(known: Situation, episode: Int) -> Bool {
  placement = known.placements.get(episode) else return false
  any server in 0..known.round.is_reachable.size {
    is_live(placement, known.round.is_reachable, server)
  }
}

// An episode's base copy is confirmed, isn't on a draining server, and is on a silent one only if
// they all are.
pub spec fn can_be_base(known: Situation, episode: Int, server: Int) -> Bool {
  placement = known.placements.get(episode) else return false
  placement.has(server, :confirmed)
    and not is_draining(known.round.cluster, server, known.round.now)
    and (known.round.is_reachable.get(server) == true or not has_source(known, episode))
}

// An episode's plan begins with one such copy, if it has any.
pub spec fn base_copies(known: Situation, episode: Int) -> Int {
  if any server in 0..known.round.is_reachable.size { can_be_base(known, episode, server) } {
    1
  } else {
    0
  }
}

// The homes begin with a minimum's worth of live copies at separate sites, or else they have a live
// copy at every site that has one on a server that isn't draining.
pub spec fn keeps_minimum(
  round: Round,
  placements: [Placement],
  homes: [ServerId],
  episode: Int,
) -> Bool {
  Round { cluster, is_reachable, now, .. } = round
  placement = placements.get(episode) else return false
  count = minimum(cluster, episode)
  has_enough = 0 <= count <= homes.size
    and are_apart(cluster, homes[..count])
    and homes[..count].all(id => is_live(placement, is_reachable, id))
  has_enough or every server in 0..is_reachable.size {
    if is_live(placement, is_reachable, server) and not is_draining(cluster, server, now) {
      any id in homes {
        is_live(placement, is_reachable, id) and site(cluster, id) == site(cluster, server)
      }
    }
  }
}

// The servers that an episode is judged by. With no homes, those are the draining ones that have
// it.
pub spec fn served_by(known: Situation, homes: [ServerId], episode: Int) -> [Int] {
  placement = known.placements.get(episode) else return []
  if homes.is_empty() { live_servers(placement, known.round.is_reachable) } else { homes }
}

// It fills over a quarter of its servers' reader limits or, with a single copy, over 75% of its
// server's limit divided by the size of the catalog. Both sides are in billionths of a reader.
pub spec fn wants_copy(known: Situation, homes: [ServerId], episode: Int) -> Bool {
  readers = known.round.expected.get(episode) else 0
  servers = served_by(known, homes, episode)
  limit = 60 * 1_000_000_000
    * servers.sum(id => known.round.cluster.servers.get(id)?.readers_per_second else 0)
  4 * readers > limit
    or (servers.size == 1 and 4 * readers * known.round.cluster.episodes.size > 3 * limit)
}

pub spec fn can_take(known: Situation, homes: [List<ServerId>], episode: Int, server: Int) -> Bool {
  limits = known.round.cluster.servers.get(server) else return false
  details = known.round.cluster.episodes.get(episode) else return false
  held = homes.get(episode) else return false
  is_open(known.round, server)
    and not held.any(home => home == server)
    and planned_kb(known.round.cluster, homes, server) + details.size_kb() <= limits.disk_kb
}

// The episode has fewer homes than its minimum and can be copied, and the server has room at a site
// that it lacks.
pub spec fn may_stand_on(
  known: Situation,
  homes: [List<ServerId>],
  episode: Int,
  server: Int,
) -> Bool {
  held = homes.get(episode) else return false
  held.size < minimum(known.round.cluster, episode)
    and has_source(known, episode)
    and can_take(known, homes, episode, server)
    and held.all(id => site(known.round.cluster, id) != site(known.round.cluster, server))
}

// It could have another standing copy, and none of its copies is waiting for repair.
pub spec fn lacks_standing(known: Situation, homes: [List<ServerId>], episode: Int) -> Bool {
  placement = known.placements.get(episode) else return false
  known.round.awaited.all(id => not placement.keeps(id))
    and any server in 0..known.round.cluster.servers.size {
      may_stand_on(known, homes, episode, server)
    }
}

// The server has room, and the episode either wants a copy anywhere, or is crowded and may go
// there.
pub spec fn may_go_to(
  known: Situation,
  homes: [List<ServerId>],
  episode: Int,
  server: Int,
) -> Bool {
  held = homes.get(episode) else return false
  relief = known.relief.get(episode) else return false
  is_relief = (known.round.expected.get(episode) else 0) > 0
    and held.size < relief.copies
    and relief.servers.any(id => id == server)
  can_take(known, homes, episode, server) and (wants_copy(known, held, episode) or is_relief)
}

// It can be copied, and there's a server that it may go to.
pub spec fn is_eligible(known: Situation, homes: [List<ServerId>], episode: Int) -> Bool {
  has_source(known, episode) and any server in 0..known.round.cluster.servers.size {
    may_go_to(known, homes, episode, server)
  }
}

// It has more expected readers per copy, or as many and is listed no later. The two fractions are
// compared by cross-multiplying.
pub spec fn is_ahead(known: Situation, homes: [List<ServerId>], episode: Int, other: Int) -> Bool {
  ours = (known.round.expected.get(episode) else 0) * (homes.get(other)?.size else 0)
  theirs = (known.round.expected.get(other) else 0) * (homes.get(episode)?.size else 0)
  ours > theirs or (ours == theirs and episode <= other)
}

pub spec fn is_first_in_line(known: Situation, homes: [List<ServerId>], episode: Int) -> Bool {
  is_eligible(known, homes, episode) and every other in 0..homes.size {
    if is_eligible(known, homes, other) { is_ahead(known, homes, episode, other) }
  }
}
