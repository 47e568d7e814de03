// The rules that the controller is judged by when it takes a copy away.
part of rules

// The episode has live copies at its minimum of sites, or else at no fewer sites than before.
pub spec fn is_no_lower(
  cluster: Cluster,
  before: [Placement],
  after: [Placement],
  is_reachable: [Bool],
  episode: Int,
) -> Bool {
  was = before.get(episode) else return false
  placement = after.get(episode) else return false
  had = count_sites(cluster, live_servers(was, is_reachable))
  left = count_sites(cluster, live_servers(placement, is_reachable))
  left >= min(minimum(cluster, episode), had)
}

// The live copies that may justify reclaiming this server's.
pub spec fn witnesses(round: Round, placement: Placement, server: Int) -> [Int] {
  claim every id: Int {
    result.has(id)
      == (id != server
        and is_live(placement, round.is_reachable, id)
        and round.has_answered.get(id) == true)
  }

  live_servers(placement, round.is_reachable)
    .filter(id => id != server and round.has_answered.get(id) == true)
}

// Without this confirmed copy, the episode would be at fewer sites, and below its minimum. Only the
// servers that have answered count here.
pub spec fn is_needed(round: Round, placement: Placement, episode: Int, server: Int) -> Bool {
  others = witnesses(round, placement, server)
  placement.has(server, :confirmed)
    and others.all(id => site(round.cluster, id) != site(round.cluster, server))
    and count_sites(round.cluster, others) < minimum(round.cluster, episode)
}

// The episode has a copy on a server that has never answered, and isn't silent yet.
pub spec fn is_in_doubt(round: Round, placement: Placement) -> Bool {
  any id in 0..round.is_reachable.size {
    is_live(placement, round.is_reachable, id) and round.has_answered.get(id) != true
  }
}

// Copies have only been taken away, from draining servers that aren't silent, and that has left the
// episode at its minimum of sites, or else at no fewer than before.
pub spec fn drains_safely(round: Round, before: Placement, after: Placement, episode: Int) -> Bool {
  Round { cluster, is_reachable, now, .. } = round
  had = count_sites(cluster, live_servers(before, is_reachable))
  left = count_sites(cluster, live_servers(after, is_reachable))
  left >= min(minimum(cluster, episode), had)
    and after.entries.size == before.entries.size
    and every server, entry in after.entries {
      entry == before.entries[server]
        or (is_reachable.get(server) == true
          and is_draining(cluster, server, now)
          and entry.status == :removing
          and entry.version > before.entries[server].version)
    }
}

// And those servers are left with no copy that's under way, or that the minimum could do without.
pub spec fn is_drained(round: Round, before: Placement, after: Placement, episode: Int) -> Bool {
  drains_safely(round, before, after, episode) and every server, answers in round.is_reachable {
    if answers and is_draining(round.cluster, server, round.now) and after.keeps(server) {
      is_needed(round, after, episode, server)
    }
  }
}
