// Reclaims the copies that a plan leaves out, once they've faded or their room is needed.
import ./apportion { Plan, PlannedCopy }
import ./cluster { Cluster, EpisodeId, ServerId }
import ./ledger { Ledger }
import ./round { Round }
import ./rules

// A copy that's no longer in the plan stays this long unless its room is needed, in case the
// readers come back.
const linger = 10m

pub type Fading { last_planned: List<List<Moment>> }  // by episode, and then by server

pub fn Fading.new(cluster: Cluster, now: Moment) -> Fading {
  Fading {
    last_planned: List.filled(cluster.episodes.size, List.filled(cluster.servers.size, now)),
  }
}

pub fn Fading.note_plan(edit self, plan: Plan, now: Moment) {
  // The 10 minutes start again in each round that a copy is planned.
  claim every episode, times in @last_planned {
    every server, time in times {
      time
        == if rules.is_planned(plan, episode, server) {
          now
        } else {
          (old @last_planned)[episode][server]
        }
    }
  }

  for episode, homes in plan.homes { set_times(edit @last_planned[episode], homes, now) }
}

fn set_times(edit times: [Moment], servers: [ServerId], now: Moment) {
  claim every server, time in times {
    time == if servers.any(id => id == server) { now } else { (old times)[server] }
  }

  for server in servers { times[server] = now }
}

// The episode is out, the copy hasn't been planned for 10 minutes, and its server is open.
spec fn Fading.has_faded(self, round: Round, plan: Plan, episode: Int, server: Int) -> Bool {
  details = round.cluster.episodes.get(episode) else return false
  last_planned = @last_planned.get(episode)?.get(server) else return false
  round.now >= details.release
    and not rules.is_planned(plan, episode, server)
    and round.now - last_planned >= 10m
    and rules.is_open(round, server)
}

pub fn reclaim_faded(
  edit ledger: Ledger,
  round: Round,
  plan: Plan,
  fading: Fading,
  episode: EpisodeId,
) {
  proved require rules.suits(round, plan, ledger.placements) and episode < ledger.placements.size

  spec before = old ledger.placements
  claim rules.suits(round, plan, ledger.placements)
  claim rules.is_followed(round, plan, before, ledger.placements)

  // Every copy that has faded is reclaimed, unless its episode is in doubt, and no other.
  spec is_in_doubt = rules.is_in_doubt(round, before[episode])
  claim every server, entry in ledger.placements[episode].entries {
    if fading.has_faded(round, plan, episode, server) {
      not entry.status.is_kept or is_in_doubt
    } else {
      entry == before[episode].entries[server]
    }
  }

  if round.now < round.cluster.episodes[episode].release { return }
  for server in 0..round.cluster.servers.size {
    invariant rules.suits(round, plan, ledger.placements)
    invariant every id, entry in ledger.placements[episode].entries {
      if id < server and fading.has_faded(round, plan, episode, id) {
        not entry.status.is_kept or is_in_doubt
      } else {
        entry == before[episode].entries[id]
      }
    }

    if not ledger.placements[episode].status(server).is_kept { continue }
    if plan.homes[episode].has(server) or not round.is_open(server) { continue }
    if round.now - fading.last_planned[episode][server] >= linger {
      reclaim(edit ledger, round, plan, episode, server)
    }
  }
}

// Reclaims copies that aren't in the plan, starting with the least read. The plan fits on the
// disk, so that frees enough, unless one has to stay until another server answers. Returns whether
// there's room.
pub fn make_room(edit ledger: Ledger, round: Round, plan: Plan, wanted: PlannedCopy) -> Bool {
  proved require rules.suits(round, plan, ledger.placements) and rules.is_open(round, wanted.server)
  proved require rules.is_planned(plan, wanted.episode, wanted.server)
  proved require not ledger.placements[wanted.episode].keeps(wanted.server)

  claim rules.suits(round, plan, ledger.placements)
    and rules.is_followed(round, plan, old ledger.placements, ledger.placements)
  claim not ledger.placements[wanted.episode].keeps(wanted.server)
  claim result == rules.has_room(round, ledger.placements, wanted)
  claim result or rules.awaits_answer(round, plan, wanted.server, old ledger.placements)
  claim if rules.has_room(round, old ledger.placements, wanted) {
    ledger.placements == old ledger.placements
  }

  server = wanted.server
  var unplanned = List<EpisodeId>()
  for episode, placement in ledger.placements {
    invariant every id in 0..episode {
      if ledger.placements[id].keeps(server) {
        rules.is_planned(plan, id, server) or unplanned.has(id)
      }
    }

    is_planned = plan.homes[episode].has(server)
    if placement.status(server).is_kept and not is_planned { unplanned.push(episode) }
  }

  size_kb = round.cluster.episodes[wanted.episode].size_kb()
  unplanned.sort_by(id => round.expected[id])
  for at, episode in unplanned {
    invariant rules.awaits_answer(round, plan, server, old ledger.placements)
      or every id in unplanned[..at] { not ledger.placements[id].keeps(server) }

    if apportion.vacant_kb(round.cluster, ledger.placements, server) >= size_kb { return true }
    reclaim(edit ledger, round, plan, episode, server)
  }

  prove if not rules.awaits_answer(round, plan, server, old ledger.placements) {
    rules.has_room(round, ledger.placements, wanted)
  } by {
    rules.plan_leaves_room(round.cluster, ledger.placements, plan.homes, wanted.episode, server)
  }

  apportion.vacant_kb(round.cluster, ledger.placements, server) >= size_kb
}

fn reclaim(edit ledger: Ledger, round: Round, plan: Plan, episode: EpisodeId, server: ServerId) {
  proved require rules.suits(round, plan, ledger.placements) and episode < ledger.placements.size
  proved require not rules.is_planned(plan, episode, server) and rules.is_open(round, server)

  claim rules.suits(round, plan, ledger.placements)
    and rules.is_followed(round, plan, old ledger.placements, ledger.placements)

  // The planned copies keep the minimum, so it's only refused while they're in doubt.
  claim if ledger.placements[episode].keeps(server) {
    (old ledger.placements)[episode].has(server, :confirmed)
      and rules.is_in_doubt(round, (old ledger.placements)[episode])
  }

  claim every id, placement in ledger.placements {
    every at, entry in placement.entries {
      (id == episode and at == server) or entry == (old ledger.placements)[id].entries[at]
    }
  }

  proof rules.plan_can_spare(round, ledger.placements, plan.homes[episode], episode, server)
  ledger.withdraw(round, episode, server)
}
