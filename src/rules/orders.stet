// The rules that the controller is judged by as it carries out a plan.
part of rules

pub spec fn is_planned(plan: Plan, episode: Int, server: Int) -> Bool {
  0 <= episode < plan.homes.size and plan.homes[episode].any(home => home == server)
}

// The plan is for these placements, and keeps enough of their copies for the minimums. Both the
// plan and the orders so far fit on the disks.
pub spec fn suits(round: Round, plan: Plan, placements: [Placement]) -> Bool {
  placements.size == round.cluster.episodes.size
    and plan.homes.size == placements.size
    and plan_fits(round.cluster, plan.homes)
    and orders_fit(round.cluster, placements)
    and every episode, homes in plan.homes {
      placements[episode].entries.size == round.cluster.servers.size
        and keeps_minimum(round, placements, homes, episode)
    }
}

// A copy is only ordered if it's planned, and only reclaimed if it isn't. Neither happens on a
// silent or draining server.
spec fn allows(
  round: Round,
  plan: Plan,
  episode: Int,
  server: Int,
  before: Entry,
  after: Entry,
) -> Bool {
  if after == before { return true }
  is_wanted = is_planned(plan, episode, server)
  is_open(round, server)
    and before.status.is_kept != is_wanted
    and after.status == (if is_wanted { :copying } else { :removing })
    and after.version == before.version + 1
}

pub spec fn is_followed(round: Round, plan: Plan, before: [Placement], after: [Placement]) -> Bool {
  after.size == before.size and every episode, placement in after {
    placement.entries.size == before[episode].entries.size
      and every server, entry in placement.entries {
        allows(round, plan, episode, server, before[episode].entries[server], entry)
      }
  }
}

// It's planned on an open server, and can be sent by one that this round won't take it from.
pub spec fn can_make(
  round: Round,
  plan: Plan,
  wanted: PlannedCopy,
  placements: [Placement],
) -> Bool {
  placement = placements.get(wanted.episode) else return false
  is_planned(plan, wanted.episode, wanted.server)
    and is_open(round, wanted.server)
    and any source in 0..round.is_reachable.size {
      is_live(placement, round.is_reachable, source)
        and (is_planned(plan, wanted.episode, source) or not is_open(round, source))
    }
}

pub spec fn is_kept(plan: Plan, wanted: PlannedCopy, placements: [Placement]) -> Bool {
  is_planned(plan, wanted.episode, wanted.server)
    and placements.get(wanted.episode)?.keeps(wanted.server) == true
}

// It's been ordered, or it's waiting its turn behind another copy of its episode. That one is
// planned too, or was under way as the round began, and isn't on a much slower link.
pub spec fn is_in_hand(
  round: Round,
  plan: Plan,
  wanted: PlannedCopy,
  before: [Placement],
  after: [Placement],
) -> Bool {
  was = before.get(wanted.episode) else return false
  placement = after.get(wanted.episode) else return false
  placement.keeps(wanted.server) or any id, is_reachable in round.is_reachable {
    is_reachable
      and not is_much_slower(round.cluster, wanted.episode, id, wanted.server)
      and (was.has(id, :copying)
        or (placement.has(id, :copying) and is_planned(plan, wanted.episode, id)))
  }
}

// The server has an unplanned copy of an episode that's in doubt.
pub spec fn awaits_answer(round: Round, plan: Plan, server: Int, placements: [Placement]) -> Bool {
  any episode, placement in placements {
    placement.has(server, :confirmed)
      and not is_planned(plan, episode, server)
      and is_in_doubt(round, placement)
  }
}

pub spec fn has_room(round: Round, placements: [Placement], wanted: PlannedCopy) -> Bool {
  limits = round.cluster.servers.get(wanted.server) else return false
  episode = round.cluster.episodes.get(wanted.episode) else return false
  kept_kb(round.cluster, placements, wanted.server) + episode.size_kb() <= limits.disk_kb
}

// It's marked as for readers if the plan says so, and otherwise by whether its episode is out.
pub spec fn gives_purpose(round: Round, plan: Plan, given: Instruction, server: Int) -> Bool {
  episode = round.cluster.episodes.get(given.episode) else return false
  is_for_readers = is_planned(plan, given.episode, server)
    and plan.precautions.get(given.episode) is some(others)
    and not others.any(id => id == server)
  match given.purpose {
    :readers => is_for_readers
    :precaution_by(release) => not is_for_readers and round.now < release == episode.release
    :precaution => not is_for_readers and round.now >= episode.release
  }
}

// These are the current orders for the server's unfinished copies and removals, and all of them.
// But a draining server is only told of its removals.
pub spec fn lists_orders(
  placements: [Placement],
  server: Int,
  is_draining: Bool,
  instructions: [Instruction],
) -> Bool {
  is_current = instructions.all(given => {
    placements.get(given.episode)?.entries.get(server) is some(entry)
      and given.order.version == entry.version
      and entry.status == (if given.order.keep { :copying } else { :removing })
      and not (is_draining and given.order.keep)
  })

  is_current and every episode, placement in placements {
    if (placement.has(server, :copying) and not is_draining) or placement.has(server, :removing) {
      instructions.any(given => given.episode == episode)
    }
  }
}
