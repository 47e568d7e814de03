// Carries out a plan: orders the copies that it lacks, and then reclaims those that have faded.
import ./apportion { Plan, PlannedCopy }
import ./giving_way
import ./ledger { Ledger }
import ./reclaiming { Fading }
import ./round { Round }
import ./rules

pub fn carry_out(edit ledger: Ledger, round: Round, plan: Plan, fading: Fading) {
  proved require rules.suits(round, plan, ledger.placements)
  proved require plan.standing.all(
    one => rules.can_make(round, plan, one, ledger.placements)
      or rules.is_kept(plan, one, ledger.placements)
  )
  proved require plan.spares.all(spare => rules.can_make(round, plan, spare, ledger.placements))

  claim rules.suits(round, plan, ledger.placements)
    and rules.is_followed(round, plan, old ledger.placements, ledger.placements)
  claim every wanted in plan.standing + plan.spares {
    rules.is_in_hand(round, plan, wanted, old ledger.placements, ledger.placements)
      or rules.awaits_answer(round, plan, wanted.server, old ledger.placements)
  }

  claim before Ledger.withdraw(_, given, _, _) { given.has_answered == round.has_answered }
  claim every episode in 0..ledger.placements.size {
    rules.is_no_lower(
      round.cluster,
      old ledger.placements,
      ledger.placements,
      round.is_reachable,
      episode,
    )
  } by {
    rules.minimum_survives(
      round,
      old ledger.placements,
      ledger.placements,
      plan.homes[episode],
      episode,
    )
  }

  copies = plan.standing + plan.spares
  for at, wanted in copies {
    invariant rules.suits(round, plan, ledger.placements)
      and rules.is_followed(round, plan, old ledger.placements, ledger.placements)
    invariant every done in copies[..at] {
      rules.is_in_hand(round, plan, done, old ledger.placements, ledger.placements)
        or rules.awaits_answer(round, plan, done.server, old ledger.placements)
    }

    start_copy(edit ledger, round, plan, wanted)
  }

  for episode in 0..ledger.placements.size {
    reclaiming.reclaim_faded(edit ledger, round, plan, fading, episode)
  }
}

fn start_copy(edit ledger: Ledger, round: Round, plan: Plan, wanted: PlannedCopy) {
  proved require rules.suits(round, plan, ledger.placements)
  proved require rules.can_make(round, plan, wanted, ledger.placements)
    or rules.is_kept(plan, wanted, ledger.placements)

  claim rules.suits(round, plan, ledger.placements)
    and rules.is_followed(round, plan, old ledger.placements, ledger.placements)
  claim rules.is_in_hand(round, plan, wanted, old ledger.placements, ledger.placements)
    or rules.awaits_answer(round, plan, wanted.server, old ledger.placements)

  PlannedCopy { episode, server } = wanted
  placement = ledger.placements[episode]
  if placement.status(server).is_kept { return }

  // One copy at a time for each source. Starting them all would only make the first finish later.
  sources = placement.sources(round.is_reachable).size
  under_way = placement.servers_with(:copying).count(id => {
    round.is_reachable[id]
      and not round.cluster.is_much_slower(episode, id, server)
      and not giving_way.purpose(round, plan, episode, id)
        .gives_way_to(giving_way.purpose(round, plan, episode, server))
  })

  if under_way >= sources { return }

  if not reclaiming.make_room(edit ledger, round, plan, wanted) { return }
  spec before = ledger.placements
  ledger.order(episode, server, round.now)
  proof rules.one_more_copy_fits(round.cluster, before, ledger.placements, episode, server)
}
