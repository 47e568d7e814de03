// The rules that the controller follows. It knows the servers only by their messages.
import ./apportion { Plan, Relief, Situation }
import ./cluster { Cluster, ServerId }
import ./contact { Contact }
import ./crowding { Crowding, Outlook }
import ./demand { Rate }
import ./drain
import ./forecast { Forecast }
import ./giving_way
import ./instructions
import ./ledger { Ledger }
import ./message { Message, ToController, instruction_period }
import ./ordering
import ./placement { Placement }
import ./reclaiming { Fading }
import ./round { Round }
import ./rules
import ./schedule

pub type Controller {
  pub readonly ledger: Ledger,
  pub readonly copying_starts: List<Moment>,   // by episode
  pub readonly planned: List<List<ServerId>>,  // by episode
  pub readonly forecast: Forecast,
  scheduled_after: Moment,  // the schedule only has time for later releases
  crowding: Crowding,
  relief: List<Relief>,  // by episode, for the next plan
  fading: Fading,
  last_expected: List<Rate>,  // by episode, in the last round
  contacts: List<Contact>,    // by server
  next_round: Moment,
}

pub fn Controller.new(
  cluster: Cluster,
  take placements: List<Placement>,
  now: Moment,
) -> Controller {
  require placements.size == cluster.episodes.size
  require placements.all(placement => placement.entries.size == cluster.servers.size)
  proved require rules.orders_fit(cluster, placements)

  claim result.ledger.is_set_up(cluster) and result.contacts.all(one => not one.has_answered)

  estimates = Forecast(cluster)
  copying_starts = schedule.copying_starts(cluster, estimates)
  Controller {
    ledger: Ledger(placements),
    copying_starts,
    scheduled_after: giving_way.scheduled_after(cluster, copying_starts, now),
    planned: cluster.episodes.map(_ => List<ServerId>()),
    forecast: estimates,
    crowding: Crowding(cluster.episodes.size),
    relief: List.filled(cluster.episodes.size, Relief {}),
    fading: Fading(cluster, now),
    last_expected: List.filled(cluster.episodes.size, 0),
    contacts: List.filled(cluster.servers.size, Contact { last_heard: now }),
    next_round: now,
  }
}

pub fn Controller.receive(edit self, server: ServerId, message: ToController, now: Moment) {
  // A receipt doesn't change what any server has been told to keep.
  claim @ledger.placements.size == (old @ledger.placements).size
  claim every episode, placement in @ledger.placements {
    before = (old @ledger.placements)[episode]
    placement.entries.size == before.entries.size
      and every id, entry in placement.entries { entry.order() == before.entries[id].order() }
  }

  // No message takes a confirmed copy away.
  claim every episode, placement in old @ledger.placements {
    every id, entry in placement.entries {
      if entry.status == :confirmed { @ledger.placements[episode].has(id, :confirmed) }
    }
  }

  // Only a server's own receipt for the current order confirms its copy.
  claim every episode, placement in @ledger.placements {
    every id, entry in placement.entries {
      if entry.status == :confirmed and not (old @ledger.placements)[episode].has(id, :confirmed) {
        id == server and message is :receipts(receipts) and any (about, receipt) in receipts {
          about == episode and receipt.version == entry.version and receipt.is_complete
        }
      }
    }
  }

  // A server has answered only once its own receipts have come.
  claim every id, one in @contacts {
    one.has_answered
      == ((old @contacts)[id].has_answered or (id == server and message is :receipts(_)))
  }

  claim every cluster: Cluster {
    if (old @ledger).is_set_up(cluster) { @ledger.is_set_up(cluster) }
  }

  match message {
    // A report may be minutes old, so it isn't taken as a sign of life.
    :traffic(report) => @forecast.accept(server, report)
    :receipts(receipts) => {
      @contacts[server].hear(now)
      @ledger.accept(server, receipts, now)
    }
  }
}

// Plans again if that's due, and returns the messages to send.
pub fn Controller.tick(edit self, cluster: Cluster, now: Moment) -> List<Message> {
  proved require @ledger.is_set_up(cluster)

  // By server, whether it isn't silent, and whether it has ever answered.
  spec answers = (old @contacts).map(one => now - one.last_heard <= 1m + cluster.round_trip())
  spec has_ever_answered = (old @contacts).map(one => one.has_answered)

  claim @ledger.is_set_up(cluster)

  // It confirms no copy, and each change is a new order.
  claim every episode, placement in @ledger.placements {
    every id, entry in placement.entries {
      was = (old @ledger.placements)[episode].entries[id]
      entry == was or (entry.version > was.version and entry.status != :confirmed)
    }
  }

  // Each round drains the servers and carries out one plan, and no copy is ordered or reclaimed in
  // any other way.
  claim drain.clear_servers.calls.size == if now < old @next_round { 0 } else { 1 }
  claim before drain.clear_servers(_, given) { given.now == now and given.is_reachable == answers }

  claim ordering.carry_out.calls.size == if now < old @next_round { 0 } else { 1 }
  claim never uses Placement.add except [ordering.carry_out]
  claim never uses Placement.reclaim except [drain.clear_servers, ordering.carry_out]

  // Each plan's copies are noted as planned now, before any copy is judged to have faded.
  claim Fading.note_plan.calls.size == if now < old @next_round { 0 } else { 1 }
  claim before ordering.carry_out(_, _, carried, _) { Fading.note_plan(_, carried, now) called }

  // Whatever the reason for reclaiming, it only counts on the servers that have answered.
  claim never uses Placement.reclaim except [Ledger.withdraw]
  claim before drain.clear_servers(_, given) { given.has_answered == has_ever_answered }
  claim before ordering.carry_out(_, given, _, _) { given.has_answered == has_ever_answered }
  claim @contacts.map(one => one.has_answered) == has_ever_answered

  // Each round tells every server what it has yet to do, and nothing else.
  claim result.size == if now < old @next_round { 0 } else { cluster.servers.size }
  claim every id, message in result {
    message is :to_server(to, :instructions(given))
      and to == id
      and rules.lists_orders(@ledger.placements, id, rules.is_draining(cluster, id, now), given)
  }

  // No copy is ordered on a server from its drain_from on.
  claim every server, limits in cluster.servers {
    if limits.drain_from is some(from) and now >= from {
      every episode, placement in @ledger.placements {
        placement.entries.get(server) == (old @ledger.placements)[episode].entries.get(server)
          or placement.has(server, :removing)
      }
    }
  }

  // A silent server's copies are left alone.
  claim every server, is_heard in answers {
    if not is_heard {
      every episode, placement in @ledger.placements {
        placement.entries.get(server) == (old @ledger.placements)[episode].entries.get(server)
      }
    }
  }

  // No reclaiming takes an episode below its minimum of sites, or further below it.
  claim every episode in 0..@ledger.placements.size {
    rules.is_no_lower(cluster, old @ledger.placements, @ledger.placements, answers, episode)
  }

  if now < @next_round { return [] }
  @next_round = now + instruction_period
  @correct_forecast(cluster, now)

  expected: List<Rate> = List.filled_by(cluster.episodes.size, episode => {
    if now < @copying_starts[episode] { 0 } else { @forecast.expected(cluster, episode, now) }
  })

  is_reachable = @contacts.map(one => one.is_reachable(cluster, now))
  has_answered = @contacts.map(one => one.has_answered)
  awaited = @awaited(cluster, now)
  round = Round { cluster, now, expected, is_reachable, has_answered, awaited }

  drain.clear_servers(edit @ledger, round)
  plan = Plan(Situation {
    round,
    forecast: @forecast,
    placements: @ledger.placements,
    relief: @relief,
    scheduled_after: @scheduled_after,
    homes_to_follow: if @has_news(round) { none } else { @planned },
  })

  @planned = plan.homes
  @last_expected = expected
  for server, edit one in @contacts { one.was_reachable = is_reachable[server] }

  @fading.note_plan(plan, now)
  ordering.carry_out(edit @ledger, round, plan, @fading)
  @review_crowding(round, plan)
  List.filled_by(cluster.servers.size, id => {
    :to_server(id, :instructions(instructions.for_server(round, plan, @ledger.placements, id)))
  })
}

// An episode expects more readers, or a server is back. Only then are the homes chosen afresh, or
// each copy that was made could change the choice, and take the room of the last.
fn Controller.has_news(self, round: Round) -> Bool {
  for episode, readers in round.expected {
    if readers > @last_expected[episode] { return true }
  }

  @contacts.any(one => one.is_back(round.cluster, round.now))
}

// A draining server's repair isn't waited for, since its copies won't count when it's back.
fn Controller.awaited(self, cluster: Cluster, now: Moment) -> List<ServerId> {
  claim result.all(id => not rules.is_draining(cluster, id, now))

  var servers = List<ServerId>()
  for server, one in @contacts {
    if cluster.is_draining(server, now) { continue }
    if one.is_under_repair(cluster, now) { servers.push(server) }
  }

  servers
}

fn Controller.correct_forecast(edit self, cluster: Cluster, now: Moment) {
  for episode in 0..@ledger.placements.size {
    // A copy may be serving readers before it's confirmed, and after its removal is ordered.
    for server, entry in @ledger.placements[episode].entries {
      if entry.status != :absent { @forecast.note_holder(episode, server, now) }
    }

    if @forecast.correct(cluster, episode) {
      @ledger.note_correction(episode, @forecast.audience(episode), now)
    }
  }
}

fn Controller.review_crowding(edit self, round: Round, plan: Plan) {
  homes = List.filled_by(plan.homes.size, episode => {
    counted = plan.homes[episode].filter(id => {
      @ledger.placements[episode].status(id) == :confirmed
        or giving_way.purpose(round, plan, episode, id) == :readers
    })

    if counted.is_empty() { plan.sources[episode] } else { counted }
  })

  @relief = @crowding.review(Outlook {
    round,
    forecast: @forecast,
    placements: @ledger.placements,
    homes,
    copying_starts: @copying_starts,
  })
}
