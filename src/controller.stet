// The rules that the controller follows. It knows the servers only by their messages.
import ./apportion { Plan, Relief, Situation, PlannedCopy }
import ./cluster { Cluster, EpisodeId, ServerId }
import ./contact { Contact }
import ./crowding { Crowding, Outlook }
import ./demand { Rate }
import ./drain
import ./forecast { Forecast }
import ./ledger { Ledger }
import ./message { Instruction, Message, Purpose, ToController, instruction_period }
import ./placement { Placement }
import ./round { Round }
import ./rules
import ./schedule

// A copy that's no longer in the plan stays this long unless its room is needed, in case the
// readers come back.
const linger = 10m

pub type Controller {
  pub readonly ledger: Ledger,
  pub readonly copying_starts: List<Moment>,   // by episode
  pub readonly planned: List<List<ServerId>>,  // by episode
  pub readonly forecast: Forecast,
  behind_until: Moment?,  // the last release whose copying should have begun before the run
  crowding: Crowding,
  relief: List<Relief>,              // by episode, for the next plan
  last_planned: List<List<Moment>>,  // by episode, and then by server
  last_expected: List<Rate>,         // by episode, in the last round
  contacts: List<Contact>,           // by server
  next_round: Moment,
}

pub fn Controller.new(
  cluster: Cluster,
  take placements: List<Placement>,
  now: Moment,
) -> Controller {
  require placements.size == cluster.episodes.size
  require placements.all(placement => placement.entries.size == cluster.servers.size)
  proved require rules.orders_fit(cluster, placements)

  claim result.ledger.is_set_up(cluster) and result.contacts.all(one => not one.has_answered)

  estimates = Forecast(cluster)
  copying_starts = schedule.copying_starts(cluster, estimates)
  Controller {
    ledger: Ledger(placements),
    copying_starts,
    behind_until: schedule.behind_until(cluster, copying_starts, now),
    planned: cluster.episodes.map(_ => List<ServerId>()),
    forecast: estimates,
    crowding: Crowding(cluster.episodes.size),
    relief: List.filled(cluster.episodes.size, Relief {}),
    last_planned: List.filled(cluster.episodes.size, List.filled(cluster.servers.size, now)),
    last_expected: List.filled(cluster.episodes.size, 0),
    contacts: List.filled(cluster.servers.size, Contact { last_heard: now }),
    next_round: now,
  }
}

pub fn Controller.receive(edit self, server: ServerId, message: ToController, now: Moment) {
  // A receipt doesn't change what any server has been told to keep.
  claim @ledger.placements.size == (old @ledger.placements).size
  claim every episode, placement in @ledger.placements {
    before = (old @ledger.placements)[episode]
    placement.entries.size == before.entries.size
      and every id, entry in placement.entries { entry.order() == before.entries[id].order() }
  }

  // No message takes a confirmed copy away.
  claim every episode, placement in old @ledger.placements {
    every id, entry in placement.entries {
      if entry.status == :confirmed { @ledger.placements[episode].has(id, :confirmed) }
    }
  }

  // Only a server's own receipt for the current order confirms its copy.
  claim every episode, placement in @ledger.placements {
    every id, entry in placement.entries {
      if entry.status == :confirmed and not (old @ledger.placements)[episode].has(id, :confirmed) {
        id == server and message is :receipts(receipts) and any (about, receipt) in receipts {
          about == episode and receipt.version == entry.version and receipt.is_complete
        }
      }
    }
  }

  // A server has answered only once its own receipts have come.
  claim every id, one in @contacts {
    one.has_answered
      == ((old @contacts)[id].has_answered or (id == server and message is :receipts(_)))
  }

  claim every cluster: Cluster {
    if (old @ledger).is_set_up(cluster) { @ledger.is_set_up(cluster) }
  }

  match message {
    // A report may be minutes old, so it isn't taken as a sign of life.
    :traffic(report) => @forecast.accept(server, report)
    :receipts(receipts) => {
      @contacts[server].hear(now)
      @ledger.accept(server, receipts, now)
    }
  }
}

// Plans again if that's due, and returns the messages to send.
pub fn Controller.tick(edit self, cluster: Cluster, now: Moment) -> List<Message> {
  proved require @ledger.is_set_up(cluster)

  // By server, whether it isn't silent, and whether it has ever answered.
  spec answers = (old @contacts).map(one => now - one.last_heard <= 1m + cluster.round_trip())
  spec has_ever_answered = (old @contacts).map(one => one.has_answered)

  claim @ledger.is_set_up(cluster)

  // It confirms no copy, and each change is a new order.
  claim every episode, placement in @ledger.placements {
    every id, entry in placement.entries {
      was = (old @ledger.placements)[episode].entries[id]
      entry == was or (entry.version > was.version and entry.status != :confirmed)
    }
  }

  // Each round drains the servers and carries out one plan, and no copy is ordered or reclaimed in
  // any other way.
  claim drain.clear_servers.calls.size == if now < old @next_round { 0 } else { 1 }
  claim before drain.clear_servers(_, given) { given.now == now and given.is_reachable == answers }

  claim Controller.carry_out.calls.size == if now < old @next_round { 0 } else { 1 }
  claim never uses Placement.add except [Controller.carry_out]
  claim never uses Placement.reclaim except [drain.clear_servers, Controller.carry_out]

  // Whatever the reason for reclaiming, it only counts on the servers that have answered.
  claim never uses Placement.reclaim except [Ledger.withdraw]
  claim before Ledger.withdraw(_, given, _, _) { given.has_answered == has_ever_answered }
  claim @contacts.map(one => one.has_answered) == has_ever_answered

  // Each round tells every server what it has yet to do, and nothing else.
  claim result.size == if now < old @next_round { 0 } else { cluster.servers.size }
  claim every id, message in result {
    message is :to_server(to, :instructions(given))
      and to == id
      and @lists_orders(id, rules.is_draining(cluster, id, now), given)
  }

  // No copy is ordered on a server from its drain_from on.
  claim every server, limits in cluster.servers {
    if limits.drain_from is some(from) and now >= from {
      every episode, placement in @ledger.placements {
        placement.entries.get(server) == (old @ledger.placements)[episode].entries.get(server)
          or placement.has(server, :removing)
      }
    }
  }

  // A silent server's copies are left alone.
  claim every server, is_heard in answers {
    if not is_heard {
      every episode, placement in @ledger.placements {
        placement.entries.get(server) == (old @ledger.placements)[episode].entries.get(server)
      }
    }
  }

  // No reclaiming takes an episode below its minimum of sites, or further below it.
  claim every episode in 0..@ledger.placements.size {
    rules.is_no_lower(cluster, old @ledger.placements, @ledger.placements, answers, episode)
  }

  if now < @next_round { return [] }
  @next_round = now + instruction_period
  @correct_forecast(cluster, now)

  expected: List<Rate> = List.filled_by(cluster.episodes.size, episode => {
    if now < @copying_starts[episode] { 0 } else { @forecast.expected(cluster, episode, now) }
  })

  is_reachable = @contacts.map(one => one.is_reachable(cluster, now))
  has_answered = @contacts.map(one => one.has_answered)
  awaited = @awaited(cluster, now)
  round = Round { cluster, now, expected, is_reachable, has_answered, awaited }

  drain.clear_servers(edit @ledger, round)
  plan = Plan(Situation {
    round,
    forecast: @forecast,
    placements: @ledger.placements,
    relief: @relief,
    behind_until: @behind_until,
    last_homes: if @has_news(round) { [] } else { @planned },
  })

  @planned = plan.homes
  @last_expected = expected
  for server, edit one in @contacts { one.was_reachable = is_reachable[server] }

  @carry_out(round, plan)
  @review_crowding(round, plan)
  List.filled_by(
    cluster.servers.size,
    id => :to_server(id, :instructions(@instructions(round, plan, id))),
  )
}

// An episode expects more readers, or a server is back. Only then are the homes chosen afresh, or
// each copy that was made could change the choice, and take the room of the last.
fn Controller.has_news(self, round: Round) -> Bool {
  for episode, readers in round.expected {
    if readers > @last_expected[episode] { return true }
  }

  @contacts.any(one => one.is_back(round.cluster, round.now))
}

// A draining server's repair isn't waited for, since its copies won't count when it's back.
fn Controller.awaited(self, cluster: Cluster, now: Moment) -> List<ServerId> {
  claim result.all(id => not rules.is_draining(cluster, id, now))

  var servers = List<ServerId>()
  for server, one in @contacts {
    if cluster.is_draining(server, now) { continue }
    if one.is_under_repair(cluster, now) { servers.push(server) }
  }

  servers
}

fn purpose(round: Round, plan: Plan, episode: EpisodeId, server: ServerId) -> Purpose {
  if plan.is_for_readers(episode, server) { return :readers }
  release = round.cluster.episodes[episode].release
  if round.now < release { :precaution_by(release) } else { :precaution }
}

fn Controller.carry_out(edit self, round: Round, plan: Plan) {
  proved require rules.suits(round, plan, @ledger.placements)
  proved require plan.standing.all(
    one => rules.can_make(round, plan, one, @ledger.placements)
      or rules.is_kept(plan, one, @ledger.placements)
  )
  proved require plan.spares.all(spare => rules.can_make(round, plan, spare, @ledger.placements))

  claim rules.suits(round, plan, @ledger.placements)
    and rules.is_followed(round, plan, old @ledger.placements, @ledger.placements)
  claim every wanted in plan.standing + plan.spares {
    rules.is_in_hand(round, plan, wanted, old @ledger.placements, @ledger.placements)
      or rules.awaits_answer(round, plan, wanted.server, old @ledger.placements)
  }

  claim every episode in 0..@ledger.placements.size {
    rules.is_no_lower(
      round.cluster,
      old @ledger.placements,
      @ledger.placements,
      round.is_reachable,
      episode,
    )
  } by {
    rules.minimum_survives(
      round,
      old @ledger.placements,
      @ledger.placements,
      plan.homes[episode],
      episode,
    )
  }

  copies = plan.standing + plan.spares
  for at, wanted in copies {
    invariant rules.suits(round, plan, @ledger.placements)
      and rules.is_followed(round, plan, old @ledger.placements, @ledger.placements)
    invariant every done in copies[..at] {
      rules.is_in_hand(round, plan, done, old @ledger.placements, @ledger.placements)
        or rules.awaits_answer(round, plan, done.server, old @ledger.placements)
    }

    @start_copy(round, plan, wanted)
  }

  for episode in 0..@ledger.placements.size { @reclaim_faded(round, plan, episode) }
}

fn Controller.correct_forecast(edit self, cluster: Cluster, now: Moment) {
  for episode in 0..@ledger.placements.size {
    // A copy may be serving readers before it's confirmed, and after its removal is ordered.
    for server, entry in @ledger.placements[episode].entries {
      if entry.status != :absent { @forecast.note_holder(episode, server, now) }
    }

    if @forecast.correct(cluster, episode) {
      @ledger.note_correction(episode, @forecast.audience(episode), now)
    }
  }
}

fn Controller.review_crowding(edit self, round: Round, plan: Plan) {
  homes = List.filled_by(plan.homes.size, episode => {
    counted = plan.homes[episode].filter(id => {
      plan.is_for_readers(episode, id) or @ledger.placements[episode].status(id) == :confirmed
    })

    if counted.is_empty() { plan.sources[episode] } else { counted }
  })

  @relief = @crowding.review(Outlook {
    round,
    forecast: @forecast,
    placements: @ledger.placements,
    homes,
    copying_starts: @copying_starts,
  })
}

fn Controller.start_copy(edit self, round: Round, plan: Plan, wanted: PlannedCopy) {
  proved require rules.suits(round, plan, @ledger.placements)
  proved require rules.can_make(round, plan, wanted, @ledger.placements)
    or rules.is_kept(plan, wanted, @ledger.placements)

  claim rules.suits(round, plan, @ledger.placements)
    and rules.is_followed(round, plan, old @ledger.placements, @ledger.placements)
  claim rules.is_in_hand(round, plan, wanted, old @ledger.placements, @ledger.placements)
    or rules.awaits_answer(round, plan, wanted.server, old @ledger.placements)

  PlannedCopy { episode, server } = wanted
  placement = @ledger.placements[episode]
  if placement.status(server).is_kept { return }

  // One copy at a time for each source. Starting them all would only make the first finish later.
  sources = placement.sources(round.is_reachable).size
  under_way = placement.servers_with(:copying).count(id => {
    round.is_reachable[id]
      and not round.cluster.is_much_slower(episode, id, server)
      and not purpose(round, plan, episode, id).gives_way_to(purpose(round, plan, episode, server))
  })

  if under_way >= sources { return }

  if not @make_room(round, plan, wanted) { return }
  spec before = @ledger.placements
  @ledger.order(episode, server, round.now)
  proof rules.one_more_copy_fits(round.cluster, before, @ledger.placements, episode, server)
}

// Reclaims copies that aren't in the plan, starting with the least read. The plan fits on the
// disk, so that frees enough, unless one has to stay until another server answers. Returns whether
// there's room.
fn Controller.make_room(edit self, round: Round, plan: Plan, wanted: PlannedCopy) -> Bool {
  proved require rules.suits(round, plan, @ledger.placements)
    and rules.is_open(round, wanted.server)
  proved require rules.is_planned(plan, wanted.episode, wanted.server)
  proved require not @ledger.placements[wanted.episode].keeps(wanted.server)

  claim rules.suits(round, plan, @ledger.placements)
    and rules.is_followed(round, plan, old @ledger.placements, @ledger.placements)
  claim not @ledger.placements[wanted.episode].keeps(wanted.server)
  claim result == rules.has_room(round, @ledger.placements, wanted)
  claim result or rules.awaits_answer(round, plan, wanted.server, old @ledger.placements)
  claim if rules.has_room(round, old @ledger.placements, wanted) {
    @ledger.placements == old @ledger.placements
  }

  server = wanted.server
  var unplanned = List<EpisodeId>()
  for episode, placement in @ledger.placements {
    invariant every id in 0..episode {
      if @ledger.placements[id].keeps(server) {
        rules.is_planned(plan, id, server) or unplanned.has(id)
      }
    }

    is_planned = plan.homes[episode].has(server)
    if placement.status(server).is_kept and not is_planned { unplanned.push(episode) }
  }

  size_kb = round.cluster.episodes[wanted.episode].size_kb()
  unplanned.sort_by(id => round.expected[id])
  for at, episode in unplanned {
    invariant rules.awaits_answer(round, plan, server, old @ledger.placements)
      or every id in unplanned[..at] { not @ledger.placements[id].keeps(server) }

    if apportion.vacant_kb(round.cluster, @ledger.placements, server) >= size_kb { return true }
    @reclaim(round, plan, episode, server)
  }

  prove if not rules.awaits_answer(round, plan, server, old @ledger.placements) {
    rules.has_room(round, @ledger.placements, wanted)
  } by {
    rules.plan_leaves_room(round.cluster, @ledger.placements, plan.homes, wanted.episode, server)
  }

  apportion.vacant_kb(round.cluster, @ledger.placements, server) >= size_kb
}

// The episode is out, the copy hasn't been planned for 10 minutes, and its server is open.
spec fn Controller.has_faded(self, round: Round, plan: Plan, episode: Int, server: Int) -> Bool {
  details = round.cluster.episodes.get(episode) else return false
  last_planned = @last_planned.get(episode)?.get(server) else return false
  round.now >= details.release
    and not rules.is_planned(plan, episode, server)
    and round.now - last_planned >= 10m
    and rules.is_open(round, server)
}

fn Controller.reclaim_faded(edit self, round: Round, plan: Plan, episode: EpisodeId) {
  proved require rules.suits(round, plan, @ledger.placements) and episode < @ledger.placements.size

  claim rules.suits(round, plan, @ledger.placements)
    and rules.is_followed(round, plan, old @ledger.placements, @ledger.placements)

  // Every copy that has faded is reclaimed, unless its episode is in doubt, and no other.
  spec is_in_doubt = rules.is_in_doubt(round, (old @ledger.placements)[episode])
  claim every server, entry in @ledger.placements[episode].entries {
    if (old self).has_faded(round, plan, episode, server) {
      not entry.status.is_kept or is_in_doubt
    } else {
      entry == (old @ledger.placements)[episode].entries[server]
    }
  }

  // The 10 minutes start again in each round that a copy is planned.
  claim if @last_planned.get(episode) is some(times) {
    every server, time in times {
      time
        == if rules.is_planned(plan, episode, server) {
          round.now
        } else {
          (old @last_planned)[episode][server]
        }
    }
  }

  for server in plan.homes[episode] { @last_planned[episode][server] = round.now }
  if round.now < round.cluster.episodes[episode].release { return }
  for server in 0..round.cluster.servers.size {
    invariant rules.suits(round, plan, @ledger.placements)
      and rules.is_followed(round, plan, old @ledger.placements, @ledger.placements)
    invariant every id, entry in @ledger.placements[episode].entries {
      if id < server and (old self).has_faded(round, plan, episode, id) {
        not entry.status.is_kept or is_in_doubt
      } else {
        entry == (old @ledger.placements)[episode].entries[id]
      }
    }

    if not @ledger.placements[episode].status(server).is_kept { continue }
    if not round.is_open(server) { continue }
    if round.now - @last_planned[episode][server] >= linger {
      @reclaim(round, plan, episode, server)
    }
  }
}

fn Controller.reclaim(edit self, round: Round, plan: Plan, episode: EpisodeId, server: ServerId) {
  proved require rules.suits(round, plan, @ledger.placements) and episode < @ledger.placements.size
  proved require not rules.is_planned(plan, episode, server) and rules.is_open(round, server)

  claim rules.suits(round, plan, @ledger.placements)
    and rules.is_followed(round, plan, old @ledger.placements, @ledger.placements)

  // The planned copies keep the minimum, so it's only refused while they're in doubt.
  claim if @ledger.placements[episode].keeps(server) {
    (old @ledger.placements)[episode].has(server, :confirmed)
      and rules.is_in_doubt(round, (old @ledger.placements)[episode])
  }

  claim every id, placement in @ledger.placements {
    every at, entry in placement.entries {
      (id == episode and at == server) or entry == (old @ledger.placements)[id].entries[at]
    }
  }

  proof rules.plan_can_spare(round, @ledger.placements, plan.homes[episode], episode, server)
  @ledger.withdraw(round, episode, server)
}

// These are the current orders for the server's unfinished copies and removals, and all of them.
// But a draining server is only told of its removals.
pub spec fn Controller.lists_orders(
  self,
  server: Int,
  is_draining: Bool,
  instructions: [Instruction],
) -> Bool {
  is_current = instructions.all(given => {
    @ledger.placements.get(given.episode)?.entries.get(server) is some(entry)
      and given.order.version == entry.version
      and entry.status == (if given.order.keep { :copying } else { :removing })
      and not (is_draining and given.order.keep)
  })

  is_current and every episode, placement in @ledger.placements {
    if (placement.has(server, :copying) and not is_draining) or placement.has(server, :removing) {
      instructions.any(given => given.episode == episode)
    }
  }
}

// Every order that a server hasn't finished, so a lost one is simply sent again. Removals come
// first, to free the room for the rest, which go by their purpose, by when they're needed, and then
// by demand.
fn Controller.instructions(self, round: Round, plan: Plan, server: ServerId) -> List<Instruction> {
  proved require @ledger.placements.size == round.cluster.episodes.size

  claim @lists_orders(server, rules.is_draining(round.cluster, server, round.now), result)
  claim result.all(given => rules.gives_purpose(round, plan, given, server))

  // No copy for readers is fetched behind one that's needed later, or that's only a precaution.
  // And no release's precaution is behind that of an episode that's out, or that opens later.
  claim every at, given in result {
    every ahead in result[..at] {
      if ahead.order.keep and given.order.keep {
        first = round.cluster.episodes[ahead.episode].release
        second = round.cluster.episodes[given.episode].release
        if given.purpose == :readers {
          ahead.purpose == :readers and first <= max(second, round.now)
        } else {
          ahead.purpose == :readers or second <= round.now or round.now < first <= second
        }
      }
    }
  }

  var instructions = List<Instruction>()
  for episode, placement in @ledger.placements {
    invariant instructions.all(given => rules.gives_purpose(round, plan, given, server))

    entry = placement.entries[server]
    if not entry.status.awaits_receipt { continue }

    // A silent server's copy can't be canceled yet, but mustn't begin when the server is back.
    if entry.status == :copying and round.is_draining(server) { continue }
    sources = round.cluster.without_slow(episode, placement.sources(round.is_reachable))
    why = purpose(round, plan, episode, server)
    instructions.push(Instruction { episode, order: entry.order(), sources, purpose: why })
  }

  instructions.sort_by(given => {
    needed = max(round.cluster.episodes[given.episode].release, round.now)
    (given.order.keep, given.purpose.rank(), needed, -round.expected[given.episode])
  })

  instructions
}
