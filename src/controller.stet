// The rules that the controller follows. It knows the servers only by their messages.
import ./apportion { Plan, Relief, Situation, PlannedCopy }
import ./cluster { Cluster, EpisodeId, ServerId }
import ./crowding { Crowding, Outlook }
import ./demand { Rate }
import ./forecast { Forecast }
import ./message { Instruction, Message, Purpose, ToController, instruction_period }
import ./placement { Entry, Placement }
import ./rules
import ./schedule

// A server is planned around once its answers are this overdue.
const silence_limit = 1m

// A copy that's no longer in the plan stays this long unless its room is needed, in case the
// readers come back.
const linger = 10m

pub type CopyChange = ordered | confirmed | reclaimed | canceled

pub type Event =
  | copy_changed(EpisodeId, ServerId, CopyChange)
  | corrected(EpisodeId, audience: Size)

pub type Controller {
  pub readonly placements: List<Placement>,    // by episode
  pub readonly copying_starts: List<Moment>,   // by episode
  pub readonly planned: List<List<ServerId>>,  // by episode
  pub readonly journal: List<(Moment, Event)> = [],
  pub readonly forecast: Forecast,
  behind_until: Moment?,  // the last release whose copying should have begun before the run
  crowding: Crowding,
  relief: List<Relief>,              // by episode, for the next plan
  last_planned: List<List<Moment>>,  // by episode, and then by server
  last_heard: List<Moment>,          // by server, or the start if it has never answered
  has_answered: List<Bool>,          // by server
  last_expected: List<Rate>,         // by episode, in the last round
  was_reachable: List<Bool>,         // by server, in the last round
  next_round: Moment,
}

// It has an entry for each episode and server, and has told no server to keep more than fits.
pub spec fn Controller.is_set_up(self, cluster: Cluster) -> Bool {
  @placements.size == cluster.episodes.size
    and @placements.all(placement => placement.entries.size == cluster.servers.size)
    and rules.orders_fit(cluster, @placements)
}

pub fn Controller.new(
  cluster: Cluster,
  take placements: List<Placement>,
  now: Moment,
) -> Controller {
  require placements.size == cluster.episodes.size
  require placements.all(placement => placement.entries.size == cluster.servers.size)
  proved require rules.orders_fit(cluster, placements)

  claim result.is_set_up(cluster) and not result.has_answered.has(true)

  estimates = Forecast(cluster)
  by_server = List.filled(cluster.servers.size, now)
  copying_starts = schedule.copying_starts(cluster, estimates)
  Controller {
    placements,
    copying_starts,
    behind_until: schedule.behind_until(cluster, copying_starts, now),
    planned: cluster.episodes.map(_ => List<ServerId>()),
    forecast: estimates,
    crowding: Crowding(cluster.episodes.size),
    relief: List.filled(cluster.episodes.size, Relief {}),
    last_planned: List.filled(cluster.episodes.size, by_server),
    last_heard: by_server,
    has_answered: List.filled(cluster.servers.size, false),
    last_expected: List.filled(cluster.episodes.size, 0),
    was_reachable: List.filled(cluster.servers.size, true),
    next_round: now,
  }
}

pub fn Controller.receive(edit self, server: ServerId, message: ToController, now: Moment) {
  // A receipt doesn't change what any server has been told to keep.
  claim @placements.size == (old @placements).size
  claim every episode, placement in @placements {
    before = (old @placements)[episode]
    placement.entries.size == before.entries.size
      and every id, entry in placement.entries { entry.order() == before.entries[id].order() }
  }

  // No message takes a confirmed copy away.
  claim every episode, placement in old @placements {
    every id, entry in placement.entries {
      if entry.status == :confirmed { @placements[episode].has(id, :confirmed) }
    }
  }

  // Only a server's own receipt for the current order confirms its copy.
  claim every episode, placement in @placements {
    every id, entry in placement.entries {
      if entry.status == :confirmed and not (old @placements)[episode].has(id, :confirmed) {
        id == server and message is :receipts(receipts) and any (about, receipt) in receipts {
          about == episode and receipt.version == entry.version and receipt.is_complete
        }
      }
    }
  }

  // A server has answered only once its own receipts have come.
  claim every id, has in @has_answered {
    has == ((old @has_answered)[id] or (id == server and message is :receipts(_)))
  }

  claim every cluster: Cluster {
    if (old self).is_set_up(cluster) { @is_set_up(cluster) }
  }

  match message {
    // A report may be minutes old, so it isn't taken as a sign of life.
    :traffic(report) => @forecast.accept(server, report)
    :receipts(receipts) => {
      @last_heard[server] = now
      @has_answered[server] = true
      for (episode, receipt) in receipts {
        edit placement = @placements[episode]
        was_copying = placement.status(server) == :copying
        placement.accept(server, receipt)
        if was_copying and placement.status(server) == :confirmed {
          @journal.push((now, :copy_changed(episode, server, :confirmed)))
        }
      }
    }
  }
}

// Plans again if that's due, and returns the messages to send.
pub fn Controller.tick(edit self, cluster: Cluster, now: Moment) -> List<Message> {
  proved require @is_set_up(cluster)

  claim @is_set_up(cluster)

  // It confirms no copy, and each change is a new order.
  claim every episode, placement in @placements {
    every id, entry in placement.entries {
      was = (old @placements)[episode].entries[id]
      entry == was or (entry.version > was.version and entry.status != :confirmed)
    }
  }

  // Each round drains the servers and carries out one plan, and no copy is ordered or reclaimed in
  // any other way.
  claim Controller.drain.calls.size == if now < old @next_round { 0 } else { 1 }
  claim before Controller.drain(_, _, answers, time) {
    time == now
      and answers == (old @last_heard).map(heard => now - heard <= 1m + cluster.round_trip())
  }

  claim Controller.carry_out.calls.size == if now < old @next_round { 0 } else { 1 }
  claim never uses Placement.add except [Controller.carry_out]
  claim never uses Placement.reclaim except [Controller.drain, Controller.carry_out]

  // Whatever the reason for reclaiming, it only counts on the servers that have answered.
  claim never uses Placement.reclaim except [Controller.withdraw]
  claim @has_answered == old @has_answered

  // Each round tells every server what it has yet to do, and nothing else.
  claim result.size == if now < old @next_round { 0 } else { cluster.servers.size }
  claim every id, message in result {
    message is :to_server(to, :instructions(given))
      and to == id
      and @lists_orders(id, rules.is_draining(cluster, id, now), given)
  }

  // No copy is ordered on a server from its drain_from on.
  claim every server, limits in cluster.servers {
    if limits.drain_from is some(from) and now >= from {
      every episode, placement in @placements {
        placement.entries.get(server) == (old @placements)[episode].entries.get(server)
          or placement.has(server, :removing)
      }
    }
  }

  // A silent server's copies are left alone.
  claim every server, heard in old @last_heard {
    if now - heard > 1m + cluster.round_trip() {
      every episode, placement in @placements {
        placement.entries.get(server) == (old @placements)[episode].entries.get(server)
      }
    }
  }

  // No reclaiming takes an episode below its minimum of sites, or further below it.
  claim every episode in 0..@placements.size {
    answers = (old @last_heard).map(heard => now - heard <= 1m + cluster.round_trip())
    rules.is_no_lower(cluster, old @placements, @placements, answers, episode)
  }

  if now < @next_round { return [] }
  @next_round = now + instruction_period
  @correct_forecast(cluster, now)

  expected: List<Rate> = List.filled_by(cluster.episodes.size, episode => {
    if now < @copying_starts[episode] { 0 } else { @forecast.expected(cluster, episode, now) }
  })

  is_reachable = @last_heard.map(heard => now - heard <= silence_limit + cluster.round_trip())
  @drain(cluster, is_reachable, now)

  awaited = @awaited(cluster, now)
  plan = Plan(Situation {
    cluster,
    forecast: @forecast,
    placements: @placements,
    expected,
    relief: @relief,
    is_reachable,
    awaited,
    behind_until: @behind_until,
    last_homes: if @has_news(expected, is_reachable) { [] } else { @planned },
    now,
  })

  @planned = plan.homes
  @last_expected = expected
  @was_reachable = is_reachable

  round = Round { cluster, plan, expected, is_reachable, awaited, now }
  @carry_out(round)
  @review_crowding(round)
  List.filled_by(
    cluster.servers.size,
    id => :to_server(id, :instructions(@instructions(round, id))),
  )
}

// An episode expects more readers, or a server is back. Only then are the homes chosen afresh, or
// each copy that was made could change the choice, and take the room of the last.
fn Controller.has_news(self, expected: [Rate], is_reachable: [Bool]) -> Bool {
  for episode, readers in expected {
    if readers > @last_expected[episode] { return true }
  }

  for server, answers in is_reachable {
    if answers and not @was_reachable[server] { return true }
  }

  false
}

// Takes from the draining servers all that the minimums let go. A copy that has to stay is a source
// for its replacement, so the slowest links are cleared first.
fn Controller.drain(edit self, cluster: Cluster, is_reachable: [Bool], now: Moment) {
  require is_reachable.size == cluster.servers.size
  proved require @is_set_up(cluster)

  claim @is_set_up(cluster)
  claim every episode, placement in @placements {
    was = (old @placements)[episode]
    rules.is_drained(cluster, was, placement, is_reachable, @has_answered, episode, now)
  }

  var servers = cluster.draining(now).filter(id => is_reachable[id])
  servers.sort_by(id => cluster.servers[id].transfer_kb_per_second)
  for episode in 0..@placements.size {
    invariant every id, placement in @placements {
      was = (old @placements)[id]
      if id < episode {
        rules.is_drained(cluster, was, placement, is_reachable, @has_answered, id, now)
      } else {
        placement == was
      }
    }

    @drain_episode(cluster, is_reachable, servers, episode, now)
  }
}

fn Controller.drain_episode(
  edit self,
  cluster: Cluster,
  is_reachable: [Bool],
  servers: [ServerId],
  episode: EpisodeId,
  now: Moment,
) {
  proved require @is_set_up(cluster) and is_reachable.size == cluster.servers.size
  proved require episode < @placements.size and servers.all(id => id < is_reachable.size)
  proved require every id in 0..is_reachable.size {
    servers.has(id) == (is_reachable[id] and rules.is_draining(cluster, id, now))
  }

  spec was = (old @placements)[episode]
  claim @is_set_up(cluster)
  claim every id, placement in @placements { id == episode or placement == (old @placements)[id] }
  claim rules.is_drained(
    cluster,
    was,
    @placements[episode],
    is_reachable,
    @has_answered,
    episode,
    now,
  )

  for at, server in servers {
    invariant every id, placement in @placements {
      id == episode or placement == (old @placements)[id]
    }

    // The minimum holds after each copy goes, and one that had to stay is still needed.
    invariant rules.drains_safely(cluster, was, @placements[episode], is_reachable, episode, now)
    invariant every id in servers[..at] {
      not @placements[episode].keeps(id)
        or rules.is_needed(cluster, @placements[episode], is_reachable, @has_answered, episode, id)
    }

    spec before = @placements[episode]
    @withdraw(cluster, is_reachable, episode, server, now)
    proof rules.one_copy_fewer(
      cluster,
      before,
      @placements[episode],
      is_reachable,
      @has_answered,
      episode,
      server,
    )
  }
}

// The servers that have counted as silent for no longer than a repair may take. One that's draining
// isn't waited for, since its copies won't count when it's back.
fn Controller.awaited(self, cluster: Cluster, now: Moment) -> List<ServerId> {
  claim result.all(id => not rules.is_draining(cluster, id, now))

  var servers = List<ServerId>()
  for server, heard in @last_heard {
    if cluster.is_draining(server, now) { continue }
    silent_for = now - heard - silence_limit - cluster.round_trip()
    if 0s < silent_for <= cluster.repair { servers.push(server) }
  }

  servers
}

// What one round of planning has worked out.
data Round {
  cluster: read Cluster,
  plan: read Plan,
  expected: [Rate],
  is_reachable: [Bool],
  awaited: [ServerId],
  now: Moment,
}

fn Round.purpose(self, episode: EpisodeId, server: ServerId) -> Purpose {
  if @plan.is_for_readers(episode, server) { return :readers }
  release = @cluster.episodes[episode].release
  if @now < release { :precaution_by(release) } else { :precaution }
}

spec fn Round.is_planned(self, episode: Int, server: Int) -> Bool {
  0 <= episode < @plan.homes.size and @plan.homes[episode].any(home => home == server)
}

// It's neither silent nor draining.
spec fn Round.is_open(self, server: Int) -> Bool {
  @is_reachable.get(server) == true and not rules.is_draining(@cluster, server, @now)
}

// The plan is for these placements, and keeps enough of their copies for the minimums. Both the
// plan and the orders so far fit on the disks.
spec fn Round.suits(self, placements: [Placement]) -> Bool {
  placements.size == @cluster.episodes.size
    and @plan.homes.size == placements.size
    and @is_reachable.size == @cluster.servers.size
    and rules.plan_fits(@cluster, @plan.homes)
    and rules.orders_fit(@cluster, placements)
    and every episode, homes in @plan.homes {
      placements[episode].entries.size == @cluster.servers.size
        and rules.keeps_minimum(@cluster, placements, @is_reachable, @now, homes, episode)
    }
}

// A copy is only ordered if it's planned, and only reclaimed if it isn't. Neither happens on a
// silent or draining server.
spec fn Round.allows(self, episode: Int, server: Int, before: Entry, after: Entry) -> Bool {
  if after == before { return true }
  is_planned = @is_planned(episode, server)
  @is_open(server)
    and before.status.is_kept != is_planned
    and after.status == (if is_planned { :copying } else { :removing })
    and after.version == before.version + 1
}

spec fn Round.is_followed(self, before: [Placement], after: [Placement]) -> Bool {
  after.size == before.size and every episode, placement in after {
    placement.entries.size == before[episode].entries.size
      and every server, entry in placement.entries {
        @allows(episode, server, before[episode].entries[server], entry)
      }
  }
}

// It's planned on an open server, and can be sent by one that this round won't take it from.
spec fn Round.can_make(self, wanted: PlannedCopy, placements: [Placement]) -> Bool {
  placement = placements.get(wanted.episode) else return false
  @is_planned(wanted.episode, wanted.server)
    and @is_open(wanted.server)
    and any source in 0..@is_reachable.size {
      rules.is_live(placement, @is_reachable, source)
        and (@is_planned(wanted.episode, source) or not @is_open(source))
    }
}

spec fn Round.is_kept(self, wanted: PlannedCopy, placements: [Placement]) -> Bool {
  @is_planned(wanted.episode, wanted.server)
    and placements.get(wanted.episode)?.keeps(wanted.server) == true
}

// It's been ordered, or it's waiting its turn behind another copy of its episode. That one is
// planned too, or was under way as the round began, and isn't on a much slower link.
spec fn Round.is_in_hand(
  self,
  wanted: PlannedCopy,
  before: [Placement],
  after: [Placement],
) -> Bool {
  was = before.get(wanted.episode) else return false
  placement = after.get(wanted.episode) else return false
  placement.keeps(wanted.server) or any id, is_reachable in @is_reachable {
    is_reachable
      and not rules.is_much_slower(@cluster, wanted.episode, id, wanted.server)
      and (was.has(id, :copying)
        or (placement.has(id, :copying) and @is_planned(wanted.episode, id)))
  }
}

// The server has an unplanned copy of an episode that's in doubt.
spec fn Round.awaits_answer(
  self,
  server: Int,
  placements: [Placement],
  has_answered: [Bool],
) -> Bool {
  any episode, placement in placements {
    placement.has(server, :confirmed)
      and not @is_planned(episode, server)
      and rules.is_in_doubt(placement, @is_reachable, has_answered)
  }
}

spec fn Round.has_room(self, placements: [Placement], wanted: PlannedCopy) -> Bool {
  limits = @cluster.servers.get(wanted.server) else return false
  episode = @cluster.episodes.get(wanted.episode) else return false
  rules.kept_kb(@cluster, placements, wanted.server) + episode.size_kb() <= limits.disk_kb
}

fn Controller.carry_out(edit self, round: Round) {
  proved require round.suits(@placements)
  proved require round.plan.standing.all(
    one => round.can_make(one, @placements) or round.is_kept(one, @placements)
  )
  proved require round.plan.spares.all(spare => round.can_make(spare, @placements))

  claim round.suits(@placements) and round.is_followed(old @placements, @placements)
  claim every wanted in round.plan.standing + round.plan.spares {
    round.is_in_hand(wanted, old @placements, @placements)
      or round.awaits_answer(wanted.server, old @placements, @has_answered)
  }

  claim every episode in 0..@placements.size {
    rules.is_no_lower(round.cluster, old @placements, @placements, round.is_reachable, episode)
  } by {
    rules.minimum_survives(
      round.cluster,
      old @placements,
      @placements,
      round.is_reachable,
      round.now,
      round.plan.homes[episode],
      episode,
    )
  }

  copies = round.plan.standing + round.plan.spares
  for at, wanted in copies {
    invariant round.suits(@placements) and round.is_followed(old @placements, @placements)
    invariant every done in copies[..at] {
      round.is_in_hand(done, old @placements, @placements)
        or round.awaits_answer(done.server, old @placements, @has_answered)
    }

    @start_copy(round, wanted)
  }

  for episode in 0..@placements.size { @reclaim_faded(round, episode) }
}

fn Controller.correct_forecast(edit self, cluster: Cluster, now: Moment) {
  for episode, placement in @placements {
    // A copy may be serving readers before it's confirmed, and after its removal is ordered.
    for server, entry in placement.entries {
      if entry.status != :absent { @forecast.note_holder(episode, server, now) }
    }

    if @forecast.correct(cluster, episode) {
      @journal.push((now, :corrected(episode, @forecast.audience(episode))))
    }
  }
}

fn Controller.review_crowding(edit self, round: Round) {
  Round { cluster, plan, expected, is_reachable, awaited, now } = round
  known = Situation {
    cluster,
    forecast: @forecast,
    placements: @placements,
    expected,
    relief: @relief,
    is_reachable,
    awaited,
    now,
  }

  homes = List.filled_by(plan.homes.size, episode => {
    counted = plan.homes[episode].filter(id => {
      plan.is_for_readers(episode, id) or known.placements[episode].status(id) == :confirmed
    })

    if counted.is_empty() { plan.sources[episode] } else { counted }
  })

  @relief = @crowding.review(Outlook { known, homes, copying_starts: @copying_starts })
}

fn Controller.start_copy(edit self, round: Round, wanted: PlannedCopy) {
  proved require round.suits(@placements)
  proved require round.can_make(wanted, @placements) or round.is_kept(wanted, @placements)

  claim round.suits(@placements) and round.is_followed(old @placements, @placements)
  claim round.is_in_hand(wanted, old @placements, @placements)
    or round.awaits_answer(wanted.server, old @placements, @has_answered)

  PlannedCopy { episode, server } = wanted
  placement = @placements[episode]
  if placement.status(server).is_kept { return }

  // One copy at a time for each source. Starting them all would only make the first finish later.
  sources = placement.sources(round.is_reachable).size
  under_way = placement.servers_with(:copying).count(id => {
    round.is_reachable[id]
      and not round.cluster.is_much_slower(episode, id, server)
      and not round.purpose(episode, id).gives_way_to(round.purpose(episode, server))
  })

  if under_way >= sources { return }

  if not @make_room(round, wanted) { return }
  spec before = @placements
  @placements[episode].add(server)
  proof rules.one_more_copy_fits(round.cluster, before, @placements, episode, server)
  @journal.push((round.now, :copy_changed(episode, server, :ordered)))
}

// Reclaims copies that aren't in the plan, starting with the least read. The plan fits on the
// disk, so that frees enough, unless one has to stay until another server answers. Returns whether
// there's room.
fn Controller.make_room(edit self, round: Round, wanted: PlannedCopy) -> Bool {
  proved require round.suits(@placements) and round.is_open(wanted.server)
  proved require round.is_planned(wanted.episode, wanted.server)
  proved require not @placements[wanted.episode].keeps(wanted.server)

  claim round.suits(@placements) and round.is_followed(old @placements, @placements)
  claim not @placements[wanted.episode].keeps(wanted.server)
  claim result == round.has_room(@placements, wanted)
  claim result or round.awaits_answer(wanted.server, old @placements, @has_answered)
  claim if round.has_room(old @placements, wanted) { @placements == old @placements }

  server = wanted.server
  var unplanned = List<EpisodeId>()
  for episode, placement in @placements {
    invariant every id in 0..episode {
      if @placements[id].keeps(server) { round.is_planned(id, server) or unplanned.has(id) }
    }

    is_planned = round.plan.homes[episode].has(server)
    if placement.status(server).is_kept and not is_planned { unplanned.push(episode) }
  }

  size_kb = round.cluster.episodes[wanted.episode].size_kb()
  unplanned.sort_by(id => round.expected[id])
  for at, episode in unplanned {
    invariant round.awaits_answer(server, old @placements, @has_answered)
      or every id in unplanned[..at] { not @placements[id].keeps(server) }

    if apportion.vacant_kb(round.cluster, @placements, server) >= size_kb { return true }
    @reclaim(round, episode, server)
  }

  prove if not round.awaits_answer(server, old @placements, @has_answered) {
    round.has_room(@placements, wanted)
  } by {
    rules.plan_leaves_room(round.cluster, @placements, round.plan.homes, wanted.episode, server)
  }

  apportion.vacant_kb(round.cluster, @placements, server) >= size_kb
}

// The episode is out, the copy hasn't been planned for 10 minutes, and its server is open.
spec fn Controller.has_faded(self, round: Round, episode: Int, server: Int) -> Bool {
  details = round.cluster.episodes.get(episode) else return false
  last_planned = @last_planned.get(episode)?.get(server) else return false
  round.now >= details.release
    and not round.is_planned(episode, server)
    and round.now - last_planned >= 10m
    and round.is_open(server)
}

fn Controller.reclaim_faded(edit self, round: Round, episode: EpisodeId) {
  proved require round.suits(@placements) and episode < @placements.size

  claim round.suits(@placements) and round.is_followed(old @placements, @placements)

  // Every copy that has faded is reclaimed, unless its episode is in doubt, and no other.
  spec is_in_doubt =
    rules.is_in_doubt((old @placements)[episode], round.is_reachable, old @has_answered)
  claim every server, entry in @placements[episode].entries {
    if (old self).has_faded(round, episode, server) {
      not entry.status.is_kept or is_in_doubt
    } else {
      entry == (old @placements)[episode].entries[server]
    }
  }

  // The 10 minutes start again in each round that a copy is planned.
  claim if @last_planned.get(episode) is some(times) {
    every server, time in times {
      time
        == if round.is_planned(episode, server) {
          round.now
        } else {
          (old @last_planned)[episode][server]
        }
    }
  }

  for server in round.plan.homes[episode] { @last_planned[episode][server] = round.now }
  if round.now < round.cluster.episodes[episode].release { return }
  for server, is_reachable in round.is_reachable {
    invariant round.suits(@placements) and round.is_followed(old @placements, @placements)
    invariant every id, entry in @placements[episode].entries {
      if id < server and (old self).has_faded(round, episode, id) {
        not entry.status.is_kept or is_in_doubt
      } else {
        entry == (old @placements)[episode].entries[id]
      }
    }

    if not @placements[episode].status(server).is_kept { continue }
    if not is_reachable or round.cluster.is_draining(server, round.now) { continue }
    if round.now - @last_planned[episode][server] >= linger { @reclaim(round, episode, server) }
  }
}

fn Controller.reclaim(edit self, round: Round, episode: EpisodeId, server: ServerId) {
  proved require round.suits(@placements) and episode < @placements.size
  proved require not round.is_planned(episode, server) and round.is_open(server)

  claim round.suits(@placements) and round.is_followed(old @placements, @placements)

  // The planned copies keep the minimum, so it's only refused while they're in doubt.
  claim if @placements[episode].keeps(server) {
    (old @placements)[episode].has(server, :confirmed)
      and rules.is_in_doubt((old @placements)[episode], round.is_reachable, @has_answered)
  }

  claim every id, placement in @placements {
    every at, entry in placement.entries {
      (id == episode and at == server) or entry == (old @placements)[id].entries[at]
    }
  }

  proof rules.plan_can_spare(
    round.cluster,
    @placements,
    round.is_reachable,
    @has_answered,
    round.now,
    round.plan.homes[episode],
    episode,
    server,
  )
  @withdraw(round.cluster, round.is_reachable, episode, server, round.now)
}

// Gives up a copy, if its episode can spare it.
fn Controller.withdraw(
  edit self,
  cluster: Cluster,
  is_reachable: [Bool],
  episode: EpisodeId,
  server: ServerId,
  now: Moment,
) {
  spec was = (old @placements)[episode]
  claim if rules.is_needed(cluster, was, is_reachable, old @has_answered, episode, server) {
    @placements == old @placements
  } else {
    not @placements[episode].keeps(server)
  }

  is_confirmed = @placements[episode].status(server) == :confirmed
  if is_confirmed and not @can_spare(cluster, is_reachable, episode, server) { return }
  change: CopyChange = if is_confirmed { :reclaimed } else { :canceled }
  if @placements[episode].reclaim(server) {
    @journal.push((now, :copy_changed(episode, server, change)))
  }
}

// The episode has this copy's site, or its minimum of sites, without it. A server that has never
// answered isn't silent yet at the start of a run, but may have been down all day.
fn Controller.can_spare(
  self,
  cluster: Cluster,
  is_reachable: [Bool],
  episode: EpisodeId,
  server: ServerId,
) -> Bool {
  proved require @placements.get(episode)?.has(server, :confirmed) == true

  spec placement = @placements[episode]
  claim result != rules.is_needed(cluster, placement, is_reachable, @has_answered, episode, server)
  claim if result {
    any id in 0..placement.entries.size { id != server and placement.has(id, :confirmed) }
  }

  others =
    @placements[episode].sources(is_reachable).filter(id => id != server and @has_answered[id])
  prove others == rules.witnesses(placement, is_reachable, @has_answered, server)
  cluster.shares_site(server, others)
    or cluster.count_sites(others) >= cluster.episodes[episode].min_copies
}

// These are the current orders for the server's unfinished copies and removals, and all of them.
// But a draining server is only told of its removals.
pub spec fn Controller.lists_orders(
  self,
  server: Int,
  is_draining: Bool,
  instructions: [Instruction],
) -> Bool {
  is_current = instructions.all(given => {
    @placements.get(given.episode)?.entries.get(server) is some(entry)
      and given.order.version == entry.version
      and entry.status == (if given.order.keep { :copying } else { :removing })
      and not (is_draining and given.order.keep)
  })

  is_current and every episode, placement in @placements {
    if (placement.has(server, :copying) and not is_draining) or placement.has(server, :removing) {
      instructions.any(given => given.episode == episode)
    }
  }
}

// It's marked as for readers if the plan says so, and otherwise by whether its episode is out.
spec fn Round.gives_purpose(self, given: Instruction, server: Int) -> Bool {
  episode = @cluster.episodes.get(given.episode) else return false
  is_for_readers = @is_planned(given.episode, server)
    and @plan.precautions.get(given.episode) is some(others)
    and not others.any(id => id == server)
  match given.purpose {
    :readers => is_for_readers
    :precaution_by(release) => not is_for_readers and @now < release == episode.release
    :precaution => not is_for_readers and @now >= episode.release
  }
}

// Every order that a server hasn't finished, so a lost one is simply sent again. Removals come
// first, to free the room for the rest, which go by their purpose, by when they're needed, and then
// by demand.
fn Controller.instructions(self, round: Round, server: ServerId) -> List<Instruction> {
  proved require @placements.size == round.cluster.episodes.size

  claim @lists_orders(server, rules.is_draining(round.cluster, server, round.now), result)
  claim result.all(given => round.gives_purpose(given, server))

  // No copy for readers is fetched behind one that's needed later, or that's only a precaution.
  // And no release's precaution is behind that of an episode that's out, or that opens later.
  claim every at, given in result {
    every ahead in result[..at] {
      if ahead.order.keep and given.order.keep {
        first = round.cluster.episodes[ahead.episode].release
        second = round.cluster.episodes[given.episode].release
        if given.purpose == :readers {
          ahead.purpose == :readers and first <= max(second, round.now)
        } else {
          ahead.purpose == :readers or second <= round.now or round.now < first <= second
        }
      }
    }
  }

  var instructions = List<Instruction>()
  for episode, placement in @placements {
    invariant instructions.all(given => round.gives_purpose(given, server))

    entry = placement.entries[server]
    if not entry.status.awaits_receipt { continue }

    // A silent server's copy can't be canceled yet, but mustn't begin when the server is back.
    if entry.status == :copying and round.cluster.is_draining(server, round.now) { continue }
    sources = round.cluster.without_slow(episode, placement.sources(round.is_reachable))
    purpose = round.purpose(episode, server)
    instructions.push(Instruction { episode, order: entry.order(), sources, purpose })
  }

  instructions.sort_by(given => {
    needed = max(round.cluster.episodes[given.episode].release, round.now)
    (given.order.keep, given.purpose.rank(), needed, -round.expected[given.episode])
  })

  instructions
}
