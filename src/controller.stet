// The rules that the controller follows. It knows the servers only by their messages.
import ./apportion { Plan, Situation, Spare }
import ./cluster { Cluster, EpisodeId, ServerId }
import ./forecast { Forecast }
import ./message { Instruction, Message, ToController, instruction_period }
import ./placement { Placement }
import ./schedule

// A server is planned around once its answers are this overdue.
const silence_limit = 1m

// A copy that's no longer in the plan stays this long unless its room is needed, in case the
// readers come back.
const linger = 10m

pub type CopyChange = ordered | confirmed | reclaimed | canceled

pub type Event =
  | copy_changed(EpisodeId, ServerId, CopyChange)
  | corrected(EpisodeId, audience: Size)

pub type Controller {
  pub readonly placements: List<Placement>,   // by episode
  pub readonly copying_starts: List<Moment>,  // by episode
  pub readonly planned_copies: List<Size>,    // by episode
  pub readonly journal: List<(Moment, Event)> = [],
  forecast: Forecast,
  last_planned: List<List<Moment>>,  // by episode, and then by server
  last_heard: List<Moment>,          // by server
  next_round: Moment,
}

pub fn Controller.new(
  cluster: Cluster,
  take placements: List<Placement>,
  now: Moment,
) -> Controller {
  estimates = Forecast(cluster)
  by_server = List.filled(cluster.servers.size, now)
  Controller {
    placements,
    copying_starts: schedule.copying_starts(cluster, estimates),
    planned_copies: List.filled(cluster.episodes.size, 1),
    forecast: estimates,
    last_planned: List.filled(cluster.episodes.size, by_server),
    last_heard: by_server,
    next_round: now,
  }
}

pub fn Controller.receive(edit self, server: ServerId, message: ToController, now: Moment) {
  match message {
    // A report may be minutes old, so it isn't taken as a sign of life.
    :traffic(report) => @forecast.accept(server, report)
    :receipts(receipts) => {
      @last_heard[server] = now
      for (episode, receipt) in receipts {
        edit placement = @placements[episode]
        was_copying = placement.status(server) == :copying
        placement.accept(server, receipt)
        if was_copying and placement.status(server) == :confirmed {
          @journal.push((now, :copy_changed(episode, server, :confirmed)))
        }
      }
    }
  }
}

// Plans again if that's due, and returns the messages to send.
pub fn Controller.tick(edit self, cluster: Cluster, now: Moment) -> List<Message> {
  if now < @next_round { return [] }
  @next_round = now + instruction_period
  @correct_forecast(cluster, now)

  expected = List.filled_by(cluster.episodes.size, episode => {
    if now < @copying_starts[episode] { 0 } else { @forecast.expected(cluster, episode, now) }
  })

  is_reachable = @last_heard.map(heard => now - heard <= silence_limit + cluster.round_trip())
  plan = Plan(Situation { cluster, placements: @placements, expected, is_reachable })
  @planned_copies = plan.homes.map(homes => homes.size)

  round = Round { cluster, plan, expected, is_reachable, now }
  for spare in plan.spares { @start_copy(round, spare) }
  @reclaim_faded(round)
  List.filled_by(
    cluster.servers.size,
    id => :to_server(id, :instructions(@instructions(round, id))),
  )
}

// What one round of planning has worked out.
data Round {
  cluster: read Cluster,
  plan: read Plan,
  expected: [Size],
  is_reachable: [Bool],
  now: Moment,
}

fn Controller.correct_forecast(edit self, cluster: Cluster, now: Moment) {
  for episode, placement in @placements {
    if @forecast.correct(cluster, episode, placement.servers_with(:confirmed)) {
      @journal.push((now, :corrected(episode, @forecast.audience(episode))))
    }
  }
}

fn Controller.start_copy(edit self, round: Round, spare: Spare) {
  Spare { episode, server } = spare
  placement = @placements[episode]
  if placement.status(server).is_kept { return }

  // One copy at a time for each source. Starting them all would only make the first finish later.
  sources = placement.servers_with(:confirmed).count(id => round.is_reachable[id])
  under_way = placement.servers_with(:copying).count(id => round.is_reachable[id])
  if under_way >= sources { return }

  @make_room(round, server, round.cluster.episodes[episode].size_kb())
  @placements[episode].add(server)
  @journal.push((round.now, :copy_changed(episode, server, :ordered)))
}

// Reclaims copies that aren't in the plan, starting with the least read. The plan fits on the
// disk, so that frees enough.
fn Controller.make_room(edit self, round: Round, server: ServerId, size_kb: Size) {
  var unplanned = List<EpisodeId>()
  for episode, placement in @placements {
    is_planned = round.plan.homes[episode].has(server)
    if placement.status(server).is_kept and not is_planned { unplanned.push(episode) }
  }

  for episode in unplanned.sorted_by(id => round.expected[id]) {
    if apportion.vacant_kb(round.cluster, @placements, server) >= size_kb { return }
    @reclaim(episode, server, round.now)
  }
}

fn Controller.reclaim_faded(edit self, round: Round) {
  for episode, homes in round.plan.homes {
    for server in homes { @last_planned[episode][server] = round.now }
    if round.now < round.cluster.episodes[episode].release { continue }
    for server, is_reachable in round.is_reachable {
      if is_reachable and round.now - @last_planned[episode][server] >= linger {
        @reclaim(episode, server, round.now)
      }
    }
  }
}

fn Controller.reclaim(edit self, episode: EpisodeId, server: ServerId, now: Moment) {
  edit placement = @placements[episode]
  change: CopyChange = if placement.status(server) == :confirmed { :reclaimed } else { :canceled }
  if placement.reclaim(server) { @journal.push((now, :copy_changed(episode, server, change))) }
}

// Every order that a server hasn't finished, so a lost one is simply sent again. Removals come
// first, to free the room for the rest, which go by demand.
fn Controller.instructions(self, round: Round, server: ServerId) -> List<Instruction> {
  var instructions = List<Instruction>()
  for episode, placement in @placements {
    entry = placement.entries[server]
    if not entry.status.awaits_receipt { continue }
    sources = placement.servers_with(:confirmed).filter(id => round.is_reachable[id])
    instructions.push(Instruction { episode, order: entry.order(), sources })
  }

  instructions.sort_by(given => (given.order.keep, -round.expected[given.episode]))
  instructions
}
