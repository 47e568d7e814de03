import ./cluster { Episode, EpisodeId }
import ./ledger { CopyChange, Event }
import ./message { Instruction, Purpose, Traffic }
import ./placement { Status }
import ./replica { Order, Receipt }
import ./samples { cluster_of, episode_at, placements_on, start, with_minimum }

// A controller whose servers finish every order at once, unless they're silent.
type Bench {
  fleet: Cluster,
  controller: Controller,
  now: Moment = start,
  silent: List<ServerId> = [],
}

// An episode, and the servers that have it at the start.
type Stored = (Episode, List<ServerId>)

// Each disk has room for that many episodes.
fn Bench.new(episodes: [Stored], disks: [Size] = [1, 1, 1, 1]) -> Bench {
  fleet = cluster_of(disks, episodes.map(((episode, _)) => episode))
  placements = placements_on(fleet, episodes.map(((_, held)) => held))
  Bench { fleet, controller: Controller(fleet, placements, start) }
}

// Returns, by server, the instructions that are sent now. Nobody answers them, and no time passes.
fn Bench.tick(edit self) -> List<List<Instruction>> {
  messages = @controller.tick(@fleet, @now)
  List.filled_by(messages.size, server => {
    :to_server(to, :instructions(given)) = messages[server] else panic("it only sends instructions")
    expect to == server
    given
  })
}

fn Bench.run_for(edit self, length: Duration) {
  for _ in 0..length.seconds() {
    for server, given in @tick() {
      receipts = given.map(one => {
        (one.episode, Receipt { version: one.order.version, is_complete: one.order.keep })
      })

      if not @silent.has(server) { @controller.receive(server, :receipts(receipts), @now) }
    }

    @now += 1s
  }
}

// The server answers, with no news of any copy.
fn Bench.hear_from(edit self, server: ServerId) { @controller.receive(server, :receipts([]), @now) }

// The server hasn't been heard from since this time, and doesn't answer from now on.
fn Bench.silence(edit self, server: ServerId, since: Moment) {
  @controller.contacts[server].last_heard = since
  @silent.push(server)
}

fn Bench.drain(edit self, servers: [ServerId]) {
  for id in servers { @fleet.servers[id].drain_from = @now }
}

fn Bench.holders(self, episode: EpisodeId, status: Status = :confirmed) -> List<ServerId> {
  @controller.ledger.placements[episode].servers_with(status)
}

fn Bench.events(self) -> List<Event> { @controller.ledger.journal.map(((_, event)) => event) }

// What has happened to the first episode's copies.
fn Bench.changes(self) -> List<(ServerId, CopyChange)> {
  @events().filter_map(event => {
    if event is :copy_changed(0, server, change) { (server, change) } else { none }
  })
}

test "copies wait for their start, double each round, and fade to one" {
  var bench = Bench([(episode_at(start + 1h, 60_000), [0])])
  bench.run_for(bench.controller.copying_starts[0] - start)
  for copies in [1, 2, 4] {
    expect bench.holders(0).size == copies
    bench.run_for(instruction_period)
  }

  bench.run_for(start + 1h + 10m - bench.now)
  expect bench.holders(0).size == 4
  bench.run_for(10m)
  expect bench.holders(0).size == 1
}

test "an unanswered order is repeated, after the removal that makes room for it" {
  var bench = Bench([(episode_at(start, 20_000), [0]), (episode_at(start - 1h), [1, 2, 3])])
  bench.silent = [2]
  bench.run_for(30s)
  removal = Instruction {
    episode: 1,
    order: Order { version: 1, keep: false },
    sources: [1, 3],
    purpose: :precaution,
  }

  fetch = Instruction { episode: 0, order: Order { version: 1, keep: true }, sources: [0] }
  expect bench.tick()[2] == [removal, fetch]
}

test "a copy that a silent server never confirms is made elsewhere" {
  var bench = Bench([(episode_at(start + 5m, 20_000), [0])])
  bench.silent = [1]
  bench.run_for(2m)
  expect bench.holders(0) == [0, 2]
}

test "a surprise hit gets copies, but not the last one of an old episode" {
  var bench = Bench([(episode_at(start, 100), [0]), (episode_at(start - 1h), [1, 2])])
  bench.run_for(1m)
  report = Traffic { from: start, readers: Map.of_pairs([(0, 90_000)]) }
  bench.controller.receive(0, :traffic(report), bench.now)
  bench.run_for(1m)
  expect bench.holders(0) == [0, 2, 3] and bench.holders(1) == [1]
}

test "copies that the staff placed ahead of a release are left there" {
  var bench = Bench([(episode_at(start + 1h), [0, 1])])
  bench.run_for(1h)
  expect bench.holders(0) == [0, 1]
}

test "a silent server's faded copy is left alone until it answers again" {
  var bench = Bench([(episode_at(start - 1h), [0, 1, 2])])
  bench.silent = [1]
  bench.run_for(1h)
  expect bench.holders(0) == [0, 1]

  bench.silent = []
  bench.run_for(11m)
  expect bench.holders(0).size == 1
}

test "a server is silent after a minute and a round trip, whatever reports arrive from it" {
  var bench = Bench([(episode_at(start + 5m, 20_000), [0])])
  bench.fleet.max_delay = 9s
  bench.silent = [1]
  bench.run_for(81s)
  expect bench.holders(0) == [0]

  bench.controller.receive(1, :traffic(Traffic { from: start }), bench.now)
  bench.run_for(instruction_period)
  expect bench.holders(0) == [0, 2]
}

test "panels are fetched only from confirmed copies on servers that aren't silent" {
  var bench = Bench([(episode_at(start + 1h, 60_000), [0, 1])])
  bench.silent = [0]
  bench.run_for(bench.controller.copying_starts[0] - start)
  fetch = Instruction { episode: 0, order: Order { version: 1, keep: true }, sources: [1] }
  expect bench.tick()[2] == [fetch]
}

test "a server is told to fetch the most wanted episode first" {
  var bench =
    Bench([(episode_at(start, 20_000), [0]), (episode_at(start, 25_000), [1])], disks: [1, 1, 2])
  expect bench.tick()[2].map(one => one.episode) == [1, 0]
}

test "a copy is reclaimed ten minutes after it was last planned, to the round" {
  var bench = Bench([(episode_at(start, 20_000), [0, 1])])
  while bench.controller.planned[0].size == 2 or bench.now == start { bench.run_for(10s) }
  last_planned = bench.now - 20s
  expect last_planned > start

  bench.run_for(last_planned + 10m - bench.now)
  expect bench.holders(0).size == 2
  bench.run_for(1s)
  expect bench.holders(0).size == 1
}

test "room is made by reclaiming the least read copy, and no more than it takes" {
  episodes: List<Stored> = [
    (episode_at(start, 20_000), [0]),
    (episode_at(start, 900), [0, 1]),
    (episode_at(start, 300), [0, 1]),
    (episode_at(start, 600), [0, 1]),
  ]
  var bench = Bench(episodes, disks: [9, 3])
  bench.hear_from(0)
  _ = bench.tick()
  expect bench.events() == [:copy_changed(2, 1, :reclaimed), :copy_changed(0, 1, :ordered)]
}

test "a copy that's withdrawn before it's confirmed counts as canceled" {
  var bench = Bench([(episode_at(start, 20_000), [0])])
  bench.silent = [1]
  bench.run_for(30m)
  bench.silent = []
  bench.hear_from(1)
  bench.run_for(instruction_period)
  changes = bench.events().filter_map(event => {
    if event is :copy_changed(_, 1, change) { change } else { none }
  })

  expect changes == [:ordered, :canceled]
}

// The second has twice the readers, so after its first spare the two are tied for the last disk.
test "two episodes that open together don't pass a spare back and forth" {
  var bench = Bench([(episode_at(start, 100_000), [0]), (episode_at(start, 200_000), [1])])
  bench.run_for(5m)
  expect bench.events().count(event => event is :copy_changed(_, _, :ordered)) == 2
}

type Multiple = Int where 1 <= it <= 6
type Nudge = Int where 0 <= it <= 2

// They fade on one curve, so the ranking by readers per copy is that of their whole audiences. The
// audiences are drawn to tie or nearly tie, and are large enough to want every disk throughout.
test "episodes that open together share the spares by their audiences, in every round" (
  sizes: [(Multiple, Nudge); 3],
  spares: Multiple,
) {
  audiences = sizes.map(((multiple, nudge)) => 1_000_000 * multiple + nudge)
  var copies: List<Size> = [1, 1, 1]
  for _ in 0..spares {
    per_copy = List.filled_by(3, id => F64(audiences[id]) / F64(copies[id]))
    copies[per_copy.find_max_by(readers => readers) else panic("there are three")] += 1
  }

  episodes: List<Stored> = List.filled_by(3, id => (episode_at(start, audiences[id]), [id]))
  var bench = Bench(episodes, disks: List.filled(3 + spares, 1))
  for _ in 0..30 {
    bench.run_for(instruction_period)
    expect bench.controller.planned.map(homes => homes.size) == copies
  }
}

// Server 1 may have finished its copy and be serving half of the readers.
test "an estimate doesn't fall without a report from a server whose copy is unconfirmed" {
  var bench = Bench([(episode_at(start, 20_000), [0])])
  bench.silent = [1]
  bench.run_for(1m)
  for server, audience in [20_000, 10_000] {
    report = Traffic { from: start, readers: Map.of_pairs([(0, 500)]) }
    bench.controller.receive(server, :traffic(report), bench.now)
    bench.run_for(instruction_period)
    expect bench.controller.forecast.audience(0) == audience
  }
}

test "a fast server that comes back doesn't wait for the copy that a slow one has begun" {
  var bench = Bench([(episode_at(start + 5m, 20_000), [0])])
  bench.fleet.servers[1].transfer_kb_per_second = 1
  for id in 2..4 { bench.silence(id, since: start - 1h) }
  _ = bench.tick()
  expect bench.holders(0, :copying) == [1]

  bench.hear_from(2)
  bench.now += instruction_period
  _ = bench.tick()
  expect bench.holders(0, :copying) == [1, 2]
}

test "no panel is fetched from a server that's much slower than another with the episode" {
  var bench = Bench([(episode_at(start, 60_000), [0, 1])])
  bench.fleet.servers[0].transfer_kb_per_second = 1
  fetch = Instruction { episode: 0, order: Order { version: 1, keep: true }, sources: [1] }
  expect bench.tick()[2] == [fetch]
}

const old_pair = with_minimum(2, episode_at(start - 1h))

test "an episode fades to its minimum, at separate sites" {
  var bench = Bench([(old_pair, [0, 1, 2, 3])])
  for id in 0..3 { bench.fleet.servers[id].site = 0 }
  bench.run_for(1h)
  expect bench.holders(0) == [0, 3]
}

test "a silent server's copy is no reason to reclaim another" {
  var bench = Bench([(old_pair, [0, 1, 2])])
  bench.silent = [each(0..3)]
  bench.run_for(1h)
  expect bench.holders(0) == [0, 1, 2]
}

test "a hit takes the room of a surplus copy, but not of a standing one" {
  var bench = Bench([(episode_at(start, 200_000), [0]), (old_pair, [1, 2, 3])])
  bench.run_for(5m)
  expect bench.holders(0) == [0, 3] and bench.holders(1) == [1, 2]
}

// The second episode is read more, but can't be copied until its server answers.
test "a standing copy that's under way keeps its room" {
  var bench = Bench([(old_pair, [0]), (with_minimum(2, episode_at(start, 100)), [1])])
  bench.fleet.servers[3].disk_kb = 0
  bench.silence(1, since: start - 1h)
  _ = bench.tick()
  bench.hear_from(1)

  // Nor does it lose it if its own source falls silent.
  bench.silence(0, since: each(start, start - 1h))
  bench.now += instruction_period
  _ = bench.tick()
  expect bench.events() == [:copy_changed(0, 2, :ordered)]
}

// Server 1 is last heard at the start, so it's silent from 64 seconds later.
test "a silent server's copy is replaced in the first round after the wait for repair" {
  var bench = Bench([(old_pair, [0, 1])])
  bench.fleet.repair = each(0s, 10m, 1h)
  bench.silent = [1]
  bench.run_for(70s + bench.fleet.repair)
  expect bench.holders(0) == [0, 1]
  bench.run_for(1s)
  expect bench.holders(0) == [0, 1, 2]

  bench.silent = []
  bench.run_for(11m)
  expect bench.holders(0) == [0, 1]
}

test "an unconfirmed standing copy is waited for too" {
  var bench = Bench([(old_pair, [0])])
  bench.silent = [1]
  bench.run_for(11m)
  expect bench.holders(0) == [0]
  bench.run_for(1m)
  expect bench.holders(0) == [0, 2]
}

test "the wait for repair holds up neither a spare nor a copy at a third site" {
  episode = each(with_minimum(2, episode_at(start + 10m, 20_000)), with_minimum(3, old_pair))
  var bench = Bench([(episode, [0, 1])])
  bench.silence(1, since: start - 2m)
  bench.run_for(5m)
  expect bench.holders(0) == [0, 1, 2]
}

test "a site that's waited for gets no other copy until the wait is over" {
  var bench = Bench([(with_minimum(3, old_pair), [0, 1])])
  bench.fleet.servers[2].site = 1
  bench.silence(1, since: start - 2m)
  bench.run_for(9m)
  expect bench.holders(0) == [0, 1, 3]
  bench.run_for(1m)
  expect bench.holders(0) == [0, 1, 2, 3]
}

test "a server is told to fetch for readers, then for releases, and then for old minimums" {
  episodes = [
    episode_at(start - 3m, 20_000),  // It wants a second copy, but only as a precaution.
    episode_at(start + 2h, 90_000),
    episode_at(start + 1h),
    episode_at(start + 1m, 10_000),
    episode_at(start, 20_000),
  ]
  var bench = Bench(episodes.map(episode => (with_minimum(2, episode), [0])), disks: [5, 5])
  bench.controller.scheduled_after = start  // as if the run had begun in time for every release
  given = bench.tick()[1]
  expect given.map(one => one.episode) == [4, 3, 2, 1, 0]
  expect given.map(one => one.purpose)
    == [:readers, :readers, :precaution_by(start + 1h), :precaution_by(start + 2h), :precaution]
}

test "of a hit's standing copies, only those that its readers call for go first" {
  var bench = Bench([(with_minimum(4, episode_at(start, 40_000)), [0, 1])])
  expect bench.tick().flat_map(given => given.map(one => one.purpose)) == [:readers, :precaution]
}

test "a draining server's spare is reclaimed at once, even before its release" {
  var bench = Bench([(episode_at(start + each(-1m, 0s, 1m), 20_000), [0, 1])])
  bench.hear_from(1)
  bench.drain([0])
  bench.run_for(1s)
  expect bench.changes() == [(0, :reclaimed), (2, :ordered), (2, :confirmed)]
}

test "a copy that's under way is canceled, and made elsewhere in the same round" {
  var bench = Bench([(episode_at(start + 5m, 20_000), [0])])
  bench.silent = [1]
  bench.run_for(10s)
  bench.drain([1])
  bench.run_for(1s)
  expect bench.changes() == [(1, :ordered), (1, :canceled), (2, :ordered), (2, :confirmed)]
}

test "a draining server's copy that a minimum needs goes only when its replacement is confirmed" {
  for (episode, held) in [(episode_at(start - 1h), 1), (old_pair, 2)] {
    var bench = Bench([(episode, List.filled_by(held, id => id))])
    bench.drain([0])
    bench.run_for(11s)
    expect bench.changes() == [(held, :ordered), (held, :confirmed), (0, :reclaimed)]
  }
}

test "with no room elsewhere, a draining server keeps what a minimum needs, and no more" {
  var bench = Bench([(with_minimum(3, old_pair), [0, 1, 2])])
  bench.fleet.servers[3].disk_kb = 0
  bench.fleet.servers[1].site = 0
  bench.drain([1, 2])
  bench.run_for(1h)
  expect bench.changes() == [(1, :reclaimed)]
}

test "if every server drains, an episode stays on the one with the fastest link" {
  var bench = Bench([(episode_at(start - 1h), [0, 1, 2, 3])])
  fastest = each(0..4)
  bench.fleet.servers[fastest].transfer_kb_per_second += 1
  bench.drain([0, 1, 2, 3])
  bench.run_for(1h)
  expect bench.holders(0) == [fastest]
}

test "a drain doesn't count on a silent server's copy, but waits for its repair" {
  var bench = Bench([(episode_at(start - 1h), [0, 1])])
  bench.silence(1, since: start - 2m)
  bench.drain([0])
  bench.run_for(9m)
  expect bench.changes() == []
  bench.run_for(1m)
  expect bench.changes() == [(2, :ordered), (2, :confirmed), (0, :reclaimed)]
}

test "that wait doesn't hold up a hit that's only on the draining server" {
  var bench = Bench([(episode_at(start + 5m, 20_000), [0, 1])])
  bench.silence(1, since: start - 2m)
  bench.drain([0])
  bench.run_for(1m)
  expect bench.holders(0) == [1, 2, 3]
}

test "a draining server's repair isn't waited for" {
  var bench = Bench([(old_pair, [0, 1])])
  bench.silent = [1]
  bench.run_for(2m)
  bench.drain([1])
  bench.run_for(1m)
  expect bench.changes() == [(2, :ordered), (2, :confirmed)]
}

test "a silent, draining server isn't told again to make a copy, which is canceled when it's back" {
  var bench = Bench([(episode_at(start + 5m, 20_000), [0])])
  bench.silent = [1]
  bench.run_for(2m)
  bench.drain([1])
  expect bench.tick()[1] == []
  expect bench.changes() == [(1, :ordered), (2, :ordered), (2, :confirmed)]

  bench.silent = []
  bench.run_for(21s)
  expect bench.changes()[3..] == [(1, :canceled)]
}

test "copies off a draining server take their turns as standing copies do" {
  episodes = [
    episode_at(start, 100),
    episode_at(start + 2h, 90_000),
    episode_at(start + 1h),
    episode_at(start, 20_000),
  ]
  var bench = Bench(episodes.map(episode => (episode, [0])), disks: [4, 4])
  bench.drain([0])
  given = bench.tick()[1]
  expect given.map(one => one.episode) == [3, 2, 1, 0]
  expect given.map(one => one.purpose)
    == [:readers, :precaution_by(start + 1h), :precaution_by(start + 2h), :precaution]
}

test "a copy off a draining server still gives way after another has taken its place" {
  var bench = Bench([(episode_at(start + 1h), [0])])
  bench.silent = [1]
  bench.drain([0])
  bench.run_for(20m)
  expect bench.holders(0) == [2]
  expect bench.tick()[1] is [given] and given.purpose == :precaution_by(start + 1h)
}

test "a drain counts on the servers that have answered, and not on a report" {
  var bench = Bench([(old_pair, [0, 1, 2, 3])])
  bench.silent = [2, 3]
  bench.controller.receive(2, :traffic(Traffic { from: start }), start)
  bench.drain([0])
  bench.run_for(30s)
  expect bench.changes() == []

  bench.hear_from(2)
  bench.run_for(1s)
  expect bench.changes() == [(0, :reclaimed)]
}

test "no copy fades for the sake of one on a server that has yet to answer" {
  var bench = Bench([(episode_at(start - 1h), [0, 1])])
  bench.fleet.max_delay = 10m
  bench.silent = [0]
  bench.run_for(1h)
  expect bench.holders(0) == [0, 1]
}

// The hit needs one of the two copies on server 2 to go. The less read is also on server 0.
test "room is made from a copy that can be spared, while another waits for an answer" {
  episodes: List<Stored> = [
    (episode_at(start, 40_000), [0, 1]),
    (episode_at(start, 300), [0, 2]),
    (episode_at(start, 600), [1, 2]),
  ]
  var bench = Bench(episodes, disks: [4, 4, 2])
  bench.hear_from(1)
  _ = bench.tick()
  expect bench.events() == [:copy_changed(2, 2, :reclaimed), :copy_changed(0, 2, :ordered)]
}

// Each of the four episodes fills about a fifth of a server, so it wants a second copy.
test "a second copy gives way, unless it's scheduled or its episode could be a surprise hit" {
  for (opens_in, purpose) in [
    (-3m, Purpose.precaution),
    (-2m, Purpose.readers),
    (0s, Purpose.readers),
    (5m, Purpose.precaution_by(start + 5m)),
    (1h, Purpose.readers),
  ] {
    readers = if opens_in < 0s { 21_000 } else { 12_000 }
    episodes: List<Stored> = List.filled_by(4, id => (episode_at(start + opens_in, readers), [id]))
    var bench = Bench(episodes, disks: [2, 2, 2, 2])
    bench.run_for(max(bench.controller.copying_starts[0] - start, 0s))
    while bench.now < bench.controller.next_round { bench.run_for(1s) }
    expect bench.tick()[1] is [given, ..] and given.purpose == purpose
  }
}

// Server 0 only has room for one of them. The second is either due later, or a surprise.
test "an episode keeps the same copy until another expects more readers" {
  is_surprise = each(false, true)
  second = if is_surprise { episode_at(start, 100) } else { episode_at(start + 15m, 900_000) }
  var bench = Bench([(episode_at(start, 40_000), [0]), (second, [1])], disks: [1, 3, 3])
  bench.run_for(2m)
  expect bench.holders(0) == [0, 1, 2] and bench.controller.planned[0][0] == 0

  report = Traffic { from: start, readers: Map.of_pairs([(1, 90_000)]) }
  if is_surprise { bench.controller.receive(1, :traffic(report), bench.now) }
  bench.run_for(8m)
  expect bench.holders(1) == [0, 1, 2]
}

test "a spare on a server that's back takes the place of its replacement" {
  var bench = Bench([(episode_at(start + 10m, 20_000), [0, 1])])
  bench.silent = [1]
  bench.run_for(4m)
  expect bench.controller.planned[0] == [0, 2]

  bench.silent = []
  bench.run_for(20s)
  expect bench.controller.planned[0] == [0, 1]
}
