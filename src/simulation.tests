import ./cluster { Amount, Count, Episode, ServerLimits }
import ./network { Faults, Outage, OutageKind }
import ./samples { cluster_of, episode_at, start, with_minimum }
import ./whole_runs/drawn { random_drains, random_scenario, random_sites, with_ample_disks }
import ./whole_runs/nights { busy_friday, small_night }
import ./whole_runs/outcomes { finished, sites_with }

test "when no message gets through, the first copies go on serving" {
  var small = small_night()
  small.faults.loss_percent = 100
  run = finished(small)
  expect run.openings[0].ready == [1]
  expect run.total().too_busy > 0 and run.total().no_copy == 0
  expect run.total().came() == finished(small_night()).total().came()
}

// Server 0 is partway through its copy. No message gets through again, so it can only finish, or
// ask for the rest, if it remembers something.
test "a crash loses a server's memory but not its disk, and being cut off loses neither" {
  var small = small_night()
  var rehearsal = Simulation(small, 1)
  while rehearsal.servers[0].downlink.queue.is_empty() { rehearsal.run_until(rehearsal.now + 1s) }

  from = rehearsal.now
  kind = each(OutageKind.all)
  small.faults.outages = [Outage { server: 0, kind, from, until: from + 5s }]
  var run = Simulation(small, 1)
  run.run_until(from + 5s)
  var server = copy run.servers[0]
  expect (server.storage == rehearsal.servers[0].storage) == (kind == :crash)

  var requests = 0
  for second in 0..60 {
    requests += server.tick(small.cluster, run.now + 1s * second)
      .count(sent => sent is :to_server(_, _))
  }

  expect (server.storage == rehearsal.servers[0].storage) == (kind == :crash)
  expect (requests == 0) == (kind == :crash)
}

test "a crashed server isn't ready, but one that's cut off is" {
  var small = small_night()
  from = small.cluster.episodes[0].release
  small.faults.outages = [
    Outage { server: 0, kind: :crash, from, until: from + 1m },
    Outage { server: 1, kind: :cut_off, from, until: from + 1m },
  ]
  expect finished(small).openings == [Opening { episode: 0, planned: 3, needed: 3, ready: [1, 2] }]
}

test "with many releases at once, the plan settles before they open" {
  var busy = busy_friday()
  for edit limits in busy.cluster.servers { limits.disk_kb = 10_000_000 }
  model = busy.cluster.episodes[1]
  busy.actual_readers = List.filled_by(30, rank => 500_000 / (rank + 1))
  busy.cluster.episodes =
    busy.actual_readers.map(count => Episode { ..model, forecast_readers: count })
  busy.is_stored = List.filled_by(30, rank => List.filled_by(8, id => id == rank % 8))
  busy.faults.outages = []

  var run = Simulation(busy, 1)
  run.run_until(model.release - busy.cluster.margin)
  decisions = run.controller.journal.size
  run.run_until(model.release + 1s)
  expect run.controller.journal.size == decisions and run.openings.size == 30
  for opening in run.openings { expect opening.ready.size >= opening.planned >= 2 }
}

test "every reader who comes is counted once, whatever happens to the servers" (seed: u32) {
  set_time_limit(120s)
  given = random_scenario(seed)
  run = finished(given, seed)
  var rng = Simulation(given, seed).reader_rng, came = List.filled(given.cluster.episodes.size, 0)
  for second in 0..(given.end - start).seconds() {
    for crowd in readers.arrivals(
      given.cluster,
      given.actual_readers,
      start + 1s * second,
      edit rng,
    ) {
      came[crowd.episode] += crowd.readers
    }
  }

  expect run.tallies.map(tally => tally.served + tally.too_busy + tally.no_copy) == came
  expect run.total().served + run.total().turned_away() == came.sum()
}

test "once interest has faded, each episode is back to one copy" (seed: u32) {
  set_time_limit(120s)
  given = Scenario { ..random_scenario(seed), end: start + 5h }
  run = finished(given, seed)
  used_kb = run.servers.sum(server => server.storage.used_kb)
  expect used_kb == given.cluster.episodes.sum(episode => episode.size_kb())
  for id in 0..given.cluster.episodes.size { expect run.copies(id) == 1 }
}

// Servers with ample disks and fast links, for 200 readers a second each. No message is lost.
fn night(servers: Size, take episodes: List<Episode>, stored_on: [ServerId]) -> Scenario {
  limits = ServerLimits {
    name: "server",
    disk_kb: 2_000_000,
    transfer_kb_per_second: 5000,
    readers_per_second: 200,
  }

  Scenario {
    start: start - 3h,
    end: start + 3h,
    is_stored: episodes.map(_ => List.filled_by(servers, id => stored_on.has(id))),
    actual_readers: episodes.map(episode => episode.forecast_readers),
    cluster: Cluster {
      servers: List.filled(servers, limits),
      episodes,
      rush: 30m,
      margin: 5m,
      max_delay: 3s,
    },
    faults: Faults { duplicate_percent: 2, report_delay: 1m },
  }
}

fn full_episode(forecast_readers: Count) -> Episode {
  Episode { ..episode_at(start, forecast_readers), panels: 80, panel_kb: 500 }
}

fn Simulation.orders(self) -> List<(EpisodeId, ServerId)> {
  @controller.journal.filter_map(((_, event)) => {
    if event is :copy_changed(episode, server, :ordered) { (episode, server) } else { none }
  })
}

fn Simulation.percent_turned_away(self) -> F64 {
  100.0 * F64(@total().turned_away()) / F64(@total().came())
}

// The ticket's first case. With a minimum of 1, nearly half of the readers find no copy.
test "a hit with a minimum of two outlives the crash of the server that it was stored on" {
  var given = night(6, [with_minimum(2, full_episode(900_000))], [0])
  given.faults.loss_percent = 5
  given.faults.outages = [Outage { server: 0, kind: :crash, from: start - 1h, until: start + 20m }]
  expect finished(given, each(1..=5)).total().turned_away() == 0
}

// Lost messages alone can make a server silent for minutes. If the wait for repair is shorter than
// that, its copies are rightly replaced, so there may be a surplus at any time.
fn expect_minimums_at_end(seed: u32) {
  var given = Scenario { ..with_ample_disks(random_sites(seed)), end: start + 5h }
  hasty = finished(given, seed)
  given.cluster.repair += 10m
  patient = finished(given, seed)
  for id, episode in given.cluster.episodes {
    expect sites_with(hasty, id) >= episode.min_copies
    expect patient.copies(id) == sites_with(patient, id) == episode.min_copies
  }
}

test "with room, each episode ends with just its minimum of copies, at separate sites" (seed: u32) {
  set_time_limit(120s)
  expect_minimums_at_end(seed)
}

test "minimums are met with no wait for repair, though 44% of messages are lost" {
  expect_minimums_at_end(2_497_090_852)
}

// The ticket's second case. Servers 0 and 1 share a site.
test "a crashed server's copy is replaced once, at another site, and the surplus is reclaimed" {
  var given = night(4, [with_minimum(2, last_week(300_000))], [0, 2])
  given.cluster.servers[1].site = 0
  (from, until) = (start - 2h, start - 1h)
  given.faults.outages = [Outage { server: 2, kind: :crash, from, until }]
  run = finished(given, each(1..=5))
  changes = run.controller.journal.filter(((_, event)) => event is :copy_changed(_, _, _))
  expect changes is [(ordered, first), (_, second), (reclaimed, third)]
    and first == :copy_changed(0, 3, :ordered)
    and second == :copy_changed(0, 3, :confirmed)
    and third is :copy_changed(0, _, :reclaimed)
    and from + 10m < ordered < from + 13m
    and reclaimed > until
  expect run.presence[0].latest_sites == 2
}

fn last_week(forecast_readers: Count) -> Episode {
  Episode { ..full_episode(forecast_readers), release: start - 24h * 7 }
}

test "the sites reported are those that a count of the panels finds in each second" (seed: u32) {
  set_time_limit(120s)
  given = random_sites(seed)
  if given.cluster.episodes.all(episode => episode.min_copies == 1) { return }
  var run = Simulation(given, seed), counts = given.cluster.episodes.map(_ => List<Size>())
  while run.now < given.end {
    down = given.faults.outages.filter(outage => outage.kind == :crash and outage.covers(run.now))
    run.run_until(run.now + 1s)
    for at, episode in given.cluster.episodes {
      var sites = Set<ServerId>()
      for id, limits in given.cluster.servers {
        is_whole = run.servers[id].storage.replica(at).present == List.filled(episode.panels, true)
        if is_whole and down.all(outage => outage.server != id) { sites.add(limits.site else id) }
      }

      counts[at].push(sites.size)
    }
  }

  for at, seen in run.presence {
    expect seen.fewest_sites == counts[at].min() and seen.latest_sites == counts[at].last()
    expect seen.seconds_below
      == counts[at].count(sites => sites < given.cluster.episodes[at].min_copies)
  }
}

test "a crowd on two draining servers is moved to enough of the others by its release" {
  var given = night(10, List.filled(10, full_episode(180_000)), [0, 1])
  from = start - each(3h, 10m)
  for id in 0..2 { given.cluster.servers[id].drain_from = from }
  run = finished(Scenario { ..given, end: start + 1h }, each(1..=3))
  expect run.total().turned_away() == 0 and run.usage[0].served + run.usage[1].served == 0
  expect Set.of(run.orders()).size == run.orders().size
}

// None of them wants a second copy, and together they fill only part of the draining server.
test "episodes that are being read aren't taken for a crowd while they wait to be moved" {
  var given = night(4, List.filled(10, full_episode(20_000)), [0])
  for edit limits in given.cluster.servers { limits.transfer_kb_per_second = 500 }
  given.cluster.servers[0].drain_from = start
  run = finished(Scenario { ..given, start, end: start + 1h })
  expect run.orders().size == 10 and run.servers[0].storage.used_kb == 0
}

test "a draining server takes on no copy, once the earlier orders have arrived" (seed: u32) {
  set_time_limit(120s)
  given = random_drains(seed)
  var run = Simulation(given, seed)
  while run.now < given.end {
    (second, disks) = (run.now, run.servers.map(server => server.storage))
    run.run_until(second + 1s)
    for id, limits in given.cluster.servers {
      from = limits.drain_from else continue
      if second < from + given.cluster.max_delay { continue }
      for at, slot in run.servers[id].storage.slots {
        expect disks[id].replica(at).is_kept() or not slot.replica.is_kept()
      }
    }
  }

  for (at, event) in run.controller.journal {
    :copy_changed(_, id, :ordered) = event else continue
    if given.cluster.servers[id].drain_from is some(from) { expect at < from }
  }
}

test "with room, the draining servers end with just the copies that the minimums need" (seed: u32) {
  set_time_limit(120s)
  given = Scenario { ..with_ample_disks(random_drains(seed)), end: start + 5h }
  draining = given.cluster.draining(given.end)
  all: List<ServerId> = List.filled_by(given.cluster.servers.size, id => id)
  open_sites = given.cluster.count_sites(all.filter(id => not draining.has(id)))
  run = finished(given, seed)
  for at, episode in given.cluster.episodes {
    moved =
      all.filter(id => run.servers[id].storage.replica(at).is_complete() and not draining.has(id))
    left = draining.filter(id => run.servers[id].storage.replica(at).is_kept())
    expect given.cluster.count_sites(moved) >= min(episode.min_copies, open_sites)
    expect left.size <= max(episode.min_copies - open_sites, 0)
  }
}

// Each server is its disk in MB and its reader limit. Each episode is the minutes until its
// release, its readers in thousands, and the server that has it.
fn full_disks(servers: [(Size, Amount)], episodes: [(Int, Count, ServerId)]) -> Scenario {
  catalog = episodes.map(((minutes, thousands, _)) => {
    Episode { ..full_episode(1000 * thousands), release: start + 1m * minutes }
  })

  var given = night(servers.size, catalog, [])
  for id, (disk_mb, readers_per_second) in servers {
    edit limits = given.cluster.servers[id]
    limits = ServerLimits {
      ..limits,
      disk_kb: 1000 * disk_mb,
      transfer_kb_per_second: 200,
      readers_per_second,
    }
  }

  for id, (_, _, server) in episodes { given.is_stored[id][server] = true }
  given.faults.loss_percent = 5
  given
}

test "a spare on a full disk isn't made and thrown away over and over" {
  given = full_disks(
    [
      (120, 500),
      (120, 500),
      (80, 200),
      (80, 200),
      (120, 1000),
      (160, 50),
      (159, 50),
      (169, 200),
      (40, 200),
    ],
    [
      (10, 500, 3),
      (0, 0, 5),
      (0, 40, 6),
      (60, 800, 4),
      (60, 800, 2),
      (10, 1000, 5),
      (0, 0, 7),
      (0, 0, 0),
      (0, 90, 1),
      (0, 400, 6),
      (0, 0, 4),
      (10, 0, 2),
    ],
  )

  run = finished(Scenario { ..given, start: start - 2h, end: start }, each(1..=5))
  expect run.most_orders_of_one_copy() <= 2
}

// Disks are nearly full, and sizes differ. Every episode is due for copying from the start, none is
// released, and no server falls silent. Unless it's plain, there may be minimums and much slower
// links.
fn random_standstill(edit rng: random.Rng, is_plain: Bool) -> Scenario {
  servers: List<(Size, Amount)> =
    List.filled_by(rng.between(3, 10), _ => (40 * rng.below(4), [50, 200, 500, 1000][rng.below(4)]))
  episodes: List<(Int, Count, ServerId)> = List.filled_by(rng.between(3, 14), _ => {
    (60, [0, 40, 90, 150, 400, 800][rng.below(6)], rng.below(servers.size))
  })

  var given = full_disks(servers, episodes)
  highest_minimum = if is_plain { 1 } else { [1, 1, 3][rng.below(3)] }
  for id, edit episode in given.cluster.episodes {
    episode.panels = [2, 4, 8][rng.below(3)]
    episode.panel_kb = 5000
    episode.min_copies = rng.between(1, highest_minimum)
    given.cluster.servers[episodes[id].2].disk_kb += episode.size_kb()
  }

  for edit limits in given.cluster.servers {
    limits.transfer_kb_per_second = [500, 1000, if is_plain { 2000 } else { 5000 }][rng.below(3)]
  }

  given.cluster.margin = 24h
  Scenario { ..given, start, end: start + 20m, faults: Faults {} }
}

fn Simulation.most_orders_of_one_copy(self) -> Int {
  orders = @orders()
  orders.map(order => orders.count(other => other == order)).max() else 0
}

// Few draws have a spare to pass back, so each seed makes several. A spare may take over from a
// much slower copy or an unfinished standing one, once it's confirmed, and that can move other
// spares.
test "while nothing changes, no spare comes back unless one has taken over from a kept copy" (
  seed: u32,
) {
  set_time_limit(120s)
  var rng = random.new(seed)
  for _ in 0..5 {
    expect finished(random_standstill(edit rng, is_plain: true), seed).most_orders_of_one_copy()
      <= 1
    expect finished(random_standstill(edit rng, is_plain: false), seed).most_orders_of_one_copy()
      <= 2
  }
}
