import random
import ./network { Faults, Outage, OutageKind }
import ./samples { cluster_of, episode_at, start, with_minimum }
import ./scenario { Scenario }

const small_file: [u8] = embed "../scenarios/small.json"

// The report, with single spaces between its columns.
fn plain_summary(run: Simulation) -> Text { summary(run).words().list().join(" ") }

// Daegu is cut off before it can make the copy that it was ordered. The other two are overrun for
// five minutes, and are down for one of those.
test "the report shows each count under its own heading" {
  var small = scenario.parse(small_file)
  release = small.cluster.episodes[0].release
  ordered = Simulation(small, 1).controller.copying_starts[0] + 10s
  small.actual_readers = [3_000_000, 0]
  small.faults.outages = [Outage { server: 2, kind: :cut_off, from: ordered, until: small.end }]
  for server in 0..2 {
    small.faults.outages.push(Outage {
      server,
      kind: :crash,
      from: release + 2m,
      until: release + 3m,
    })
  }

  var run = Simulation(small, 1)
  run.run_until(release + 5m)
  expect changes(run, :ordered) == [2, 0]

  // Two servers serve 100 readers a second for four minutes.
  tally = run.tallies[0]
  expect tally.served == 48_000 and tally.too_busy > tally.no_copy > 0
  lost = tally.too_busy + tally.no_copy
  came = (lost + 48_000).with_commas()
  percent = (100.0 * F64(lost) / F64(lost + 48_000)).to_fixed(2)
  shown = plain_summary(run)
  reasons = "{tally.too_busy.with_commas()} {tally.no_copy.with_commas()}"
  expect shown.contains("Served Turned away: busy No copy Moon Bakery 2 {came} 48,000 {reasons} ")
  expect shown.contains("At start Moved Reclaimed At end Canceled Moon Bakery 2 1 1 0 2 0 ")
  expect shown.contains("Readers turned away: {lost.with_commas()} of {came} ({percent}%)")
  expect shown.contains("Copies moved: 1 (") and shown.contains("Copies reclaimed: 0 ")
}

test "a run with no release and no readers says so" {
  var small = scenario.parse(small_file)
  small.actual_readers = [0, 0]
  var run = Simulation(small, 1)
  run.run_until(small.start + 1m)
  expect plain_summary(run).starts_with("READINESS AT RELEASE None in this run. ")
  expect plain_summary(run).contains("Ready at release: 0 of 0 Readers turned away: 0 of 0 (0.00%)")
}

// Servers may be full or down, and the forecast is within a reader of a quarter of some of their
// limits. The real audience is unrelated.
test "a release is ready only if its copies are enough for its forecast, and serve everyone" (
  seed: u32,
) {
  var rng = random.new(seed)
  rush_minutes = rng.between(1, 60)
  forecast = 750 * rng.between(1, 12) * (rush_minutes + 1) + rng.between(-1, 1)
  disks: List<Size> =
    List.filled_by(rng.between(1, 6), id => if id == 0 { 1 } else { rng.below(2) })
  var fleet = cluster_of(disks, [episode_at(start + 10m, forecast)])
  fleet.rush = 1m * rush_minutes
  for edit limits in fleet.servers { limits.readers_per_second = 50 * rng.between(1, 4) }
  from = start + 1m * rng.below(30)
  given = Scenario {
    start,
    end: start + 11m,
    cluster: fleet,
    is_stored: [List.filled_by(disks.size, id => id == 0)],
    actual_readers: [rng.below(2 * forecast)],
    faults: Faults {
      outages: [Outage { server: rng.below(disks.size), kind: :crash, from, until: from + 1h }],
    },
  }

  var run = Simulation(given, seed)
  run.run_until(given.end)

  // Not even this many of the largest servers would do.
  ready = run.openings[0].ready.size
  largest = fleet.servers.map(limits => Int(limits.readers_per_second)).sorted().last_items(ready)
  is_too_few = ready < disks.size and 4 * forecast > largest.sum() * 60 * (rush_minutes + 1)
  if is_too_few or run.total().turned_away() > 0 {
    expect plain_summary(run).contains("Ready at release: 0 of 1")
    expect not plain_summary(run).contains(" ready READERS")
  }
}

// The episode isn't out yet, and is on both servers.
test "sites are counted in each second that a server is running, cut off or not" {
  end = start + 5m
  kind = each(OutageKind.all)
  until = each(end - 1s, end)
  given = Scenario {
    start,
    end,
    cluster: cluster_of([1, 1], [with_minimum(2, episode_at(start + 1h))]),
    is_stored: [[true, true]],
    actual_readers: [0],
    faults: Faults { outages: [Outage { server: 1, kind, from: end - 1m, until }] },
  }

  var run = Simulation(given, 1)
  run.run_until(end)
  (row, below) = if kind == :cut_off {
    ("2 2 2 0", 0)
  } else if until == end {
    ("2 1 1 60", 1)
  } else {
    ("2 1 2 59", 0)
  }

  expect plain_summary(run).contains("Seconds below episode {row} SERVERS")
  expect plain_summary(run).contains("Below minimum at end: {below} of 1 ")
}

// Copies are made on a slow, faulty network. Any server may drain before one comes, partway through
// it or afterward, and there may be no room for what it has.
test "a drain's line is what a look at the panels in each second finds" (seed: u32) {
  var rng = random.new(seed), fleet = cluster_of([2, 2, rng.below(3)], [])
  fleet.episodes = List.filled_by(2, _ => with_minimum(rng.between(1, 2), episode_at(start)))
  fleet.max_delay = 1s * rng.between(1, 90)
  for edit limits in fleet.servers {
    limits.transfer_kb_per_second = rng.between(10, 200)
    if rng.chance(0.6) { limits.drain_from = start + 1m * rng.between(-1, 9) }
  }

  from = start + 1m * rng.below(8)
  outage = Outage {
    server: rng.below(3),
    kind: OutageKind.all[rng.below(2)],
    from,
    until: from + 3m,
  }

  given = Scenario {
    start,
    end: start + 8m,
    cluster: fleet,
    is_stored: [[true, false, false], [true, rng.chance(0.5), false]],
    actual_readers: [0, 0],
    faults: Faults { loss_percent: rng.below(30), outages: [outage] },
  }

  var run = Simulation(given, seed), counts = List.filled(3, List<Int>())
  while run.now < given.end {
    run.run_until(run.now + 1s)
    for id, server in run.servers {
      counts[id].push(server.storage.slots.count(slot => slot.replica.present.has(true)))
    }
  }

  var lines = ""
  for id, limits in fleet.servers {
    began = limits.drain_from else continue
    if began >= given.end { continue }
    seconds = (counts[id].find_last_where(count => count > 0) else -1) + 1
    lines += if seconds == counts[id].size {
      "Drain of server: {counts[id][seconds - 1]} left\n"
    } else {
      "Drain of server: empty since {local_time.to_minute(max(start + 1s * seconds, began))}\n"
    }
  }

  expect drains(run) == lines
}

// Server 2's link is too slow to make the episode's second copy by the release.
test "an unfinished standing copy makes its release late, unless a draining copy stands in" {
  var fleet = cluster_of([1, 1, 1], [with_minimum(2, episode_at(start + 5m))])
  fleet.servers[1].drain_from = start
  fleet.servers[2].transfer_kb_per_second = 1
  is_held = each(false, true)
  given = Scenario {
    start,
    end: start + 6m,
    cluster: fleet,
    is_stored: [[true, is_held, false]],
    actual_readers: [0],
    faults: Faults {},
  }

  var run = Simulation(given, 1)
  run.run_until(given.end)
  shown = plain_summary(run)
  if is_held {
    expect shown.contains("2 of 2 0 of 0 ready") and shown.contains("Drain of server: 1 left")
  } else {
    expect shown.contains("1 of 2 0 of 0 late")
  }
}
