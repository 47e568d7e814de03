// The plan settles, so that spares don't pass back and forth, and they go once interest has faded.
import random
import ../cluster { Amount, Count, Episode, ServerId }
import ../samples { start }
import ../scenario { Scenario }
import ../simulation { Simulation }
import ./drawn { random_scenario }
import ./nights { Listing, Night, busy_friday, full_episode, server, stored_kb }
import ./outcomes { finished, orders }

test "with many releases at once, the plan settles before they open" {
  var busy = busy_friday()
  for edit limits in busy.cluster.servers { limits.disk_kb = 10_000_000 }
  model = busy.cluster.episodes[1]
  busy.actual_readers = List.filled_by(30, rank => 500_000 / (rank + 1))
  busy.cluster.episodes =
    busy.actual_readers.map(count => Episode { ..model, forecast_readers: count })
  busy.is_stored = List.filled_by(30, rank => List.filled_by(8, id => id == rank % 8))
  busy.faults.outages = []

  var run = Simulation(busy, 1)
  run.run_until(model.release - busy.cluster.margin)
  decisions = run.controller.ledger.journal.size
  run.run_until(model.release + 1s)
  expect run.controller.ledger.journal.size == decisions and run.openings.size == 30
  for opening in run.openings { expect opening.ready.size >= opening.planned >= 2 }
}

test "once interest has faded, each episode is back to one copy" (seed: u32) {
  set_time_limit(120s)
  given = Scenario { ..random_scenario(seed), end: start + 5h }
  run = finished(given, seed)
  used_kb = run.servers.sum(server => server.storage.used_kb)
  expect used_kb == given.cluster.episodes.sum(episode => episode.size_kb())
  for id in 0..given.cluster.episodes.size { expect run.copies(id) == 1 }
}

fn most_orders_of_one_copy(run: Simulation) -> Int {
  given = orders(run)
  given.map(order => given.count(other => other == order)).max() else 0
}

test "a spare on a full disk isn't made and thrown away over and over" {
  // Each server is its disk in MB and its reader limit.
  disks: List<(Size, Amount)> = [
    (120, 500),
    (120, 500),
    (80, 200),
    (80, 200),
    (120, 1000),
    (160, 50),
    (159, 50),
    (169, 200),
    (40, 200),
  ]

  // Each episode is how much later it opens, its readers, and the server that has it.
  episodes: List<(Duration, Count, ServerId)> = [
    (10m, 500_000, 3),
    (0m, 0, 5),
    (0m, 40_000, 6),
    (1h, 800_000, 4),
    (1h, 800_000, 2),
    (10m, 1_000_000, 5),
    (0m, 0, 7),
    (0m, 0, 0),
    (0m, 90_000, 1),
    (0m, 400_000, 6),
    (0m, 0, 4),
    (10m, 0, 2),
  ]
  servers = disks.map(((disk_mb, limit)) => server(link: 200, limit: limit, disk_mb: disk_mb))
  catalog = episodes.map(((later, readers, home)) => {
    Listing { episode: full_episode(readers, start + later), stored_on: [home] }
  })

  night = Night { servers, catalog, from: start - 2h, until: start, loss_percent: 5 }
  expect most_orders_of_one_copy(night.run(each(1..=5))) <= 2
}

// Disks are nearly full, and sizes differ. Every episode is due for copying from the start, none is
// released, and no server falls silent. Unless it's plain, there may be minimums and much slower
// links.
fn random_standstill(edit rng: random.Rng, is_plain: Bool) -> Night {
  count = rng.between(3, 10)
  highest_minimum = if is_plain { 1 } else { [1, 1, 3][rng.below(3)] }
  catalog = List.filled_by(rng.between(3, 14), _ => {
    episode = Episode {
      ..full_episode(1000 * [0, 40, 90, 150, 400, 800][rng.below(6)], start + 1h),
      panels: [2, 4, 8][rng.below(3)],
      panel_kb: 5000,
      min_copies: rng.between(1, highest_minimum),
    }

    Listing { episode, stored_on: [rng.below(count)] }
  })

  servers = List.filled_by(
    count,
    id => server(
      link: [500, 1000, if is_plain { 2000 } else { 5000 }][rng.below(3)],
      limit: [50, 200, 500, 1000][rng.below(4)],
      disk_mb: stored_kb(catalog, id) / 1000 + 40 * rng.below(4),
    ),
  )

  Night {
    servers,
    catalog,
    from: start,
    until: start + 20m,
    margin: 24h,
    duplicate_percent: 0,
    report_delay: 0s,
  }
}

// Few draws have a spare to pass back, so each seed makes several. A spare may take over from a
// much slower copy or an unfinished standing one, once it's confirmed, and that can move other
// spares.
test "while nothing changes, no spare comes back unless one has taken over from another copy" (
  seed: u32,
) {
  set_time_limit(120s)
  var rng = random.new(seed)
  for _ in 0..5 {
    expect most_orders_of_one_copy(random_standstill(edit rng, is_plain: true).run(seed)) <= 1
    expect most_orders_of_one_copy(random_standstill(edit rng, is_plain: false).run(seed)) <= 2
  }
}
