// However many precautions are waiting, they hold up no copy that readers need.
import random
import ../cluster { Amount, Count, Episode, ServerId }
import ../samples { start, with_minimum }
import ../simulation { Simulation }
import ./nights {
  Listing, Night, backlog, full_episode, server, stored_in_turn, stored_on, surprise,
}
import ./outcomes { expect_no_copy_ordered_twice }

test "a hit is on time behind 120 standing copies, and each of those is made once" {
  set_time_limit(120s)
  episodes = List.filled(120, full_episode(10_000, start - 24h * 7)) + [full_episode(300_000)]
  night = backlog(stored_in_turn(4, episodes.map(one => with_minimum(2, one))), disk_mb: 4000)
  run = Night { ..night, from: start - 30m, until: start + 330m }.run(each(1..=5))
  expect run.openings is [opening] and opening.ready.size == opening.planned == opening.needed
  expect run.first_minutes[120].turned_away() == 0
  expect_no_copy_ordered_twice(run)
  expect run.presence.all(seen => seen.latest_sites >= 2)
}

// The first episode opens at `start`, as the run ends. It has no margin, so it has only the time
// that the schedule gives it. The backlog has this head start on it.
fn release_behind_backlog(catalog: [Listing], head_start: Duration) -> Night {
  night = Night { ..backlog(catalog), margin: 0s, until: start + 1s }
  Night { ..night, from: night.due_minutes()[0] - head_start }
}

// The release comes first, and may be quiet. The backlog is old or opens later, and may have panels
// that take minutes.
fn random_release_and_backlog(edit rng: random.Rng) -> List<Episode> {
  panels = [80, 8, 1][rng.below(3)]
  waiting = List.filled_by(rng.between(10, 40), _ => {
    release = start + 24h * [-7, -7, 7][rng.below(3)]
    Episode { ..full_episode(rng.below(100_000), release), panels, panel_kb: 160_000 / panels }
  })

  [full_episode([0, 30_000, 300_000][rng.below(3)])] + waiting
}

// The backlog may all be on the release's server.
test "no backlog of standing copies makes a release late" (seed: u32) {
  set_time_limit(120s)
  var rng = random.new(seed)
  drawn = random_release_and_backlog(edit rng)
  used = if rng.chance(0.5) { 1 } else { 4 }
  episodes =
    [with_minimum(2, drawn[0])] + drawn[1..].map(one => with_minimum(rng.between(2, 4), one))
  run = release_behind_backlog(stored_in_turn(used, episodes), 1m * rng.below(5)).run(seed)
  expect run.openings is [opening] and opening.ready.size >= opening.planned >= 2
}

// Server 0 has the only copy of each episode in the backlog, and drains from the start of the run.
// The release may be there too.
test "no backlog of copies off a draining server makes a release late" (seed: u32) {
  set_time_limit(120s)
  var rng = random.new(seed)
  drawn = random_release_and_backlog(edit rng)
  catalog = stored_on([rng.below(2)], drawn[..1]) + stored_on([0], drawn[1..])
  var night = release_behind_backlog(catalog, 1m * rng.between(5, 9))
  night.servers[0].drain_from = night.from
  run = night.run(seed)
  expect run.openings is [opening] and opening.ready.size >= opening.planned >= 1
  expect not run.openings[0].ready.has(0)
}

// Each of the other episodes is read just enough to want a second copy, whether that's a spare or a
// standing copy. They're old, or open just before the hit. If they're tiny they may all be on its
// server, and fill up to 95% of that.
test "no backlog of copies of barely read episodes makes a hit late" (seed: u32) {
  set_time_limit(120s)
  var rng = random.new(seed)
  count = rng.between(30, 160)
  panels = [80, 8, 1][rng.below(3)]

  // This many readers in all would fill one server, a day after their release or in its first
  // minute.
  (full, age) = if rng.chance(0.5) { (864_000_000, 24h) } else { (372_000, 1m) }
  quiet = List.filled_by(count, _ => Episode {
    ..full_episode(full / count * rng.between(80, 95) / 100, start - age),
    panels,
    panel_kb: 40_000 / panels,
  })

  minimum = rng.between(1, 2)
  episodes = ([full_episode(300_000)] + quiet).map(one => with_minimum(minimum, one))
  used = if count > 100 and rng.chance(0.5) { 1 } else { 4 }
  run = release_behind_backlog(stored_in_turn(used, episodes), 1m * rng.below(5)).run(seed)
  expect run.openings.last() is some(hit)
    and hit.episode == 0
    and hit.ready.size == hit.planned == 4
}

// Ten small episodes open as the run begins, on the same servers as a backlog. Their copies are the
// last in line until they're seen to be crowded, since all of the backlog has yet to open.
fn crowd_behind_backlog(readers: Count, minimum: Amount, held: [ServerId]) -> Night {
  crowd = List.filled(10, Episode { ..full_episode(readers), panels: 10 })
  later = List.filled(40, full_episode(0, start + 24h))
  catalog = stored_on(held, (crowd + later).map(one => with_minimum(minimum, one)))
  Night { servers: List.filled(10, server(link: 500)), catalog, from: start }
}

fn expect_relief_within_four_minutes(night: Night, seed: Int) {
  var run = Simulation(night.scenario(), seed)
  run.run_until(start + 4m)
  turned_away = run.total().turned_away()
  run.run_until(start + 15m)
  expect run.total().turned_away() == turned_away > 0
}

test "a crowd doesn't wait behind a backlog for the standing copies that would relieve it" {
  set_time_limit(120s)
  night = crowd_behind_backlog(120_000, minimum: 3, held: [0, 1])
  expect_relief_within_four_minutes(night, each(1..=3))
}

test "a crowd that overruns a draining server doesn't wait behind its backlog" {
  var night = crowd_behind_backlog(60_000, minimum: 1, held: [0])
  night.servers[0].drain_from = start
  expect_relief_within_four_minutes(night, each(1..=3))
}

// Both are under way as the surprise is reported.
test "a surprise hit's copies wait neither for a catalog's second copies nor for a later hit's" {
  set_time_limit(120s)
  seed = each(1..=3)
  hit = surprise(List.filled(6, server()), 1_000_000)
  alone = Night { ..hit, from: start - 2m, until: start + 10m }
  without = alone.run(seed)

  others = [full_episode(1_000_000, start + 14m)]
    + List.filled(150, Episode { ..full_episode(5_000_000, start - 24h), panel_kb: 2000 })
  servers = List.filled(6, server(disk_mb: 20_000))
  busy = Night { ..alone, servers, catalog: alone.catalog + stored_in_turn(6, others) }
  var run = Simulation(busy.scenario(), seed)
  run.run_until(start + 2m + 1s)  // just after a round
  under_way = run.controller.ledger.placements.map(placement => placement.count(:copying))
  expect under_way[1] > 0 and under_way[2..].sum() > 50

  run.run_until(busy.until)
  expect run.tallies[0].turned_away()
    <= without.total().turned_away() + without.first_minutes[0].came() / 2
}
