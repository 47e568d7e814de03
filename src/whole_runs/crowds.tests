// Episodes that would together overrun their servers get copies on idle ones, and keep them for as
// long as they need them.
import random
import ../cluster { Amount, Count, Episode }
import ../samples { start }
import ./nights { Listing, Night, full_episode, modest_crowd, server, stored_kb, with_archives }
import ./outcomes {
  expect_no_copy_ordered_twice, expect_no_release_late, orders, percent_turned_away,
}

test "ten modest episodes that are stored on the same two servers get copies on idle ones" {
  run = modest_crowd().run(each(1..=5))
  expect percent_turned_away(run) <= 0.1 and orders(run).size <= 20
  expect_no_copy_ordered_twice(run)
}

// Episodes of any size open together on up to four servers, with up to three times the readers that
// those can serve. The cluster as a whole is no more than half full.
fn random_crowd(seed: u32) -> Night {
  var rng = random.new(seed)
  weights = List.filled_by(rng.between(4, 16), _ => rng.between(1, 4))
  count = rng.between(8, 12)
  link = [200, 1000, 5000][rng.below(3)]
  servers = List.filled_by(count, _ => server(link, limit: [100, 200, 400][rng.below(3)]))

  capacities = servers.map(limits => Int(limits.readers_per_second))
  used = rng.between(2, 4)
  per_second = min(capacities[..used].sum() * rng.between(1, 3), capacities.sum() / 2)
  catalog = weights.map(weight => {
    readers = Count(per_second * 60 * 31 * weight / weights.sum())
    episode = Episode { ..full_episode(readers), panels: rng.between(10, 80) }
    home = rng.below(used)
    stored_on = List.filled_by(used, id => Size(id)).filter(id => id == home or rng.chance(0.8))
    Listing { episode, stored_on }
  })

  night = Night { servers, catalog, until: start + 1h, loss_percent: rng.below(6) }
  Night { ..night, from: night.first_due_minute() }
}

test "a crowd is served by the idle servers from its release, wherever it was stored" (seed: u32) {
  set_time_limit(120s)
  run = random_crowd(seed).run(seed)
  expect percent_turned_away(run) <= 0.1
  expect_no_release_late(run)
  expect_no_copy_ordered_twice(run)
}

test "a crowd doesn't pass spares back and forth when there's room for only a few" (seed: u32) {
  set_time_limit(120s)
  var rng = random.new(seed), night = random_crowd(seed)
  for id, edit limits in night.servers {
    limits.disk_kb = stored_kb(night.catalog, id) + 20_000 * rng.below(4)
  }

  expect_no_copy_ordered_twice(night.run(seed))
}

fn expect_crowd_to_fade_once(night: Night, seed: Int) {
  run = night.run(seed)
  expect percent_turned_away(run) <= 0.01
  expect_no_copy_ordered_twice(run)
  for id, listing in night.catalog { expect run.copies(id) == listing.episode.min_copies }
}

test "a crowd keeps its spares for as long as two archives couldn't serve it" {
  set_time_limit(120s)
  crowd = List.filled(each(30, 8), full_episode(120_000))
  expect_crowd_to_fade_once(with_archives([100, 100], 10, crowd), each(1..=5))
}

// The audiences may be equal, so that the spares all stop being wanted at once, or may differ. The
// staff may have placed the spares themselves. No estimate is corrected, and nothing wants the
// room.
test "no crowd loses a copy that it has to be given again as it fades" (seed: u32) {
  set_time_limit(120s)
  var rng = random.new(seed)
  least = [120_000, 40_000][rng.below(2)]
  crowd = List.filled_by(rng.between(4, 20), _ => {
    Episode { ..full_episode(rng.between(least, 120_000)), panels: 20 }
  })

  limits: List<Amount> = List.filled_by(rng.between(1, 3), _ => [100, 200][rng.below(2)])
  others = rng.between(4, 8)
  var night = Night { ..with_archives(limits, others, crowd), report_delay: 24h }
  if rng.chance(0.3) {
    for edit listing in night.catalog { listing.stored_on.push(limits.size + rng.below(others)) }
  }

  expect_crowd_to_fade_once(night, seed)
}
