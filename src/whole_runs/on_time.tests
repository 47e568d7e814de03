// Copying is finished by each release.
import random
import ../cluster { Episode }
import ../network { Faults, Outage }
import ../samples { episode_at, start }
import ../simulation { Opening, Simulation }
import ./drawn { random_scenario, with_ample_disks }
import ./nights { Night, busy_friday, server, slow_links, small_night, stored_on }
import ./outcomes { expect_no_release_late, finished }

test "with no margin and a lossy network, the copies are ready at release, and later reclaimed" {
  var small = small_night()
  small.cluster.margin = 0s
  small.faults.loss_percent = each(0, 10)
  run = finished(small, each(0..10))
  expect run.openings == [Opening { episode: 0, planned: 3, needed: 3, ready: [0, 1, 2] }]
  expect run.total().turned_away() == 0
  expect run.copies(0) == 1 and run.copies(1) == 1
}

test "a crash in the middle of copying only delays it" {
  var small = small_night()
  from = Simulation(small, 1).controller.copying_starts[0] + 20s
  small.faults.outages = [Outage { server: each(0..3), kind: :crash, from, until: from + 3m }]
  expect finished(small).openings[0].ready == [0, 1, 2]
}

test "on a busy Friday, every planned copy is ready at its release" {
  run = finished(busy_friday(), each(0..5))
  expect run.openings.size == 4
  expect_no_release_late(run)
}

fn expect_on_time_despite_loss(seed: u32) {
  var given = with_ample_disks(random_scenario(seed))
  given.start -= 12h
  given.faults = Faults { loss_percent: 5, duplicate_percent: 5 }
  given.actual_readers = given.cluster.episodes.map(episode => episode.forecast_readers)
  run = finished(given, seed)
  expect run.openings.size == given.cluster.episodes.size
  expect_no_release_late(run)
}

test "given time, room and a mildly lossy network, copying finishes by each release" (seed: u32) {
  set_time_limit(120s)
  expect_on_time_despite_loss(seed)
}

test "an episode isn't made late by a later one's spare that lands on its server as it opens" {
  expect_on_time_despite_loss(1_888_663_286)
}

const long_hit = Episode { ..episode_at(start + 30m, 300_000), panels: 100, panel_kb: 2000 }

test "panels that take longer than a round trip are copied by the release" {
  expect slow_links([long_hit]).run().openings[0].ready.size == 10
}

// Episodes of a real length, whose panels take from a moment to most of a minute to transfer.
test "with no message lost, copying finishes by each release, whatever the sizes" (seed: u32) {
  set_time_limit(120s)
  var rng = random.new(seed)
  episodes = List.filled_by(rng.between(1, 4), _ => Episode {
    title: "episode",
    release: start + 5m * rng.below(12),
    panels: rng.between(20, 150),
    panel_kb: [100, 500, 1000, 2000][rng.below(4)],
    forecast_readers: rng.below(300_000),
  })

  slowest = [50, 100, 200, 1000][rng.below(4)]
  spread = [1, 1, 2, 10][rng.below(4)]
  servers = List.filled_by(rng.between(2, 16), _ => {
    server(link: slowest * rng.between(1, spread), limit: 100, disk_mb: 10_000)
  })

  max_delay = [1s, 3s, 10s][rng.below(3)]
  night = Night { ..slow_links(episodes), servers, margin: 0s, max_delay }
  run = Night { ..night, from: min(night.first_due_minute(), start) }.run(seed)
  expect run.openings.size == episodes.size
  expect_no_release_late(run)
}

test "a modest episode isn't held up by a hit that opens hours later" {
  modest = Episode { ..episode_at(start, 20_000), panels: 100 }
  hit = Episode { ..long_hit, release: start + 140m }
  expect slow_links([modest, hit]).run().openings[0].ready.size == 2
}

test "a modest episode is on time though a hit becomes due just before it opens" {
  episodes = [
    Episode { ..episode_at(start + 10m, 239_536), panels: 57, panel_kb: 2000 },
    Episode { ..episode_at(start + 25m, 146_663), panels: 21, panel_kb: 1000 },
    Episode { ..episode_at(start + 20m, 25_339), panels: 51, panel_kb: 500 },
    Episode { ..episode_at(start + 10m, 225_791), panels: 102, panel_kb: 500 },
  ]
  expect_no_release_late(Night { ..slow_links(episodes, count: 6, link: 1000), margin: 0s }.run())
}

test "an evenly busy cluster doesn't tie up a release's link with a copy of a small episode" {
  episodes = [
    Episode { ..episode_at(start + 40m, 45_129), panels: 101 },
    Episode { ..episode_at(start + 15m, 253_971), panels: 137, panel_kb: 500 },
    Episode { ..episode_at(start + 10m, 5237), panels: 121, panel_kb: 1000 },
  ]
  servers = List.filled(2, server(link: 50, limit: 100))
  night = Night { servers, catalog: stored_on([0], episodes), rush: 9m, margin: 0s, max_delay: 10s }
  expect_no_release_late(night.run())
}

test "a copy that would arrive after its crowd has gone doesn't take a later release's link" {
  episodes = [
    Episode { ..episode_at(start + 5m, 172_740), panels: 46, panel_kb: 500 },
    Episode { ..episode_at(start + 5m, 19_944), panels: 135, panel_kb: 2000 },
    Episode { ..episode_at(start + 55m, 281_563), panels: 135, panel_kb: 500 },
    Episode { ..episode_at(start + 25m, 106_270), panels: 72 },
  ]
  servers = List.filled(4, server(link: 100, limit: 100))
  night = Night { servers, catalog: stored_on([0], episodes), rush: 9m, margin: 0s, max_delay: 1s }
  expect_no_release_late(night.run())
}
