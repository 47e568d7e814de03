// Each episode gets its minimum of sites, and a lost copy is replaced after the wait for repair.
import ../network { Outage }
import ../samples { start, with_minimum }
import ../scenario { Scenario }
import ./drawn { random_sites, with_ample_disks }
import ./nights { Night, full_episode, server, stored_on }
import ./outcomes { finished, sites_with }

// With a minimum of 1, nearly half of the readers would find no copy.
test "a hit with a minimum of two outlives the crash of the server that it was stored on" {
  night = Night {
    servers: List.filled(6, server()),
    catalog: stored_on([0], [with_minimum(2, full_episode(900_000))]),
    loss_percent: 5,
    outages: [Outage { server: 0, kind: :crash, from: start - 1h, until: start + 20m }],
  }

  expect night.run(each(1..=5)).total().turned_away() == 0
}

test "a crashed server's copy is replaced once, at another site, and the surplus is reclaimed" {
  (from, until) = (start - 2h, start - 1h)
  var night = Night {
    servers: List.filled(4, server()),
    catalog: stored_on([0, 2], [with_minimum(2, full_episode(300_000, start - 24h * 7))]),
    outages: [Outage { server: 2, kind: :crash, from, until }],
  }

  night.servers[1].site = 0
  run = night.run(each(1..=5))
  changes = run.controller.ledger.journal.filter(((_, event)) => event is :copy_changed(_, _, _))
  expect changes is [(ordered, first), (_, second), (reclaimed, third)]
    and first == :copy_changed(0, 3, :ordered)
    and second == :copy_changed(0, 3, :confirmed)
    and third is :copy_changed(0, _, :reclaimed)
    and from + 10m < ordered < from + 13m
    and reclaimed > until
  expect run.presence[0].latest_sites == 2
}

// Lost messages alone can make a server silent for minutes. If the wait for repair is shorter than
// that, its copies are rightly replaced, so there may be a surplus at any time.
fn expect_minimums_at_end(seed: u32) {
  var given = Scenario { ..with_ample_disks(random_sites(seed)), end: start + 5h }
  hasty = finished(given, seed)
  given.cluster.repair += 10m
  patient = finished(given, seed)
  for id, episode in given.cluster.episodes {
    expect sites_with(hasty, id) >= episode.min_copies
    expect patient.copies(id) == sites_with(patient, id) == episode.min_copies
  }
}

test "with room, each episode ends with just its minimum of copies, at separate sites" (seed: u32) {
  set_time_limit(120s)
  expect_minimums_at_end(seed)
}

test "minimums are met with no wait for repair, though 44% of messages are lost" {
  expect_minimums_at_end(2_497_090_852)
}
