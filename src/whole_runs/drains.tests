// A draining server takes on no copy, and gives up all that the minimums let go.
import ../cluster { ServerId }
import ../samples { start }
import ../scenario { Scenario }
import ../simulation { Simulation }
import ./drawn { random_drains, with_ample_disks }
import ./nights { Night, full_episode, modest_crowd, server, stored_on }
import ./outcomes { expect_no_copy_ordered_twice, finished, orders }

test "a draining server takes on no copy, once the earlier orders have arrived" (seed: u32) {
  set_time_limit(120s)
  given = random_drains(seed)
  var run = Simulation(given, seed)
  while run.now < given.end {
    (second, disks) = (run.now, run.servers.map(server => server.storage))
    run.run_until(second + 1s)
    for id, limits in given.cluster.servers {
      from = limits.drain_from else continue
      if second < from + given.cluster.max_delay { continue }
      for at, slot in run.servers[id].storage.slots {
        expect disks[id].replica(at).is_kept() or not slot.replica.is_kept()
      }
    }
  }

  for (at, event) in run.controller.ledger.journal {
    :copy_changed(_, id, :ordered) = event else continue
    if given.cluster.servers[id].drain_from is some(from) { expect at < from }
  }
}

test "with room, the draining servers end with just the copies that the minimums need" (seed: u32) {
  set_time_limit(120s)
  given = Scenario { ..with_ample_disks(random_drains(seed)), end: start + 5h }
  draining = given.cluster.draining(given.end)
  all: List<ServerId> = List.filled_by(given.cluster.servers.size, id => id)
  open_sites = given.cluster.count_sites(all.filter(id => not draining.has(id)))
  run = finished(given, seed)
  for at, episode in given.cluster.episodes {
    moved =
      all.filter(id => run.servers[id].storage.replica(at).is_complete() and not draining.has(id))
    left = draining.filter(id => run.servers[id].storage.replica(at).is_kept())
    expect given.cluster.count_sites(moved) >= min(episode.min_copies, open_sites)
    expect left.size <= max(episode.min_copies - open_sites, 0)
  }
}

test "a crowd on two draining servers is moved to enough of the others by its release" {
  var night = Night { ..modest_crowd(), until: start + 1h }
  from = start - each(3h, 10m)
  night.servers[0].drain_from = from
  night.servers[1].drain_from = from
  run = night.run(each(1..=3))
  expect run.total().turned_away() == 0 and run.usage[0].served + run.usage[1].served == 0
  expect_no_copy_ordered_twice(run)
}

// None of them wants a second copy, and together they fill only part of the draining server.
test "episodes that are being read aren't taken for a crowd while they wait to be moved" {
  var night = Night {
    servers: List.filled(4, server(link: 500)),
    catalog: stored_on([0], List.filled(10, full_episode(20_000))),
    from: start,
    until: start + 1h,
  }

  night.servers[0].drain_from = start
  run = night.run()
  expect orders(run).size == 10 and run.servers[0].storage.used_kb == 0
}
