// How the simulation treats faults, and what it counts. The tests of the nodes' own rules over
// whole runs are in whole_runs/.
import ./network { Outage, OutageKind }
import ./samples { start }
import ./whole_runs/drawn { random_scenario, random_sites }
import ./whole_runs/nights { small_night }
import ./whole_runs/outcomes { finished }

test "when no message gets through, the first copies go on serving" {
  var small = small_night()
  small.faults.loss_percent = 100
  run = finished(small)
  expect run.openings[0].ready == [1]
  expect run.total().too_busy > 0 and run.total().no_copy == 0
  expect run.total().came() == finished(small_night()).total().came()
}

// Server 0 is partway through its copy. No message gets through again, so it can only finish, or
// ask for the rest, if it remembers something.
test "a crash loses a server's memory but not its disk, and being cut off loses neither" {
  var small = small_night()
  var rehearsal = Simulation(small, 1)
  while rehearsal.servers[0].downlink.queue.is_empty() { rehearsal.run_until(rehearsal.now + 1s) }

  from = rehearsal.now
  kind = each(OutageKind.all)
  small.faults.outages = [Outage { server: 0, kind, from, until: from + 5s }]
  var run = Simulation(small, 1)
  run.run_until(from + 5s)
  var server = copy run.servers[0]
  expect (server.storage == rehearsal.servers[0].storage) == (kind == :crash)

  var requests = 0
  for second in 0..60 {
    requests += server.tick(small.cluster, run.now + 1s * second)
      .count(sent => sent is :to_server(_, _))
  }

  expect (server.storage == rehearsal.servers[0].storage) == (kind == :crash)
  expect (requests == 0) == (kind == :crash)
}

test "a crashed server isn't ready, but one that's cut off is" {
  var small = small_night()
  from = small.cluster.episodes[0].release
  small.faults.outages = [
    Outage { server: 0, kind: :crash, from, until: from + 1m },
    Outage { server: 1, kind: :cut_off, from, until: from + 1m },
  ]
  expect finished(small).openings == [Opening { episode: 0, planned: 3, needed: 3, ready: [1, 2] }]
}

test "every reader who comes is counted once, whatever happens to the servers" (seed: u32) {
  set_time_limit(120s)
  given = random_scenario(seed)
  run = finished(given, seed)
  var rng = Simulation(given, seed).reader_rng, came = List.filled(given.cluster.episodes.size, 0)
  for second in 0..(given.end - start).seconds() {
    for crowd in readers.arrivals(
      given.cluster,
      given.actual_readers,
      start + 1s * second,
      edit rng,
    ) {
      came[crowd.episode] += crowd.readers
    }
  }

  expect run.tallies.map(tally => tally.served + tally.too_busy + tally.no_copy) == came
  expect run.total().served + run.total().turned_away() == came.sum()
}

test "the sites reported are those that a count of the panels finds in each second" (seed: u32) {
  set_time_limit(120s)
  given = random_sites(seed)
  if given.cluster.episodes.all(episode => episode.min_copies == 1) { return }
  var run = Simulation(given, seed), counts = given.cluster.episodes.map(_ => List<Size>())
  while run.now < given.end {
    down = given.faults.outages.filter(outage => outage.kind == :crash and outage.covers(run.now))
    run.run_until(run.now + 1s)
    for at, episode in given.cluster.episodes {
      var sites = Set<ServerId>()
      for id, limits in given.cluster.servers {
        is_whole = run.servers[id].storage.replica(at).present == List.filled(episode.panels, true)
        if is_whole and down.all(outage => outage.server != id) { sites.add(limits.site else id) }
      }

      counts[at].push(sites.size)
    }
  }

  for at, seen in run.presence {
    expect seen.fewest_sites == counts[at].min() and seen.latest_sites == counts[at].last()
    expect seen.seconds_below
      == counts[at].count(sites => sites < given.cluster.episodes[at].min_copies)
  }
}
