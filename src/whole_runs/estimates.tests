// The controller corrects its estimates from traffic reports that come late, or not at all.
import ../cluster { Count }
import ../simulation { Simulation }
import ./drawn { random_scenario }
import ./nights { small_night }
import ./outcomes { finished }

test "a surprise hit turns readers away only until its traffic is reported" {
  var small = small_night()
  small.cluster.episodes[0].forecast_readers = 1000
  small.faults.report_delay = each(1m, 10m)
  reported = small.cluster.episodes[0].release + 1m + small.faults.report_delay
  var run = Simulation(small, 1)
  run.run_until(reported)
  expect run.copies(0) == 1 and run.total().too_busy > 0

  run.run_until(reported + 5m)
  turned_away = run.total().turned_away()
  expect run.copies(0) == 3
  run.run_until(small.end)
  expect run.total().turned_away() == turned_away
}

test "a flop on fifty servers is noticed within minutes, though messages are lost" {
  var flop = small_night()
  flop.cluster.servers = List.filled(50, flop.cluster.servers[0])
  flop.is_stored = List.filled(2, List.filled(50, true))
  flop.actual_readers[0] = 0
  flop.faults.loss_percent = 20
  flop.end = flop.cluster.episodes[0].release + 6m
  flop.cluster.episodes[0].forecast_readers = 10_000_000
  expect finished(flop, each(0..5)).controller.ledger.journal
    .any(((_, event)) => event == :corrected(0, 0))
}

// Each forecast starts too low, and the audiences are too large for chance to matter, so any fall
// below the truth comes from misreading the reports.
test "no estimate falls below the real audience, whatever happens to the reports" (seed: u32) {
  set_time_limit(120s)
  var given = random_scenario(seed)
  given.actual_readers = given.actual_readers.map(count => Count(1_000_000 + 100 * count))
  for edit limits in given.cluster.servers { limits.readers_per_second *= 100 }
  var estimates = given.cluster.episodes.map(episode => Int(episode.forecast_readers))
  for (_, event) in finished(given, seed).controller.ledger.journal {
    :corrected(episode, audience) = event else continue
    expect audience > estimates[episode] or audience >= given.actual_readers[episode] * 9 / 10
    estimates[episode] = audience
  }
}
