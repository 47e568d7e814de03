import ./network { Faults, Outage }
import ./scenario as scenario_file

const small_file: [u8] = embed "../scenarios/small.json"
const friday_file: [u8] = embed "../scenarios/friday.json"

fn finished(scenario: Scenario, seed: Int = 1) -> Simulation {
  var run = Simulation(scenario, seed)
  run.run_until(scenario.end)
  run
}

test "with no margin and a lossy network, the copies are ready at release, and later reclaimed" {
  var small = scenario_file.parse(small_file)
  small.cluster.margin = 0s
  small.faults.loss_percent = each(0, 10)
  run = finished(small, each(0..10))
  expect run.openings == [Opening { episode: 0, planned: 3, ready: [0, 1, 2] }]
  expect run.total().turned_away() == 0
  expect run.copies(0) == 1 and run.copies(1) == 1
}

test "when no message gets through, the first copies go on serving" {
  var small = scenario_file.parse(small_file)
  small.faults.loss_percent = 100
  run = finished(small)
  expect run.openings[0].ready == [1]
  expect run.total().too_busy > 0 and run.total().no_copy == 0
  expect run.total().came() == finished(scenario_file.parse(small_file)).total().came()
}

test "a surprise hit turns readers away only until its traffic is reported" {
  var small = scenario_file.parse(small_file)
  small.cluster.episodes[0].forecast_readers = 1000
  small.faults.report_delay = each(1m, 10m)
  reported = small.cluster.episodes[0].release + 1m + small.faults.report_delay
  var run = Simulation(small, 1)
  run.run_until(reported)
  expect run.copies(0) == 1 and run.total().too_busy > 0

  run.run_until(reported + 5m)
  turned_away = run.total().turned_away()
  expect run.copies(0) == 3
  run.run_until(small.end)
  expect run.total().turned_away() == turned_away
}

test "a crash in the middle of copying only delays it" {
  var small = scenario_file.parse(small_file)
  from = Simulation(small, 1).controller.copying_starts[0] + 20s
  small.faults.outages = [Outage { server: each(0..3), kind: :crash, from, until: from + 3m }]
  expect finished(small).openings[0].ready == [0, 1, 2]
}

test "a crashed server isn't ready, but one that's cut off is" {
  var small = scenario_file.parse(small_file)
  from = small.cluster.episodes[0].release
  small.faults.outages = [
    Outage { server: 0, kind: :crash, from, until: from + 1m },
    Outage { server: 1, kind: :cut_off, from, until: from + 1m },
  ]
  expect finished(small).openings == [Opening { episode: 0, planned: 3, ready: [1, 2] }]
}

test "on a busy Friday, every planned copy is ready at its release" {
  run = finished(scenario_file.parse(friday_file), each(0..5))
  expect run.openings.size == 4
  for opening in run.openings { expect opening.ready.size >= opening.planned }
}
