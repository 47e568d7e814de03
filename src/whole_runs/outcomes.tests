// Runs a scenario, and reads what came of it.
import ../cluster { EpisodeId, ServerId }
import ../scenario { Scenario }
import ../simulation { Simulation }

pub fn finished(scenario: Scenario, seed: Int = 1) -> Simulation {
  var run = Simulation(scenario, seed)
  run.run_until(scenario.end)
  run
}

pub fn orders(run: Simulation) -> List<(EpisodeId, ServerId)> {
  run.controller.ledger.journal.filter_map(((_, event)) => {
    if event is :copy_changed(episode, server, :ordered) { (episode, server) } else { none }
  })
}

pub fn percent_turned_away(run: Simulation) -> F64 {
  100.0 * F64(run.total().turned_away()) / F64(run.total().came())
}

pub fn expect_no_copy_ordered_twice(run: Simulation) {
  expect Set.of(orders(run)).size == orders(run).size
}

pub fn expect_no_release_late(run: Simulation) {
  for opening in run.openings { expect opening.ready.size >= opening.planned }
}

// The sites whose disks really have every panel, leaving out those that were told to remove it.
pub fn sites_with(run: Simulation, episode: EpisodeId, left_out: [ServerId] = []) -> Size {
  var sites = Set<ServerId>()
  for id, limits in run.scenario.cluster.servers {
    is_whole = run.servers[id].storage.replica(episode).is_complete()
    is_confirmed = run.controller.ledger.placements[episode].status(id) == :confirmed
    if is_whole and is_confirmed and not left_out.has(id) { sites.add(limits.site else id) }
  }

  sites.size
}
