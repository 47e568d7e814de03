// Nobody is served early or from part of a copy, no episode is lost or taken below its minimum, and
// no server goes over a limit. These check each second of runs that are drawn at random.
import random
import ../apportion
import ../network { Outage, OutageKind }
import ../readers { Tally }
import ../samples { start }
import ../scenario { Scenario }
import ../simulation { Simulation }
import ./drawn { at_extremes, random_drains, random_scenario, random_sites }
import ./outcomes { sites_with }

// Checks one second against the servers' own panels, and not against what any node says of them.
fn expect_rules_hold(run: Simulation, second: Moment, before: [Tally]) {
  cluster = run.scenario.cluster
  for id, episode in cluster.episodes {
    whole = List.filled(episode.panels, true)
    served_by_holders = run.servers.filter_map(server => {
      if server.storage.slots[id].replica.present == whole {
        server.served_this_second
      } else {
        none
      }
    })

    expect not served_by_holders.is_empty()

    served = run.tallies[id].served - before[id].served
    expect served <= if second < episode.release { 0 } else { served_by_holders.sum() }
  }

  for id, limits in cluster.servers {
    slots = run.servers[id].storage.slots
    expect slots.sum(slot => if slot.replica.present.has(true) { slot.size_kb } else { 0 })
      <= limits.disk_kb
    expect run.usage[id].peak_readers <= limits.readers_per_second
    expect run.usage[id].sent_kb <= limits.transfer_kb_per_second * (run.now - start).seconds()

    // The controller never orders more than fits, so no order waits for room forever.
    expect apportion.vacant_kb(cluster, run.controller.ledger.placements, id) >= 0
  }

  expect run.total().served == run.usage.sum(used => used.served)
}

// The most that a server has moved beyond its transfer limit, in any period that ends now.
data Excess { sent_kb: Int = 0, received_kb: Int = 0 }

// A panel is counted in the second that it's finished, so a period can be over by part of one.
fn expect_transfer_limits_hold(run: Simulation, before: Simulation, edit excesses: [Excess]) {
  cluster = run.scenario.cluster
  largest_panel_kb =
    cluster.episodes.map(episode => episode.panel_kb).max() else panic("no episode")
  for id, limits in cluster.servers {
    var received_kb = 0
    for at, episode in cluster.episodes {
      for panel in 0..episode.panels {
        is_new = run.servers[id].storage.replica(at).has_panel(panel)
          and not before.servers[id].storage.replica(at).has_panel(panel)
        if is_new { received_kb += episode.panel_kb }
      }
    }

    sent_kb = run.usage[id].sent_kb - before.usage[id].sent_kb
    edit excess = excesses[id]
    excess.sent_kb = max(excess.sent_kb + sent_kb - limits.transfer_kb_per_second, 0)
    excess.received_kb = max(excess.received_kb + received_kb - limits.transfer_kb_per_second, 0)
    expect excess.sent_kb < largest_panel_kb and excess.received_kb < largest_panel_kb
  }
}

fn expect_rules_hold_throughout(given: Scenario, seed: Int) {
  var run = Simulation(given, seed), excesses = List.filled(given.cluster.servers.size, Excess {})
  while run.now < given.end {
    before = copy run
    run.run_until(before.now + 1s)
    expect_rules_hold(run, before.now, before.tallies)
    expect_transfer_limits_hold(run, before, edit excesses)
    unseen = given.faults.outages
      .filter(outage => outage.from <= given.start and outage.covers(before.now))
      .map(outage => outage.server)
    for id, episode in given.cluster.episodes {
      expect sites_with(run, id) >= min(episode.min_copies, sites_with(before, id))

      // Nor is that any thanks to a server that has been out of reach since the start.
      expect sites_with(run, id, unseen) >= min(episode.min_copies, sites_with(before, id, unseen))
    }
  }
}

test "the rules hold in every second of any run" (seed: u32) {
  set_time_limit(120s)
  expect_rules_hold_throughout(random_scenario(seed), seed)
}

test "no episode loses a site that its minimum needs, in any second of any run" (seed: u32) {
  set_time_limit(120s)
  expect_rules_hold_throughout(random_sites(seed), seed)
}

test "the rules hold in every second of any run with drains" (seed: u32) {
  set_time_limit(120s)
  expect_rules_hold_throughout(random_drains(seed), seed)
}

test "the rules hold at the ends of every range" (seed: u32) {
  set_time_limit(120s)
  expect_rules_hold_throughout(at_extremes(random_scenario(seed), seed), seed)
}

test "the rules hold at the ends of every range, with minimums" (seed: u32) {
  set_time_limit(120s)
  expect_rules_hold_throughout(at_extremes(random_sites(seed), seed), seed)
}

test "the rules hold at the ends of every range, with drains" (seed: u32) {
  set_time_limit(120s)
  expect_rules_hold_throughout(at_extremes(random_drains(seed), seed), seed)
}

// Each episode has more copies than usual, to drain, to fade or to give up for room. The network
// may be so slow that a copy fades before a server that's down counts as silent.
test "no episode loses a site for the sake of a server that's down from the start" (seed: u32) {
  set_time_limit(120s)
  var rng = random.stream(seed, 4), given = random_drains(seed)
  for id, edit limits in given.cluster.servers {
    for at, edit row in given.is_stored {
      if row[id] or rng.chance(0.5) { continue }
      row[id] = true
      limits.disk_kb += given.cluster.episodes[at].size_kb()
    }

    if rng.chance(0.6) { continue }
    (from, until) = (start - 1h, start + 1m * rng.between(1, 30))
    given.faults.outages.push(Outage {
      server: id,
      kind: OutageKind.all[rng.below(2)],
      from,
      until,
    })
  }

  if rng.chance(0.3) { given.cluster.max_delay = 5m }
  expect_rules_hold_throughout(Scenario { ..given, end: start + 20m }, seed)
}
