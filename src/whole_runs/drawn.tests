// Small scenarios that are drawn from a seed, with every kind of fault.
import random
import ../cluster { Amount, Cluster, Count, Episode, ServerLimits }
import ../network { Faults, Outage, OutageKind }
import ../samples { start }
import ../scenario { Scenario }

// A few servers with tight disks and slow links, on a network as bad as the seed chooses.
pub fn random_scenario(seed: u32) -> Scenario {
  var rng = random.new(seed)
  episodes = List.filled_by(rng.between(1, 6), _ => Episode {
    title: "episode",
    release: start + 1m * rng.between(-10, 15),
    panels: rng.between(1, 8),
    panel_kb: rng.between(1, 200),
    forecast_readers: rng.below(20_000),
  })

  var servers = List.filled_by(rng.between(1, 5), _ => ServerLimits {
    name: "server",
    disk_kb: rng.below(1500),
    transfer_kb_per_second: rng.between(10, 300),
    readers_per_second: rng.between(1, 40),
  })

  var is_stored = List<List<Bool>>()
  for episode in episodes {
    home = rng.below(servers.size)
    row = List.filled_by(servers.size, id => id == home or rng.chance(0.2))
    for id, is_here in row {
      if is_here { servers[id].disk_kb += episode.size_kb() }
    }

    is_stored.push(row)
  }

  faults = random_faults(edit rng, servers.size)
  cluster = Cluster { servers, episodes, rush: 3m, margin: 0s, max_delay: 1s * rng.between(1, 40) }
  actual_readers = episodes.map(_ => Count(rng.below(20_000)))
  Scenario { start, end: start + 40m, cluster, is_stored, actual_readers, faults }
}

fn random_faults(edit rng: random.Rng, servers: Size) -> Faults {
  outages = List.filled_by(rng.below(4), _ => {
    from = start + 1m * rng.below(25)
    kind = OutageKind.all[rng.below(2)]
    Outage { server: rng.below(servers), kind, from, until: from + 1m * rng.between(1, 15) }
  })

  Faults {
    loss_percent: rng.below(50),
    duplicate_percent: rng.below(101),
    report_delay: 1s * rng.below(200),
    outages,
  }
}

// Its servers are at up to three shared sites or at their own, and it has any minimums.
pub fn random_sites(seed: u32) -> Scenario {
  var rng = random.stream(seed, 2), given = random_scenario(seed)
  count = given.cluster.servers.size
  places = List.filled_by(count, id => if rng.chance(0.5) { rng.below(3) } else { 3 + id })
  for id, edit limits in given.cluster.servers { limits.site = places.find(places[id]) }
  for edit episode in given.cluster.episodes {
    episode.min_copies = rng.between(1, Set.of(places).size)
  }

  given.cluster.repair = 1m * rng.below(6)
  given
}

// Any of the servers may drain, from before the start to after the end. Half have no minimums.
pub fn random_drains(seed: u32) -> Scenario {
  var rng = random.stream(seed, 3)
  var given = if rng.chance(0.5) { random_sites(seed) } else { random_scenario(seed) }
  for edit limits in given.cluster.servers {
    if rng.chance(0.4) { limits.drain_from = start + 1m * rng.between(-5, 42) }
  }

  given
}

fn extreme(edit rng: random.Rng) -> Amount { [1, 2, 1000, 1_000_000_000][rng.below(4)] }

// The staff may give any number up to a billion, and any date. Every such run has to finish.
pub fn at_extremes(take scenario: Scenario, seed: u32) -> Scenario {
  var rng = random.new(seed), given = scenario
  given.cluster.rush = 1m * extreme(edit rng)
  given.cluster.margin = 1m * (extreme(edit rng) - 1)
  given.cluster.max_delay = 1s * extreme(edit rng)
  given.faults.report_delay = 1s * (extreme(edit rng) - 1)
  for edit limits in given.cluster.servers {
    limits.disk_kb = 1_000_000_000_000
    limits.transfer_kb_per_second = extreme(edit rng)
    limits.readers_per_second = extreme(edit rng)
  }

  for id in 0..given.cluster.episodes.size {
    edit episode = given.cluster.episodes[id]
    episode.release += 24h * 365 * [-1970, 0, 0, 8000][rng.below(4)]
    episode.panel_kb = extreme(edit rng)
    episode.forecast_readers = extreme(edit rng) - 1
    given.actual_readers[id] = extreme(edit rng)
  }

  given.cluster.repair = 1m * (extreme(edit rng) - 1)
  given
}

pub fn with_ample_disks(take scenario: Scenario) -> Scenario {
  var given = scenario
  for edit limits in given.cluster.servers { limits.disk_kb = 1_000_000 }
  given
}
