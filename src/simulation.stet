// Runs the nodes, the network and the readers together, one second at a time.
import random
import ./cluster { Cluster, EpisodeId, ServerId }
import ./controller { Controller }
import ./copy_rules
import ./image_server { ImageServer }
import ./network { Network }
import ./placement { Placement }
import ./rules
import ./readers { Tally }
import ./readiness
import ./scenario { Scenario }
import ./storage { Storage }

// How things stood in the second that an episode was released. `ready` is what running servers
// really offered, whatever the controller believed.
pub data Opening { episode: EpisodeId, planned: Size, needed: Size, ready: List<ServerId> }

pub data ServerUse {
  served: Int = 0,
  peak_readers: Int = 0,
  peak_disk_kb: Int = 0,
  sent_kb: Int = 0,
  empty_from: Moment,  // just after the last second in which its disk had a panel
}

// The sites where a running server really had every panel of an episode, second by second.
pub data Presence { fewest_sites: Size, latest_sites: Size = 0, seconds_below: Int = 0 }

// The sites have to be counted again only when this changes.
data Census { running: List<ServerId>, whole_changes: Int }

pub type Simulation {
  pub readonly scenario: Scenario,
  pub readonly now: Moment,
  pub readonly controller: Controller,
  pub readonly servers: List<ImageServer>,
  pub readonly network: Network,
  // The readers have their own generator, so that the same ones come whatever the nodes do.
  reader_rng: random.Rng,
  pub readonly openings: List<Opening> = [],
  pub readonly tallies: List<Tally>,        // by episode
  pub readonly first_minutes: List<Tally>,  // by episode
  pub readonly usage: List<ServerUse>,      // by server
  pub readonly presence: List<Presence>,    // by episode, and only measured if there are minimums
  counted: Census? = none,
}
  claim @servers.size == @scenario.cluster.servers.size
  claim every id, server in @servers { server.is_set_up(@scenario.cluster, id) }
  claim @controller.ledger.is_set_up(@scenario.cluster)

  claim copy_rules.disks_agree(@controller.ledger.placements, @servers)
  claim @network.messages()
    .all(message => copy_rules.is_harmless(message, @controller.ledger.placements, @servers))

  // Nobody reads an episode before the release time that the staff gave it.
  claim @tallies.size == @scenario.cluster.episodes.size
    and every id, episode in @scenario.cluster.episodes {
      @now >= episode.release or @tallies[id].served == 0
    }

// At any point in any run, some server's disk has every panel of each episode.
pub proof fn no_episode_is_lost(run: Simulation, episode: EpisodeId) {
  require episode < run.scenario.cluster.episodes.size

  claim any server in run.servers {
    every panel in 0..run.scenario.cluster.episodes[episode].panels {
      server.storage.slots[episode].replica.has_panel(panel)
    }
  }

  if run.controller.ledger.placements[episode].entries.find_where(
    entry => entry.status == :confirmed
  ) is some(id) {
    prove run.servers[id].storage.slots[episode].replica.is_complete()
  }
}

pub fn Simulation.new(scenario: Scenario, seed: Int) -> Simulation {
  Scenario { start, cluster, is_stored, faults, .. } = scenario
  placements = is_stored.map(row => Placement(row))
  servers = List.filled_by(cluster.servers.size, id => {
    ImageServer(cluster, id, first_disk(cluster, placements, id), start)
  })

  prove every id, server in servers {
    server.storage.used_kb == rules.kept_kb(cluster, placements, id)
      and server.storage.capacity_kb == cluster.servers[id].disk_kb
  }

  Simulation {
    scenario,
    now: start,
    controller: Controller(cluster, placements, start),
    servers,
    network: Network(faults, cluster.max_delay, random.stream(seed, 0)),
    reader_rng: random.stream(seed, 1),
    tallies: List.filled(cluster.episodes.size, Tally {}),
    first_minutes: List.filled(cluster.episodes.size, Tally {}),
    usage: List.filled(cluster.servers.size, ServerUse { empty_from: start }),
    presence: List.filled(cluster.episodes.size, Presence { fewest_sites: cluster.servers.size }),
  }
}

fn first_disk(cluster: Cluster, placements: [Placement], id: ServerId) -> Storage {
  require placements.size == cluster.episodes.size

  claim result.capacity_kb == cluster.servers[id].disk_kb and result.is_for(cluster.episodes)
  claim every at, slot in result.slots {
    slot.replica.version == 0 and slot.replica.is_complete() == placements[at].keeps(id)
  }

  claim result.used_kb == rules.kept_kb(cluster, placements, id)

  var disk = Storage(cluster.servers[id].disk_kb)
  for at, episode in cluster.episodes {
    disk.add_episode(episode, placements[at].status(id).is_kept)
  }

  disk
}

pub fn Simulation.run_until(edit self, end: Moment) {
  while @now < end {
    running = @running_servers()
    @deliver_messages()
    for message in @controller.tick(@scenario.cluster, @now) { @network.send(message, @now) }
    for id in running { @tick_server(id) }
    @admit_readers(running)
    @measure(running)
    if @scenario.cluster.has_minimums() { @measure_sites(running) }
    @now += 1s
    @restart_servers()
  }
}

spec fn Simulation.lists_running(self, ids: [ServerId]) -> Bool {
  readers.lists_each_once(ids, @servers.size) and every id in 0..@servers.size {
    ids.has(id) == every outage in @scenario.faults.outages {
      not (outage.server == id and outage.kind == :crash and outage.from <= @now < outage.until)
    }
  }
}

fn Simulation.running_servers(self) -> List<ServerId> {
  claim @lists_running(result)

  crashes = @scenario.faults.outages.filter(outage => outage.kind == :crash and outage.covers(@now))
  var running: List<ServerId> = List.filled_by(@servers.size, id => id)
  running.retain(id => crashes.all(crash => crash.server != id))
  running
}

// A server comes back from a crash with its disk and nothing else.
fn Simulation.restart_servers(edit self) {
  claim @servers.size == (old @servers).size
  claim every id, server in @servers {
    before = (old @servers)[id]
    is_back = any outage in @scenario.faults.outages {
      outage.server == id and outage.kind == :crash and outage.until == @now
    }

    if is_back {
      server.is_blank() and server.storage == before.storage
    } else {
      identical(server, before)
    }
  }

  for outage in @scenario.faults.outages {
    if outage.kind != :crash or outage.until != @now { continue }
    disk = copy @servers[outage.server].storage
    @servers[outage.server] = ImageServer(@scenario.cluster, outage.server, disk, @now)
  }
}

fn Simulation.deliver_messages(edit self) {
  while @network.deliver(@now) is some(message) {
    invariant copy_rules.disks_agree(@controller.ledger.placements, @servers)
    invariant @network.messages()
      .all(held => copy_rules.is_harmless(held, @controller.ledger.placements, @servers))

    match message {
      :to_controller(from, body) => @controller.receive(from, body, @now)
      :to_server(to, body) => if @servers[to].receive(@scenario.cluster, body) is some(reply) {
        @network.send(reply, @now)
      }
    }
  }
}

fn Simulation.tick_server(edit self, id: ServerId) {
  for message in @servers[id].tick(@scenario.cluster, @now) {
    if message is :to_server(_, :panel(_, panel)) {
      @usage[id].sent_kb += @scenario.cluster.episodes[panel.episode].panel_kb
    }

    @network.send(message, @now)
  }
}

fn Simulation.admit_readers(edit self, running: [ServerId]) {
  proved require @lists_running(running)

  // Each crowd is offered all of the running servers, and no others.
  claim before readers.route(_, offered, _, _) { offered == running }

  crowds = readers.arrivals(@scenario.cluster, @scenario.actual_readers, @now, edit @reader_rng)
  for crowd in crowds {
    tally = readers.route(edit @servers, running, crowd, @now)
    @tallies[crowd.episode].add(tally)
    age = @now - @scenario.cluster.episodes[crowd.episode].release
    if age < 1m { @first_minutes[crowd.episode].add(tally) }
  }
}

fn Simulation.measure(edit self, running: [ServerId]) {
  for id in running {
    server = @servers[id]
    edit used = @usage[id]
    used.served += server.served_this_second
    used.peak_readers = max(used.peak_readers, server.served_this_second)
  }

  for id, server in @servers {
    @usage[id].peak_disk_kb = max(@usage[id].peak_disk_kb, server.storage.used_kb)
    if server.storage.episodes_with_panels > 0 { @usage[id].empty_from = @now + 1s }
  }

  for episode, details in @scenario.cluster.episodes {
    if details.release != @now { continue }
    ready = running.filter(id => @servers[id].storage.offers(episode, @now))
    homes = @controller.planned[episode]
    audience = @controller.forecast.audience(episode)
    needed = max(readiness.copies_needed(@scenario.cluster, homes, audience), details.min_copies)
    @openings.push(Opening { episode, planned: homes.size, needed, ready })
  }
}

fn Simulation.measure_sites(edit self, running: [ServerId]) {
  cluster = @scenario.cluster
  census = Census { running, whole_changes: @servers.sum(server => server.storage.whole_changes) }
  has_changed = @counted != census
  @counted = census
  for episode, edit seen in @presence {
    if has_changed {
      holders = running.filter(id => @servers[id].storage.replica(episode).is_complete())
      seen.latest_sites = cluster.count_sites(holders)
      seen.fewest_sites = min(seen.fewest_sites, seen.latest_sites)
    }

    if seen.latest_sites < cluster.episodes[episode].min_copies { seen.seconds_below += 1 }
  }
}

pub fn Simulation.total(self) -> Tally {
  var total = Tally {}
  for tally in @tallies { total.add(tally) }
  total
}

// The whole copies that are really on disk.
pub fn Simulation.copies(self, episode: EpisodeId) -> Int {
  @servers.count(server => server.storage.replica(episode).is_complete())
}
