// Builds the scenarios for the tests in this folder, each file of which tests one rule on whole
// runs. The staff's two sample files are here too.
import ../cluster { Amount, Cluster, Count, Episode, ServerId, ServerLimits }
import ../network { Faults, Outage, Percent }
import ../samples { episode_at, start, with_minimum }
import ../scenario { Scenario }
import ../simulation { Simulation }
import ./outcomes { finished }

const small_file: [u8] = embed "../../scenarios/small.json"
const friday_file: [u8] = embed "../../scenarios/friday.json"

pub fn small_night() -> Scenario { scenario.parse(small_file) }

pub fn busy_friday() -> Scenario { scenario.parse(friday_file) }

// The link is in kB/s, and the limit is in readers a second.
pub fn server(link: Amount = 5000, limit: Amount = 200, disk_mb: Size = 2000) -> ServerLimits {
  ServerLimits {
    name: "server",
    disk_kb: 1000 * disk_mb,
    transfer_kb_per_second: link,
    readers_per_second: limit,
  }
}

// It takes 40 MB, and a 31st of its readers come in the first minute of a Night.
pub fn full_episode(forecast_readers: Count, release: Moment = start) -> Episode {
  Episode { ..episode_at(release, forecast_readers), panels: 80, panel_kb: 500 }
}

// As many readers come as were forecast, unless it says otherwise.
pub data Listing { episode: Episode, stored_on: List<ServerId>, actual_readers: Count? = none }

pub fn stored_on(servers: [ServerId], episodes: [Episode]) -> List<Listing> {
  episodes.map(episode => Listing { episode, stored_on: servers })
}

// Each episode is on the next of the first few servers.
pub fn stored_in_turn(servers: Size, episodes: [Episode]) -> List<Listing> {
  List.filled_by(episodes.size, id => Listing { episode: episodes[id], stored_on: [id % servers] })
}

pub fn stored_kb(catalog: [Listing], id: ServerId) -> Size {
  catalog.sum(listing => if listing.stored_on.has(id) { listing.episode.size_kb() } else { 0 })
}

// By default, it lasts for three hours on each side of `start`, and no message is lost.
pub data Night {
  servers: List<ServerLimits>,
  catalog: List<Listing>,
  from: Moment = start - 3h,
  until: Moment = start + 3h,
  rush: Duration = 30m,
  margin: Duration = 5m,
  max_delay: Duration = 3s,
  loss_percent: Percent = 0,
  duplicate_percent: Percent = 2,
  report_delay: Duration = 1m,
  outages: List<Outage> = [],
}

pub fn Night.scenario(self) -> Scenario {
  Night { servers, catalog, rush, margin, max_delay, .. } = self
  Night { loss_percent, duplicate_percent, report_delay, outages, .. } = self
  episodes = catalog.map(listing => listing.episode)
  Scenario {
    start: @from,
    end: @until,
    cluster: Cluster { servers, episodes, rush, margin, max_delay },
    is_stored: catalog.map(one => List.filled_by(servers.size, id => one.stored_on.has(id))),
    actual_readers: catalog.map(one => one.actual_readers else one.episode.forecast_readers),
    faults: Faults { loss_percent, duplicate_percent, report_delay, outages },
  }
}

pub fn Night.run(self, seed: Int = 1) -> Simulation { finished(@scenario(), seed) }

// By episode, the minute in which it becomes due for copying.
pub fn Night.due_minutes(self) -> List<Moment> {
  Simulation(@scenario(), 1).controller.copying_starts.map(time => time.round_down(1m))
}

pub fn Night.first_due_minute(self) -> Moment {
  @due_minutes().min() else panic("there's an episode")
}

// Ten episodes that open together, and would overrun the first two of ten servers, where they are.
pub fn modest_crowd() -> Night {
  catalog = stored_on([0, 1], List.filled(10, full_episode(180_000)))
  Night { servers: List.filled(10, server()), catalog }
}

// The first servers are archives, with large disks and low reader limits, so the episodes' standing
// copies go there. The others can each serve 1,000 readers a second.
pub fn with_archives(limits: [Amount], others: Size, episodes: [Episode]) -> Night {
  archives = limits.map(limit => server(link: 2000, limit: limit, disk_mb: 20_000))
  Night {
    servers: archives + List.filled(others, server(link: 2000, limit: 1000, disk_mb: 5000)),
    catalog: stored_in_turn(limits.size, episodes.map(one => with_minimum(limits.size, one))),
    from: start - 1h,
    until: start + 5h,
    loss_percent: 5,
  }
}

// Servers for 100 readers a second, with a short rush and a faultless network. Server 0 has the
// episodes, and the run begins long before any is due.
pub fn slow_links(episodes: [Episode], count: Size = 10, link: Amount = 200) -> Night {
  Night {
    servers: List.filled(count, server(link, limit: 100, disk_mb: 10_000)),
    catalog: stored_on([0], episodes),
    from: start - 12h,
    until: start + 1h,
    rush: 9m,
    duplicate_percent: 0,
    report_delay: 0s,
  }
}

// Server 0 has a hit that draws more readers than were forecast.
pub fn surprise(servers: [ServerLimits], actual_readers: Count, forecast: Count = 10_000) -> Night {
  hit = Listing { episode: full_episode(forecast), stored_on: [0], actual_readers }
  Night { servers, catalog: [hit] }
}

// Four servers whose 500 kB/s links need over a minute for a full episode, on a lossy network.
pub fn backlog(catalog: [Listing], disk_mb: Size = 10_000) -> Night {
  Night { servers: List.filled(4, server(link: 500, disk_mb: disk_mb)), catalog, loss_percent: 5 }
}
