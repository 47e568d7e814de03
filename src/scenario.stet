// Reads and checks the staff's scenario file.
import json { Json }
import ./cluster { Amount, Cluster, Count, Episode, PanelCount, ServerId, ServerLimits }
import ./local_time
import ./network { Faults, Outage, OutageKind, Percent }

pub data Scenario {
  start: Moment,
  end: Moment,
  cluster: Cluster,
  is_stored: List<List<Bool>>,  // the copies at the start, by episode and then by server
  // The nodes are never shown these two.
  actual_readers: List<Count>,  // by episode
  faults: Faults,
}

pub data Invalid { reason: Text }

data File is Json {
  start: Text,
  end: Text,
  rush_minutes: Amount = 30,
  margin_minutes: Count = 5,
  min_copies: Amount = 1,
  repair_minutes: Count = 10,
  servers: List<ServerRow>,
  episodes: List<EpisodeRow>,
  network: NetworkRow = NetworkRow {},
  outages: List<OutageRow> = [],
}

data ServerRow {
  name: Text,
  disk_mb: Count,
  transfer_kb_per_second: Amount,
  readers_per_second: Amount,
  site: Text? = none,
  drain_from: Text? = none,
}

data EpisodeRow {
  title: Text,
  release: Text,
  panels: PanelCount,
  panel_kb: Amount,
  past_readers: List<Count>,
  actual_readers: Count? = none,
  stored_on: List<Text> = [],
  min_copies: Amount? = none,
}

data NetworkRow {
  max_delay_seconds: Amount = 3,
  report_delay_seconds: Count = 60,
  loss_percent: Percent = 5,
  duplicate_percent: Percent = 2,
}

data OutageRow { server: Text, kind: OutageKind, from: Text, until: Text }

pub fn parse(source: [u8]) -> Scenario {
  file = json.decode_strict<File>(source) catch e { fail Invalid { reason: "{e}" } }
  if file.servers.is_empty() {
    fail Invalid { reason: "there has to be at least one server" }
  }

  check_unique("server", file.servers.map(row => row.name))
  check_unique("episode", file.episodes.map(row => row.title))
  (start, end) = read_period(file.start, file.end)

  cluster = Cluster {
    servers: file.servers.map(row => file.limits(row)),
    episodes: file.episodes.map(row => file.episode(row)),
    rush: 1m * file.rush_minutes,
    margin: 1m * file.margin_minutes,
    max_delay: 1s * file.network.max_delay_seconds,
    repair: 1m * file.repair_minutes,
  }

  file.check_minimums(cluster)
  is_stored = file.first_copies(cluster)
  actual_readers = file.episodes.map(row => row.actual_readers else file.forecast(row))
  Scenario { start, end, cluster, is_stored, actual_readers, faults: file.faults() }
}

fn check_unique(noun: Str, names: [Text]) {
  var seen = Set<Text>()
  for name in names {
    if not seen.add(name) {
      fail Invalid { reason: "the {noun} \"{name}\" is listed twice" }
    }
  }
}

fn read_time(text: Str) -> Moment {
  local_time.parse(text)
    else fail Invalid { reason: "\"{text}\" isn't a time such as \"2027-01-08 23:00\"" }
}

fn read_period(from: Str, until: Str) -> (Moment, Moment) {
  period = (read_time(from), read_time(until))
  if period.1 <= period.0 {
    fail Invalid { reason: "the end {until} isn't after the start {from}" }
  }

  period
}

fn File.limits(self, row: ServerRow) -> ServerLimits {
  ServerLimits {
    name: row.name,
    disk_kb: row.disk_mb * 1000,
    transfer_kb_per_second: row.transfer_kb_per_second,
    readers_per_second: row.readers_per_second,
    site: @servers.find_where(other => other.site is not none and other.site == row.site),
    drain_from: row.drain_from.map(text => read_time(text)),
  }
}

fn File.check_minimums(self, cluster: Cluster) {
  sites = cluster.count_sites(List.filled_by(@servers.size, id => ServerId(id)))
  rule = "must be 1 to {sites}, the number of sites"
  if @min_copies > sites { fail Invalid { reason: "\"min_copies\": {rule}" } }
  for id, episode in cluster.episodes {
    if episode.min_copies > sites {
      fail Invalid { reason: "\"episodes[{id}].min_copies\": {rule}" }
    }
  }
}

fn File.episode(self, row: EpisodeRow) -> Episode {
  Episode {
    title: row.title,
    release: read_time(row.release),
    panels: row.panels,
    panel_kb: row.panel_kb,
    forecast_readers: @forecast(row),
    min_copies: row.min_copies else @min_copies,
  }
}

fn mean(counts: [Count]) -> Count? {
  if counts.is_empty() { none } else { counts.sum(count => Int(count)) / counts.size }
}

// A debut has no past of its own, so it's expected to do as the other episodes do.
fn File.forecast(self, row: EpisodeRow) -> Count {
  mean(row.past_readers) else mean(@episodes.filter_map(other => mean(other.past_readers))) else 0
}

fn File.server_named(self, name: Str) -> ServerId {
  @servers.find_where(row => row.name == name)
    else fail Invalid { reason: "there's no server named \"{name}\"" }
}

fn File.faults(self) -> Faults {
  outages = @outages.map(row => {
    (from, until) = read_period(row.from, row.until)
    Outage { server: @server_named(row.server), kind: row.kind, from, until }
  })

  Faults {
    loss_percent: @network.loss_percent,
    duplicate_percent: @network.duplicate_percent,
    report_delay: 1s * @network.report_delay_seconds,
    outages,
  }
}

// The staff's own placements go first. Each other episode goes on the emptiest disk, largest first.
fn File.first_copies(self, cluster: Cluster) -> List<List<Bool>> {
  var free_kb = cluster.servers.map(limits => Int(limits.disk_kb))
  var is_stored = List.filled(@episodes.size, List.filled(@servers.size, false))
  ids = List.filled_by(@episodes.size, id => id)
  for id in ids.sorted_by(
    at => (@episodes[at].stored_on.is_empty(), -cluster.episodes[at].size_kb())
  ) {
    episode = cluster.episodes[id]
    var homes = Set.of(@episodes[id].stored_on.map(name => @server_named(name)))
    if homes.is_empty() {
      homes.add(free_kb.find_max_by(kb => kb) else panic("there's a server"))
    }

    for home in homes {
      if episode.size_kb() > free_kb[home] {
        fail Invalid { reason: "\"{episode.title}\" doesn't fit on \"{@servers[home].name}\"" }
      }

      free_kb[home] -= episode.size_kb()
      is_stored[id][home] = true
    }
  }

  is_stored
}
