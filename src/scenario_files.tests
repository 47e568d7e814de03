// Scenario files for the tests that run the command. These types are apart from the ones that read
// a file, and a field that's none is left out, so that the program's own default applies.
import json { Json }

pub data File is Json {
  start: Text,
  end: Text,
  rush_minutes: Int? = none,
  min_copies: Int? = none,
  repair_minutes: Int? = none,
  servers: List<Server>,
  episodes: List<Episode>,
  network: Network? = none,
  outages: List<Outage>? = none,
}

pub data Server {
  name: Text,
  disk_mb: Int = 2000,
  transfer_kb_per_second: Int = 5000,
  readers_per_second: Int = 200,
  site: Text? = none,
  drain_from: Text? = none,
}

// Unless it says otherwise, it takes 40 MB.
pub data Episode {
  title: Text,
  release: Text,
  panels: Int = 80,
  panel_kb: Int = 500,
  past_readers: List<Int>,
  actual_readers: Int? = none,
  stored_on: List<Text>? = none,
  min_copies: Int? = none,
}

pub data Network {
  max_delay_seconds: Int? = none,
  report_delay_seconds: Int? = none,
  loss_percent: Int? = none,
  duplicate_percent: Int? = none,
}

pub data Outage { server: Text, kind: Text, from: Text, until: Text }

pub const perfect_network = Network { max_delay_seconds: 1, loss_percent: 0, duplicate_percent: 0 }

// A time of day, on the date that the tests run on.
pub fn at(time: Str) -> Text { "2027-01-08 {time}" }

pub fn episode(title: Str, release: Str, readers: Int, take stored_on: List<Text>) -> Episode {
  Episode { title, release, past_readers: [readers], stored_on }
}

pub fn File.read(source: [u8]) -> File {
  json.decode_strict<File>(source) catch e { panic("{e}") }
}

pub fn File.text(self) -> Text { json.encode(self) }
