const valid: [u8] = embed "../scenarios/small.json"

fn edited(from: Str, to: Str) -> Scenario { parse(valid.replace(from, to)) }

fn refusal(from: Str, to: Str) -> Text {
  _ = edited(from, to) catch e { return e.reason }
  "accepted"
}

test "the forecast is the mean of past readers, and actual readers default to it" {
  scenario = parse(valid)
  expect scenario.cluster.episodes.map(episode => episode.forecast_readers) == [300_000, 280_000]
  expect scenario.actual_readers == [360_000, 280_000]
}

test "a debut is forecast from the other episodes" {
  expect edited("[280000, 320000]", "[]").cluster.episodes[0].forecast_readers == 280_000
}

test "an episode that the staff didn't place goes on the emptiest disk" {
  expect parse(valid).is_stored == [[false, true, false], [true, false, false]]
}

test "each setting is read in its own unit" {
  settings = `"rush_minutes": 7, "margin_minutes": 11, "network": {"max_delay_seconds": 4, `
    + `"report_delay_seconds": 90, "loss_percent": 6, "duplicate_percent": 8}, "outages": [`
    + `{"server": "daegu", "kind": "cut_off", "from": "2027-01-08 22:31", `
    + `"until": "2027-01-08 22:33"}], "servers"`
  Scenario { start, end, cluster, faults, .. } = edited(`"servers"`, settings)
  expect end - start == 150m
  expect (cluster.rush, cluster.margin, cluster.max_delay) == (7m, 11m, 4s)
  expect cluster.servers[2] == ServerLimits {
    name: "daegu",
    disk_kb: 50_000,
    transfer_kb_per_second: 1000,
    readers_per_second: 100,
  }

  expect cluster.episodes[0] == Episode {
    title: "Moon Bakery 2",
    release: start + 30m,
    panels: 40,
    panel_kb: 500,
    forecast_readers: 300_000,
  }

  outage = Outage { server: 2, kind: :cut_off, from: start + 1m, until: start + 3m }
  expect faults
    == Faults { loss_percent: 6, duplicate_percent: 8, report_delay: 90s, outages: [outage] }
}

test "with no past readers at all, the forecast is 0" {
  debuts = parse(valid.replace("[280000, 320000]", "[]").replace("[280000]", "[]"))
  expect debuts.cluster.episodes.map(episode => episode.forecast_readers) == [0, 0]
}

test "the largest episode is placed first, and may fill its disk exactly" {
  unplaced = valid.replace(`, "stored_on": ["seoul"]`, "")
  larger_second = unplaced.replace(`01 23:00", "panels": 40`, `01 23:00", "panels": 100`)
  expect parse(larger_second).is_stored == [[false, true, false], [true, false, false]]
}

test "a mistake is refused, with its reason" {
  expect refusal(`"busan"`, `"seoul"`) == `the server "seoul" is listed twice`
  expect refusal("Bakery 1", "Bakery 2") == `the episode "Moon Bakery 2" is listed twice`
  expect refusal(`["seoul"]`, `["jeju"]`) == `there's no server named "jeju"`
  expect refusal(`"panels": 40`, `"panels": 400`) == `"Moon Bakery 1" doesn't fit on "seoul"`
  expect refusal("22:30", "25:30") == `"2027-01-08 25:30" isn't a time such as "2027-01-08 23:00"`
  expect refusal("01-09 01:00", "01-08 22:30")
    == "the end 2027-01-08 22:30 isn't after the start 2027-01-08 22:30"
  expect refusal(`"panels": 40`, `"panels": 0`) == `"episodes[0].panels": must be 1 to 100000`
  expect refusal("stored_on", "stored_in").contains("stored_in")
  expect parse(`{"start": "", "end": "", "servers": [], "episodes": []}`) fails Invalid {
    reason: "there has to be at least one server",
  }
}

test "a damaged file is read or refused, without a panic" (position: u16, byte: u8) {
  var damaged = copy valid
  damaged[Int(position) % damaged.size] = byte
  _ = parse(damaged) catch e { expect not e.reason.is_empty() }
}

// The first two servers are at a site that's called the same as the third, which has none.
fn at_two_sites(settings: Str, first_episode: Str = "") -> Scenario {
  var source = valid.replace(`"servers"`, "{settings} \"servers\"")
  for name in [`"name": "seoul"`, `"name": "busan"`] {
    source = source.replace(name, name + `, "site": "daegu"`)
  }

  parse(source.replace(`"actual_readers"`, "{first_episode} \"actual_readers\""))
}

test "a server without a site is a site of its own, whatever it's called" {
  cluster = at_two_sites("").cluster
  expect cluster.count_sites([0, 1]) == 1 and cluster.count_sites([0, 1, 2]) == 2
  expect parse(valid).cluster.count_sites([0, 1, 2]) == 3
}

test "an episode's minimum defaults to the scenario's, and that to 1" {
  expect parse(valid).cluster.episodes.map(episode => episode.min_copies) == [1, 1]
  expect at_two_sites(`"min_copies": 2,`, `"min_copies": 1,`).cluster.episodes
      .map(episode => episode.min_copies)
    == [1, 2]
}

test "the wait for repair is 10 minutes by default, and may be 0 but no less" {
  expect parse(valid).cluster.repair == 10m
  expect at_two_sites(`"repair_minutes": 0,`).cluster.repair == 0s
  expect refusal(`"servers"`, `"repair_minutes": -1, "servers"`).starts_with(`"repair_minutes": `)
}

test "a minimum under 1 or above the number of sites is refused, by its field" {
  expect at_two_sites(`"min_copies": 3,`) fails Invalid {
    reason: `"min_copies": must be 1 to 2, the number of sites`,
  }

  expect at_two_sites("", `"min_copies": 3,`) fails Invalid {
    reason: `"episodes[0].min_copies": must be 1 to 2, the number of sites`,
  }

  field = "\"min_copies\": {each(0, -1)}, "
  expect refusal(`"servers"`, field + `"servers"`).starts_with(`"min_copies": `)
  expect refusal(`"stored_on"`, field + `"stored_on"`).starts_with(`"episodes[1].min_copies": `)
}

test "a server drains from the very second of its drain_from" {
  Scenario { start, cluster, .. } =
    edited(`"name": "busan"`, `"name": "busan", "drain_from": "2027-01-08 22:40"`)
  expect cluster.draining(start + 10m - 1s) == [] and cluster.draining(start + 10m) == [1]
}

test "a drain_from that isn't a time is refused" {
  text = each("", "22:40", "2027-02-30 22:40", "2027-01-08 22:40:00")
  expect refusal(`"disk_mb"`, "\"drain_from\": \"{text}\", \"disk_mb\"")
    == "\"{text}\" isn't a time such as \"2027-01-08 23:00\""
  expect refusal(`"disk_mb"`, `"drain_from": 5, "disk_mb"`).contains("drain_from")
}
