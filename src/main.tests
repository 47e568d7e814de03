import server/scenarios { CommandResult, run_command, write_file }

const small: [u8] = embed "../scenarios/small.json"
const small_report: [u8] = embed "../test/small.out"

fn with_scenario(source: [u8], scene: fn()) {
  scenarios.run(main, autostart: false, () => {
    write_file("in.json", source)
    scene()
  })
}

// The small scenario, with one more field.
fn small_with(field: Str) -> List<u8> { small.replace(`"servers"`, "{field}, \"servers\"") }

// The report, with single spaces between its columns.
fn output(arguments: Str) -> Text { run_command(arguments).stdout.words().list().join(" ") }

test "the report of a small run, which a seed repeats" with scenarios {
  with_scenario(small, () => {
    expect run_command("in.json") == CommandResult { stdout: small_report.utf8_lossy() }
    expect output("in.json --seed 2") == output("in.json --seed 2")
    expect output("in.json --seed 2") != output("in.json")
  })
}

test "events come before the report, and titles may be Korean" with scenarios {
  with_scenario(small.replace("Moon Bakery", "달빛 빵집"), () => {
    expect output("in.json --events")
      .starts_with("EVENTS 2027-01-08 22:49:20 달빛 빵집 2 copy ordered on daegu")
  })
}

test "a release that turns readers away isn't ready, whatever was planned" with scenarios {
  with_scenario(small_with(`"network": {"loss_percent": 100}`), () => {
    expect output("in.json").contains("1 of 3 6,000 of")
    expect output("in.json").contains("overrun")
    expect output("in.json").contains("Ready at release: 0 of 1")
  })
}

test "a release that lacks a planned copy is late" with scenarios {
  period = `"from": "2027-01-08 23:00", "until": "2027-01-08 23:05"`
  outages = `"outages": [{"server": "daegu", "kind": "crash", ` + period + `}]`
  with_scenario(small_with(outages).replace("360000", "1000"), () => {
    expect output("in.json").contains("23:00 2 of 3") and output("in.json").contains(" late ")
  })
}

test "bad input exits with 2" with scenarios {
  with_scenario(small.replace(`["seoul"]`, `["jeju"]`), () => {
    expect run_command("in.json")
      == CommandResult { exit_code: 2, stderr: "copies: there's no server named \"jeju\"\n" }
    expect run_command("other.json")
      == CommandResult { exit_code: 2, stderr: "copies: \"other.json\": no such file or folder\n" }
    expect run_command("in.json --seed x").exit_code == 2
  })
}

// A 40 MB hit that's stored on s0. Each server is its disk in MB and its reader limit.
fn lone_hit(readers: Int, servers: [(Int, Int)], more_fields: Str = "") -> Text {
  rows = List.filled_by(servers.size, id => {
    (disk_mb, limit) = servers[id]
    """
      \{"name": "s{id}", "disk_mb": {disk_mb},
       "transfer_kb_per_second": 5000, "readers_per_second": {limit}}
      """
  })

  """
    \{"start": "2027-01-08 22:00", "end": "2027-01-08 23:20", {more_fields}
     "servers": [{rows.join(", ")}],
     "episodes": [\{"title": "hit", "release": "2027-01-08 23:00", "panels": 80, "panel_kb": 500,
                    "past_readers": [{readers}], "stored_on": ["s0"]}]}
    """
}

test "a hit that has no room for its spares is short" with scenarios {
  source = lone_hit(300_000, [(40, 200), (10, 200), (10, 200), (10, 200), (10, 200), (10, 200)])
  stdout = """
    READINESS AT RELEASE
    Episode           Release  Copies ready  Served in first minute  Verdict
    hit      2027-01-08 23:00        1 of 4          9,677 of 9,677    short

    READERS
    Episode     Came   Served  Turned away: busy  No copy
    hit      120,236  120,236                  0        0

    COPIES
    Episode  At start  Moved  Reclaimed  At end  Canceled
    hit             1      0          0       1         0

    SERVERS
    Server   Served  Peak readers/s  Peak disk MB  Sent MB
    s0      120,236      198 of 200      40 of 40        0
    s1            0        0 of 200       0 of 10        0
    s2            0        0 of 200       0 of 10        0
    s3            0        0 of 200       0 of 10        0
    s4            0        0 of 200       0 of 10        0
    s5            0        0 of 200       0 of 10        0

    Ready at release: 0 of 1
    Readers turned away: 0 of 120,236 (0.00%)
    Copies moved: 0 (0 MB sent)
    Copies reclaimed: 0
    Messages: 7,103 sent, 160 duplicated, 373 lost

    """
  with_scenario(source, () => {
    expect run_command("in.json --seed 1") == CommandResult { stdout }
  })
}

test "exactly a quarter of the reader limits needs no more copies" with scenarios {
  source = lone_hit(15_000, [(40, 100), (10, 100), (10, 100)], `"rush_minutes": 9,`)
  stdout = """
    READINESS AT RELEASE
    Episode           Release  Copies ready  Served in first minute  Verdict
    hit      2027-01-08 23:00        1 of 1          1,496 of 1,496    ready

    READERS
    Episode    Came  Served  Turned away: busy  No copy
    hit      10,366  10,366                  0        0

    COPIES
    Episode  At start  Moved  Reclaimed  At end  Canceled
    hit             1      0          0       1         0

    SERVERS
    Server  Served  Peak readers/s  Peak disk MB  Sent MB
    s0      10,366       32 of 100      40 of 40        0
    s1           0        0 of 100       0 of 10        0
    s2           0        0 of 100       0 of 10        0

    Ready at release: 1 of 1
    Readers turned away: 0 of 10,366 (0.00%)
    Copies moved: 0 (0 MB sent)
    Copies reclaimed: 0
    Messages: 3,555 sent, 83 duplicated, 176 lost

    """
  with_scenario(source, () => {
    expect run_command("in.json --seed 1") == CommandResult { stdout }
  })
}

test "one reader over a quarter needs another copy" with scenarios {
  source = lone_hit(15_001, [(40, 100), (10, 100), (10, 100)], `"rush_minutes": 9,`)
  stdout = """
    READINESS AT RELEASE
    Episode           Release  Copies ready  Served in first minute  Verdict
    hit      2027-01-08 23:00        1 of 2          1,497 of 1,497    short

    READERS
    Episode    Came  Served  Turned away: busy  No copy
    hit      10,367  10,367                  0        0

    COPIES
    Episode  At start  Moved  Reclaimed  At end  Canceled
    hit             1      0          0       1         0

    SERVERS
    Server  Served  Peak readers/s  Peak disk MB  Sent MB
    s0      10,367       32 of 100      40 of 40        0
    s1           0        0 of 100       0 of 10        0
    s2           0        0 of 100       0 of 10        0

    Ready at release: 0 of 1
    Readers turned away: 0 of 10,367 (0.00%)
    Copies moved: 0 (0 MB sent)
    Copies reclaimed: 0
    Messages: 3,555 sent, 83 duplicated, 176 lost

    """
  with_scenario(source, () => {
    expect run_command("in.json --seed 1") == CommandResult { stdout }
  })
}

test "the highest reader limit is counted first among the copies needed" with scenarios {
  source = lone_hit(300_000, [(40, 200), (10, 100), (10, 100), (10, 1000)])
  stdout = """
    READINESS AT RELEASE
    Episode           Release  Copies ready  Served in first minute  Verdict
    hit      2027-01-08 23:00        1 of 2          9,677 of 9,677    short

    READERS
    Episode     Came   Served  Turned away: busy  No copy
    hit      120,236  120,236                  0        0

    COPIES
    Episode  At start  Moved  Reclaimed  At end  Canceled
    hit             1      0          0       1         0

    SERVERS
    Server   Served  Peak readers/s  Peak disk MB  Sent MB
    s0      120,236      198 of 200      40 of 40        0
    s1            0        0 of 100       0 of 10        0
    s2            0        0 of 100       0 of 10        0
    s3            0       0 of 1000       0 of 10        0

    Ready at release: 0 of 1
    Readers turned away: 0 of 120,236 (0.00%)
    Copies moved: 0 (0 MB sent)
    Copies reclaimed: 0
    Messages: 4,746 sent, 111 duplicated, 235 lost

    """
  with_scenario(source, () => {
    expect run_command("in.json --seed 1") == CommandResult { stdout }
  })
}

test "silent servers count among the copies needed" with scenarios {
  outages = """
    "outages": [
      \{"server": "s1", "kind": "crash", "from": "2027-01-08 21:40", "until": "2027-01-09 01:00"},
      \{"server": "s2", "kind": "cut_off", "from": "2027-01-08 21:40", "until": "2027-01-09 01:00"}],
    """
  source = lone_hit(300_000, [(2000, 200), (2000, 200), (2000, 200)], outages)
  stdout = """
    READINESS AT RELEASE
    Episode           Release  Copies ready  Served in first minute  Verdict
    hit      2027-01-08 23:00        1 of 3          9,677 of 9,677    short

    READERS
    Episode     Came   Served  Turned away: busy  No copy
    hit      120,236  120,236                  0        0

    COPIES
    Episode  At start  Moved  Reclaimed  At end  Canceled
    hit             1      0          0       1         0

    SERVERS
    Server   Served  Peak readers/s  Peak disk MB  Sent MB
    s0      120,236      198 of 200   40 of 2,000        0
    s1            0        0 of 200    0 of 2,000        0
    s2            0        0 of 200    0 of 2,000        0

    Ready at release: 0 of 1
    Readers turned away: 0 of 120,236 (0.00%)
    Copies moved: 0 (0 MB sent)
    Copies reclaimed: 0
    Messages: 2,386 sent, 55 duplicated, 1,267 lost

    """
  with_scenario(source, () => {
    expect run_command("in.json --seed 1") == CommandResult { stdout }
  })
}

test "a release that's both late and short is late" with scenarios {
  period = `"from": "2027-01-08 23:00", "until": "2027-01-08 23:05"`
  outages = `"outages": [{"server": "s1", "kind": "crash", ` + period + `}],`
  with_scenario(lone_hit(250_000, [(40, 200), (40, 200), (10, 200)], outages), () => {
    expect output("in.json").contains("23:00 1 of 3") and output("in.json").contains(" late ")
  })
}

test "a release that's short and turns readers away is overrun" with scenarios {
  source = lone_hit(900_000, [(40, 200), (10, 200), (10, 200), (10, 200), (10, 200), (10, 200)])
  stdout = """
    READINESS AT RELEASE
    Episode           Release  Copies ready  Served in first minute  Verdict
    hit      2027-01-08 23:00        1 of 6        12,000 of 29,016  overrun

    READERS
    Episode     Came   Served  Turned away: busy  No copy
    hit      360,746  236,276            124,470        0

    COPIES
    Episode  At start  Moved  Reclaimed  At end  Canceled
    hit             1      0          0       1         0

    SERVERS
    Server   Served  Peak readers/s  Peak disk MB  Sent MB
    s0      236,276      200 of 200      40 of 40        0
    s1            0        0 of 200       0 of 10        0
    s2            0        0 of 200       0 of 10        0
    s3            0        0 of 200       0 of 10        0
    s4            0        0 of 200       0 of 10        0
    s5            0        0 of 200       0 of 10        0

    Ready at release: 0 of 1
    Readers turned away: 124,470 of 360,746 (34.50%)
    Copies moved: 0 (0 MB sent)
    Copies reclaimed: 0
    Messages: 7,103 sent, 160 duplicated, 373 lost

    """
  with_scenario(source, () => {
    expect run_command("in.json --seed 1") == CommandResult { stdout }
  })
}

// A server with a 5,000 kB/s link, for 200 readers a second.
fn server_row(name: Str, disk_mb: Int, site: Str? = none) -> Text {
  site_field = if site is some(place) { ", \"site\": \"{place}\"" } else { "" }
  """
    \{"name": "{name}", "disk_mb": {disk_mb},
     "transfer_kb_per_second": 5000, "readers_per_second": 200{site_field}}
    """
}

// Two servers at one site, and a third on its own.
fn seoul_and_busan(seoul_mb: Int, busan_mb: Int) -> List<Text> {
  [
    server_row("seoul-1", seoul_mb, "seoul"),
    server_row("seoul-2", seoul_mb, "seoul"),
    server_row("busan", busan_mb),
  ]
}

const tonight = "2027-01-08 23:00"

// A 40 MB episode.
fn episode_row(title: Str, release: Str, readers: Int, more_fields: Str) -> Text {
  """
    \{"title": "{title}", "release": "{release}", "panels": 80, "panel_kb": 500,
     "past_readers": [{readers}], {more_fields}}
    """
}

// It runs from 22:00 to `end`.
fn evening(end: Str, servers: [Text], episodes: [Text], more_fields: Str = "") -> Text {
  """
    \{"start": "2027-01-08 22:00", "end": "2027-01-08 {end}", {more_fields}
     "servers": [{servers.join(", ")}], "episodes": [{episodes.join(", ")}]}
    """
}

test "a minimum above the number of sites exits with 2" with scenarios {
  hit = episode_row("hit", tonight, 10_000, `"min_copies": 3`)
  stderr = "copies: \"episodes[0].min_copies\": must be 1 to 2, the number of sites\n"
  with_scenario(evening("23:20", seoul_and_busan(2000, 2000), [hit]), () => {
    expect run_command("in.json --seed 1") == CommandResult { exit_code: 2, stderr }
  })
}

test "a release with no room for its minimum is short, and is below it throughout" with scenarios {
  quiet = episode_row("quiet", tonight, 10_000, `"stored_on": ["seoul"]`)
  servers = [server_row("seoul", 40), server_row("busan", 39)]
  source = evening("23:20", servers, [quiet], `"min_copies": 2,`)
  stdout = """
    READINESS AT RELEASE
    Episode           Release  Copies ready  Served in first minute  Verdict
    quiet    2027-01-08 23:00        1 of 2              322 of 322    short

    READERS
    Episode   Came  Served  Turned away: busy  No copy
    quiet    4,004   4,004                  0        0

    COPIES
    Episode  At start  Moved  Reclaimed  At end  Canceled
    quiet           1      0          0       1         0

    MINIMUM COPIES
    Episode  Minimum  Fewest sites  Sites at end  Seconds below
    quiet          2             1             1          4,800

    SERVERS
    Server  Served  Peak readers/s  Peak disk MB  Sent MB
    seoul    4,004        7 of 200      40 of 40        0
    busan        0        0 of 200       0 of 39        0

    Ready at release: 0 of 1
    Readers turned away: 0 of 4,004 (0.00%)
    Copies moved: 0 (0 MB sent)
    Copies reclaimed: 0
    Below minimum at end: 1 of 1
    Messages: 2,368 sent, 58 duplicated, 120 lost

    """
  with_scenario(source, () => {
    expect run_command("in.json --seed 1") == CommandResult { stdout }
  })
}

test "two copies at one site are short of a minimum of two" with scenarios {
  hit = episode_row("hit", tonight, 150_000, `"stored_on": ["seoul-1", "seoul-2"]`)
  source = evening("23:05", seoul_and_busan(40, 39), [hit], `"min_copies": 2,`)
  stdout = """
    READINESS AT RELEASE
    Episode           Release  Copies ready  Served in first minute  Verdict
    hit      2027-01-08 23:00        2 of 2          4,835 of 4,835    short

    READERS
    Episode    Came  Served  Turned away: busy  No copy
    hit      21,633  21,633                  0        0

    COPIES
    Episode  At start  Moved  Reclaimed  At end  Canceled
    hit             2      0          0       2         0

    MINIMUM COPIES
    Episode  Minimum  Fewest sites  Sites at end  Seconds below
    hit            2             1             1          3,900

    SERVERS
    Server   Served  Peak readers/s  Peak disk MB  Sent MB
    seoul-1  10,891       50 of 200      40 of 40        0
    seoul-2  10,742       49 of 200      40 of 40        0
    busan         0        0 of 200       0 of 39        0

    Ready at release: 0 of 1
    Readers turned away: 0 of 21,633 (0.00%)
    Copies moved: 0 (0 MB sent)
    Copies reclaimed: 0
    Below minimum at end: 1 of 1
    Messages: 2,889 sent, 72 duplicated, 147 lost

    """
  with_scenario(source, () => {
    expect run_command("in.json --seed 1") == CommandResult { stdout }
  })
}

test "sites and the wait for repair change nothing if every episode's minimum is 1" with scenarios {
  source = small_with(`"min_copies": 3, "repair_minutes": 0`)
    .replace(`"title"`, `"min_copies": 1, "title"`)
  at_one_site = small.replace(`"disk_mb"`, `"site": "korea", "disk_mb"`)
  with_scenario(each(source, at_one_site), () => {
    expect run_command("in.json") == CommandResult { stdout: small_report.utf8_lossy() }
  })
}

const last_week = "2027-01-01 20:00"

test "a hit is short rather than take an unread episode below its minimum" with scenarios {
  episodes = [
    episode_row("hit", tonight, 200_000, `"stored_on": ["seoul"]`),
    episode_row("old", last_week, 0, `"stored_on": ["busan", "daegu"], "min_copies": 2`),
  ]
  source = evening("23:20", ["seoul", "busan", "daegu"].map(name => server_row(name, 40)), episodes)
  stdout = """
    READINESS AT RELEASE
    Episode           Release  Copies ready  Served in first minute  Verdict
    hit      2027-01-08 23:00        1 of 3          6,440 of 6,440    short

    READERS
    Episode    Came  Served  Turned away: busy  No copy
    hit      80,108  80,108                  0        0
    old           0       0                  0        0

    COPIES
    Episode  At start  Moved  Reclaimed  At end  Canceled
    hit             1      0          0       1         0
    old             2      0          0       2         0

    MINIMUM COPIES
    Episode  Minimum  Fewest sites  Sites at end  Seconds below
    hit            1             1             1              0
    old            2             2             2              0

    SERVERS
    Server  Served  Peak readers/s  Peak disk MB  Sent MB
    seoul   80,108      129 of 200      40 of 40        0
    busan        0        0 of 200      40 of 40        0
    daegu        0        0 of 200      40 of 40        0

    Ready at release: 0 of 1
    Readers turned away: 0 of 80,108 (0.00%)
    Copies moved: 0 (0 MB sent)
    Copies reclaimed: 0
    Below minimum at end: 0 of 2
    Messages: 3,555 sent, 83 duplicated, 176 lost

    """
  with_scenario(source, () => {
    expect run_command("in.json --seed 1") == CommandResult { stdout }
  })
}

test "a crash that's repaired in time moves no copy, but is counted to the second" with scenarios {
  episodes = [
    episode_row("kept", last_week, 0, `"stored_on": ["seoul-1", "seoul-2", "busan"]`),
    episode_row("single", last_week, 0, `"stored_on": ["seoul-1", "seoul-2"], "min_copies": 1`),
  ]
  settings = """
    "min_copies": 2, "repair_minutes": 20, "outages": [
      \{"server": "busan", "kind": "crash", "from": "2027-01-08 22:20", "until": "2027-01-08 22:35"},
      \{"server": "busan", "kind": "cut_off", "from": "2027-01-08 22:50", "until": "{tonight}"}],
    """
  servers = seoul_and_busan(2000, 2000) + [server_row("daegu", 2000)]
  source = evening("23:20", servers, episodes, settings)
  stdout = """
    READINESS AT RELEASE
    None in this run.

    READERS
    Episode  Came  Served  Turned away: busy  No copy
    kept        0       0                  0        0
    single      0       0                  0        0

    COPIES
    Episode  At start  Moved  Reclaimed  At end  Canceled
    kept            3      0          1       2         0
    single          2      0          1       1         0

    MINIMUM COPIES
    Episode  Minimum  Fewest sites  Sites at end  Seconds below
    kept           2             1             2            900
    single         1             1             1              0

    SERVERS
    Server   Served  Peak readers/s  Peak disk MB  Sent MB
    seoul-1       0        0 of 200   80 of 2,000        0
    seoul-2       0        0 of 200   80 of 2,000        0
    busan         0        0 of 200   40 of 2,000        0
    daegu         0        0 of 200    0 of 2,000        0

    Ready at release: 0 of 0
    Readers turned away: 0 of 0 (0.00%)
    Copies moved: 0 (0 MB sent)
    Copies reclaimed: 2
    Below minimum at end: 0 of 2
    Messages: 4,552 sent, 101 duplicated, 401 lost

    """
  with_scenario(source, () => {
    expect run_command("in.json --seed 1") == CommandResult { stdout }
  })
}

const cities = ["seoul", "busan", "daegu", "jeju", "ulsan", "suwon"]

const perfect_network =
  `"network": {"max_delay_seconds": 1, "loss_percent": 0, "duplicate_percent": 0},`

// It runs from 20:00 to `end`, on the first few cities. Each drain is a city and its drain_from.
fn with_drains(
  end: Str,
  servers: Size,
  drains: [(Str, Str)],
  episodes: [Text],
  more_fields: Str = "",
) -> Text {
  var source = evening(end, cities[..servers].map(name => server_row(name, 2000)), episodes)
    .replace(`"start": "2027-01-08 22:00",`, "\"start\": \"2027-01-08 20:00\", {more_fields}")
  for (name, from) in drains {
    field = "\"name\": \"{name}\","
    source = source.replace(field, "{field} \"drain_from\": \"{from}\",")
  }

  source
}

test "a bad drain_from exits with 2" with scenarios {
  episode = episode_row("old", "2027-01-05 08:40", 0, `"stored_on": ["seoul"]`)
  stderr = "copies: \"tonight\" isn't a time such as \"2027-01-08 23:00\"\n"
  with_scenario(with_drains("21:00", 2, [("busan", "tonight")], [episode], perfect_network), () => {
    expect run_command("in.json --seed 1") == CommandResult { exit_code: 2, stderr }
  })
}

// Seoul drains from 20:05, and is cut off from the start. Its two episodes are also elsewhere.
fn seoul_cut_off(until: Str) -> Text {
  episodes = [
    episode_row("soon", tonight, 0, `"stored_on": ["seoul", "busan"]`),
    episode_row("later", "2027-01-09 00:00", 0, `"stored_on": ["seoul", "daegu"]`),
  ]
  settings = """
    {perfect_network} "outages": [
      \{"server": "seoul", "kind": "cut_off", "from": "2027-01-08 20:00", "until": "{until}"}],
    """
  with_drains("21:00", 3, [("seoul", "2027-01-08 20:05")], episodes, settings)
}

test "a draining server that stays silent has all of its episodes left" with scenarios {
  stdout = """
    READINESS AT RELEASE
    None in this run.

    READERS
    Episode  Came  Served  Turned away: busy  No copy
    soon        0       0                  0        0
    later       0       0                  0        0

    COPIES
    Episode  At start  Moved  Reclaimed  At end  Canceled
    soon            2      0          0       2         0
    later           2      0          0       2         0

    SERVERS
    Server  Served  Peak readers/s  Peak disk MB  Sent MB
    seoul        0        0 of 200   80 of 2,000        0
    busan        0        0 of 200   40 of 2,000        0
    daegu        0        0 of 200   40 of 2,000        0

    Ready at release: 0 of 0
    Readers turned away: 0 of 0 (0.00%)
    Copies moved: 0 (0 MB sent)
    Copies reclaimed: 0
    Drain of seoul: 2 left
    Messages: 2,331 sent, 0 duplicated, 537 lost

    """
  with_scenario(seoul_cut_off("2027-01-08 21:30"), () => {
    expect run_command("in.json --seed 1") == CommandResult { stdout }
  })
}

test "an unused server is empty since its drain began, if that's before the end" with scenarios {
  episode = episode_row("old", "2027-01-05 08:40", 0, `"stored_on": ["seoul", "busan"]`)
  drains = [
    ("daegu", "2027-01-08 20:45"),
    ("jeju", "2027-01-08 21:00"),
    ("ulsan", "2027-01-08 10:00"),
  ]
  source = with_drains("21:00", 5, drains, [episode], perfect_network + `"min_copies": 2,`)
  stdout = """
    READINESS AT RELEASE
    None in this run.

    READERS
    Episode  Came  Served  Turned away: busy  No copy
    old         0       0                  0        0

    COPIES
    Episode  At start  Moved  Reclaimed  At end  Canceled
    old             2      0          0       2         0

    MINIMUM COPIES
    Episode  Minimum  Fewest sites  Sites at end  Seconds below
    old            2             2             2              0

    SERVERS
    Server  Served  Peak readers/s  Peak disk MB  Sent MB
    seoul        0        0 of 200   40 of 2,000        0
    busan        0        0 of 200   40 of 2,000        0
    daegu        0        0 of 200    0 of 2,000        0
    jeju         0        0 of 200    0 of 2,000        0
    ulsan        0        0 of 200    0 of 2,000        0

    Ready at release: 0 of 0
    Readers turned away: 0 of 0 (0.00%)
    Copies moved: 0 (0 MB sent)
    Copies reclaimed: 0
    Below minimum at end: 0 of 1
    Drain of daegu: empty since 2027-01-08 20:45
    Drain of ulsan: empty since 2027-01-08 20:00
    Messages: 4,485 sent, 0 duplicated, 0 lost

    """
  with_scenario(source, () => {
    expect run_command("in.json --seed 1") == CommandResult { stdout }
  })
}

// The hit needs four of the six servers.
fn hit_with_busan_draining(from: Str, release: Str, stored_on: Str) -> Text {
  hit = episode_row("hit", release, 300_000, "\"stored_on\": {stored_on}")
  with_drains("22:00", 6, [("busan", from)], [hit])
}

test "a hit gets all of its copies on the servers that aren't draining" with scenarios {
  source = hit_with_busan_draining("2027-01-08 20:10", "2027-01-08 21:00", `["seoul"]`)
  with_scenario(source, () => {
    shown = output("in.json --events --seed {each(1..=5)}")
    expect shown.contains("21:00 4 of 4") and shown.contains("Ready at release: 1 of 1")
    expect shown.contains("Readers turned away: 0 of") and not shown.contains("on busan")
    expect shown.contains("Drain of busan: empty since 2027-01-08 20:10 Messages")
  })
}

test "a drain just before a release moves one copy, and is over in time" with scenarios {
  stored_on = `["seoul", "busan", "daegu", "jeju"]`
  with_scenario(hit_with_busan_draining("2027-01-08 20:26", "2027-01-08 20:30", stored_on), () => {
    shown = output("in.json --events --seed {each(1..=5)}")
    expect shown.contains("20:30 4 of 4") and shown.contains("Ready at release: 1 of 1")
    expect shown.contains("Readers turned away: 0 of") and shown.count("copy ordered") == 1
    expect shown.contains("Drain of busan: empty since 2027-01-08 20:26 Messages")
  })
}

test "a drain reclaims a copy in its first second, hours before the release" with scenarios {
  episode = episode_row("soon", tonight, 0, `"stored_on": ["seoul", "busan"]`)
  source = with_drains("21:00", 3, [("seoul", "2027-01-08 20:05")], [episode], perfect_network)
  stdout = """
    EVENTS
    2027-01-08 20:05:00  soon  copy reclaimed on seoul

    READINESS AT RELEASE
    None in this run.

    READERS
    Episode  Came  Served  Turned away: busy  No copy
    soon        0       0                  0        0

    COPIES
    Episode  At start  Moved  Reclaimed  At end  Canceled
    soon            2      0          1       1         0

    SERVERS
    Server  Served  Peak readers/s  Peak disk MB  Sent MB
    seoul        0        0 of 200   40 of 2,000        0
    busan        0        0 of 200   40 of 2,000        0
    daegu        0        0 of 200    0 of 2,000        0

    Ready at release: 0 of 0
    Readers turned away: 0 of 0 (0.00%)
    Copies moved: 0 (0 MB sent)
    Copies reclaimed: 1
    Drain of seoul: empty since 2027-01-08 20:05
    Messages: 2,691 sent, 0 duplicated, 0 lost

    """
  with_scenario(source, () => {
    expect run_command("in.json --seed 1 --events") == CommandResult { stdout }
  })
}

test "a silent server is drained once it answers again" with scenarios {
  stdout = """
    READINESS AT RELEASE
    None in this run.

    READERS
    Episode  Came  Served  Turned away: busy  No copy
    soon        0       0                  0        0
    later       0       0                  0        0

    COPIES
    Episode  At start  Moved  Reclaimed  At end  Canceled
    soon            2      0          1       1         0
    later           2      0          1       1         0

    SERVERS
    Server  Served  Peak readers/s  Peak disk MB  Sent MB
    seoul        0        0 of 200   80 of 2,000        0
    busan        0        0 of 200   40 of 2,000        0
    daegu        0        0 of 200   40 of 2,000        0

    Ready at release: 0 of 0
    Readers turned away: 0 of 0 (0.00%)
    Copies moved: 0 (0 MB sent)
    Copies reclaimed: 2
    Drain of seoul: empty since 2027-01-08 20:20
    Messages: 2,571 sent, 0 duplicated, 177 lost

    """
  with_scenario(seoul_cut_off("2027-01-08 20:20"), () => {
    expect run_command("in.json --seed 1") == CommandResult { stdout }
  })
}

test "if every server drains, the only copy stays and goes on serving" with scenarios {
  episode = episode_row("hit", "2027-01-08 20:30", 10_000, `"stored_on": ["busan"]`)
  drains = [("seoul", "2027-01-08 20:00"), ("busan", "2027-01-08 20:00")]
  with_scenario(with_drains("21:00", 2, drains, [episode]), () => {
    shown = output("in.json")
    expect shown.contains("20:30 1 of 1") and shown.contains("Readers turned away: 0 of")
    expect shown.contains("Drain of seoul: empty since 2027-01-08 20:00 Drain of busan: 1 left ")
  })
}

// It runs from 20:00 to `end`, and "b" has been down since the morning.
fn with_b_down(end: Str, servers: [Text], episodes: [Text], until: Str, network: Str = "") -> Text {
  """
    \{"start": "2027-01-08 20:00", "end": "2027-01-08 {end}", {network}
     "servers": [{servers.join(", ")}], "episodes": [{episodes.join(", ")}],
     "outages": [\{"server": "b", "kind": "crash", "from": "2027-01-08 10:00", "until": "{until}"}]}
    """
}

const tomorrow = "2027-01-09 06:00"

fn draining_row(name: Str) -> Text {
  server_row(name, 2000).replace(`"disk_mb"`, `"drain_from": "2027-01-08 20:00", "disk_mb"`)
}

test "a hit is moved off a draining server if its other server has never answered" with scenarios {
  servers = [draining_row("a"), server_row("b", 2000), server_row("c", 2000)]
  hit = episode_row("hit", "2027-01-08 21:00", 100_000, `"stored_on": ["a", "b"]`)
  with_scenario(with_b_down("22:00", servers, [hit], tomorrow), () => {
    shown = output("in.json --seed {each(1..=5)}")
    expect shown.contains("Readers turned away: 0 of")
    expect shown.contains("Drain of a: empty since 2027-01-08 20:1")
  })
}

test "a hit doesn't take the room of a copy whose other server has never answered" with scenarios {
  episodes = [
    episode_row("old", "2027-01-08 18:00", 100_000, `"stored_on": ["a", "b"]`),
    episode_row("hit", "2027-01-08 20:05", 300_000, `"stored_on": ["c"]`),
  ]
  servers = ["b", "a", "c"].map(name => server_row(name, 40))
  with_scenario(with_b_down("21:00", servers, episodes, tomorrow), () => {
    expect output("in.json --seed {each(1..=5)}").contains("Readers turned away: 0 of")
  })
}

// An unread episode is on "a", which drains from the start, and on "b".
fn drain_with_b_down(until: Str) -> Text {
  episode = episode_row("old", "2027-01-08 10:00", 0, `"stored_on": ["a", "b"]`)
  servers = [draining_row("a"), server_row("b", 2000)]
  with_b_down("20:30", servers, [episode], until, perfect_network)
}

test "a drain doesn't count on a server that never answers" with scenarios {
  stdout = """
    READINESS AT RELEASE
    None in this run.

    READERS
    Episode  Came  Served  Turned away: busy  No copy
    old         0       0                  0        0

    COPIES
    Episode  At start  Moved  Reclaimed  At end  Canceled
    old             2      0          0       2         0

    SERVERS
    Server  Served  Peak readers/s  Peak disk MB  Sent MB
    a            0        0 of 200   40 of 2,000        0
    b            0        0 of 200   40 of 2,000        0

    Ready at release: 0 of 0
    Readers turned away: 0 of 0 (0.00%)
    Copies moved: 0 (0 MB sent)
    Copies reclaimed: 0
    Drain of a: 1 left
    Messages: 627 sent, 0 duplicated, 180 lost

    """
  with_scenario(drain_with_b_down(tomorrow), () => {
    expect run_command("in.json --seed 1") == CommandResult { stdout }
  })
}

test "a drain counts on a server's copy as soon as it has answered" with scenarios {
  stdout = """
    READINESS AT RELEASE
    None in this run.

    READERS
    Episode  Came  Served  Turned away: busy  No copy
    old         0       0                  0        0

    COPIES
    Episode  At start  Moved  Reclaimed  At end  Canceled
    old             2      0          1       1         0

    SERVERS
    Server  Served  Peak readers/s  Peak disk MB  Sent MB
    a            0        0 of 200   40 of 2,000        0
    b            0        0 of 200   40 of 2,000        0

    Ready at release: 0 of 0
    Readers turned away: 0 of 0 (0.00%)
    Copies moved: 0 (0 MB sent)
    Copies reclaimed: 1
    Drain of a: empty since 2027-01-08 20:05
    Messages: 849 sent, 0 duplicated, 30 lost

    """
  with_scenario(drain_with_b_down("2027-01-08 20:05"), () => {
    expect run_command("in.json --seed 1") == CommandResult { stdout }
  })
}

test "a server's name can't forge a line, or send an escape to the terminal" with scenarios {
  name = `a: 9 left\nDrain of \u001b[31mz`
  episode = episode_row("old", "2027-01-08 10:00", 0, "\"stored_on\": [\"{name}\", \"b\"]")
  source = evening("20:30", [draining_row(name), server_row("b", 2000)], [episode], perfect_network)
  stdout = """
    READINESS AT RELEASE
    None in this run.

    READERS
    Episode  Came  Served  Turned away: busy  No copy
    old         0       0                  0        0

    COPIES
    Episode  At start  Moved  Reclaimed  At end  Canceled
    old             2      0          1       1         0

    SERVERS
    Server                     Served  Peak readers/s  Peak disk MB  Sent MB
    a: 9 left�Drain of �[31mz       0        0 of 200   40 of 2,000        0
    b                               0        0 of 200   40 of 2,000        0

    Ready at release: 0 of 0
    Readers turned away: 0 of 0 (0.00%)
    Copies moved: 0 (0 MB sent)
    Copies reclaimed: 1
    Drain of a: 9 left�Drain of �[31mz: empty since 2027-01-08 20:00
    Messages: 894 sent, 0 duplicated, 0 lost

    """
  with_scenario(source.replace("22:00", "20:00"), () => {
    expect run_command("in.json --seed 1") == CommandResult { stdout }
  })
}
