import server/scenarios { CommandResult, run_command, write_file }
import ./scenario_files { Episode, File, Network, Outage, Server, at, episode, perfect_network }

const small_source: [u8] = embed "../scenarios/small.json"
const small_report: [u8] = embed "../test/small.out"

const tonight = at("23:00")
const tomorrow = "2027-01-09 06:00"
const last_week = "2027-01-01 20:00"

fn small() -> File { File.read(small_source) }

fn with_scenario(file: File, scene: fn()) {
  scenarios.run(main, autostart: false, () => {
    write_file("in.json", file.text())
    scene()
  })
}

// The report, with single spaces between its columns.
fn output(arguments: Str) -> Text { run_command(arguments).stdout.words().list().join(" ") }

test "the report of a small run, which a seed repeats" with scenarios {
  with_scenario(small(), () => {
    write_file("small.json", small_source)
    expect run_command("small.json") == CommandResult { stdout: small_report.utf8_lossy() }
    expect output("in.json --seed 2") == output("in.json --seed 2")
    expect output("in.json --seed 2") != output("in.json")
  })
}

test "events come before the report, and titles may be Korean" with scenarios {
  var file = small()
  file.episodes[0].title = "달빛 빵집 2"
  file.episodes[1].title = "달빛 빵집 1"
  with_scenario(file, () => {
    expect output("in.json --events")
      .starts_with("EVENTS 2027-01-08 22:49:20 달빛 빵집 2 copy ordered on daegu")
  })
}

test "a release that turns readers away isn't ready, whatever was planned" with scenarios {
  with_scenario(File { ..small(), network: Network { loss_percent: 100 } }, () => {
    expect output("in.json").contains("1 of 3 6,000 of")
    expect output("in.json").contains("overrun")
    expect output("in.json").contains("Ready at release: 0 of 1")
  })
}

test "a release that lacks a planned copy is late" with scenarios {
  var file = small()
  file.episodes[0].actual_readers = 1000
  file.outages = [Outage { server: "daegu", kind: "crash", from: tonight, until: at("23:05") }]
  with_scenario(file, () => {
    expect output("in.json").contains("23:00 2 of 3") and output("in.json").contains(" late ")
  })
}

test "bad input exits with 2" with scenarios {
  var file = small()
  file.episodes[1].stored_on = ["jeju"]
  with_scenario(file, () => {
    expect run_command("in.json")
      == CommandResult { exit_code: 2, stderr: "copies: there's no server named \"jeju\"\n" }
    expect run_command("other.json")
      == CommandResult { exit_code: 2, stderr: "copies: \"other.json\": no such file or folder\n" }
    expect run_command("in.json --seed x").exit_code == 2
  })
}

// A hit that's stored on s0. Each server is its disk in MB and its reader limit.
fn lone_hit(readers: Int, limits: [(Int, Int)]) -> File {
  servers = List.filled_by(limits.size, id => {
    (disk_mb, readers_per_second) = limits[id]
    Server { name: "s{id}", disk_mb, readers_per_second }
  })

  episodes: List<Episode> = [episode("hit", tonight, readers, ["s0"])]
  File { start: at("22:00"), end: at("23:20"), servers, episodes }
}

test "a hit that has no room for its spares is short" with scenarios {
  file = lone_hit(300_000, [(40, 200), (10, 200), (10, 200), (10, 200), (10, 200), (10, 200)])
  stdout = """
    READINESS AT RELEASE
    Episode           Release  Copies ready  Served in first minute  Verdict
    hit      2027-01-08 23:00        1 of 4          9,677 of 9,677    short

    READERS
    Episode     Came   Served  Turned away: busy  No copy
    hit      120,236  120,236                  0        0

    COPIES
    Episode  At start  Moved  Reclaimed  At end  Canceled
    hit             1      0          0       1         0

    SERVERS
    Server   Served  Peak readers/s  Peak disk MB  Sent MB
    s0      120,236      198 of 200      40 of 40        0
    s1            0        0 of 200       0 of 10        0
    s2            0        0 of 200       0 of 10        0
    s3            0        0 of 200       0 of 10        0
    s4            0        0 of 200       0 of 10        0
    s5            0        0 of 200       0 of 10        0

    Ready at release: 0 of 1
    Readers turned away: 0 of 120,236 (0.00%)
    Copies moved: 0 (0 MB sent)
    Copies reclaimed: 0
    Messages: 7,103 sent, 160 duplicated, 373 lost

    """
  with_scenario(file, () => {
    expect run_command("in.json --seed 1") == CommandResult { stdout }
  })
}

test "exactly a quarter of the reader limits needs no more copies" with scenarios {
  file = File { ..lone_hit(15_000, [(40, 100), (10, 100), (10, 100)]), rush_minutes: 9 }
  stdout = """
    READINESS AT RELEASE
    Episode           Release  Copies ready  Served in first minute  Verdict
    hit      2027-01-08 23:00        1 of 1          1,496 of 1,496    ready

    READERS
    Episode    Came  Served  Turned away: busy  No copy
    hit      10,366  10,366                  0        0

    COPIES
    Episode  At start  Moved  Reclaimed  At end  Canceled
    hit             1      0          0       1         0

    SERVERS
    Server  Served  Peak readers/s  Peak disk MB  Sent MB
    s0      10,366       32 of 100      40 of 40        0
    s1           0        0 of 100       0 of 10        0
    s2           0        0 of 100       0 of 10        0

    Ready at release: 1 of 1
    Readers turned away: 0 of 10,366 (0.00%)
    Copies moved: 0 (0 MB sent)
    Copies reclaimed: 0
    Messages: 3,555 sent, 83 duplicated, 176 lost

    """
  with_scenario(file, () => {
    expect run_command("in.json --seed 1") == CommandResult { stdout }
  })
}

test "one reader over a quarter needs another copy" with scenarios {
  file = File { ..lone_hit(15_001, [(40, 100), (10, 100), (10, 100)]), rush_minutes: 9 }
  stdout = """
    READINESS AT RELEASE
    Episode           Release  Copies ready  Served in first minute  Verdict
    hit      2027-01-08 23:00        1 of 2          1,497 of 1,497    short

    READERS
    Episode    Came  Served  Turned away: busy  No copy
    hit      10,367  10,367                  0        0

    COPIES
    Episode  At start  Moved  Reclaimed  At end  Canceled
    hit             1      0          0       1         0

    SERVERS
    Server  Served  Peak readers/s  Peak disk MB  Sent MB
    s0      10,367       32 of 100      40 of 40        0
    s1           0        0 of 100       0 of 10        0
    s2           0        0 of 100       0 of 10        0

    Ready at release: 0 of 1
    Readers turned away: 0 of 10,367 (0.00%)
    Copies moved: 0 (0 MB sent)
    Copies reclaimed: 0
    Messages: 3,555 sent, 83 duplicated, 176 lost

    """
  with_scenario(file, () => {
    expect run_command("in.json --seed 1") == CommandResult { stdout }
  })
}

test "the highest reader limit is counted first among the copies needed" with scenarios {
  file = lone_hit(300_000, [(40, 200), (10, 100), (10, 100), (10, 1000)])
  stdout = """
    READINESS AT RELEASE
    Episode           Release  Copies ready  Served in first minute  Verdict
    hit      2027-01-08 23:00        1 of 2          9,677 of 9,677    short

    READERS
    Episode     Came   Served  Turned away: busy  No copy
    hit      120,236  120,236                  0        0

    COPIES
    Episode  At start  Moved  Reclaimed  At end  Canceled
    hit             1      0          0       1         0

    SERVERS
    Server   Served  Peak readers/s  Peak disk MB  Sent MB
    s0      120,236      198 of 200      40 of 40        0
    s1            0        0 of 100       0 of 10        0
    s2            0        0 of 100       0 of 10        0
    s3            0       0 of 1000       0 of 10        0

    Ready at release: 0 of 1
    Readers turned away: 0 of 120,236 (0.00%)
    Copies moved: 0 (0 MB sent)
    Copies reclaimed: 0
    Messages: 4,746 sent, 111 duplicated, 235 lost

    """
  with_scenario(file, () => {
    expect run_command("in.json --seed 1") == CommandResult { stdout }
  })
}

test "silent servers count among the copies needed" with scenarios {
  (from, until) = (at("21:40"), "2027-01-09 01:00")
  var file = lone_hit(300_000, [(2000, 200), (2000, 200), (2000, 200)])
  file.outages = [
    Outage { server: "s1", kind: "crash", from, until },
    Outage { server: "s2", kind: "cut_off", from, until },
  ]
  stdout = """
    READINESS AT RELEASE
    Episode           Release  Copies ready  Served in first minute  Verdict
    hit      2027-01-08 23:00        1 of 3          9,677 of 9,677    short

    READERS
    Episode     Came   Served  Turned away: busy  No copy
    hit      120,236  120,236                  0        0

    COPIES
    Episode  At start  Moved  Reclaimed  At end  Canceled
    hit             1      0          0       1         0

    SERVERS
    Server   Served  Peak readers/s  Peak disk MB  Sent MB
    s0      120,236      198 of 200   40 of 2,000        0
    s1            0        0 of 200    0 of 2,000        0
    s2            0        0 of 200    0 of 2,000        0

    Ready at release: 0 of 1
    Readers turned away: 0 of 120,236 (0.00%)
    Copies moved: 0 (0 MB sent)
    Copies reclaimed: 0
    Messages: 2,386 sent, 55 duplicated, 1,267 lost

    """
  with_scenario(file, () => {
    expect run_command("in.json --seed 1") == CommandResult { stdout }
  })
}

test "a release that's both late and short is late" with scenarios {
  var file = lone_hit(250_000, [(40, 200), (40, 200), (10, 200)])
  file.outages = [Outage { server: "s1", kind: "crash", from: tonight, until: at("23:05") }]
  with_scenario(file, () => {
    expect output("in.json").contains("23:00 1 of 3") and output("in.json").contains(" late ")
  })
}

test "a release that's short and turns readers away is overrun" with scenarios {
  file = lone_hit(900_000, [(40, 200), (10, 200), (10, 200), (10, 200), (10, 200), (10, 200)])
  stdout = """
    READINESS AT RELEASE
    Episode           Release  Copies ready  Served in first minute  Verdict
    hit      2027-01-08 23:00        1 of 6        12,000 of 29,016  overrun

    READERS
    Episode     Came   Served  Turned away: busy  No copy
    hit      360,746  236,276            124,470        0

    COPIES
    Episode  At start  Moved  Reclaimed  At end  Canceled
    hit             1      0          0       1         0

    SERVERS
    Server   Served  Peak readers/s  Peak disk MB  Sent MB
    s0      236,276      200 of 200      40 of 40        0
    s1            0        0 of 200       0 of 10        0
    s2            0        0 of 200       0 of 10        0
    s3            0        0 of 200       0 of 10        0
    s4            0        0 of 200       0 of 10        0
    s5            0        0 of 200       0 of 10        0

    Ready at release: 0 of 1
    Readers turned away: 124,470 of 360,746 (34.50%)
    Copies moved: 0 (0 MB sent)
    Copies reclaimed: 0
    Messages: 7,103 sent, 160 duplicated, 373 lost

    """
  with_scenario(file, () => {
    expect run_command("in.json --seed 1") == CommandResult { stdout }
  })
}

// Two servers at one site, and a third on its own.
fn seoul_and_busan(seoul_mb: Int, busan_mb: Int) -> List<Server> {
  [
    Server { name: "seoul-1", disk_mb: seoul_mb, site: "seoul" },
    Server { name: "seoul-2", disk_mb: seoul_mb, site: "seoul" },
    Server { name: "busan", disk_mb: busan_mb },
  ]
}

test "a minimum above the number of sites exits with 2" with scenarios {
  file = File {
    start: at("22:00"),
    end: at("23:20"),
    servers: seoul_and_busan(2000, 2000),
    episodes: [Episode { title: "hit", release: tonight, past_readers: [10_000], min_copies: 3 }],
  }

  stderr = "copies: \"episodes[0].min_copies\": must be 1 to 2, the number of sites\n"
  with_scenario(file, () => {
    expect run_command("in.json --seed 1") == CommandResult { exit_code: 2, stderr }
  })
}

test "a release with no room for its minimum is short, and is below it throughout" with scenarios {
  file = File {
    start: at("22:00"),
    end: at("23:20"),
    min_copies: 2,
    servers: [Server { name: "seoul", disk_mb: 40 }, Server { name: "busan", disk_mb: 39 }],
    episodes: [episode("quiet", tonight, 10_000, ["seoul"])],
  }

  stdout = """
    READINESS AT RELEASE
    Episode           Release  Copies ready  Served in first minute  Verdict
    quiet    2027-01-08 23:00        1 of 2              322 of 322    short

    READERS
    Episode   Came  Served  Turned away: busy  No copy
    quiet    4,004   4,004                  0        0

    COPIES
    Episode  At start  Moved  Reclaimed  At end  Canceled
    quiet           1      0          0       1         0

    MINIMUM COPIES
    Episode  Minimum  Fewest sites  Sites at end  Seconds below
    quiet          2             1             1          4,800

    SERVERS
    Server  Served  Peak readers/s  Peak disk MB  Sent MB
    seoul    4,004        7 of 200      40 of 40        0
    busan        0        0 of 200       0 of 39        0

    Ready at release: 0 of 1
    Readers turned away: 0 of 4,004 (0.00%)
    Copies moved: 0 (0 MB sent)
    Copies reclaimed: 0
    Below minimum at end: 1 of 1
    Messages: 2,368 sent, 58 duplicated, 120 lost

    """
  with_scenario(file, () => {
    expect run_command("in.json --seed 1") == CommandResult { stdout }
  })
}

test "two copies at one site are short of a minimum of two" with scenarios {
  file = File {
    start: at("22:00"),
    end: at("23:05"),
    min_copies: 2,
    servers: seoul_and_busan(40, 39),
    episodes: [episode("hit", tonight, 150_000, ["seoul-1", "seoul-2"])],
  }

  stdout = """
    READINESS AT RELEASE
    Episode           Release  Copies ready  Served in first minute  Verdict
    hit      2027-01-08 23:00        2 of 2          4,835 of 4,835    short

    READERS
    Episode    Came  Served  Turned away: busy  No copy
    hit      21,633  21,633                  0        0

    COPIES
    Episode  At start  Moved  Reclaimed  At end  Canceled
    hit             2      0          0       2         0

    MINIMUM COPIES
    Episode  Minimum  Fewest sites  Sites at end  Seconds below
    hit            2             1             1          3,900

    SERVERS
    Server   Served  Peak readers/s  Peak disk MB  Sent MB
    seoul-1  10,891       50 of 200      40 of 40        0
    seoul-2  10,742       49 of 200      40 of 40        0
    busan         0        0 of 200       0 of 39        0

    Ready at release: 0 of 1
    Readers turned away: 0 of 21,633 (0.00%)
    Copies moved: 0 (0 MB sent)
    Copies reclaimed: 0
    Below minimum at end: 1 of 1
    Messages: 2,889 sent, 72 duplicated, 147 lost

    """
  with_scenario(file, () => {
    expect run_command("in.json --seed 1") == CommandResult { stdout }
  })
}

test "sites and the wait for repair change nothing if every episode's minimum is 1" with scenarios {
  var overridden = File { ..small(), min_copies: 3, repair_minutes: 0 }, at_one_site = small()
  for edit row in overridden.episodes { row.min_copies = 1 }
  for edit row in at_one_site.servers { row.site = "korea" }
  with_scenario(each(overridden, at_one_site), () => {
    expect run_command("in.json") == CommandResult { stdout: small_report.utf8_lossy() }
  })
}

test "a hit is short rather than take an unread episode below its minimum" with scenarios {
  file = File {
    start: at("22:00"),
    end: at("23:20"),
    servers: ["seoul", "busan", "daegu"].map(name => Server { name, disk_mb: 40 }),
    episodes: [
      episode("hit", tonight, 200_000, ["seoul"]),
      Episode { ..episode("old", last_week, 0, ["busan", "daegu"]), min_copies: 2 },
    ],
  }

  stdout = """
    READINESS AT RELEASE
    Episode           Release  Copies ready  Served in first minute  Verdict
    hit      2027-01-08 23:00        1 of 3          6,440 of 6,440    short

    READERS
    Episode    Came  Served  Turned away: busy  No copy
    hit      80,108  80,108                  0        0
    old           0       0                  0        0

    COPIES
    Episode  At start  Moved  Reclaimed  At end  Canceled
    hit             1      0          0       1         0
    old             2      0          0       2         0

    MINIMUM COPIES
    Episode  Minimum  Fewest sites  Sites at end  Seconds below
    hit            1             1             1              0
    old            2             2             2              0

    SERVERS
    Server  Served  Peak readers/s  Peak disk MB  Sent MB
    seoul   80,108      129 of 200      40 of 40        0
    busan        0        0 of 200      40 of 40        0
    daegu        0        0 of 200      40 of 40        0

    Ready at release: 0 of 1
    Readers turned away: 0 of 80,108 (0.00%)
    Copies moved: 0 (0 MB sent)
    Copies reclaimed: 0
    Below minimum at end: 0 of 2
    Messages: 3,555 sent, 83 duplicated, 176 lost

    """
  with_scenario(file, () => {
    expect run_command("in.json --seed 1") == CommandResult { stdout }
  })
}

test "a crash that's repaired in time moves no copy, but is counted to the second" with scenarios {
  file = File {
    start: at("22:00"),
    end: at("23:20"),
    min_copies: 2,
    repair_minutes: 20,
    servers: seoul_and_busan(2000, 2000) + [Server { name: "daegu" }],
    episodes: [
      episode("kept", last_week, 0, ["seoul-1", "seoul-2", "busan"]),
      Episode { ..episode("single", last_week, 0, ["seoul-1", "seoul-2"]), min_copies: 1 },
    ],
    outages: [
      Outage { server: "busan", kind: "crash", from: at("22:20"), until: at("22:35") },
      Outage { server: "busan", kind: "cut_off", from: at("22:50"), until: tonight },
    ],
  }

  stdout = """
    READINESS AT RELEASE
    None in this run.

    READERS
    Episode  Came  Served  Turned away: busy  No copy
    kept        0       0                  0        0
    single      0       0                  0        0

    COPIES
    Episode  At start  Moved  Reclaimed  At end  Canceled
    kept            3      0          1       2         0
    single          2      0          1       1         0

    MINIMUM COPIES
    Episode  Minimum  Fewest sites  Sites at end  Seconds below
    kept           2             1             2            900
    single         1             1             1              0

    SERVERS
    Server   Served  Peak readers/s  Peak disk MB  Sent MB
    seoul-1       0        0 of 200   80 of 2,000        0
    seoul-2       0        0 of 200   80 of 2,000        0
    busan         0        0 of 200   40 of 2,000        0
    daegu         0        0 of 200    0 of 2,000        0

    Ready at release: 0 of 0
    Readers turned away: 0 of 0 (0.00%)
    Copies moved: 0 (0 MB sent)
    Copies reclaimed: 2
    Below minimum at end: 0 of 2
    Messages: 4,552 sent, 101 duplicated, 401 lost

    """
  with_scenario(file, () => {
    expect run_command("in.json --seed 1") == CommandResult { stdout }
  })
}

test "a bad drain_from exits with 2" with scenarios {
  file = File {
    start: at("20:00"),
    end: at("21:00"),
    servers: [Server { name: "seoul" }, Server { name: "busan", drain_from: "tonight" }],
    episodes: [episode("old", "2027-01-05 08:40", 0, ["seoul"])],
    network: perfect_network,
  }

  stderr = "copies: \"tonight\" isn't a time such as \"2027-01-08 23:00\"\n"
  with_scenario(file, () => {
    expect run_command("in.json --seed 1") == CommandResult { exit_code: 2, stderr }
  })
}

// Seoul drains from 20:05, and is cut off from the start. Its two episodes are also elsewhere.
fn seoul_cut_off(until: Str) -> File {
  File {
    start: at("20:00"),
    end: at("21:00"),
    servers: [
      Server { name: "seoul", drain_from: at("20:05") },
      Server { name: "busan" },
      Server { name: "daegu" },
    ],
    episodes: [
      episode("soon", tonight, 0, ["seoul", "busan"]),
      episode("later", "2027-01-09 00:00", 0, ["seoul", "daegu"]),
    ],
    network: perfect_network,
    outages: [Outage { server: "seoul", kind: "cut_off", from: at("20:00"), until }],
  }
}

test "a draining server that stays silent has all of its episodes left" with scenarios {
  stdout = """
    READINESS AT RELEASE
    None in this run.

    READERS
    Episode  Came  Served  Turned away: busy  No copy
    soon        0       0                  0        0
    later       0       0                  0        0

    COPIES
    Episode  At start  Moved  Reclaimed  At end  Canceled
    soon            2      0          0       2         0
    later           2      0          0       2         0

    SERVERS
    Server  Served  Peak readers/s  Peak disk MB  Sent MB
    seoul        0        0 of 200   80 of 2,000        0
    busan        0        0 of 200   40 of 2,000        0
    daegu        0        0 of 200   40 of 2,000        0

    Ready at release: 0 of 0
    Readers turned away: 0 of 0 (0.00%)
    Copies moved: 0 (0 MB sent)
    Copies reclaimed: 0
    Drain of seoul: 2 left
    Messages: 2,331 sent, 0 duplicated, 537 lost

    """
  with_scenario(seoul_cut_off(at("21:30")), () => {
    expect run_command("in.json --seed 1") == CommandResult { stdout }
  })
}

test "an unused server is empty since its drain began, if that's before the end" with scenarios {
  file = File {
    start: at("20:00"),
    end: at("21:00"),
    min_copies: 2,
    servers: [
      Server { name: "seoul" },
      Server { name: "busan" },
      Server { name: "daegu", drain_from: at("20:45") },
      Server { name: "jeju", drain_from: at("21:00") },
      Server { name: "ulsan", drain_from: at("10:00") },
    ],
    episodes: [episode("old", "2027-01-05 08:40", 0, ["seoul", "busan"])],
    network: perfect_network,
  }

  stdout = """
    READINESS AT RELEASE
    None in this run.

    READERS
    Episode  Came  Served  Turned away: busy  No copy
    old         0       0                  0        0

    COPIES
    Episode  At start  Moved  Reclaimed  At end  Canceled
    old             2      0          0       2         0

    MINIMUM COPIES
    Episode  Minimum  Fewest sites  Sites at end  Seconds below
    old            2             2             2              0

    SERVERS
    Server  Served  Peak readers/s  Peak disk MB  Sent MB
    seoul        0        0 of 200   40 of 2,000        0
    busan        0        0 of 200   40 of 2,000        0
    daegu        0        0 of 200    0 of 2,000        0
    jeju         0        0 of 200    0 of 2,000        0
    ulsan        0        0 of 200    0 of 2,000        0

    Ready at release: 0 of 0
    Readers turned away: 0 of 0 (0.00%)
    Copies moved: 0 (0 MB sent)
    Copies reclaimed: 0
    Below minimum at end: 0 of 1
    Drain of daegu: empty since 2027-01-08 20:45
    Drain of ulsan: empty since 2027-01-08 20:00
    Messages: 4,485 sent, 0 duplicated, 0 lost

    """
  with_scenario(file, () => {
    expect run_command("in.json --seed 1") == CommandResult { stdout }
  })
}

// The hit needs four of the six servers.
fn hit_with_busan_draining(from: Str, release: Str, take stored_on: List<Text>) -> File {
  File {
    start: at("20:00"),
    end: at("22:00"),
    servers: [Server { name: "seoul" }, Server { name: "busan", drain_from: from }]
      + ["daegu", "jeju", "ulsan", "suwon"].map(name => Server { name }),
    episodes: [episode("hit", release, 300_000, stored_on)],
  }
}

test "a hit gets all of its copies on the servers that aren't draining" with scenarios {
  file = hit_with_busan_draining(at("20:10"), at("21:00"), ["seoul"])
  with_scenario(file, () => {
    shown = output("in.json --events --seed {each(1..=5)}")
    expect shown.contains("21:00 4 of 4") and shown.contains("Ready at release: 1 of 1")
    expect shown.contains("Readers turned away: 0 of") and not shown.contains("on busan")
    expect shown.contains("Drain of busan: empty since 2027-01-08 20:10 Messages")
  })
}

test "a drain just before a release moves one copy, and is over in time" with scenarios {
  file = hit_with_busan_draining(at("20:26"), at("20:30"), ["seoul", "busan", "daegu", "jeju"])
  with_scenario(file, () => {
    shown = output("in.json --events --seed {each(1..=5)}")
    expect shown.contains("20:30 4 of 4") and shown.contains("Ready at release: 1 of 1")
    expect shown.contains("Readers turned away: 0 of") and shown.count("copy ordered") == 1
    expect shown.contains("Drain of busan: empty since 2027-01-08 20:26 Messages")
  })
}

test "a drain reclaims a copy in its first second, hours before the release" with scenarios {
  file = File {
    start: at("20:00"),
    end: at("21:00"),
    servers: [
      Server { name: "seoul", drain_from: at("20:05") },
      Server { name: "busan" },
      Server { name: "daegu" },
    ],
    episodes: [episode("soon", tonight, 0, ["seoul", "busan"])],
    network: perfect_network,
  }

  stdout = """
    EVENTS
    2027-01-08 20:05:00  soon  copy reclaimed on seoul

    READINESS AT RELEASE
    None in this run.

    READERS
    Episode  Came  Served  Turned away: busy  No copy
    soon        0       0                  0        0

    COPIES
    Episode  At start  Moved  Reclaimed  At end  Canceled
    soon            2      0          1       1         0

    SERVERS
    Server  Served  Peak readers/s  Peak disk MB  Sent MB
    seoul        0        0 of 200   40 of 2,000        0
    busan        0        0 of 200   40 of 2,000        0
    daegu        0        0 of 200    0 of 2,000        0

    Ready at release: 0 of 0
    Readers turned away: 0 of 0 (0.00%)
    Copies moved: 0 (0 MB sent)
    Copies reclaimed: 1
    Drain of seoul: empty since 2027-01-08 20:05
    Messages: 2,691 sent, 0 duplicated, 0 lost

    """
  with_scenario(file, () => {
    expect run_command("in.json --seed 1 --events") == CommandResult { stdout }
  })
}

test "a silent server is drained once it answers again" with scenarios {
  stdout = """
    READINESS AT RELEASE
    None in this run.

    READERS
    Episode  Came  Served  Turned away: busy  No copy
    soon        0       0                  0        0
    later       0       0                  0        0

    COPIES
    Episode  At start  Moved  Reclaimed  At end  Canceled
    soon            2      0          1       1         0
    later           2      0          1       1         0

    SERVERS
    Server  Served  Peak readers/s  Peak disk MB  Sent MB
    seoul        0        0 of 200   80 of 2,000        0
    busan        0        0 of 200   40 of 2,000        0
    daegu        0        0 of 200   40 of 2,000        0

    Ready at release: 0 of 0
    Readers turned away: 0 of 0 (0.00%)
    Copies moved: 0 (0 MB sent)
    Copies reclaimed: 2
    Drain of seoul: empty since 2027-01-08 20:20
    Messages: 2,571 sent, 0 duplicated, 177 lost

    """
  with_scenario(seoul_cut_off(at("20:20")), () => {
    expect run_command("in.json --seed 1") == CommandResult { stdout }
  })
}

test "if every server drains, the only copy stays and goes on serving" with scenarios {
  file = File {
    start: at("20:00"),
    end: at("21:00"),
    servers: ["seoul", "busan"].map(name => Server { name, drain_from: at("20:00") }),
    episodes: [episode("hit", at("20:30"), 10_000, ["busan"])],
  }

  with_scenario(file, () => {
    shown = output("in.json")
    expect shown.contains("20:30 1 of 1") and shown.contains("Readers turned away: 0 of")
    expect shown.contains("Drain of seoul: empty since 2027-01-08 20:00 Drain of busan: 1 left ")
  })
}

const b_down_all_day = Outage { server: "b", kind: "crash", from: at("10:00"), until: tomorrow }

test "a hit is moved off a draining server if its other server has never answered" with scenarios {
  file = File {
    start: at("20:00"),
    end: at("22:00"),
    servers: [
      Server { name: "a", drain_from: at("20:00") },
      Server { name: "b" },
      Server { name: "c" },
    ],
    episodes: [episode("hit", at("21:00"), 100_000, ["a", "b"])],
    outages: [b_down_all_day],
  }

  with_scenario(file, () => {
    shown = output("in.json --seed {each(1..=5)}")
    expect shown.contains("Readers turned away: 0 of")
    expect shown.contains("Drain of a: empty since 2027-01-08 20:1")
  })
}

test "a hit doesn't take the room of a copy whose other server has never answered" with scenarios {
  file = File {
    start: at("20:00"),
    end: at("21:00"),
    servers: ["b", "a", "c"].map(name => Server { name, disk_mb: 40 }),
    episodes: [
      episode("old", at("18:00"), 100_000, ["a", "b"]),
      episode("hit", at("20:05"), 300_000, ["c"]),
    ],
    outages: [b_down_all_day],
  }

  with_scenario(file, () => {
    expect output("in.json --seed {each(1..=5)}").contains("Readers turned away: 0 of")
  })
}

// An unread episode is on "a", which drains from the start, and on "b".
fn drain_with_b_down(until: Str) -> File {
  File {
    start: at("20:00"),
    end: at("20:30"),
    servers: [Server { name: "a", drain_from: at("20:00") }, Server { name: "b" }],
    episodes: [episode("old", at("10:00"), 0, ["a", "b"])],
    network: perfect_network,
    outages: [Outage { ..b_down_all_day, until }],
  }
}

test "a drain doesn't count on a server that never answers" with scenarios {
  stdout = """
    READINESS AT RELEASE
    None in this run.

    READERS
    Episode  Came  Served  Turned away: busy  No copy
    old         0       0                  0        0

    COPIES
    Episode  At start  Moved  Reclaimed  At end  Canceled
    old             2      0          0       2         0

    SERVERS
    Server  Served  Peak readers/s  Peak disk MB  Sent MB
    a            0        0 of 200   40 of 2,000        0
    b            0        0 of 200   40 of 2,000        0

    Ready at release: 0 of 0
    Readers turned away: 0 of 0 (0.00%)
    Copies moved: 0 (0 MB sent)
    Copies reclaimed: 0
    Drain of a: 1 left
    Messages: 627 sent, 0 duplicated, 180 lost

    """
  with_scenario(drain_with_b_down(tomorrow), () => {
    expect run_command("in.json --seed 1") == CommandResult { stdout }
  })
}

test "a drain counts on a server's copy as soon as it has answered" with scenarios {
  stdout = """
    READINESS AT RELEASE
    None in this run.

    READERS
    Episode  Came  Served  Turned away: busy  No copy
    old         0       0                  0        0

    COPIES
    Episode  At start  Moved  Reclaimed  At end  Canceled
    old             2      0          1       1         0

    SERVERS
    Server  Served  Peak readers/s  Peak disk MB  Sent MB
    a            0        0 of 200   40 of 2,000        0
    b            0        0 of 200   40 of 2,000        0

    Ready at release: 0 of 0
    Readers turned away: 0 of 0 (0.00%)
    Copies moved: 0 (0 MB sent)
    Copies reclaimed: 1
    Drain of a: empty since 2027-01-08 20:05
    Messages: 849 sent, 0 duplicated, 30 lost

    """
  with_scenario(drain_with_b_down(at("20:05")), () => {
    expect run_command("in.json --seed 1") == CommandResult { stdout }
  })
}

test "a server's name can't forge a line, or send an escape to the terminal" with scenarios {
  name = "a: 9 left\nDrain of \u{1b}[31mz"
  file = File {
    start: at("20:00"),
    end: at("20:30"),
    servers: [Server { name, drain_from: at("20:00") }, Server { name: "b" }],
    episodes: [episode("old", at("10:00"), 0, [name, "b"])],
    network: perfect_network,
  }

  stdout = """
    READINESS AT RELEASE
    None in this run.

    READERS
    Episode  Came  Served  Turned away: busy  No copy
    old         0       0                  0        0

    COPIES
    Episode  At start  Moved  Reclaimed  At end  Canceled
    old             2      0          1       1         0

    SERVERS
    Server                     Served  Peak readers/s  Peak disk MB  Sent MB
    a: 9 left�Drain of �[31mz       0        0 of 200   40 of 2,000        0
    b                               0        0 of 200   40 of 2,000        0

    Ready at release: 0 of 0
    Readers turned away: 0 of 0 (0.00%)
    Copies moved: 0 (0 MB sent)
    Copies reclaimed: 1
    Drain of a: 9 left�Drain of �[31mz: empty since 2027-01-08 20:00
    Messages: 894 sent, 0 duplicated, 0 lost

    """
  with_scenario(file, () => {
    expect run_command("in.json --seed 1") == CommandResult { stdout }
  })
}

test "a surprise hit's and a flop's estimates are corrected, and their copies follow"
    with scenarios {
  file = File {
    start: at("20:00"),
    end: at("21:00"),
    servers: [Server { name: "a" }, Server { name: "b" }, Server { name: "c" }],
    episodes: [
      Episode { ..episode("surprise", at("20:20"), 10_000, ["a"]), actual_readers: 250_000 },
      Episode { ..episode("flop", at("20:20"), 150_000, ["b"]), actual_readers: 20_000 },
    ],
    network: perfect_network,
  }

  stdout = """
    EVENTS
    2027-01-08 20:13:10  flop      copy ordered on a
    2027-01-08 20:13:22  flop      copy confirmed on a
    2027-01-08 20:22:10  surprise  estimate corrected to 247,070 readers
    2027-01-08 20:22:10  flop      estimate corrected to 19,995 readers
    2027-01-08 20:22:10  surprise  copy ordered on c
    2027-01-08 20:22:22  surprise  copy confirmed on c
    2027-01-08 20:22:30  surprise  copy ordered on b
    2027-01-08 20:22:42  surprise  copy confirmed on b
    2027-01-08 20:32:00  flop      copy reclaimed on a
    2027-01-08 20:34:30  surprise  copy reclaimed on b
    2027-01-08 20:49:10  surprise  copy reclaimed on c

    READINESS AT RELEASE
    Episode            Release  Copies ready  Served in first minute  Verdict
    surprise  2027-01-08 20:20        1 of 1          7,970 of 7,970    ready
    flop      2027-01-08 20:20        2 of 2              645 of 645    ready

    READERS
    Episode      Came   Served  Turned away: busy  No copy
    surprise  142,872  142,872                  0        0
    flop       11,492   11,492                  0        0

    COPIES
    Episode   At start  Moved  Reclaimed  At end  Canceled
    surprise         1      2          2       1         0
    flop             1      1          1       1         0

    SERVERS
    Server  Served  Peak readers/s  Peak disk MB  Sent MB
    a       83,518      169 of 200   80 of 2,000       60
    b       28,911       50 of 200   80 of 2,000       40
    c       41,935       71 of 200   40 of 2,000       20

    Ready at release: 2 of 2
    Readers turned away: 0 of 154,364 (0.00%)
    Copies moved: 3 (120 MB sent)
    Copies reclaimed: 3
    Messages: 3,171 sent, 0 duplicated, 0 lost

    """
  with_scenario(file, () => {
    expect run_command("in.json --seed 1 --events") == CommandResult { stdout }
  })
}

test "a drain cancels a copy, and a crash of its replacement makes the release late"
    with scenarios {
  file = File {
    start: at("20:00"),
    end: at("20:40"),
    servers: [
      Server { name: "a", transfer_kb_per_second: 500 },
      Server { name: "b", transfer_kb_per_second: 500 },
      Server { name: "c", transfer_kb_per_second: 500, drain_from: at("20:22") },
    ],
    episodes: [
      episode("hit", at("20:30"), 150_000, ["a"]),
      episode("old", at("18:00"), 50_000, ["b"]),
    ],
    network: perfect_network,
    outages: [Outage { server: "b", kind: "crash", from: at("20:30"), until: at("20:35") }],
  }

  stdout = """
    EVENTS
    2027-01-08 20:21:00  hit  copy ordered on c
    2027-01-08 20:22:00  hit  copy canceled on c
    2027-01-08 20:22:00  hit  copy ordered on b
    2027-01-08 20:23:32  hit  copy confirmed on b

    READINESS AT RELEASE
    Episode           Release  Copies ready  Served in first minute  Verdict
    hit      2027-01-08 20:30        1 of 2          4,868 of 4,868     late

    READERS
    Episode    Came  Served  Turned away: busy  No copy
    hit      37,550  37,550                  0        0
    old       2,104   1,888                  0      216

    COPIES
    Episode  At start  Moved  Reclaimed  At end  Canceled
    hit             1      1          0       2         1
    old             1      0          0       1         0

    SERVERS
    Server  Served  Peak readers/s  Peak disk MB  Sent MB
    a       29,755       99 of 200   40 of 2,000       71
    b        9,683       36 of 200   80 of 2,000        0
    c            0        0 of 200   40 of 2,000        0

    Ready at release: 0 of 1
    Readers turned away: 216 of 39,654 (0.54%)
    Copies moved: 1 (71 MB sent)
    Copies reclaimed: 0
    Drain of c: empty since 2027-01-08 20:22
    Messages: 2,028 sent, 0 duplicated, 33 lost

    """
  with_scenario(file, () => {
    expect run_command("in.json --seed 1 --events") == CommandResult { stdout }
  })
}

test "episodes go on the emptiest disks, and a debut is forecast from the others" with scenarios {
  file = File {
    start: at("20:00"),
    end: at("20:40"),
    servers: [Server { name: "서울", disk_mb: 35 }, Server { name: "busan", disk_mb: 34 }],
    episodes: [
      Episode {
        title: "달빛 빵집 3",
        release: at("20:30"),
        panels: 20,
        past_readers: [100_000, 200_000],
      },
      Episode { title: "첫 회", release: at("20:30"), panels: 60, past_readers: [] },
      Episode { title: "at the end", release: at("20:40"), panels: 40, past_readers: [10_000] },
    ],
    network: perfect_network,
  }

  stdout = """
    READINESS AT RELEASE
    Episode               Release  Copies ready  Served in first minute  Verdict
    달빛 빵집 3  2027-01-08 20:30        1 of 2          4,694 of 4,694    short
    첫 회        2027-01-08 20:30        1 of 1          2,582 of 2,582    ready

    READERS
    Episode        Came  Served  Turned away: busy  No copy
    달빛 빵집 3  37,340  37,340                  0        0
    첫 회        20,124  20,124                  0        0
    at the end        0       0                  0        0

    COPIES
    Episode      At start  Moved  Reclaimed  At end  Canceled
    달빛 빵집 3         1      0          0       1         0
    첫 회               1      0          0       1         0
    at the end          1      0          0       1         0

    SERVERS
    Server  Served  Peak readers/s  Peak disk MB  Sent MB
    서울    20,124       53 of 200      30 of 35        0
    busan   37,340       96 of 200      30 of 34        0

    Ready at release: 1 of 2
    Readers turned away: 0 of 57,464 (0.00%)
    Copies moved: 0 (0 MB sent)
    Copies reclaimed: 0
    Messages: 1,194 sent, 0 duplicated, 0 lost

    """
  with_scenario(file, () => {
    expect run_command("in.json --seed 1") == CommandResult { stdout }
  })
}

test "a drain stops at the copy that a minimum needs and has no other room for" with scenarios {
  file = File {
    start: at("20:00"),
    end: at("20:30"),
    min_copies: 2,
    servers: [
      Server { name: "a", drain_from: at("20:05") },
      Server { name: "b" },
      Server { name: "c", disk_mb: 40 },
    ],
    episodes: [
      episode("first", at("10:00"), 0, ["a", "b"]),
      episode("second", at("10:00"), 0, ["a", "b"]),
    ],
    network: perfect_network,
  }

  stdout = """
    EVENTS
    2027-01-08 20:05:00  first  copy ordered on c
    2027-01-08 20:05:12  first  copy confirmed on c
    2027-01-08 20:05:20  first  copy reclaimed on a

    READINESS AT RELEASE
    None in this run.

    READERS
    Episode  Came  Served  Turned away: busy  No copy
    first       0       0                  0        0
    second      0       0                  0        0

    COPIES
    Episode  At start  Moved  Reclaimed  At end  Canceled
    first           2      1          1       2         0
    second          2      0          0       2         0

    MINIMUM COPIES
    Episode  Minimum  Fewest sites  Sites at end  Seconds below
    first          2             2             2              0
    second         2             2             2              0

    SERVERS
    Server  Served  Peak readers/s  Peak disk MB  Sent MB
    a            0        0 of 200   80 of 2,000       20
    b            0        0 of 200   80 of 2,000       20
    c            0        0 of 200      40 of 40        0

    Ready at release: 0 of 0
    Readers turned away: 0 of 0 (0.00%)
    Copies moved: 1 (40 MB sent)
    Copies reclaimed: 1
    Below minimum at end: 0 of 2
    Drain of a: 1 left
    Messages: 1,501 sent, 0 duplicated, 0 lost

    """
  with_scenario(file, () => {
    expect run_command("in.json --seed 1 --events") == CommandResult { stdout }
  })
}

test "a hit takes the room of the unread episode's surplus copy" with scenarios {
  file = File {
    start: at("20:00"),
    end: at("20:09"),
    servers: [Server { name: "a" }, Server { name: "b", disk_mb: 80 }],
    episodes: [
      episode("read", at("18:00"), 20_000, ["a", "b"]),
      episode("unread", at("18:00"), 0, ["a", "b"]),
      episode("hit", at("20:08"), 150_000, ["a"]),
    ],
    network: perfect_network,
  }

  stdout = """
    EVENTS
    2027-01-08 20:01:30  unread  copy reclaimed on b
    2027-01-08 20:01:30  hit     copy ordered on b
    2027-01-08 20:01:42  hit     copy confirmed on b

    READINESS AT RELEASE
    Episode           Release  Copies ready  Served in first minute  Verdict
    hit      2027-01-08 20:08        2 of 2          4,795 of 4,795    ready

    READERS
    Episode   Came  Served  Turned away: busy  No copy
    read       240     240                  0        0
    unread       0       0                  0        0
    hit      4,795   4,795                  0        0

    COPIES
    Episode  At start  Moved  Reclaimed  At end  Canceled
    read            2      0          0       2         0
    unread          2      0          1       1         0
    hit             1      1          0       2         0

    SERVERS
    Server  Served  Peak readers/s  Peak disk MB  Sent MB
    a        2,652       49 of 200  120 of 2,000       40
    b        2,383       48 of 200      80 of 80        0

    Ready at release: 1 of 1
    Readers turned away: 0 of 5,035 (0.00%)
    Copies moved: 1 (40 MB sent)
    Copies reclaimed: 1
    Messages: 424 sent, 0 duplicated, 0 lost

    """
  with_scenario(file, () => {
    expect run_command("in.json --seed 1 --events") == CommandResult { stdout }
  })
}

test "one link carries a copy for readers, then releases in order, and then the old"
    with scenarios {
  file = File {
    start: at("20:00"),
    end: at("20:20"),
    min_copies: 2,
    servers: [
      Server { name: "a", transfer_kb_per_second: 500 },
      Server { name: "b", transfer_kb_per_second: 500 },
    ],
    episodes: [
      episode("old", at("10:00"), 0, ["a"]),
      episode("tomorrow", "2027-01-09 20:00", 0, ["a"]),
      episode("tonight", at("23:00"), 0, ["a"]),
      episode("out now", at("20:00"), 150_000, ["a"]),
    ],
    network: perfect_network,
  }

  stdout = """
    EVENTS
    2027-01-08 20:00:00  out now   copy ordered on b
    2027-01-08 20:00:00  old       copy ordered on b
    2027-01-08 20:00:00  tomorrow  copy ordered on b
    2027-01-08 20:00:00  tonight   copy ordered on b
    2027-01-08 20:01:32  out now   copy confirmed on b
    2027-01-08 20:02:52  tonight   copy confirmed on b
    2027-01-08 20:04:12  tomorrow  copy confirmed on b
    2027-01-08 20:05:32  old       copy confirmed on b

    READINESS AT RELEASE
    Episode           Release  Copies ready  Served in first minute  Verdict
    out now  2027-01-08 20:00        1 of 2          4,803 of 4,803     late

    READERS
    Episode     Came  Served  Turned away: busy  No copy
    old            0       0                  0        0
    tomorrow       0       0                  0        0
    tonight        0       0                  0        0
    out now   60,187  60,187                  0        0

    COPIES
    Episode   At start  Moved  Reclaimed  At end  Canceled
    old              1      1          0       2         0
    tomorrow         1      1          0       2         0
    tonight          1      1          0       2         0
    out now          1      1          0       2         0

    MINIMUM COPIES
    Episode   Minimum  Fewest sites  Sites at end  Seconds below
    old             2             1             2            322
    tomorrow        2             1             2            242
    tonight         2             1             2            162
    out now         2             1             2             82

    SERVERS
    Server  Served  Peak readers/s  Peak disk MB  Sent MB
    a       33,645       97 of 200  160 of 2,000      160
    b       26,542       45 of 200  160 of 2,000        0

    Ready at release: 0 of 1
    Readers turned away: 0 of 60,187 (0.00%)
    Copies moved: 4 (160 MB sent)
    Copies reclaimed: 0
    Below minimum at end: 0 of 4
    Messages: 1,234 sent, 0 duplicated, 0 lost

    """
  with_scenario(file, () => {
    expect run_command("in.json --seed 1 --events") == CommandResult { stdout }
  })
}

test "a night with sites, a drain, a slow link, outages and a bad network" with scenarios {
  file = File {
    start: at("20:00"),
    end: at("21:30"),
    servers: [
      Server { name: "seoul-1", disk_mb: 160, transfer_kb_per_second: 1000, site: "seoul" },
      Server { name: "seoul-2", disk_mb: 160, transfer_kb_per_second: 1000, site: "seoul" },
      Server { name: "busan", disk_mb: 120, transfer_kb_per_second: 1000, drain_from: at("20:50") },
      Server { name: "daegu", disk_mb: 120, transfer_kb_per_second: 1000, readers_per_second: 100 },
      Server { name: "jeju", disk_mb: 120, transfer_kb_per_second: 100, readers_per_second: 100 },
    ],
    episodes: [
      Episode { ..episode("hit", at("20:45"), 300_000, ["seoul-1"]), actual_readers: 500_000 },
      episode("modest", at("20:45"), 60_000, ["busan"]),
      Episode { ..episode("old", at("10:00"), 100_000, ["daegu", "busan"]), min_copies: 2 },
    ],
    network: Network {
      max_delay_seconds: 5,
      loss_percent: 15,
      duplicate_percent: 10,
      report_delay_seconds: 120,
    },
    outages: [
      Outage { server: "seoul-2", kind: "cut_off", from: at("20:20"), until: at("20:30") },
      Outage { server: "daegu", kind: "crash", from: at("20:55"), until: at("21:15") },
    ],
  }

  stdout = """
    EVENTS
    2027-01-08 20:00:00  hit     copy ordered on seoul-2
    2027-01-08 20:02:18  hit     copy confirmed on seoul-2
    2027-01-08 20:02:20  hit     copy ordered on busan
    2027-01-08 20:02:20  hit     copy ordered on daegu
    2027-01-08 20:04:23  hit     copy confirmed on daegu
    2027-01-08 20:04:38  hit     copy confirmed on busan
    2027-01-08 20:21:10  hit     copy ordered on jeju
    2027-01-08 20:34:37  hit     copy confirmed on jeju
    2027-01-08 20:45:00  hit     copy reclaimed on jeju
    2027-01-08 20:48:10  hit     estimate corrected to 503,626 readers
    2027-01-08 20:48:10  hit     copy ordered on jeju
    2027-01-08 20:50:00  hit     copy reclaimed on busan
    2027-01-08 20:50:00  modest  copy ordered on seoul-1
    2027-01-08 20:50:00  old     copy ordered on seoul-2
    2027-01-08 20:52:04  old     copy confirmed on seoul-2
    2027-01-08 20:52:10  old     copy reclaimed on busan
    2027-01-08 20:53:06  modest  copy confirmed on seoul-1
    2027-01-08 20:53:10  modest  copy reclaimed on busan
    2027-01-08 21:00:18  hit     copy confirmed on jeju
    2027-01-08 21:06:20  old     copy ordered on jeju
    2027-01-08 21:14:40  hit     copy reclaimed on jeju
    2027-01-08 21:15:10  hit     copy reclaimed on daegu
    2027-01-08 21:17:16  old     copy confirmed on jeju
    2027-01-08 21:25:00  old     copy reclaimed on jeju

    READINESS AT RELEASE
    Episode           Release  Copies ready  Served in first minute  Verdict
    hit      2027-01-08 20:45        5 of 4        16,246 of 16,246    ready
    modest   2027-01-08 20:45        1 of 1          1,950 of 1,950    ready

    READERS
    Episode     Came   Served  Turned away: busy  No copy
    hit      300,018  300,018                  0        0
    modest    35,983   35,983                  0        0
    old          614      614                  0        0

    COPIES
    Episode  At start  Moved  Reclaimed  At end  Canceled
    hit             1      5          4       2         0
    modest          1      1          1       1         0
    old             2      2          2       2         0

    MINIMUM COPIES
    Episode  Minimum  Fewest sites  Sites at end  Seconds below
    hit            1             1             1              0
    modest         1             1             1              0
    old            2             1             2          1,200

    SERVERS
    Server    Served  Peak readers/s  Peak disk MB  Sent MB
    seoul-1  143,661      106 of 200     80 of 160      139
    seoul-2  123,987       97 of 200     80 of 160      116
    busan     31,342      117 of 200    120 of 120       84
    daegu     21,306       48 of 100     80 of 120       59
    jeju      16,319       43 of 100     80 of 120        0

    Ready at release: 2 of 2
    Readers turned away: 0 of 336,615 (0.00%)
    Copies moved: 8 (397 MB sent)
    Copies reclaimed: 7
    Below minimum at end: 0 of 3
    Drain of busan: empty since 2027-01-08 20:53
    Messages: 7,970 sent, 826 duplicated, 1,518 lost

    """
  with_scenario(file, () => {
    expect run_command("in.json --seed 7 --events") == CommandResult { stdout }
  })
}

test "a first copy that doesn't fit exits with 2" with scenarios {
  file = File {
    start: at("20:00"),
    end: at("20:30"),
    servers: [Server { name: "a", disk_mb: 60 }, Server { name: "b", disk_mb: 60 }],
    episodes: [
      Episode { title: "one", release: at("20:10"), past_readers: [1000] },
      Episode { title: "two", release: at("20:10"), past_readers: [1000] },
      Episode { title: "three", release: at("20:10"), past_readers: [1000] },
    ],
  }

  stderr = "copies: \"three\" doesn't fit on \"a\"\n"
  with_scenario(file, () => {
    expect run_command("in.json --seed 1") == CommandResult { exit_code: 2, stderr }
  })
}
