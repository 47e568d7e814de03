import server/scenarios { CommandResult, run_command, write_file }

const small: [u8] = embed "../scenarios/small.json"
const small_report: [u8] = embed "../test/small.out"

fn with_scenario(source: [u8], scene: fn()) {
  scenarios.run(main, autostart: false, () => {
    write_file("in.json", source)
    scene()
  })
}

// The small scenario, with one more field.
fn small_with(field: Str) -> List<u8> { small.replace(`"servers"`, "{field}, \"servers\"") }

// The report, with single spaces between its columns.
fn output(arguments: Str) -> Text { run_command(arguments).stdout.words().list().join(" ") }

test "the report of a small run, which a seed repeats" with scenarios {
  with_scenario(small, () => {
    expect run_command("in.json") == CommandResult { stdout: small_report.utf8_lossy() }
    expect output("in.json --seed 2") == output("in.json --seed 2")
    expect output("in.json --seed 2") != output("in.json")
  })
}

test "events come before the report, and titles may be Korean" with scenarios {
  with_scenario(small.replace("Moon Bakery", "달빛 빵집"), () => {
    expect output("in.json --events")
      .starts_with("EVENTS 2027-01-08 22:49:20 달빛 빵집 2 copy ordered on daegu")
  })
}

test "a release that turns readers away isn't ready, whatever was planned" with scenarios {
  with_scenario(small_with(`"network": {"loss_percent": 100}`), () => {
    expect output("in.json").contains("1 of 1 6,000 of")
    expect output("in.json").contains("overrun")
    expect output("in.json").contains("Ready at release: 0 of 1")
  })
}

test "a release that lacks a planned copy is late" with scenarios {
  period = `"from": "2027-01-08 23:00", "until": "2027-01-08 23:05"`
  outages = `"outages": [{"server": "daegu", "kind": "crash", ` + period + `}]`
  with_scenario(small_with(outages).replace("360000", "1000"), () => {
    expect output("in.json").contains("23:00 2 of 3") and output("in.json").contains(" late ")
  })
}

test "bad input exits with 2" with scenarios {
  with_scenario(small.replace(`["seoul"]`, `["jeju"]`), () => {
    expect run_command("in.json")
      == CommandResult { exit_code: 2, stderr: "copies: there's no server named \"jeju\"\n" }
    expect run_command("other.json")
      == CommandResult { exit_code: 2, stderr: "copies: \"other.json\": no such file or folder\n" }
    expect run_command("in.json --seed x").exit_code == 2
  })
}
