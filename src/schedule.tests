import ./cluster { Episode }
import ./samples { cluster_of, episode_at, start }

const release = start + 2h

// How long before `release` each episode starts copying, on eight servers.
fn leads(episodes: List<Episode>) -> List<Duration> {
  fleet = cluster_of(List.filled(8, 9), episodes)
  copying_starts(fleet, Forecast(fleet)).map(at => release - at)
}

expect latest_starts([]) == []

test "a later job pushes an earlier one back only if they'd overlap" {
  jobs = [
    Job { deadline: 10, length: 5 },
    Job { deadline: 90, length: 20 },
    Job { deadline: 100, length: 30 },
  ]
  expect latest_starts(jobs) == [5, 50, 70]
}

// In the sample cluster, a round takes this long on the links, and this long waiting.
const moving = 10s
const waits = 80s

test "more readers need more rounds, until every server has a copy" {
  expect leads([episode_at(release, 0)]) == [5m + moving + waits]
  expect leads([episode_at(release, 60_000)]) == [5m + (moving + waits) * 2]
  expect leads([episode_at(release, 9_000_000)]) == [5m + (moving + waits) * 3]
}

test "the allowances are for the slowest link and the lowest reader limit" {
  var fleet = cluster_of(List.filled(8, 9), [episode_at(release, 60_000)])
  for id in 0..7 {
    fleet.servers[id].transfer_kb_per_second = 100_000
    fleet.servers[id].readers_per_second = 100_000
  }

  expect copying_starts(fleet, Forecast(fleet)) == [release - 5m - (moving + waits) * 2]
}

test "of two that open together, the more popular is copied first" {
  expect leads([episode_at(release, 100), episode_at(release, 200)])
    == [5m + moving + waits, 5m + moving * 2 + waits]
}

test "releases take turns, whatever their order in the catalog" {
  expect leads([episode_at(release), episode_at(release - 1s)])
    == [5m + moving + waits, 5m + moving * 2 + waits]
}
