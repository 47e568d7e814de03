import ./samples { cluster_of, episode_at, start }

const release = start + 1h
const pair = cluster_of([1, 1], [episode_at(release, 10_000)])

// Each report is (server, minutes since the release, readers). Both servers hold the episode.
fn audience_after(reports: [(ServerId, Int, Int)]) -> Int {
  var forecast = Forecast(pair)
  for server in 0..2 { forecast.note_holder(0, server, release + 1000h) }
  for (server, minute, readers) in reports {
    report = Traffic { from: release + 1m * minute, readers: Map.of_pairs([(0, readers)]) }
    forecast.accept(server, report)
    _ = forecast.correct(pair, 0)
  }

  forecast.audience(0)
}

test "demand peaks at the release, and fades" {
  expect demand.share(pair, 0, start, release) == 0.0
  expect demand.share(pair, 0, start, release + pair.rush) == 0.5
  expect Forecast(pair).expected(pair, 0, start) == 1000 * one_reader
  expect Forecast(pair).expected(pair, 0, release + 15m) == 150 * one_reader
}

test "reports from every holder correct the estimate either way" {
  expect audience_after([(0, 0, 1500), (1, 0, 1500)]) == 30_000
  expect audience_after([(0, 0, 100), (1, 0, 100)]) == 2000
}

test "with a holder's report missing or stale, the estimate can only rise" {
  expect audience_after([(0, 0, 100)]) == 10_000
  expect audience_after([(1, 0, 0), (0, 15, 15)]) == 10_000
  expect audience_after([(0, 0, 1500)]) == 15_000
}

test "a report is measured against its own minute" {
  expect audience_after([(0, 15, 150), (1, 15, 150)]) == 20_000
  expect audience_after([(0, -1, 0), (1, -1, 0)]) == 10_000
}

test "repeated and overtaken reports change nothing" {
  expect audience_after([(0, 0, 1500), (0, 0, 1500)]) == 15_000
  expect audience_after([(0, 15, 300), (0, 0, 9000)]) == 20_000
}

test "traffic that moved between servers isn't counted twice" {
  expect audience_after([(0, 0, 1000), (1, 1, 800)]) == 10_000
}

test "noise is ignored" { expect audience_after([(0, 0, 520), (1, 0, 530)]) == 10_000 }

test "a change is noise up to a tenth of the estimate" {
  expect audience_after([(0, 0, 1099)]) == 10_000
  expect audience_after([(0, 0, 1101)]) == 11_010
}

// The estimate is for 10 readers in this minute.
test "a change is noise up to ten readers a minute" {
  expect audience_after([(0, 85, 19)]) == 10_000
  expect audience_after([(0, 85, 21)]) > 20_000
}

test "a holder's report is stale once it's three minutes behind another's" {
  expect audience_after([(0, 0, 0), (1, 2, 0), (1, 0, 0)]) == 0
  expect audience_after([(0, 0, 0), (1, 3, 0), (1, 0, 0)]) == 10_000
}

test "a minute's trickle doesn't move an old episode's estimate, but a revival does" {
  expect audience_after([(0, 10_000, each(0..5)), (1, 10_000, 0)]) == 10_000
  expect audience_after([(0, 10_000, 500), (1, 10_000, 0)]) > 100_000_000
}

// The forecast is right. Server 1 gets its copy after a minute, and its next report is lost.
test "a new holder's lost report isn't taken for a loss of interest" {
  expect audience_after([(0, 0, 1000), (1, 0, 0), (0, 1, 409)]) == 10_000
}

test "a server that gave up its copy is waited for only in the minutes that it had one" {
  var forecast = Forecast(pair)
  forecast.note_holder(0, 0, release + 1h)
  forecast.note_holder(0, 1, release + 1m)
  minute = each(0..3)
  forecast.accept(0, Traffic { from: release + 1m * minute })
  expect forecast.correct(pair, 0) == (minute == 2)
}
