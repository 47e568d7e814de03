import ./demand { one_reader }
import ./samples { cluster_of, episode_at, placements_on, start }

// Each of the four servers can serve 6,000 readers a minute, of which 4,800 are counted on.
data Row {
  readers: Size,
  homes: List<ServerId>,
  unplanned: List<ServerId> = [],
  opens_in: Duration = 0s,
  is_due: Bool = true,
}

fn Crowding.relief_for(edit self, rows: [Row], silent: ServerId? = none) -> List<Relief> {
  fleet =
    cluster_of([9, 9, 9, 9], rows.map(row => episode_at(start + row.opens_in, row.readers * 10)))
  placements = placements_on(fleet, rows.map(row => row.homes + row.unplanned))
  expected = rows.map(row => Rate(if row.is_due { row.readers * one_reader } else { 0 }))
  is_reachable = List.filled_by(4, id => silent != id)
  has_answered = List.filled(4, true)
  round = Round { cluster: fleet, now: start, expected, is_reachable, has_answered, awaited: [] }
  forecast = Forecast(fleet)
  homes = rows.map(row => row.homes)
  copying_starts = rows.map(_ => start - 5m)
  @review(Outlook { round, forecast, placements, homes, copying_starts })
}

// What the first episode is given, when nothing has been crowded before.
fn first_relief(rows: [Row], silent: ServerId? = none) -> Relief {
  var crowding = Crowding(rows.size)
  crowding.relief_for(rows, silent)[0]
}

fn due(readers: Size, take homes: List<ServerId>) -> Row { Row { readers, homes } }

test "an episode is crowded once its servers would be over four fifths full" {
  expect first_relief([due(3000, [0, 1]), due(6599, [0, 1])]) == Relief {}
  expect first_relief([due(3000, [0, 1]), due(6601, [0, 1])])
    == Relief { copies: 3, servers: [0, 1, 2, 3] }
}

test "one overrun server doesn't crowd an episode whose other server has room" {
  expect first_relief([due(3000, [0, 1]), due(20_000, [0])])
    == Relief { copies: 2, servers: [0, 1] }
}

test "a crowded episode is sent only to a server that's under 70% full" {
  rows: List<Row> = [due(3000, [0, 1]), due(7000, [0, 1]), due(4201, [2]), due(4199, [3])]
  expect first_relief(rows).servers == [0, 1, 3]
}

test "a quiet episode is left where it is" {
  expect first_relief([due(10, [0]), due(20_000, [0])]) == Relief {}
}

test "a silent server's readers are expected at the others" {
  rows: List<Row> = [due(3000, [0, 1]), due(7000, [0, 1, 2])]
  expect first_relief(rows) == Relief {} and first_relief(rows, silent: 2).copies == 3
}

test "a hit that isn't due yet counts as if it will be spread over the cluster" {
  for (readers, copies) in [(10_000, 0), (11_000, 3)] {
    later = Row { readers, homes: [0, 1], is_due: false }
    expect first_relief([due(3000, [0, 1]), later]).copies == copies
  }
}

// At 70 minutes it crowds the other, and so keeps its two copies, but has room itself.
test "an episode is judged with the readers that the others will have at its release" {
  other = Row { readers: 7000, homes: [0, 1], opens_in: 1h }
  for (opens_in, copies) in [(49m, 0), (50m, 3), (1h, 3), (70m, 2)] {
    expect first_relief([Row { readers: 3000, homes: [0, 1], opens_in }, other]).copies == copies
  }
}

test "a later crowd is left out in the second half of an episode's time for copying" {
  other = Row { readers: 7000, homes: [0, 1], opens_in: 8m, is_due: false }
  for (opens_in, copies) in [(5m, 3), (4m, 0), (0s, 3)] {
    expect first_relief([Row { readers: 5000, homes: [0, 1], opens_in }, other]).copies == copies
  }
}

test "a copy that relieved an episode is kept until its readers have halved" {
  var crowding = Crowding(2)
  _ = crowding.relief_for([due(3000, [0, 1]), due(7000, [0, 1])])
  expect crowding.relief_for([due(1500, [0, 1, 2]), due(0, [0])])[0]
    == Relief { copies: 3, servers: [0, 1, 2] }
  expect crowding.relief_for([due(1499, [0, 1, 2]), due(0, [0])])[0] == Relief {}
}

test "crowding doesn't send an episode back to a server that it has lost" {
  var crowding = Crowding(2)
  _ = crowding.relief_for([due(3000, [0, 1, 2]), due(20_000, [0, 1])])
  expect crowding.relief_for([due(3000, [0, 1]), due(20_000, [0, 1])])[0]
    == Relief { copies: 3, servers: [0, 1, 3] }
}

test "episodes keep the unplanned copies that they'd be crowded without, and get no new one" {
  for (readers, relief) in [(2399, Relief {}), (2401, Relief { copies: 2, servers: [0, 1] })] {
    rows = [1, 2].map(id => Row { readers, homes: [0], unplanned: [ServerId(id)] })
    expect first_relief(rows) == relief
  }
}
