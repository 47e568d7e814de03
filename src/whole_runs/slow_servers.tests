// Nobody waits for a server whose link is much slower than the others.
import random
import ../cluster { ServerLimits }
import ../samples { start }
import ../scenario { Scenario }
import ./nights { Night, server, surprise }
import ./outcomes { finished, percent_turned_away }

// Lists one more server at this position, with nothing on it.
fn with_server(take given: Scenario, at: Size, limits: ServerLimits) -> Scenario {
  var larger = given
  larger.cluster.servers.insert(at, limits)
  for edit row in larger.is_stored { row.insert(at, false) }
  larger
}

test "a seventh server with a 10 kB/s link doesn't hold up a surprise hit" {
  set_time_limit(120s)
  six = surprise(List.filled(6, server()), 1_500_000).scenario()
  given = with_server(six, each(0..=6), server(link: 10, limit: each(200, 400)))
  expect percent_turned_away(finished(given, each(1..=5))) <= 8.0
}

// The slow servers may be listed anywhere, have any reader limit, and have a copy already. They may
// cost half a minute of the opening crowd, since they change when messages come.
test "adding much slower servers doesn't delay the copies of any surprise hit" (seed: u32) {
  set_time_limit(120s)
  var rng = random.new(seed)
  count = rng.between(2, 8)
  readers = rng.between(300_000, 2_000_000)
  forecast = [10_000, 150_000][rng.below(2)]
  fast = List.filled_by(count, _ => server(link: rng.between(2500, 8000)))
  night = Night { ..surprise(fast, readers, forecast), from: start - 15m, until: start + 30m }
  without = night.run(seed)

  var given = night.scenario()
  for _ in 0..rng.between(1, 3) {
    at = rng.between(0, given.cluster.servers.size)
    slow = server(link: [1, 10, 100, 500][rng.below(4)], limit: rng.between(200, 800))
    given = with_server(given, at, slow)
    given.is_stored[0][at] = rng.chance(0.3)
  }

  expect finished(given, seed).total().turned_away()
    <= without.total().turned_away() + without.first_minutes[0].came() / 2
}
