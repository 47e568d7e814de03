import random
import ./samples { cluster_of }

// A 31st of the audience isn't a whole number of billionths.
test "exactly a quarter is enough, with the default rush" {
  fleet = Cluster { ..cluster_of([1, 1], []), rush: 30m }
  expect copies_needed(fleet, [0], 46_500) == 1 and copies_needed(fleet, [0], 46_501) == 2
}

test "it's the smallest set of servers that has the planned ones and is enough, or else all" (
  seed: u32,
) {
  var rng = random.new(seed), fleet = cluster_of(List.filled(6, 1), [])
  for edit limits in fleet.servers { limits.readers_per_second = rng.between(1, 9) }
  all: List<ServerId> = [0, 1, 2, 3, 4, 5]
  planned = all.filter(_ => rng.chance(0.3))
  audience = 150 * rng.between(1, 40) + rng.between(-1, 1)

  var fewest = all.size
  for chosen in 0..64 {
    servers = all.filter(id => planned.has(id) or (chosen >> id) % 2 == 1)
    per_minute = 60 * servers.sum(id => Int(fleet.servers[id].readers_per_second))
    if F64(audience) / 10.0 <= F64(per_minute) / 4.0 { fewest = min(fewest, servers.size) }
  }

  expect copies_needed(fleet, planned, audience) == fewest
}
