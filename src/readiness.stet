// What the report measures a release against. Nothing that the nodes do depends on it.
import ./cluster { Cluster, ServerId }

// The first minute brings audience * 1m / (1m + rush) readers. That isn't rounded here, as a Rate
// is, since exactly a quarter of the limits has to be enough.
fn fills_over_a_quarter(cluster: Cluster, audience: Size, readers_per_second: Int) -> Bool {
  4 * i128(audience) > i128(readers_per_second) * (60 + cluster.rush.seconds())
}

// The planned copies, and as many of the other servers as it takes, from the highest reader limit.
pub fn copies_needed(cluster: Cluster, planned: [ServerId], audience: Size) -> Size {
  claim result >= planned.size

  var others = List<Int>()
  for id, limits in cluster.servers {
    if not planned.has(id) { others.push(limits.readers_per_second) }
  }

  others.sort()
  var needed: Size = planned.size, limit = cluster.readers_per_second(planned)
  while fills_over_a_quarter(cluster, audience, limit) and others.pop() is some(highest) {
    needed += 1
    limit += highest
  }

  needed
}
