import random
import ./cluster { Episode }
import ./demand { one_reader }
import ./samples { cluster_of, episode_at, placements_on, start, with_minimum }

// Takes, by episode, the servers that hold it. Unless `readers` gives each one's readers a minute,
// those that are out are expected as forecast, and the others aren't due for copying yet.
fn plan_on(
  fleet: Cluster,
  held: [List<ServerId>],
  readers: [Size]? = none,
  relief: Relief = Relief {},
  silent: ServerId? = none,
  now: Moment = start,
) -> Plan {
  forecast = Forecast(fleet)
  expected: List<Rate> = List.filled_by(held.size, id => {
    if readers is some(counts) { return counts[id] * one_reader }
    if fleet.episodes[id].release > now { 0 } else { forecast.expected(fleet, id, now) }
  })

  is_reachable = List.filled_by(fleet.servers.size, id => silent != id)
  has_answered = List.filled(fleet.servers.size, true)
  Plan(Situation {
    round: Round { cluster: fleet, now, expected, is_reachable, has_answered, awaited: [] },
    forecast,
    placements: placements_on(fleet, held),
    relief: List.filled(held.size, relief),
    scheduled_after: start,
  })
}

// Each episode is its expected readers a minute, and the servers that hold it. A server's limit is
// 6,000 a minute.
fn plan_for(disks: [Size], episodes: [(Size, List<ServerId>)], silent: ServerId? = none) -> Plan {
  fleet = cluster_of(disks, episodes.map(_ => episode_at(start)))
  readers = episodes.map(((count, _)) => count)
  plan_on(fleet, episodes.map(((_, held)) => held), readers, silent: silent)
}

fn Plan.winners(self) -> List<EpisodeId> { @spares.map(spare => spare.episode) }

test "spares go by readers per copy, and a tie goes to the earlier episode" {
  expect plan_for([2, 1, 1, 1, 1], [(20_000, [0]), (50_000, [0])]).winners() == [1, 1, 0, 1]
  expect plan_for([2, 1, 1, 1], [(50_000, [0]), (50_000, [0])]).winners() == [0, 1, 0]
}

test "an episode gets spares only while it's popular" {
  expect plan_for([1, 1, 1], [(1500, [0])]).homes == [[0]]
  expect plan_for([1, 1, 1], [(1501, [0])]).homes == [[0, 1]]
}

test "modest episodes get spares if together they could crowd a server" {
  modest: (Size, List<ServerId>) = (1400, [0])
  expect plan_for([4, 4], List.filled(3, modest)).winners() == []
  expect plan_for([4, 4], List.filled(4, (1125, [0]))).winners() == []
  expect plan_for([4, 4], List.filled(4, (1126, [0]))).winners() == [0, 1, 2, 3]
  expect plan_for([4, 4], List.filled(4, modest)).winners() == [0, 1, 2, 3]
}

test "a hit displaces an old episode's spare, but not its last copy" {
  expect plan_for([1, 1, 1], [(0, [0, 1]), (90_000, [2])]).homes == [[0], [2, 1]]
}

test "a spare needs room for its own size, beside all that's planned before it" {
  var fleet = cluster_of([9, 3], List.filled(3, episode_at(start)))
  fleet.episodes[0].panels = 20
  fleet.episodes[1].panels = 11
  plan = plan_on(fleet, [[0], [0], [0]], readers: [9000, 8000, 7000])
  expect plan.homes == [[0, 1], [0], [0, 1]]
}

test "a crowded episode takes its turn by readers per copy, on the servers that relieve it" {
  fleet = cluster_of([3, 3, 1, 1, 1], List.filled(3, episode_at(start)))
  relief = Relief { copies: 3, servers: [0, 1, 3, 4] }
  plan = plan_on(fleet, List.filled(3, [0, 1]), readers: [2000, 2500, 3000], relief: relief)
  expect plan.spares[3..]
    == [PlannedCopy { episode: 2, server: 3 }, PlannedCopy { episode: 1, server: 4 }]
}

test "a copy that exists is preferred, and then one that displaces nothing" {
  expect plan_for([1, 1, 1], [(2000, [0, 2])]).homes == [[0, 2]]
  expect plan_for([2, 1, 1], [(2000, [0]), (0, [0, 1])]).homes == [[0, 2], [0]]
}

// Where an episode with this many readers is planned, if server 0 has this link and the other two
// have 200 kB/s.
fn homes_with_link(
  link: cluster.Amount,
  readers: Size,
  take held: List<ServerId>,
  now: Moment = start,
) -> List<ServerId> {
  var fleet = cluster_of([1, 1, 1], [episode_at(start)])
  fleet.servers[0].transfer_kb_per_second = link
  plan_on(fleet, [held], readers: [readers], now: now).homes[0]
}

test "a much slower server gets a spare only when no other has room, or it has the copy already" {
  expect homes_with_link(50, 2000, [1]) == [1, 0]
  expect homes_with_link(49, 2000, [1]) == [1, 2]
  expect homes_with_link(49, 9000, [1]) == [1, 2, 0]
  expect homes_with_link(49, 2000, [0, 1]) == [1, 0]
}

test "an episode keeps its copy on a fast link until its rush is over" {
  expect homes_with_link(49, 10, [0, 1], start + 9m - 1s) == [1]
  expect homes_with_link(49, 10, [0, 1], start + 9m) == [0]
}

test "nothing is copied to or from a silent server" {
  expect plan_for([1, 1, 1], [(90_000, [0])], silent: 1).homes == [[0, 2]]
  expect plan_for([1, 1, 1], [(90_000, [0])], silent: 0).homes == [[0]]
  expect plan_for([1, 1, 1], [(0, [0, 1])], silent: 0).homes == [[1]]
}

expect plan_for([1], []).winners() == []

type Hit = Int where 20_000 <= it <= 200_000
type Seats = Int where 0 <= it <= 12

// With disk as the only limit, the winners are the largest of all the quotients readers / copies.
test "matches an election by highest averages" (readers: [Hit; 4], seats: Seats) {
  var quotients = List<(F64, EpisodeId)>()
  for episode, count in readers {
    for copies in 1..=seats { quotients.push((F64(count) / F64(copies), episode)) }
  }

  elected = quotients.sorted_by(pair => -pair.0).first_items(seats).map(pair => pair.1)
  var disks: List<Size> = [4]
  disks.grow_by(seats, 1)
  var episodes = List<(Size, List<ServerId>)>()
  for count in readers { episodes.push((count, [0])) }
  expect plan_for(disks, episodes).winners() == elected
}

const unread_pair = with_minimum(2, episode_at(start + 24h))

test "an unreleased, unread episode gets a standing copy at another site" {
  var fleet = cluster_of([1, 9, 1], [unread_pair])
  fleet.servers[1].site = 0
  expect plan_on(fleet, [[0]]).homes == [[0, 2]]
  expect plan_on(fleet, [[0]], silent: each(0, 2)).homes == [[0]]
}

test "a standing copy takes a spare's room, but not while there's a vacant disk" {
  hit = episode_at(start, 20_000)
  expect plan_on(cluster_of([2, 1], [hit, unread_pair]), [[0, 1], [0]]).homes == [[0], [0, 1]]
  expect plan_on(cluster_of([2, 1, 1], [hit, unread_pair]), [[0, 1], [0]]).homes == [[0, 1], [0, 2]]
}

test "a standing copy goes to the emptiest disk that isn't much slower" {
  var fleet = cluster_of([1, 1, 2, 3], [unread_pair])
  expect plan_on(fleet, [[0]]).homes == [[0, 3]]
  fleet.servers[3].transfer_kb_per_second = 49
  expect plan_on(fleet, [[0]]).homes == [[0, 2]]
}

test "standing copies count in readers per copy" {
  episodes = [with_minimum(2, episode_at(start, 300_000)), episode_at(start, 200_000)]
  expect plan_on(cluster_of([2, 1, 1, 1], episodes), [[0], [0]]).winners() == [1, 0]
}

test "one standing copy doesn't displace another, however many readers it has" {
  episodes = [with_minimum(2, episode_at(start, 900_000)), unread_pair]
  expect plan_on(cluster_of([2, 1], episodes), [[0], [0, 1]]).homes == [[0], [0, 1]]
}

// Server 0 has every episode, and each other server has room for one. Audiences often tie.
test "scarce room goes by fewest sites, then by most readers, and then by the catalog" (seed: u32) {
  var rng = random.new(seed)
  episodes = List.filled_by(4, _ => {
    with_minimum(rng.between(1, 4), episode_at(start + 1h * rng.between(-1, 1), 100 * rng.below(3)))
  })

  var sites = List.filled(4, 1), winners = List<EpisodeId>()
  room = rng.below(10)
  while winners.size < room {
    waiting = [0, 1, 2, 3].filter(id => sites[id] < episodes[id].min_copies)
    first = waiting.min_by(id => (sites[id], -readers_in_a_minute(episodes[id]), id)) else break
    sites[first] += 1
    winners.push(first)
  }

  var disks: List<Size> = [4]
  disks.grow_by(room, 1)
  plan = plan_on(cluster_of(disks, episodes), List.filled(4, [0]))
  expect plan.standing.map(one => one.episode) == winners
}

// By an age of t, t / (t + 9 minutes) of an episode's readers have come.
fn readers_in_a_minute(episode: Episode) -> F64 {
  F64(episode.forecast_readers)
    * if episode.release < start { 61.0 / 70.0 - 60.0 / 69.0 } else { 0.1 }
}

// Server 1 is the emptier once the pair's own copy is planned, but it's the pair's only other site.
test "a standing copy gets a spare's room, whichever of its two copies the hit would rather keep" {
  var fleet = cluster_of([2, 1], [episode_at(start, 20_000), unread_pair])
  fleet.servers[1].disk_kb = 1500
  expect plan_on(fleet, [[0, 1], [0]]).homes == [[0], [0, 1]]
}

fn with_draining(servers: [ServerId], take given: Cluster) -> Cluster {
  var fleet = given
  for id in servers { fleet.servers[id].drain_from = start }
  fleet
}

test "a draining server is given no copy, and those that it has don't count" {
  episode = each(episode_at(start, 20_000), unread_pair)
  fleet = with_draining([1], cluster_of([1, 9, 1], [episode]))
  expect plan_on(fleet, [[0]]).homes == [[0, 2]] and plan_on(fleet, [[0, 1]]).homes == [[0, 2]]
}

test "an episode that's only on a draining server gets its copies from there, if it answers" {
  for (readers, homes) in [(0, 1), (15_000, 1), (20_000, 2)] {
    fleet = with_draining([0], cluster_of([1, 1, 1, 1], [episode_at(start, readers)]))
    plan = plan_on(fleet, [[0]])
    expect plan.homes[0].size == homes and plan.standing == [PlannedCopy { episode: 0, server: 1 }]
    expect plan_on(fleet, [[0]], silent: 0).homes == [[]]
  }
}

test "a draining server's copy may be replaced at its own site" {
  var fleet = with_draining([1], cluster_of([1, 1, 1], [unread_pair]))
  fleet.servers[2].site = 1
  expect plan_on(fleet, [[0, 1]]).homes == [[0, 2]]
}

test "an episode that's only on a draining server gets room before a spare or a second site" {
  rival = each(episode_at(start, 900_000), with_minimum(2, episode_at(start, 100)))
  fleet = with_draining([0], cluster_of([1, 1, 1], [rival, episode_at(start)]))
  expect plan_on(fleet, [[1], [0]]).homes == [[1], [2]]
}

test "a draining server's episode displaces no other's last copy" {
  fleet = with_draining([0], cluster_of([1, 1], [episode_at(start), episode_at(start, 900_000)]))
  expect plan_on(fleet, [[1], [0]]).homes == [[1], []]
}
