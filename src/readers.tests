import ./samples { cluster_of, episode_at, start }
import ./storage { Storage }

const trio = cluster_of([1, 1, 1], [episode_at(start)])

// Servers 0 and 1 have the episode.
fn three_servers() -> List<ImageServer> {
  List.filled_by(3, id => {
    var disk = Storage(1000)
    disk.add_episode(trio.episodes[0], id < 2)
    ImageServer(trio, id, disk, start)
  })
}

test "a crowd is shared among the holders until they're full" {
  var servers = three_servers()
  crowd = Crowd { episode: 0, readers: 150 }
  expect route(edit servers, [0, 1, 2], crowd, start) == Tally { served: 150 }
  expect servers.map(server => server.served_this_second) == [75, 75, 0]
  expect route(edit servers, [0, 1, 2], crowd, start) == Tally { served: 50, too_busy: 100 }
}

test "a crowd is served up to the room that's left, however unevenly that's spread" (
  used: [u8; 2],
  readers: u8,
) {
  var servers = three_servers()
  for id, count in used { _ = servers[id].serve(0, count, start) }
  served = min(Int(readers), used.sum(count => max(100 - Int(count), 0)))
  expect route(edit servers, [0, 1, 2], Crowd { episode: 0, readers }, start)
    == Tally { served, too_busy: readers - served }
}

test "readers who find no copy are turned away, and still reported" {
  var servers = three_servers()
  crowd = Crowd { episode: 0, readers: 7 }
  expect route(edit servers, [], crowd, start) == Tally { no_copy: 7 }
  expect route(edit servers, [2], crowd, start) == Tally { no_copy: 7 }
  expect servers[2].tick(trio, start + 1m) is [:to_controller(2, :traffic(report)), _, _]
    and report.readers.get(0) == 7
}

test "small crowds are admitted first" {
  fleet = cluster_of([1], List.filled(3, episode_at(start)))
  var rng = random.new(1)
  crowds = arrivals(fleet, [900_000, 10_000, 100_000], start, edit rng)
  expect crowds.map(crowd => crowd.episode) == [1, 2, 0]
}

test "nobody comes before the release, and half of the audience comes in the rush" {
  var rng = random.new(1), came = 0
  expect arrivals(trio, [100_000], start - 1s, edit rng).is_empty()
  for second in 0..trio.rush.seconds() {
    came += arrivals(trio, [100_000], start + 1s * second, edit rng)[0].readers
  }

  expect 49_000 < came < 51_000
}
