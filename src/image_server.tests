import ./replica { Order, Receipt }
import ./samples { cluster_of, episode_at, start }

const release = start + 30s
const pair = cluster_of([1, 1], [episode_at(release)])
const fetch = Instruction { episode: 0, order: Order { version: 1, keep: true }, sources: [0] }

// Only server 0 has the episode.
fn started(id: ServerId) -> ImageServer {
  var disk = Storage(pair.servers[id].disk_kb)
  disk.add_episode(pair.episodes[0], id == 0)
  ImageServer(pair, id, disk, start)
}

// Returns the seconds that a copy takes, if the first messages between the servers are lost.
fn seconds_to_copy(lost: Int) -> Int? {
  var servers = [started(0), started(1)], sent = 0
  _ = servers[1].receive(pair, :instructions([fetch]))
  for second in 0..60 {
    for id in 0..2 {
      for message in servers[id].tick(pair, start + 1s * second) {
        sent += 1
        if sent > lost and message is :to_server(to, body) { _ = servers[to].receive(pair, body) }
      }
    }

    if servers[1].storage.replica(0).is_complete() { return second }
  }

  none
}

test "a copy goes at the speed of the links" { expect seconds_to_copy(0) == 5 }

test "a server asks for what its link can move in a round trip, and no more" {
  var server = started(1)
  _ = server.receive(pair, :instructions([fetch]))
  expect server.tick(pair, start).size == 8
  expect server.tick(pair, start + 1s).is_empty()
}

test "lost requests are made again" {
  expect seconds_to_copy(1) == pair.panel_timeout(0, 0, 1).seconds() + 1
}

test "an order is answered with a receipt" {
  var server = started(1)
  receipt = Receipt { version: 1, is_complete: false }
  expect server.receive(pair, :instructions([fetch]))
    == :to_controller(1, :receipts([(0, receipt)]))
}

test "a server doesn't send a panel that it lacks" {
  var server = started(1)
  _ = server.receive(pair, :panel_request(0, Panel { episode: 0, index: 0 }))
  expect server.tick(pair, start).is_empty()
}

test "readers are served up to the limit, and all of them are reported" {
  var server = started(0)
  expect server.serve(0, 5, release - 1s) == 0
  expect server.serve(0, 70, release) == 70
  expect server.serve(0, 70, release) == 30

  report = Traffic { from: start, readers: Map.of_pairs([(0, 145)]) }
  expect server.tick(pair, start + 1m) == List.filled(3, Message.to_controller(0, :traffic(report)))
  expect server.serve(0, 70, start + 1m) == 70
}

test "a server that starts partway through a minute reports in step with the others" {
  var server = ImageServer(pair, 0, started(0).storage, start + 20s)
  expect server.tick(pair, start + 59s).is_empty()
  expect server.tick(pair, start + 1m)
    == List.filled(3, Message.to_controller(0, :traffic(Traffic { from: start })))
}

// Its peers may ask for, or send, far more than a server's link can move. That's 2 panels a second.
test "a flood of panels goes at the transfer limit, in each direction" {
  var sender = started(0), receiver = started(1)
  _ = receiver.receive(pair, :instructions([fetch]))
  for index in 0..10 {
    _ = sender.receive(pair, :panel_request(1, Panel { episode: 0, index }))
    _ = receiver.receive(pair, :panel(0, Panel { episode: 0, index }))
  }

  for second in 0..5 {
    expect receiver.storage.replica(0).present_count == 2 * second
    expect sender.tick(pair, start + 1s * second).size == 2
    _ = receiver.tick(pair, start + 1s * second)
  }

  expect receiver.storage.replica(0).is_complete()
}

test "a slow link elsewhere doesn't delay asking again for a lost panel" {
  var trio = cluster_of([1, 1, 1], pair.episodes)
  trio.servers[2].transfer_kb_per_second = 1
  expect trio.panel_timeout(0, 0, 1) == 14s
}

test "a server that's waiting for a standing copy asks for readers' panels as if it weren't" {
  two = cluster_of([2, 2], [episode_at(release), episode_at(release)])
  var disk = Storage(2000)
  for episode in two.episodes { disk.add_episode(episode, false) }
  var server = ImageServer(two, 1, disk, start)
  standing = Instruction { ..fetch, episode: 1, purpose: :precaution }
  _ = server.receive(two, :instructions([standing]))
  expect server.tick(two, start).size == 8

  _ = server.receive(two, :instructions([fetch, standing]))
  expect server.tick(two, start + 1s)
    == List.filled_by(8, index => Message.to_server(0, :panel_request(1, Panel {
      episode: 0,
      index,
    })))
}
