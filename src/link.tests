import ./message { Purpose }

fn link_with(parcels: Size, size_kb: Amount) -> Link {
  var link = Link(100, 5s)
  for index in 0..parcels {
    link.offer(Parcel { peer: 0, panel: Panel { episode: 0, index }, size_kb })
  }

  link
}

fn finished_each_second(take link: Link, seconds: Size) -> List<Int> {
  List.filled_by(seconds, _ => Int(link.advance().size))
}

// Small panels share a second, and large ones span several.
expect finished_each_second(link_with(6, 40), 4) == [2, 3, 1, 0]
expect finished_each_second(link_with(2, 250), 6) == [0, 0, 1, 0, 1, 0]

test "a parcel that would wait too long is dropped" {
  expect finished_each_second(link_with(20, 100), 20).sum() == 6
}

test "idle time isn't saved up" {
  var link = link_with(1, 10)
  for _ in 0..5 { _ = link.advance() }
  link.offer(Parcel { peer: 0, panel: Panel { episode: 0, index: 0 }, size_kb: 101 })
  expect finished_each_second(link, 2) == [0, 1]
}

test "three parcels may queue, however long each takes" {
  expect finished_each_second(link_with(5, 1000), 60).sum() == 3
}

fn parcel_for(purpose: Purpose, index: Size, size_kb: Amount = 100) -> Parcel {
  Parcel { peer: 0, panel: Panel { episode: 0, index, purpose }, size_kb }
}

test "readers go first, then minimums by their releases, and otherwise the first to come" {
  (soon, later) = (Moment.epoch() - 1h, Moment.epoch() + 1h)
  purposes: List<Purpose> = [
    :precaution,
    :precaution_by(later),
    :readers,
    :precaution_by(soon),
    :readers,
    :precaution,
  ]
  var link = Link(1000, 4s)
  for index, purpose in purposes { link.offer(parcel_for(purpose, index)) }
  expect link.advance().map(parcel => parcel.panel.index) == [2, 4, 3, 1, 0, 5]
}

test "a link that's full of standing copies takes a panel for readers, and sends it at once" {
  var link = Link(100, 4s)
  for index in 0..9 { link.offer(parcel_for(:precaution, index, 300)) }
  expect link.advance().is_empty()

  link.offer(parcel_for(:readers, 9))
  finished = List.filled_by(4, _ => link.advance().map(parcel => parcel.panel.index))
  expect finished == [[9], [], [], [0]]
}
