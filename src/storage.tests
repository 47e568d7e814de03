const release = Moment.epoch() + 1h

// There's room for one of two episodes, and the first is stored.
fn small_disk() -> Storage {
  var storage = Storage(300)
  episode = Episode { title: "a", release, panels: 2, panel_kb: 100, forecast_readers: 0 }
  storage.add_episode(episode, true)
  storage.add_episode(episode, false)
  storage
}

test "a whole episode is offered from its release time on" {
  expect not small_disk().offers(0, release - 1ms)
  expect small_disk().offers(0, release)
  expect not small_disk().offers(1, release)
}

test "a copy waits for room, and then for every panel" {
  var storage = small_disk()
  storage.follow(1, Order { version: 1, keep: true })
  expect storage.replica(1).version == 0 and storage.used_kb == 200

  storage.follow(0, Order { version: 1, keep: false })
  storage.follow(1, Order { version: 1, keep: true })
  storage.store_panel(1, 1)
  storage.store_panel(1, 1)
  expect not storage.offers(1, release)

  storage.store_panel(1, 0)
  expect storage.offers(1, release) and storage.used_kb == 200
}

test "late orders and panels don't bring back a reclaimed copy" {
  var storage = small_disk()
  storage.follow(0, Order { version: 2, keep: false })
  storage.follow(0, Order { version: 1, keep: true })
  for panel in 0..2 { storage.store_panel(0, panel) }
  expect not storage.offers(0, release) and storage.used_kb == 0
}

test "an episode is on a disk from its first panel, and not from its order" {
  var storage = small_disk()
  storage.follow(0, Order { version: 1, keep: false })
  storage.follow(1, Order { version: 1, keep: true })
  expect storage.episodes_with_panels == 0

  for panel in [1, 1, 0] {
    storage.store_panel(1, panel)
    expect storage.episodes_with_panels == 1
  }

  storage.follow(1, Order { version: 2, keep: false })
  expect storage.episodes_with_panels == 0
}
