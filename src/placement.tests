test "the first copy can't be reclaimed until a second is confirmed" {
  var placement = Placement([true, false])
  expect not placement.reclaim(0)

  placement.add(1)
  placement.accept(1, Receipt { version: 1, is_complete: false })
  expect not placement.reclaim(0)

  placement.accept(1, Receipt { version: 1, is_complete: true })
  expect placement.reclaim(0)
  expect not placement.reclaim(1)
}

test "a late receipt doesn't confirm a copy that was reclaimed and ordered again" {
  var placement = Placement([true, false])
  placement.add(1)
  expect placement.reclaim(1)
  placement.add(1)
  placement.accept(1, Receipt { version: 1, is_complete: true })
  expect placement.status(1) == :copying
  expect not placement.reclaim(0)
}
