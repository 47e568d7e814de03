// The proof covers the calls that return, so this shows that a real handover is one of them.
test "an episode can move to another server, and stays there" {
  fetch: List<Step> = [:add, :send_order, :deliver_order(0), :deliver_panel(0)]
  confirm: List<Step> = [:send_receipt, :deliver_receipt(0)]
  remove: List<Step> = [:reclaim, :send_order, :deliver_order(1), :deliver_order(0)]
  var history = List<(ServerId, Step)>()
  for step in fetch + confirm { history.push((1, step)) }
  for server in 0..2 {
    for step in remove { history.push((server, step)) }
  }

  holders = after_any_history(1, [true, false], history)
  expect holders.map(holder => holder.replica.is_complete()) == [false, true]
}
