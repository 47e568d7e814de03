import ./message { Panel, Traffic }

const start = Moment.epoch()

fn numbered(index: Size) -> Message { :to_server(1, :panel(0, Panel { episode: 0, index })) }

// Sends 1,000 messages at once, and returns the numbers that arrive within the longest delay.
fn arrivals(faults: Faults) -> List<Int> {
  var network = Network(faults, 5s, random.new(1)), numbers = List<Int>()
  for index in 0..1000 { network.send(numbered(index), start) }
  expect network.deliver(start) is none
  while network.deliver(start + 5s) is some(:to_server(_, :panel(_, panel))) {
    numbers.push(panel.index)
  }

  expect numbers.size == network.counts.sent + network.counts.duplicated - network.counts.lost
  numbers
}

test "messages overtake each other" {
  numbers = arrivals(Faults {})
  expect not numbers.is_sorted()
  expect numbers.sorted() == List.filled_by(1000, index => Int(index))
}

test "messages are lost and repeated at the given rates" {
  expect 650 < arrivals(Faults { loss_percent: 30 }).size < 750
  expect arrivals(Faults { loss_percent: 100 }).is_empty()
  expect arrivals(Faults { duplicate_percent: 100 }).size == 2000
}

test "an outage at either end loses a message, as it's sent or as it arrives" {
  server = each(0..3)
  from = start + each(0s, 5s)
  outage = Outage { server, kind: each(OutageKind.all), from, until: from + 1s }
  expect arrivals(Faults { outages: [outage] }).size == if server == 2 { 1000 } else { 0 }
}

test "a traffic report is held back" {
  var network = Network(Faults { report_delay: 1m }, 1s, random.new(1))
  network.send(:to_controller(0, :traffic(Traffic { from: start })), start)
  expect network.deliver(start + 60s) is none
  expect network.deliver(start + 61s) is not none
}
