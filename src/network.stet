// The simulated network, which loses, repeats, delays and reorders messages.
import random
import ./cluster { ServerId }
import ./message { Message }

pub type Percent = Int where 0 <= it <= 100

// A server that's cut off from the other nodes still serves readers. One that crashed doesn't.
pub type OutageKind = crash | cut_off

pub data Outage { server: ServerId, kind: OutageKind, from: Moment, until: Moment }

pub fn Outage.covers(self, now: Moment) -> Bool { @from <= now < @until }

pub data Faults {
  loss_percent: Percent = 0,
  duplicate_percent: Percent = 0,
  report_delay: Duration = 0s,  // added to the usual delay, for traffic reports
  outages: List<Outage> = [],
}

pub data MessageCounts { sent: Int = 0, duplicated: Int = 0, lost: Int = 0 }

// The serial number breaks ties, so that a run doesn't depend on how the heap orders them.
data InFlight { arrival: Moment, serial: Int, message: Message }

fn arrives_first(a: InFlight, b: InFlight) -> Bool { (a.arrival, a.serial) < (b.arrival, b.serial) }

pub type Network {
  faults: Faults,
  max_delay: Duration,
  rng: random.Rng,
  in_flight: Heap<InFlight> = Heap(),
  pub readonly counts: MessageCounts = MessageCounts {},
}

pub fn Network.new(take faults: Faults, max_delay: Duration, take rng: random.Rng) -> Network {
  Network { faults, max_delay, rng }
}

pub spec fn Network.messages(self) -> [Message] { @in_flight.items().map(item => item.message) }

fn Network.happens(edit self, chance: Percent) -> Bool { @rng.below(100) < chance }

fn Network.is_blocked(self, message: Message, now: Moment) -> Bool {
  ends = [message.sender(), message.recipient()]
  @faults.outages.any(outage => outage.covers(now) and ends.has(:server(outage.server)))
}

pub fn Network.send(edit self, take message: Message, now: Moment) {
  // It makes no message up.
  claim every held in @messages() {
    identical(held, old message) or any was in (old self).messages() { identical(held, was) }
  }

  if @happens(@faults.duplicate_percent) {
    @counts.duplicated += 1
    @launch(message, now)
  }

  @counts.sent += 1
  @launch(message, now)
}

fn Network.launch(edit self, take message: Message, now: Moment) {
  if @happens(@faults.loss_percent) or @is_blocked(message, now) {
    @counts.lost += 1
    return
  }

  var arrival = now + Duration.from_seconds(@rng.between(1, @max_delay.seconds()))
  if message is :to_controller(_, :traffic(_)) { arrival += @faults.report_delay }
  serial = @counts.sent + @counts.duplicated
  @in_flight.push(InFlight { arrival, serial, message }, arrives_first)
}

// Returns the next message that has arrived by now.
pub fn Network.deliver(edit self, now: Moment) -> Message? {
  claim if result is some(message) {
    any was in (old self).messages() { identical(message, was) }
  }

  claim every held in @messages() {
    any was in (old self).messages() { identical(held, was) }
  }

  while (try @in_flight.peek()).arrival <= now {
    arrived = try @in_flight.pop(arrives_first)
    if not @is_blocked(arrived.message, now) { return take arrived.message }
    @counts.lost += 1
  }

  none
}
