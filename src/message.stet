// All that the nodes say to each other.
import ./cluster { EpisodeId, ServerId }
import ./replica { Order, Receipt }

pub type Node = controller | server(ServerId)

// Why a copy is wanted, which sets its turn on every link that it crosses. A precaution is a
// copy that no reader would miss, such as one that's only for a minimum.
pub type Purpose =
  | readers
  | precaution_by(release: Moment)  // for an episode that isn't out yet
  | precaution

// The lowest goes first.
pub fn Purpose.rank(self) -> (Int, Moment) {
  match self {
    :readers => (0, Moment.epoch())
    :precaution_by(release) => (1, release)
    :precaution => (2, Moment.epoch())
  }
}

pub fn Purpose.gives_way_to(self, other: Purpose) -> Bool { @rank() > other.rank() }

pub data Panel { episode: EpisodeId, index: Size, purpose: Purpose = :readers }

// An order, with the servers that any missing panels can be fetched from.
pub data Instruction {
  episode: EpisodeId,
  order: Order,
  sources: List<ServerId> = [],
  purpose: Purpose = :readers,
}

// How often the controller sends instructions, and how often a server reports its traffic.
pub const instruction_period = 10s
pub const traffic_period = 1m

// How many readers asked one server for each episode in one period, whether or not it served them.
pub data Traffic { from: Moment, readers: Map<EpisodeId, Int> = Map() }

pub type ToServer =
  | instructions(List<Instruction>)
  | panel_request(from: ServerId, Panel)
  | panel(from: ServerId, Panel)

pub type ToController = receipts(List<(EpisodeId, Receipt)>) | traffic(Traffic)

pub type Message = to_server(to: ServerId, ToServer) | to_controller(from: ServerId, ToController)

pub fn Message.sender(self) -> Node {
  match self {
    :to_server(_, :instructions(_)) => :controller
    :to_server(_, :panel_request(from, _) | :panel(from, _)) => :server(from)
    :to_controller(from, _) => :server(from)
  }
}

pub fn Message.recipient(self) -> Node {
  match self {
    :to_server(to, _) => :server(to)
    :to_controller(_, _) => :controller
  }
}
