// The rules that each image server follows.
import ./cluster { Cluster, EpisodeId, ServerId }
import ./fetcher { Fetcher }
import ./link { Link, Parcel }
import ./message { Instruction, Message, Panel, ToServer, Traffic, traffic_period }
import ./storage { Storage }

pub type ImageServer {
  id: ServerId,
  pub readonly storage: Storage,
  fetcher: Fetcher,
  uplink: Link,
  downlink: Link,
  traffic: Traffic,
  pub readonly readers_per_second: Size,
  pub readonly served_this_second: Size = 0,
}
  claim @served_this_second <= @readers_per_second

// Starts a server on this disk, for the first time or after a crash.
pub fn ImageServer.new(
  cluster: Cluster,
  id: ServerId,
  take storage: Storage,
  now: Moment,
) -> ImageServer {
  limits = cluster.servers[id]
  idle = Link(limits.transfer_kb_per_second, cluster.round_trip())
  ImageServer {
    id,
    storage,
    fetcher: Fetcher(id),
    uplink: idle,
    downlink: idle,
    traffic: Traffic { from: now.round_down(traffic_period) },  // in step with the other servers
    readers_per_second: limits.readers_per_second,
  }
}

pub fn ImageServer.room_for_readers(self) -> Size { @readers_per_second - @served_this_second }

// Returns how many of these readers it serves. The rest are turned away.
pub fn ImageServer.serve(edit self, episode: EpisodeId, readers: Size, now: Moment) -> Size {
  require episode < @storage.slots.size

  spec slot = (old self).storage.slots[episode]
  claim if now < slot.release { result == 0 }
  claim every panel in 0..slot.replica.panel_count { slot.replica.has_panel(panel) or result == 0 }
  claim if @storage.offers(episode, now) { result == min(readers, (old self).room_for_readers()) }
  claim @served_this_second == old @served_this_second + result

  @traffic.readers.get_or_insert(episode, 0) += readers
  if not @storage.offers(episode, now) { return 0 }
  served = min(readers, @room_for_readers())
  @served_this_second += served
  served
}

// Returns the reply, if there's one to send at once.
pub fn ImageServer.receive(edit self, cluster: Cluster, message: ToServer) -> Message? {
  match message {
    :instructions(instructions) => return @follow(instructions)
    :panel_request(peer, panel) => if @storage.replica(panel.episode).has_panel(panel.index) {
      @uplink.offer(parcel_of(cluster, peer, panel))
    }
    :panel(peer, panel) => if @storage.replica(panel.episode).needs_panel(panel.index) {
      @downlink.offer(parcel_of(cluster, peer, panel))
    }
  }

  none
}

fn parcel_of(cluster: Cluster, peer: ServerId, panel: Panel) -> Parcel {
  Parcel { peer, panel, size_kb: cluster.episodes[panel.episode].panel_kb }
}

fn ImageServer.follow(edit self, instructions: [Instruction]) -> Message {
  for instruction in instructions { @storage.follow(instruction.episode, instruction.order) }
  @fetcher.set_jobs(instructions)
  receipts = instructions.map(given => (given.episode, @storage.replica(given.episode).receipt()))
  :to_controller(@id, :receipts(receipts))
}

// Begins a new second, and returns the messages to send.
pub fn ImageServer.tick(edit self, cluster: Cluster, now: Moment) -> List<Message> {
  @served_this_second = 0
  for parcel in @downlink.advance() {
    @storage.store_panel(parcel.panel.episode, parcel.panel.index)
  }

  var outbox = @fetcher.requests(cluster, @storage, now)
  for parcel in @uplink.advance() {
    outbox.push(:to_server(parcel.peer, :panel(@id, parcel.panel)))
  }

  if now - @traffic.from >= traffic_period {
    report = replace(edit @traffic, Traffic { from: now })
    outbox.push(:to_controller(@id, :traffic(report)))
  }

  outbox
}
