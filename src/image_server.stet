// The rules that each image server follows.
import ./cluster { Cluster, EpisodeId, ServerId }
import ./fetcher { Fetcher }
import ./link { Link, Parcel }
import ./message { Instruction, Message, Panel, ToServer, Traffic, traffic_period }
import ./storage { Storage }

// An estimate only falls on every holder's report of the same period. If each were sent just once,
// an episode with many holders would nearly always have one lost.
const report_repeats = 3

pub type ImageServer {
  id: ServerId,
  pub readonly storage: Storage,
  fetcher: Fetcher,
  pub readonly uplink: Link,
  pub readonly downlink: Link,
  traffic: Traffic,
  pub readonly readers_per_second: Size,
  pub readonly served_this_second: Size = 0,
}
  claim @served_this_second <= @readers_per_second

// It works to the staff's catalog and to their limits for server `id`, and its links weigh each
// panel as the catalog does.
pub spec fn ImageServer.is_set_up(self, cluster: Cluster, id: Int) -> Bool {
  limits = cluster.servers.get(id) else return false
  @id == id
    and @storage.is_for(cluster.episodes)
    and @storage.capacity_kb == limits.disk_kb
    and @readers_per_second == limits.readers_per_second
    and @uplink.kb_per_second == limits.transfer_kb_per_second
    and @downlink.kb_per_second == limits.transfer_kb_per_second
    and @uplink.queue.all(parcel => parcel.size_kb == panel_kb(cluster, parcel.panel))
    and @downlink.queue.all(parcel => parcel.size_kb == panel_kb(cluster, parcel.panel))
}

// It remembers nothing but its disk.
pub spec fn ImageServer.is_blank(self) -> Bool {
  @fetcher.is_idle()
    and @uplink.queue.is_empty()
    and @downlink.queue.is_empty()
    and @traffic.readers.is_empty()
    and @served_this_second == 0
}

spec fn panel_kb(cluster: Cluster, panel: Panel) -> Int {
  if panel.episode < cluster.episodes.size { cluster.episodes[panel.episode].panel_kb } else { 0 }
}

spec fn carried_kb(cluster: Cluster, message: Message) -> Int {
  if message is :to_server(_, :panel(_, panel)) { panel_kb(cluster, panel) } else { 0 }
}

// The size of all the panels on a disk.
spec fn stored_kb(cluster: Cluster, storage: Storage) -> Int {
  range_list(0, min(cluster.episodes.size, storage.slots.size))
    .sum(id => storage.slots[id].replica.present_count * cluster.episodes[id].panel_kb)
}

// Starts a server on this disk, for the first time or after a crash.
pub fn ImageServer.new(
  cluster: Cluster,
  id: ServerId,
  take storage: Storage,
  now: Moment,
) -> ImageServer {
  proved require storage.is_for(cluster.episodes)
  proved require cluster.servers.get(id)?.disk_kb == storage.capacity_kb

  claim result.is_set_up(cluster, id)
  claim result.is_blank() and result.storage == old storage

  limits = cluster.servers[id]
  idle = Link(limits.transfer_kb_per_second, cluster.round_trip())
  ImageServer {
    id,
    storage,
    fetcher: Fetcher(id),
    uplink: idle,
    downlink: idle,
    traffic: Traffic { from: now.round_down(traffic_period) },  // in step with the other servers
    readers_per_second: limits.readers_per_second,
  }
}

pub fn ImageServer.room_for_readers(self) -> Size { @readers_per_second - @served_this_second }

// Returns how many of these readers it serves. The rest are turned away.
pub fn ImageServer.serve(edit self, episode: EpisodeId, readers: Size, now: Moment) -> Size {
  require episode < @storage.slots.size

  spec slot = (old self).storage.slots[episode]
  claim if now < slot.release { result == 0 }
  claim every panel in 0..slot.replica.panel_count { slot.replica.has_panel(panel) or result == 0 }
  claim if @storage.offers(episode, now) { result == min(readers, (old self).room_for_readers()) }
  claim @served_this_second == old @served_this_second + result

  @traffic.readers.get_or_insert(episode, 0) += readers
  if not @storage.offers(episode, now) { return 0 }
  served = min(readers, @room_for_readers())
  @served_this_second += served
  served
}

// Returns the reply, if there's one to send at once.
pub fn ImageServer.receive(edit self, cluster: Cluster, message: ToServer) -> Message? {
  claim if (old self).is_set_up(cluster, old @id) { @is_set_up(cluster, old @id) }

  // A copy only follows the orders for its own episode, and each receipt describes its own copy.
  claim @storage.carries_on_from(old @storage)
  claim every episode, slot in @storage.slots {
    slot.replica.version == (old self).storage.slots[episode].replica.version
      or (message is :instructions(instructions) and any given in instructions {
        given.episode == episode and given.order.version == slot.replica.version
      })
  }

  claim if result is some(:to_controller(from, :receipts(receipts))) {
    from == @id and every (episode, receipt) in receipts {
      episode < @storage.slots.size and receipt == @storage.slots[episode].replica.receipt()
    }
  }

  // No panel is sent or stored without going through a link, which only a tick moves.
  claim result is none | some(:to_controller(_, _))
  claim every at, slot in @storage.slots {
    slot.replica.present_count <= (old self).storage.slots[at].replica.present_count
  }

  claim @uplink.progress_kb == old @uplink.progress_kb or @uplink.progress_kb == 0
  claim @downlink.progress_kb == old @downlink.progress_kb or @downlink.progress_kb == 0

  match message {
    :instructions(instructions) => return @follow(instructions)
    :panel_request(peer, panel) => if @storage.replica(panel.episode).has_panel(panel.index) {
      @uplink.offer(parcel_of(cluster, peer, panel))
    }
    :panel(peer, panel) => if @storage.replica(panel.episode).needs_panel(panel.index) {
      @downlink.offer(parcel_of(cluster, peer, panel))
    }
  }

  none
}

fn parcel_of(cluster: Cluster, peer: ServerId, panel: Panel) -> Parcel {
  Parcel { peer, panel, size_kb: cluster.episodes[panel.episode].panel_kb }
}

fn ImageServer.follow(edit self, instructions: [Instruction]) -> Message {
  for instruction in instructions { @storage.follow(instruction.episode, instruction.order) }
  @fetcher.set_jobs(instructions)
  receipts = instructions.map(given => (given.episode, @storage.replica(given.episode).receipt()))
  :to_controller(@id, :receipts(receipts))
}

// Begins a new second, and returns the messages to send.
pub fn ImageServer.tick(edit self, cluster: Cluster, now: Moment) -> List<Message> {
  proved require @is_set_up(cluster, @id)

  claim @is_set_up(cluster, old @id)

  // It follows no order, and sends no order or receipt.
  claim @storage.carries_on_from(old @storage)
  claim every at, slot in @storage.slots {
    slot.replica.version == (old self).storage.slots[at].replica.version
  }

  claim every message in result {
    message is not (:to_server(_, :instructions(_)) | :to_controller(_, :receipts(_)))
  }

  // Each direction keeps to the staff's limit, counting the part of a panel that's under way.
  spec limit_kb = cluster.servers[old @id].transfer_kb_per_second
  spec sent_kb = result.sum(message => carried_kb(cluster, message))
  claim sent_kb + @uplink.progress_kb <= old @uplink.progress_kb + limit_kb
  claim stored_kb(cluster, @storage) + @downlink.progress_kb
    <= stored_kb(cluster, old @storage) + old @downlink.progress_kb + limit_kb

  @served_this_second = 0
  store_parcels(edit @storage, cluster, @downlink.advance())

  var outbox = @fetcher.requests(cluster, @storage, now)
  sent = @uplink.advance()
  for at, parcel in sent {
    invariant outbox.sum(message => carried_kb(cluster, message))
      == sent[..at].sum(done => done.size_kb)

    outbox.push(:to_server(parcel.peer, :panel(@id, parcel.panel)))
  }

  if now - @traffic.from >= traffic_period {
    report = replace(edit @traffic, Traffic { from: now })
    for _ in 0..report_repeats { outbox.push(:to_controller(@id, :traffic(report))) }
  }

  outbox
}

fn store_parcels(edit storage: Storage, cluster: Cluster, parcels: [Parcel]) {
  proved require parcels.all(parcel => parcel.size_kb == panel_kb(cluster, parcel.panel))

  claim storage.carries_on_from(old storage)
  claim stored_kb(cluster, storage)
    <= stored_kb(cluster, old storage) + parcels.sum(parcel => parcel.size_kb)

  for at, parcel in parcels {
    invariant stored_kb(cluster, storage)
      <= stored_kb(cluster, old storage) + parcels[..at].sum(done => done.size_kb)

    spec before = storage
    storage.store_panel(parcel.panel.episode, parcel.panel.index)
    proof sum_differs_at(
      range_list(0, min(cluster.episodes.size, storage.slots.size)),
      parcel.panel.episode,
      id => before.slots[id].replica.present_count * cluster.episodes[id].panel_kb,
      id => storage.slots[id].replica.present_count * cluster.episodes[id].panel_kb,
    )
  }
}
