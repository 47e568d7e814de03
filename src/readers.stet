// The simulated readers, and the load balancer in front of the servers.
import random
import ./cluster { Cluster, Count, EpisodeId, ServerId }
import ./demand
import ./image_server { ImageServer }

pub data Tally {
  served: Int = 0,
  too_busy: Int = 0,  // every server that offered the episode was full
  no_copy: Int = 0,   // no running server offered it
}

pub fn Tally.turned_away(self) -> Int { @too_busy + @no_copy }
pub fn Tally.came(self) -> Int { @served + @turned_away() }

pub fn Tally.add(edit self, other: Tally) {
  claim @served == old @served + other.served
  claim @too_busy == old @too_busy + other.too_busy
  claim @no_copy == old @no_copy + other.no_copy

  @served += other.served
  @too_busy += other.too_busy
  @no_copy += other.no_copy
}

pub data Crowd { episode: EpisodeId, readers: Size }

// The readers who come in one second. Small crowds are first, since their episodes have the
// fewest servers to choose from.
pub fn arrivals(
  cluster: Cluster,
  audiences: [Count],
  now: Moment,
  edit rng: random.Rng,
) -> List<Crowd> {
  claim result.all(crowd => crowd.episode < cluster.episodes.size)

  var crowds = List<Crowd>()
  for episode, audience in audiences {
    mean = F64(audience) * demand.share(cluster, episode, now, now + 1s)

    // Each second is within a fifth of the mean. Rounding at random keeps a trickle alive.
    drawn = (mean * (0.8 + 0.4 * rng.float()) + rng.float()).floor()
    readers = drawn.to_int(0, 1 << 56) else panic("a second brings a fraction of the audience")
    if readers > 0 { crowds.push(Crowd { episode, readers }) }
  }

  crowds.sort_by_int(crowd => crowd.readers)
  crowds
}

pub spec fn lists_each_once(ids: [ServerId], servers: Int) -> Bool {
  every at, id in ids {
    id < servers and every earlier in 0..at { ids[earlier] != id }
  }
}

// Shares a crowd among the running servers that offer its episode, by the room that each has left.
pub fn route(edit servers: [ImageServer], running: [ServerId], crowd: Crowd, now: Moment) -> Tally {
  proved require lists_each_once(running, servers.size)
  proved require servers.all(server => crowd.episode < server.storage.slots.size)

  claim result.served + result.too_busy + result.no_copy == crowd.readers
  claim result.served >= 0 and result.too_busy >= 0 and result.no_copy >= 0

  claim servers.size == (old servers).size
    and every id, server in servers { server.storage == (old servers)[id].storage }

  // Those who are counted as served really were, and by a running server that offers the episode.
  claim servers.sum(server => server.served_this_second)
    == (old servers).sum(server => server.served_this_second) + result.served
  claim every id, server in servers {
    server.served_this_second == (old servers)[id].served_this_second
      or (running.any(one => one == id) and server.storage.offers(crowd.episode, now))
  }

  claim result.served == 0 or running.any(id => servers[id].storage.offers(crowd.episode, now))

  // Nobody is turned away while such a server has room.
  claim result.served == crowd.readers
    or running.all(
      id => not servers[id].storage.offers(crowd.episode, now)
        or servers[id].room_for_readers() == 0
    )

  Crowd { episode, readers } = crowd
  offering = running.filter(id => servers[id].storage.offers(episode, now))
  var room_left = offering.sum(id => Int(servers[id].room_for_readers())), served = 0
  admitted = min(readers, room_left)
  prove lists_each_once(offering, servers.size)
  for at, id in offering {
    invariant room_left == offering[at..].sum(one => Int((old servers)[one].room_for_readers()))
    invariant every one in offering[at..] {
      servers[one].room_for_readers() == (old servers)[one].room_for_readers()
    }

    invariant 0 <= served <= admitted and admitted - served <= room_left
    invariant if admitted < readers {
      admitted - served == room_left
        and offering[..at].all(one => servers[one].room_for_readers() == 0)
    }

    if served == admitted { break }
    room = servers[id].room_for_readers()
    served += servers[id].serve(episode, ((admitted - served) * room).ceil_div(room_left), now)
    room_left -= room
  }

  prove served == admitted
  prove served == readers or offering.all(id => servers[id].room_for_readers() == 0)
  prove every id in running { offering.has(id) == servers[id].storage.offers(episode, now) }

  // The rest still knock at some server, which is how the controller hears of them.
  doors = if offering.is_empty() { running } else { offering[..] }
  if served < readers and not doors.is_empty() {
    door = doors[now.seconds().floor_mod(doors.size)]
    served += servers[door].serve(episode, readers - served, now)
  }

  if offering.is_empty() {
    Tally { served, no_copy: readers - served }
  } else {
    Tally { served, too_busy: readers - served }
  }
}
