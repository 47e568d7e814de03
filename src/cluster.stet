// What the staff tell every node before a run: the servers' limits and the catalog of episodes.
import ./rules

// Positions in the lists of servers and of episodes.
pub type ServerId = Size
pub type EpisodeId = Size

// A site goes by the first server that's listed there.
pub type SiteId = Size

// The upper bounds are there so that a product of two inputs can't overflow.
pub type Count = Int where 0 <= it <= 1_000_000_000
pub type Amount = Int where 1 <= it <= 1_000_000_000
pub type PanelCount = Int where 1 <= it <= 100_000

pub data Episode {
  title: Text,
  release: Moment,
  panels: PanelCount,
  panel_kb: Amount,
  forecast_readers: Count,  // in all, over the episode's whole life
  min_copies: Amount = 1,   // at separate sites
}

pub fn Episode.size_kb(self) -> Size { @panels * @panel_kb }

pub data ServerLimits {
  name: Text,
  disk_kb: Size,
  transfer_kb_per_second: Amount,  // to and from other servers, in each direction
  readers_per_second: Amount,
  site: SiteId? = none,  // none if it's a site of its own
  drain_from: Moment? = none,
}

pub data Cluster {
  servers: List<ServerLimits>,
  episodes: List<Episode>,
  rush: Duration,          // the time after a release in which half of its readers come
  margin: Duration,        // how long before a release its copies should be ready
  max_delay: Duration,     // the longest that the network takes to deliver a message
  repair: Duration = 10m,  // how long a minimum waits before replacing a silent server's copy
}

pub fn Cluster.site(self, server: ServerId) -> SiteId { @servers[server].site else server }

pub fn Cluster.shares_site(self, server: ServerId, others: [ServerId]) -> Bool {
  others.any(id => @site(id) == @site(server))
}

pub fn Cluster.count_sites(self, servers: [ServerId]) -> Size {
  claim result == rules.count_sites(self, servers)

  sites = Set.of(servers.map(id => @site(id)))
  proof pigeonhole(sites.keys(), site => site, rules.sites(self, servers))
  proof pigeonhole(rules.sites(self, servers), site => site, sites.keys())
  sites.size
}

pub fn Cluster.is_draining(self, server: ServerId, now: Moment) -> Bool {
  claim result == rules.is_draining(self, server, now)

  @servers[server].drain_from is some(from) and from <= now
}

pub fn Cluster.draining(self, now: Moment) -> List<ServerId> {
  var servers: List<ServerId> = List.filled_by(@servers.size, id => id)
  servers.retain(id => @is_draining(id, now))
  servers
}

pub fn Cluster.has_minimums(self) -> Bool { @episodes.any(episode => episode.min_copies > 1) }

pub fn Cluster.readers_per_second(self, servers: [ServerId]) -> Int {
  servers.sum(id => Int(@servers[id].readers_per_second))
}

// The longest wait for an answer, allowing a second at each end.
pub fn Cluster.round_trip(self) -> Duration { (@max_delay + 1s) * 2 }

// How long the slowest server's link needs to move this much.
pub fn Cluster.transfer_time(self, size_kb: Size) -> Duration {
  claim every server in @servers {
    result >= Duration.from_seconds(size_kb.ceil_div(server.transfer_kb_per_second))
  }

  slowest =
    @servers.min_by(server => server.transfer_kb_per_second) else panic("a cluster has a server")
  Duration.from_seconds(size_kb.ceil_div(slowest.transfer_kb_per_second))
}

// Whether a copy on the first server's link would hold up one that the other could be making. A
// copy that takes no longer than a round of planning holds up nothing.
pub fn Cluster.is_much_slower(self, episode: EpisodeId, server: ServerId, other: ServerId) -> Bool {
  speed = @servers[server].transfer_kb_per_second
  speed * 4 < @servers[other].transfer_kb_per_second and @episodes[episode].size_kb() > speed * 10
}

// Leaves out the servers that are much slower than another of them.
pub fn Cluster.without_slow(self, episode: EpisodeId, servers: [ServerId]) -> List<ServerId> {
  claim result.is_empty() == servers.is_empty() and result.all(id => servers.has(id))

  fastest = servers.max_by(id => @servers[id].transfer_kb_per_second) else return []
  servers.filter(id => not @is_much_slower(episode, id, fastest))
}

// However large they are, this many panels may be under way on a link. A copy only goes at full
// speed if one is being sent and one received while the next is asked for.
pub const pipeline_panels = 3

// The longest that a panel spends in one server's link, among others of its size.
fn Cluster.time_in_link(self, episode: EpisodeId, server: ServerId) -> Duration {
  seconds = @episodes[episode].panel_kb.ceil_div(@servers[server].transfer_kb_per_second)
  moving = Duration.from_seconds(seconds)
  max(@round_trip() + moving, moving * pipeline_panels)
}

// A panel that hasn't gone from one server to the other by now is taken as lost.
pub fn Cluster.panel_timeout(self, episode: EpisodeId, from: ServerId, to: ServerId) -> Duration {
  @round_trip() + @time_in_link(episode, from) + @time_in_link(episode, to)
}
