// Decides which panels a server asks for, and from whom.
import ./cluster { Cluster, ServerId }
import ./message { Instruction, Message, Panel }
import ./storage { Storage }

data Request { source: ServerId, expires: Moment }

pub type Fetcher {
  server: ServerId,
  jobs: List<Instruction> = [],  // the most urgent first
  pending: Map<Panel, Request> = Map(),
}

pub fn Fetcher.new(server: ServerId) -> Fetcher { Fetcher { server } }

pub spec fn Fetcher.is_idle(self) -> Bool { @jobs.is_empty() and @pending.is_empty() }

// An out-of-date list does no harm: Storage says what's still needed, and a new list soon comes.
pub fn Fetcher.set_jobs(edit self, instructions: [Instruction]) {
  @jobs = instructions.filter(instruction => instruction.order.keep)
}

// Asks for enough panels to keep the links busy for one round trip, and no more.
pub fn Fetcher.requests(
  edit self,
  cluster: Cluster,
  storage: Storage,
  now: Moment,
) -> List<Message> {
  claim every message in result { message is :to_server(_, :panel_request(_, _)) }

  @pending.retain((panel, request) => {
    now < request.expires and storage.replica(panel.episode).needs_panel(panel.index)
  })

  if @jobs.is_empty() { return [] }

  var room_kb = @room_on_links(cluster), requests = List<Message>()
  for job in @jobs {
    episode = cluster.episodes[job.episode]
    expires = now + cluster.panel_timeout(job.episode)
    for index in 0..episode.panels {
      panel = Panel { episode: job.episode, index }
      if not storage.replica(job.episode).needs_panel(index) or @pending.has(panel) { continue }
      source = job.sources.max_by(server => room_kb[server]) else break
      if room_kb[source] <= 0 or room_kb[@server] <= 0 { break }
      for server in [source, @server] { room_kb[server] -= episode.panel_kb }
      @pending[panel] = Request { source, expires }
      requests.push(:to_server(source, :panel_request(@server, panel)))
    }
  }

  requests
}

// For each server, what its link can move in a round trip, less what this fetcher expects of it.
fn Fetcher.room_on_links(self, cluster: Cluster) -> List<Int> {
  seconds = cluster.round_trip().seconds()
  var room_kb: List<Int> = cluster.servers.map(limits => limits.transfer_kb_per_second * seconds)
  for panel, request in @pending {
    for server in [request.source, @server] {
      room_kb[server] -= cluster.episodes[panel.episode].panel_kb
    }
  }

  room_kb
}
