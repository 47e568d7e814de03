// Decides which panels a server asks for, and from whom.
import random
import ./cluster { Cluster, ServerId, pipeline_panels }
import ./message { Instruction, Message, Panel, Purpose }
import ./storage { Storage }

data Request { source: ServerId, expires: Moment }

pub type Fetcher {
  server: ServerId,
  rng: random.Rng,
  jobs: List<Instruction> = [],  // the most urgent first
  pending: Map<Panel, Request> = Map(),
}

pub fn Fetcher.new(server: ServerId) -> Fetcher { Fetcher { server, rng: random.new(server) } }

pub spec fn Fetcher.is_idle(self) -> Bool { @jobs.is_empty() and @pending.is_empty() }

// An out-of-date list does no harm: Storage says what's still needed, and a new list soon comes.
pub fn Fetcher.set_jobs(edit self, instructions: [Instruction]) {
  @jobs = instructions.filter(instruction => instruction.order.keep)
}

// Asks for enough panels to keep the links busy, and no more.
pub fn Fetcher.requests(
  edit self,
  cluster: Cluster,
  storage: Storage,
  now: Moment,
) -> List<Message> {
  claim every message in result { message is :to_server(_, :panel_request(_, _)) }

  @pending.retain((panel, request) => {
    now < request.expires and storage.replica(panel.episode).needs_panel(panel.index)
  })

  var purpose = @jobs.first()?.purpose else return []
  var room_kb = @room_on_links(cluster, purpose), requests = List<Message>()
  for job in @jobs {
    if job.purpose != purpose {
      if room_kb[@server] <= 0 { break }
      purpose = job.purpose
      room_kb = @room_on_links(cluster, purpose)
    }

    episode = cluster.episodes[job.episode]

    // Otherwise every fetcher would begin with the same source, and go back to it after a loss.
    var sources = copy job.sources
    @rng.shuffle(edit sources)

    for index in 0..episode.panels {
      panel = Panel { episode: job.episode, index, purpose }
      if not storage.replica(job.episode).needs_panel(index) or @pending.has(panel) { continue }
      source = sources.max_by(server => room_kb[server]) else break
      if room_kb[source] <= 0 or room_kb[@server] <= 0 { break }
      for server in [source, @server] { room_kb[server] -= weight_kb(cluster, panel, server) }
      expires = now + cluster.panel_timeout(job.episode, source, @server)
      @pending[panel] = Request { source, expires }
      requests.push(:to_server(source, :panel_request(@server, panel)))
    }
  }

  requests
}

// For each server, what its link can move in a round trip, less what this fetcher expects of it.
// Panels that will give way take no room.
fn Fetcher.room_on_links(self, cluster: Cluster, purpose: Purpose) -> List<Int> {
  var room_kb = List.filled_by(cluster.servers.size, server => round_trip_kb(cluster, server))
  for panel, request in @pending {
    if panel.purpose.gives_way_to(purpose) { continue }
    for server in [request.source, @server] { room_kb[server] -= weight_kb(cluster, panel, server) }
  }

  room_kb
}

fn round_trip_kb(cluster: Cluster, server: ServerId) -> Int {
  cluster.servers[server].transfer_kb_per_second * cluster.round_trip().seconds()
}

// The room that a panel takes on a link. A large one leaves room for the rest of the pipeline.
fn weight_kb(cluster: Cluster, panel: Panel, server: ServerId) -> Int {
  most_kb = round_trip_kb(cluster, server).ceil_div(pipeline_panels)
  min(cluster.episodes[panel.episode].panel_kb, most_kb)
}
