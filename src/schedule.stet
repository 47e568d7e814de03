// When to start copying each episode, worked out backward from the releases. Starting late leaves
// the disks to episodes that are being read now.
import ./cluster { Cluster, Episode, EpisodeId }
import ./demand { Rate, one_reader }
import ./fill { popular_percent }
import ./forecast { Forecast }
import ./message { instruction_period }

// Allowances for a faulty network: the links run at half speed, and the unluckiest panel of each
// round is lost several times.
const slowdown = 2
const retries = 4

// Both are in seconds.
data Job { deadline: Int, length: Size }

// Returns when each job starts, if they take turns on the links in the order given.
fn latest_starts(jobs: [Job]) -> List<Int> {
  claim result.size == jobs.size
  claim every at, job in jobs { result[at] + job.length <= job.deadline }
  claim every at in 1..jobs.size { result[at - 1] + jobs[at - 1].length <= result[at] }

  // No job could start later.
  claim every at, job in jobs {
    end = result[at] + job.length
    end == job.deadline or (at + 1 < jobs.size and end == result[at + 1])
  }

  var starts = List.filled(jobs.size, 0)
  for at in reverse 0..jobs.size {
    job = jobs[at]
    end = if at + 1 < jobs.size { min(job.deadline, starts[at + 1]) } else { job.deadline }
    starts[at] = end - job.length
  }

  starts
}

// Each finished copy is a source for the next round, so the copies double. Every episode is allowed
// one round, since even a quiet one may get a second copy.
fn copying_rounds(cluster: Cluster, opening: Rate) -> Int {
  claim result >= 1

  weakest = cluster.servers.map(server => server.readers_per_second).min()
    else panic("a cluster has a server")
  wanted = (opening.ceil_div(one_reader) * 100).ceil_div(weakest * 60 * popular_percent)
  var rounds = 1, copies = 2
  while copies < wanted and copies < cluster.servers.size {
    rounds += 1
    copies *= 2
  }

  rounds
}

// Even the slowest link could move the whole episode between this start and the margin.
spec fn is_in_time(cluster: Cluster, episode: Episode, start: Moment) -> Bool {
  every server in cluster.servers {
    start
      <= episode.release
        - cluster.margin
        - Duration.from_seconds(episode.size_kb().ceil_div(server.transfer_kb_per_second))
  }
}

// Returns, by episode, when it becomes eligible for spare copies.
pub fn copying_starts(cluster: Cluster, forecast: Forecast) -> List<Moment> {
  require cluster.margin >= 0s, cluster.max_delay >= 0s

  claim result.size == cluster.episodes.size
  claim every id, episode in cluster.episodes { is_in_time(cluster, episode, result[id]) }

  episodes = cluster.episodes
  var order: List<EpisodeId> = List.filled_by(episodes.size, id => id)
  opening = order.map(id => forecast.expected(cluster, id, episodes[id].release))
  rounds = opening.map(readers => copying_rounds(cluster, readers))
  order.sort_by(id => (episodes[id].release, -opening[id]))

  prove every id in 0..episodes.size { order.has(id) }

  jobs = order.map(id => {
    deadline = episodes[id].release - cluster.margin
    length = cluster.transfer_time(episodes[id].size_kb()) * slowdown * rounds[id]
    Job { deadline: deadline.seconds(), length: length.seconds() }
  })

  slowest = cluster.servers.find_min_by(server => server.transfer_kb_per_second)
    else panic("a cluster has a server")
  var starts = episodes.map(episode => episode.release)
  for at, start in latest_starts(jobs) {
    invariant every id in order[..at] { is_in_time(cluster, episodes[id], starts[id]) }
    invariant every id, episode in episodes { starts[id] <= episode.release }

    id = order[at]

    // Waiting for messages doesn't occupy the links, so it may overlap another episode's turn.
    waiting = instruction_period * 2
      + cluster.round_trip()
      + cluster.panel_timeout(id, slowest, slowest) * retries
    lead = Duration.from_seconds(episodes[id].release.seconds() - start)
    starts[id] -= lead + waiting * rounds[id]
  }

  starts
}
