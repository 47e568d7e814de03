// The controller's estimate of each episode's audience, which traffic reports correct.
import ./cluster { Cluster, EpisodeId, ServerId }
import ./demand { Rate, one_reader }
import ./message { Traffic, traffic_period }

// A period this far behind the newest one is forgotten.
const stale_after = traffic_period * 3

// Smaller corrections are ignored, so that noise doesn't swap copies back and forth, and one
// reader of an old episode isn't taken for an audience of millions.
const noise_fraction = 0.1
const noise_readers_per_period = 10.0

// The total of one period's reports so far. Those of different periods mustn't be added up, since
// readers move between servers.
data Period { from: Moment, heard: Set<ServerId> = Set(), readers: Map<EpisodeId, Int> = Map() }

fn Period.share(self, cluster: Cluster, episode: EpisodeId) -> F64 {
  demand.share(cluster, episode, @from, @from + traffic_period)
}

pub type Forecast {
  audiences: List<F64>,                    // by episode
  last_held: List<Map<ServerId, Moment>>,  // by episode
  periods: List<Period> = [],              // the oldest first
}

pub fn Forecast.new(cluster: Cluster) -> Forecast {
  Forecast {
    audiences: cluster.episodes.map(episode => F64(episode.forecast_readers)),
    last_held: cluster.episodes.map(_ => Map<ServerId, Moment>()),
  }
}

fn whole(readers: F64) -> Size {
  readers.round().to_int(0, 1 << 56) else panic("an estimate stays near the readers who came")
}

pub fn Forecast.audience(self, episode: EpisodeId) -> Size { whole(@audiences[episode]) }

// The readers expected in the next minute or, before the release, in the opening minute.
//
// Only the share is rounded, so episodes that open together keep the exact ratio of their
// audiences. Rounding the product would have close rivals take a spare from each other by turns.
pub fn Forecast.expected(self, cluster: Cluster, episode: EpisodeId, now: Moment) -> Rate {
  from = max(now, cluster.episodes[episode].release)
  @audience(episode) * whole(F64(one_reader) * demand.share(cluster, episode, from, from + 1m))
}

// A report that's repeated, or that's stale by the time it comes, changes nothing.
pub fn Forecast.accept(edit self, server: ServerId, report: Traffic) {
  if not @periods.any(period => period.from == report.from) {
    @periods.push(Period { from: report.from })
    @periods.sort_by(period => period.from)
    newest = @periods[@periods.size - 1].from
    @periods.retain(period => newest - period.from < stale_after)
  }

  edit period = @periods.first_where(known => known.from == report.from) else return
  if not period.heard.add(server) { return }
  for episode, readers in report.readers { period.readers.get_or_insert(episode, 0) += readers }
}

// Notes that a server may be offering an episode, so that its report of this period is waited for.
pub fn Forecast.note_holder(edit self, episode: EpisodeId, server: ServerId, now: Moment) {
  @last_held[episode][server] = now
}

// Moves an estimate into the range that the reports allow. Each report is measured against the
// period that it covers, so it doesn't matter how long it took to come. Returns whether it moved.
pub fn Forecast.correct(edit self, cluster: Cluster, episode: EpisodeId) -> Bool {
  current = @audiences[episode]
  var at_least = 0.0, is_exact = false
  for period in reverse @periods {
    share = period.share(cluster, episode)
    if share == 0.0 { break }
    at_least = max(at_least, F64(period.readers.get(episode) else 0) / share)

    // Until all of a period's holders are heard, a lost report would look like a loss of interest.
    is_exact =
      @last_held[episode].all((server, held) => held < period.from or period.heard.has(server))
    if is_exact { break }
  }

  corrected = if is_exact { at_least } else { max(current, at_least) }
  newest = @periods.last() else return false
  noise = max(current * noise_fraction, noise_readers_per_period / newest.share(cluster, episode))
  if (corrected - current).abs() <= noise { return false }
  @audiences[episode] = corrected
  true
}
