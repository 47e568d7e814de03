// The controller's estimate of each episode's audience, which traffic reports correct.
import ./cluster { Cluster, EpisodeId, ServerId }
import ./demand { Rate, one_reader }
import ./message { Traffic, traffic_period }

// A report this far behind another server's no longer describes its own server.
const stale_after = traffic_period * 3

// Smaller corrections are ignored, so that noise doesn't swap copies back and forth, and one
// reader of an old episode isn't taken for an audience of millions.
const noise_fraction = 0.1
const noise_readers_per_period = 10.0

pub type Forecast {
  audiences: List<F64>,  // by episode
  latest: Map<ServerId, Traffic> = Map(),
}

pub fn Forecast.new(cluster: Cluster) -> Forecast {
  Forecast { audiences: cluster.episodes.map(episode => F64(episode.forecast_readers)) }
}

fn whole(readers: F64) -> Size {
  readers.round().to_int(0, 1 << 56) else panic("an estimate stays near the readers who came")
}

pub fn Forecast.audience(self, episode: EpisodeId) -> Size { whole(@audiences[episode]) }

// The readers expected in the next minute or, before the release, in the opening minute.
//
// Only the share is rounded, so episodes that open together keep the exact ratio of their
// audiences. Rounding the product would have close rivals take a spare from each other by turns.
pub fn Forecast.expected(self, cluster: Cluster, episode: EpisodeId, now: Moment) -> Rate {
  from = max(now, cluster.episodes[episode].release)
  @audience(episode) * whole(F64(one_reader) * demand.share(cluster, episode, from, from + 1m))
}

// Only a server's newest report is kept, so late and repeated ones change nothing.
pub fn Forecast.accept(edit self, server: ServerId, report: Traffic) {
  if @latest.get(server) is some(known) and known.from >= report.from { return }
  @latest[server] = report
}

// Moves an estimate into the range that the reports allow. Each report is measured against the
// period that it covers, so it doesn't matter how long it took to come. Returns whether it moved.
pub fn Forecast.correct(
  edit self,
  cluster: Cluster,
  episode: EpisodeId,
  holders: [ServerId],
) -> Bool {
  newest = @latest.map((_, report) => report.from).max() else return false
  var by_period = Map<Moment, F64>(), holders_heard = 0
  for server, report in @latest {
    share = demand.share(cluster, episode, report.from, report.from + traffic_period)
    if share == 0.0 or newest - report.from >= stale_after { continue }
    by_period.get_or_insert(report.from, 0.0) += F64(report.readers.get(episode) else 0) / share
    if holders.has(server) { holders_heard += 1 }
  }

  // Reports of one period never count a reader twice, so they can raise the estimate. Lowering it
  // takes a report from every holder, or a lost report would look like a loss of interest.
  implied = by_period.values()
  at_least = implied.max_by(audience => audience) else return false
  current = @audiences[episode]
  at_most = if holders_heard == holders.size { implied.sum() } else { F64.infinity() }
  corrected = current.clamp(at_least, at_most)
  newest_share = demand.share(cluster, episode, newest, newest + traffic_period)
  noise = max(current * noise_fraction, noise_readers_per_period / newest_share)
  if (corrected - current).abs() <= noise { return false }
  @audiences[episode] = corrected
  true
}
