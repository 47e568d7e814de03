// What the staff read after a run.
import unicode
import ./cluster { EpisodeId, ServerId }
import ./ledger { CopyChange, Event }
import ./local_time
import ./rules
import ./simulation { Opening, Simulation }

pub fn summary(run: Simulation) -> Text {
  var sections: List<Text> = [readiness(run), readers(run), copies(run)]
  if run.scenario.cluster.has_minimums() { sections.push(minimum_copies(run)) }
  (sections + [servers(run), totals(run)]).join("\n")
}

// The first column is a name, and the others are aligned as numbers.
fn section(title: Str, header: List<Text>, rows: List<List<Text>>) -> Text {
  if rows.is_empty() { return "{title}\nNone in this run.\n" }
  var alignments = List.filled(header.size, unicode.Align.right)
  alignments[0] = :left
  "{title}\n{unicode.format_table([header] + rows, alignments)}"
}

fn megabytes(kb: Int) -> Text { kb.ceil_div(1000).with_commas() }

type Verdict = ready | short | late | overrun

// Readers are asked first, since having every planned copy is no use if the plan was too small.
fn verdict(run: Simulation, opening: Opening) -> Verdict {
  claim (result == :ready)
    == (opening.ready.size >= max(opening.planned, opening.needed)
      and rules.count_sites(run.scenario.cluster, opening.ready)
        >= rules.minimum(run.scenario.cluster, opening.episode)
      and run.first_minutes[opening.episode].too_busy + run.first_minutes[opening.episode].no_copy
        <= 0)

  if run.first_minutes[opening.episode].turned_away() > 0 { return :overrun }
  if opening.ready.size < opening.planned { return :late }
  cluster = run.scenario.cluster
  lacks_sites = cluster.count_sites(opening.ready) < cluster.episodes[opening.episode].min_copies
  if opening.ready.size < opening.needed or lacks_sites { :short } else { :ready }
}

fn readiness(run: Simulation) -> Text {
  var rows = List<List<Text>>()
  for opening in run.openings {
    episode = run.scenario.cluster.episodes[opening.episode]
    first_minute = run.first_minutes[opening.episode]
    rows.push([
      episode.title,
      local_time.to_minute(episode.release),
      "{opening.ready.size} of {opening.needed}",
      "{first_minute.served.with_commas()} of {first_minute.came().with_commas()}",
      verdict(run, opening).name,
    ])
  }

  header: List<Text> = ["Episode", "Release", "Copies ready", "Served in first minute", "Verdict"]
  section("READINESS AT RELEASE", header, rows)
}

fn readers(run: Simulation) -> Text {
  var rows = List<List<Text>>()
  for id, tally in run.tallies {
    counts = [tally.came(), tally.served, tally.too_busy, tally.no_copy]
    rows.push(episode_row(run, id, counts))
  }

  section("READERS", ["Episode", "Came", "Served", "Turned away: busy", "No copy"], rows)
}

fn episode_row(run: Simulation, id: EpisodeId, counts: [Int]) -> List<Text> {
  [run.scenario.cluster.episodes[id].title] + counts.map(count => count.with_commas())
}

// By episode, how often this happened to a copy.
fn changes(run: Simulation, change: CopyChange) -> List<Int> {
  var counts = List.filled(run.tallies.size, 0)
  for (_, event) in run.controller.ledger.journal {
    if event is :copy_changed(episode, _, kind) and kind == change { counts[episode] += 1 }
  }

  counts
}

fn copies(run: Simulation) -> Text {
  moved = changes(run, :confirmed)
  canceled = changes(run, :canceled)
  reclaimed = changes(run, :reclaimed)
  var rows = List<List<Text>>()
  for id, is_stored in run.scenario.is_stored {
    at_start = is_stored.count(is_here => is_here)
    counts: List<Int> = [at_start, moved[id], reclaimed[id], run.copies(id), canceled[id]]
    rows.push(episode_row(run, id, counts))
  }

  section("COPIES", ["Episode", "At start", "Moved", "Reclaimed", "At end", "Canceled"], rows)
}

fn minimum_copies(run: Simulation) -> Text {
  var rows = List<List<Text>>()
  for id, seen in run.presence {
    minimum = run.scenario.cluster.episodes[id].min_copies
    counts: List<Int> = [minimum, seen.fewest_sites, seen.latest_sites, seen.seconds_below]
    rows.push(episode_row(run, id, counts))
  }

  header: List<Text> = ["Episode", "Minimum", "Fewest sites", "Sites at end", "Seconds below"]
  section("MINIMUM COPIES", header, rows)
}

// The whole line, or nothing if every minimum is 1.
fn below_minimum(run: Simulation) -> Text {
  if not run.scenario.cluster.has_minimums() { return "" }
  var below = 0
  for id, episode in run.scenario.cluster.episodes {
    if run.presence[id].latest_sites < episode.min_copies { below += 1 }
  }

  "Below minimum at end: {below} of {run.presence.size}\n"
}

type Drain = empty_since(Moment) | left(episodes: Int)

fn drain(run: Simulation, server: ServerId, from: Moment) -> Drain {
  spec slots = run.servers[server].storage.slots
  claim (result is :empty_since(_)) == slots.all(slot => not slot.replica.present.has(true))
  claim if result is :empty_since(time) { time >= from }
  claim if result is :left(count) { count == slots.count(slot => slot.replica.present.has(true)) }

  left = run.servers[server].storage.episodes_with_panels
  if left > 0 { :left(left) } else { :empty_since(max(run.usage[server].empty_from, from)) }
}

// A line for each server whose drain began before the end. They're a table of one column, so that
// a name's control characters are replaced just as they are in the others.
fn drains(run: Simulation) -> Text {
  var rows = List<List<Text>>()
  for id, limits in run.scenario.cluster.servers {
    from = limits.drain_from else continue
    if from >= run.now { continue }
    state = match drain(run, id, from) {
      :empty_since(time) => "empty since {local_time.to_minute(time)}"
      :left(count) => "{count.with_commas()} left"
    }

    rows.push(["Drain of {limits.name}: {state}"])
  }

  unicode.format_table(rows, [])
}

fn servers(run: Simulation) -> Text {
  var rows = List<List<Text>>()
  for id, limits in run.scenario.cluster.servers {
    used = run.usage[id]
    rows.push([
      limits.name,
      used.served.with_commas(),
      "{used.peak_readers} of {limits.readers_per_second}",
      "{megabytes(used.peak_disk_kb)} of {megabytes(limits.disk_kb)}",
      megabytes(used.sent_kb),
    ])
  }

  section("SERVERS", ["Server", "Served", "Peak readers/s", "Peak disk MB", "Sent MB"], rows)
}

fn totals(run: Simulation) -> Text {
  ready = run.openings.count(opening => verdict(run, opening) == :ready)
  total = run.total()
  percent = if total.came() == 0 {
    0.0
  } else {
    100.0 * F64(total.turned_away()) / F64(total.came())
  }

  messages = run.network.counts
  turned_away = "{total.turned_away().with_commas()} of {total.came().with_commas()}"
  sent_mb = megabytes(run.usage.sum(used => used.sent_kb))
  faults = "{messages.duplicated.with_commas()} duplicated, {messages.lost.with_commas()} lost"
  """
    Ready at release: {ready} of {run.openings.size}
    Readers turned away: {turned_away} ({percent.to_fixed(2)}%)
    Copies moved: {changes(run, :confirmed).sum().with_commas()} ({sent_mb} MB sent)
    Copies reclaimed: {changes(run, :reclaimed).sum().with_commas()}
    {below_minimum(run)}{drains(run)}Messages: {messages.sent.with_commas()} sent, {faults}

    """
}

// The controller's decisions, one to a line.
pub fn events(run: Simulation) -> Text {
  rows = run.controller.ledger.journal.map(((at, event)) => {
    (episode, what) = describe(run, event)
    row: List<Text> = [local_time.to_second(at), run.scenario.cluster.episodes[episode].title, what]
    row
  })

  "EVENTS\n{unicode.format_table(rows, [])}"
}

fn describe(run: Simulation, event: Event) -> (EpisodeId, Text) {
  match event {
    :copy_changed(episode, server, change) =>
      (episode, "copy {change.name} on {run.scenario.cluster.servers[server].name}")
    :corrected(episode, audience) =>
      (episode, "estimate corrected to {audience.with_commas()} readers")
  }
}
