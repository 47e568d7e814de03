// Finds the episodes that would together overrun their servers, though each may be modest.
//
// It looks at each finished plan, and the next plan acts on it. Partway through a plan, servers
// look crowded only because their hits have yet to be given spares.
import ./apportion { Relief }
import ./cluster { Cluster, EpisodeId, ServerId }
import ./demand { Rate }
import ./fill { popular_percent }
import ./forecast { Forecast }
import ./placement { Placement }
import ./round { Round }

// The part of each server's reader limit that's counted on. The rest is for the readers who spill
// over from fuller servers, and for the quiet episodes.
const usable = 0.8

// A server is worth copying to only if this much more of its limit is usable. With no such gap, a
// cluster that's evenly busy would tie up its links for next to nothing.
const worthwhile = 0.1

// An episode counts against the others from this long before its release.
const foresight = 10m

// What the controller knows once it has carried out a plan. A copy that's only a precaution may
// wait behind a backlog, so it's left out of `homes`, and relieves no crowd, until it's confirmed.
// An episode that's left with none is listed at the draining servers that still serve it, if any.
pub data Outlook {
  round: Round,
  forecast: read Forecast,
  placements: [Placement],   // by episode
  homes: [List<ServerId>],   // by episode
  copying_starts: [Moment],  // by episode
}

// It lasts from when an episode is crowded or would be once copies fade, or shares a server with
// such a one, until its expected readers have halved. It keeps its copies for that long, or giving
// one up could crowd it again.
data Spell {
  readers: Rate = 0,            // when it was last in a crowd, or 0 outside a spell
  used: Set<ServerId> = Set(),  // where it has had a copy, so that it doesn't take a lost one back
}

pub type Crowding { spells: List<Spell> }  // by episode

pub fn Crowding.new(episodes: Size) -> Crowding {
  Crowding { spells: List.filled(episodes, Spell {}) }
}

// Returns, by episode, what crowding makes it eligible for.
pub fn Crowding.review(edit self, outlook: Outlook) -> List<Relief> {
  expected = outlook.round.expected
  var spreads = List<Spread>()
  for episode, edit spell in @spells {
    if expected[episode] < spell.readers / 2 { spell = Spell {} }
    if spell.readers == 0 and outlook.is_quiet(episode) { continue }
    if outlook.spread(episode) is some(spread) { spreads.push(spread) }
  }

  crowded = outlook.crowded(spreads)
  at_risk = crowded.keys() + outlook.crowded_once_faded(spreads)
  crowded_servers = Set.of(at_risk.flat_map(episode => outlook.homes[episode]))
  var relief = List.filled(@spells.size, Relief {})
  for Spread { episode, servers } in spreads {
    edit spell = @spells[episode]
    if servers.any(id => crowded_servers.has(id)) { spell.readers = expected[episode] }
    if spell.readers == 0 { continue }

    spell.used.extend(servers)
    relief[episode] = Relief { copies: servers.size, servers }
    if crowded.get(episode) is some(idle_servers) {
      relief[episode].copies = max(servers.size, outlook.homes[episode].size + 1)
      relief[episode].servers += idle_servers.filter(id => not spell.used.has(id))
    }
  }

  relief
}

// However many quiet episodes share a server, they fit in the part that isn't counted on.
fn Outlook.is_quiet(self, episode: EpisodeId) -> Bool {
  if @homes[episode].is_empty() { return true }
  readers = @forecast.expected(@round.cluster, episode, @round.now)
  demand.load(@round.cluster, readers, @homes[episode]) * F64(@homes.size) <= 1.0 - usable
}

// The servers that an episode's readers will go to. A copy that's no longer planned still draws
// them until it's reclaimed, but one on a draining server isn't counted on.
data Spread { episode: EpisodeId, servers: List<ServerId> }

fn Outlook.spread(self, episode: EpisodeId) -> Spread? {
  var servers = List<ServerId>()
  for id, is_reachable in @round.is_reachable {
    is_held = @placements[episode].status(id) == :confirmed
    has_copy = (is_held and not @round.is_draining(id)) or @homes[episode].has(id)
    if is_reachable and has_copy { servers.push(id) }
  }

  if servers.is_empty() { none } else { Spread { episode, servers } }
}

// When an episode is judged, and the last release that counts against it.
data View { time: Moment, horizon: Moment }

// One that isn't out yet is judged at its release, so that it's found as soon as its copying
// starts. Halfway from then to its release, it stops looking ahead, lest a new copy make it late.
fn Outlook.view(self, episode: EpisodeId) -> View {
  now = @round.now
  time = max(now, @round.cluster.episodes[episode].release)
  is_pressed = 0s < time - now < now - @copying_starts[episode]
  View { time, horizon: if is_pressed { time } else { time + foresight } }
}

// The due episodes whose readers don't fit in what the others leave of their planned servers, each
// with the idle servers that could help it.
fn Outlook.crowded(self, spreads: [Spread]) -> Map<EpisodeId, List<ServerId>> {
  cluster = @round.cluster
  due = spreads.filter(spread => @round.expected[spread.episode] > 0)
  var crowded = Map<EpisodeId, List<ServerId>>()
  for view, group in due.group_by(spread => @view(spread.episode)) {
    idle = @idle(spreads, view)
    var idle_servers: List<ServerId> = List.filled_by(idle.size, id => id)
    idle_servers.retain(id => idle[id] > worthwhile)
    for spread in group {
      load = @load(spread, view)
      left = @homes[spread.episode].sum(id => {
        max(idle[id] + load, 0.0) * F64(cluster.servers[id].readers_per_second)
      })

      if load * F64(cluster.readers_per_second(spread.servers)) > left {
        crowded[spread.episode] =
          idle_servers.filter(id => @is_in_time(spread.episode, id, view.time))
      }
    }
  }

  crowded
}

// The episodes that would be crowded with only the planned copies. Each may have room while the
// others' unplanned copies draw readers away, but those can all fade in the same round.
fn Outlook.crowded_once_faded(self, spreads: [Spread]) -> List<EpisodeId> {
  if spreads.all(spread => spread.servers.size == @homes[spread.episode].size) { return [] }
  @crowded(spreads.map(spread => Spread { ..spread, servers: @homes[spread.episode] })).keys()
}

// A copy that takes longer would miss the crowd, and only tie up the links.
fn Outlook.is_in_time(self, episode: EpisodeId, server: ServerId, crowded_at: Moment) -> Bool {
  cluster = @round.cluster
  seconds = cluster.episodes[episode].size_kb() / cluster.servers[server].transfer_kb_per_second
  Duration.from_seconds(seconds) <= crowded_at - @round.now + cluster.rush
}

// By server, the fraction of its reader limit that's usable and unused. It may be negative.
fn Outlook.idle(self, spreads: [Spread], view: View) -> List<F64> {
  cluster = @round.cluster
  var idle = List.filled(cluster.servers.size, usable), unplaced_per_second = 0.0
  for spread in spreads {
    // A hit that isn't due yet will get spares for most of its readers, and they may go anywhere.
    load = @load(spread, view)
    is_due = @round.expected[spread.episode] > 0
    placed = if is_due { load } else { min(load, F64(popular_percent) / 100.0) }
    for id in spread.servers { idle[id] -= placed }
    unplaced_per_second += (load - placed) * F64(cluster.readers_per_second(spread.servers))
  }

  unplaced = unplaced_per_second / cluster.servers.sum(limits => F64(limits.readers_per_second))
  idle.map(fraction => fraction - unplaced)
}

// The fraction of each of its servers' reader limits that an episode counts for at this time.
fn Outlook.load(self, spread: Spread, view: View) -> F64 {
  cluster = @round.cluster
  if cluster.episodes[spread.episode].release > view.horizon { return 0.0 }
  demand.load(cluster, @forecast.expected(cluster, spread.episode, view.time), spread.servers)
}
