// Works out which servers should hold each episode.
//
// Each episode's homes begin with its base copy, which is one that's already confirmed. It then
// gets standing copies at other sites, up to its minimum. The disk that's left is handed out one
// spare copy at a time, as seats are in an election, until no episode is eligible for another.
//
// A draining server is never a home. An episode that's only on such servers has no base copy, so
// even its first home is a standing copy, and it has no home if there's no room for that.
import ./cluster { Cluster, EpisodeId, ServerId }
import ./demand { Rate }
import ./fill { Fill }
import ./forecast { Forecast }
import ./giving_way
import ./placement { Placement, Status }
import ./round { Round }
import ./rules

// Crowding makes an episode eligible while it has fewer copies than this, on these servers only.
pub data Relief { copies: Size = 0, servers: List<ServerId> = [] }

// A round, with what else the controller knows as it plans.
pub data Situation {
  round: Round,
  forecast: read Forecast,
  placements: [Placement],                    // by episode
  relief: [Relief],                           // by episode
  scheduled_after: Moment,                    // the schedule only has time for later releases
  homes_to_follow: [List<ServerId>]? = none,  // the last plan's, or none to choose afresh
} where placements.size == round.cluster.episodes.size, relief.size == round.cluster.episodes.size

// It's highest for the home that the last plan gave first, and 0 for a server that it left out.
// Going by this makes the same choices in the same order, whichever copies have been made since.
fn Situation.seniority(self, episode: EpisodeId, server: ServerId) -> Int {
  last_plan = @homes_to_follow else return 0
  homes = last_plan[episode]
  at = homes.find(server) else return 0
  homes.size - at
}

pub data PlannedCopy { episode: EpisodeId, server: ServerId }

pub type Plan {
  pub readonly homes: List<List<ServerId>>,        // by episode
  pub readonly standing: List<PlannedCopy> = [],   // leaving out the base copies
  pub readonly spares: List<PlannedCopy> = [],     // in the order that they were given
  pub readonly precautions: List<List<ServerId>>,  // by episode, what its readers don't need
  // by episode, the confirmed copies that aren't silent
  pub readonly sources: List<List<ServerId>>,
  // The rest are by server.
  loads: List<F64>,
  unplanned_kb: List<Int>,
  vacant_kb: List<Int>,   // what's free without reclaiming anything
  is_sought: List<Bool>,  // it's at a site that some episode lacks for its minimum
}

spec fn Plan.describes(self, known: Situation) -> Bool {
  @tracks_room(known.round.cluster) and known.has_sources(@sources)
}

spec fn Situation.has_sources(self, sources: [List<ServerId>]) -> Bool {
  sources.size == @placements.size and every episode, placement in @placements {
    sources[episode] == rules.live_servers(placement, @round.is_reachable)
  }
}

// Every episode has a list of real servers, and the room that's left on each is up to date.
spec fn Plan.tracks_room(self, cluster: Cluster) -> Bool {
  @homes.size == cluster.episodes.size
    and @unplanned_kb.size == cluster.servers.size
    and @homes.all(homes => homes.all(id => id < cluster.servers.size))
    and every server, limits in cluster.servers {
      @unplanned_kb[server] == limits.disk_kb - rules.planned_kb(cluster, @homes, server)
    }
}

// An episode's first home is its base copy, if any. Then come its other standing copies, which are
// at separate sites and no more than its minimum needs, and then its spares. No home is draining.
// Only the base copy may be silent, and then the episode is given no new one.
pub spec fn Plan.lists_copies(self, known: Situation) -> Bool {
  @standing.all(one => {
    @homes.get(one.episode) is some(homes)
      and homes.has(one.server)
      and rules.is_open(known.round, one.server)
      and (rules.has_source(known, one.episode)
        or known.placements.get(one.episode)?.keeps(one.server) == true)
  })
    and @spares.all(spare => {
      @homes.get(spare.episode) is some(homes)
        and homes.has(spare.server)
        and rules.is_open(known.round, spare.server)
        and rules.has_source(known, spare.episode)
    })
    and every episode, homes in @homes {
      base = rules.base_copies(known, episode)
      standing = servers_for(@standing, episode)
      homes.size >= base
        and (base == 0 or rules.can_be_base(known, episode, homes[0]))
        and homes[base..].all(id => rules.is_open(known.round, id))
        and homes[base..] == standing + servers_for(@spares, episode)
        and base + standing.size <= rules.minimum(known.round.cluster, episode)
        and rules.are_apart(known.round.cluster, homes[..base + standing.size])
    }
}

// So far there are only standing copies.
spec fn Plan.has_no_spares(self, known: Situation) -> Bool {
  @describes(known) and @lists_copies(known) and @spares.is_empty()
}

// So far there are only copies that the servers have already been told to keep.
spec fn Plan.has_nothing_new(self, known: Situation) -> Bool {
  every episode, homes in @homes {
    known.placements.get(episode) is some(placement) and homes.all(id => placement.keeps(id))
  }
}

spec fn Plan.has_all_standing(self, known: Situation) -> Bool {
  every episode in 0..@homes.size { not rules.lacks_standing(known, @homes, episode) }
}

spec fn Situation.has_minimum_in(self, homes: [ServerId], episode: Int) -> Bool {
  rules.keeps_minimum(@round, @placements, homes, episode)
}

pub spec fn Plan.keeps_minimums(self, known: Situation) -> Bool {
  every episode, homes in @homes { known.has_minimum_in(homes, episode) }
}

spec fn servers_for(copies: [PlannedCopy], episode: Int) -> [ServerId] {
  copies.filter(one => one.episode == episode).map(one => one.server)
}

pub fn Plan.new(known: Situation) -> Plan {
  claim every episode in 0..known.round.cluster.episodes.size {
    not rules.is_eligible(known, result.homes, episode)
  }

  claim if rules.orders_fit(known.round.cluster, known.placements) {
    rules.plan_fits(known.round.cluster, result.homes)
  }

  // Each episode keeps a confirmed copy if it can, and its others are standing copies or spares.
  claim result.homes.size == known.round.cluster.episodes.size and result.lists_copies(known)
  claim result.keeps_minimums(known) and result.has_all_standing(known)

  claim never uses Plan.add_home except [Plan.with_base_copies, Plan.add_standing, Plan.give_spare]

  var plan = Plan.with_base_copies(known)
  for episode in 0..plan.homes.size {
    invariant every id, homes in plan.homes {
      if id < episode {
        known.has_minimum_in(homes, id)
      } else {
        homes.size == rules.base_copies(known, id)
      }
    }

    plan.reuse_for_minimum(known, episode)
  }

  proof rules.kept_copies_fit(known.round.cluster, known.placements, plan.homes)
  plan.give_standing(known)
  while plan.next_in_line(known) is some(episode) { plan.give_spare(known, episode) }
  plan
}

// What isn't taken by the copies that a server has been told to keep.
pub fn vacant_kb(cluster: Cluster, placements: [Placement], server: ServerId) -> Int {
  claim result == cluster.servers[server].disk_kb - rules.kept_kb(cluster, placements, server)

  var vacant: Int = cluster.servers[server].disk_kb
  for episode, placement in placements {
    invariant vacant
      == cluster.servers[server].disk_kb - rules.kept_kb(cluster, placements[..episode], server)

    if placement.status(server).is_kept { vacant -= cluster.episodes[episode].size_kb() }
  }

  vacant
}

fn Plan.with_base_copies(known: Situation) -> Plan {
  claim result.describes(known) and result.standing.is_empty() and result.spares.is_empty()
  claim every episode, homes in result.homes {
    homes.size == rules.base_copies(known, episode)
      and homes.all(home => rules.can_be_base(known, episode, home))
  }

  servers = known.round.cluster.servers
  var plan = Plan {
    homes: known.placements.map(_ => List<ServerId>()),
    precautions: known.placements.map(_ => List<ServerId>()),
    sources: known.placements.map(placement => placement.sources(known.round.is_reachable)),
    loads: List.filled(servers.size, 0.0),
    unplanned_kb: servers.map(limits => Int(limits.disk_kb)),
    vacant_kb: List.filled_by(
      servers.size,
      id => vacant_kb(known.round.cluster, known.placements, id),
    ),
    is_sought: known.sought_servers(),
  }

  // Episodes with no choice go first, so that the others can settle on the emptiest disks.
  var holders = known.placements.map(placement => placement.servers_with(:confirmed))
  for edit ids in holders { ids.retain(id => not known.round.is_draining(id)) }

  var episodes: List<EpisodeId> = List.filled_by(holders.size, episode => episode)
  episodes.sort_by_int(episode => holders[episode].size)
  prove every id in 0..holders.size { episodes.count_of(id) == 1 }
  for at, episode in episodes {
    invariant every id, homes in plan.homes {
      homes.size
          == (if episodes[..at].count_of(id) == 0 { 0 } else { rules.base_copies(known, id) })
        and homes.all(home => rules.can_be_base(known, id, home))
    }

    home = plan.best_holder(known, episode, holders[episode]) else continue
    if known.round.is_reachable[home] or plan.sources[episode].is_empty() {
      plan.add_home(known, episode, home)
    }
  }

  plan
}

fn Situation.sought_servers(self) -> List<Bool> {
  var is_sought = List.filled(@round.cluster.servers.size, false)
  for episode, placement in @placements {
    minimum = @round.cluster.episodes[episode].min_copies
    if minimum == 1 { continue }
    kept = placement.servers_with(:confirmed) + placement.servers_with(:copying)
    holders = kept.filter(id => @round.is_open(id))
    if @round.cluster.count_sites(holders) >= minimum { continue }
    for server in 0..is_sought.size {
      if not @round.cluster.shares_site(server, holders) { is_sought[server] = true }
    }
  }

  is_sought
}

// Chooses a base or standing copy from those that an episode has. Until its rush is over, it may
// yet be a surprise hit, whose spares all come from this copy. The copies that aren't chosen are
// spares at most, so they're best left where another episode's minimum may need their room.
fn Plan.best_holder(self, known: Situation, episode: EpisodeId, holders: [ServerId]) -> ServerId? {
  cluster = known.round.cluster
  is_new = known.round.now < cluster.episodes[episode].release + cluster.rush
  try holders.max_by(id => {
    is_slow = is_new
      and holders.any(
        other => known.round.is_reachable[other] and cluster.is_much_slower(episode, id, other)
      )
    (
      known.round.is_reachable[id],
      not is_slow,
      not @is_sought[id],
      known.seniority(episode, id),
      @unplanned_kb[id],
    )
  })
}

// Copies that it already has count toward an episode's minimum, the confirmed ones first. They're
// planned before any new copy, so that none of them is reclaimed or displaced.
fn Plan.reuse_for_minimum(edit self, known: Situation, episode: EpisodeId) {
  proved require @has_no_spares(known) and @has_nothing_new(known)
  proved require episode < @homes.size and @homes[episode].size == rules.base_copies(known, episode)

  claim @has_no_spares(known) and @has_nothing_new(known)
  claim known.has_minimum_in(@homes[episode], episode)
  claim every id, homes in @homes { id == episode or homes == (old @homes)[id] }

  @reuse_at_other_sites(known, episode, :confirmed)
  @reuse_at_other_sites(known, episode, :copying)
}

fn Plan.reuse_at_other_sites(edit self, known: Situation, episode: EpisodeId, status: Status) {
  proved require @has_no_spares(known) and @has_nothing_new(known)
  proved require episode < @homes.size and status.is_kept

  spec placement = known.placements[episode]
  spec had = (old @homes)[episode]
  claim @has_no_spares(known) and @has_nothing_new(known)
  claim every id, homes in @homes { id == episode or homes == (old @homes)[id] }
  claim @homes[episode].size >= had.size and @homes[episode][..had.size] == had
  claim @homes[episode][had.size..].all(id => placement.has(id, status))

  // It stops only at the minimum, or when no such copy is left at another site.
  claim @homes[episode].size == rules.minimum(known.round.cluster, episode)
    or every server in 0..known.round.is_reachable.size {
      if rules.is_open(known.round, server) and placement.has(server, status) {
        @homes[episode].any(
          id => rules.site(known.round.cluster, id) == rules.site(known.round.cluster, server)
        )
      }
    }

  cluster = known.round.cluster
  if @copies(episode) == cluster.episodes[episode].min_copies { return }
  holders = known.placements[episode].servers_with(status).filter(id => known.round.is_open(id))
  while @copies(episode) < cluster.episodes[episode].min_copies {
    elsewhere = holders.filter(id => not cluster.shares_site(id, @homes[episode]))
    server = @best_holder(known, episode, elsewhere) else return
    @add_standing(known, episode, server)
  }
}

// An episode's place in the line for standing copies.
data Turn { sites: Size, readers: Rate, episode: EpisodeId }

fn goes_first(a: Turn, b: Turn) -> Bool {
  (a.sites, -a.readers, a.episode) < (b.sites, -b.readers, b.episode)
}

// Room only shrinks, so an episode that gets no copy leaves the line.
fn Plan.give_standing(edit self, known: Situation) {
  proved require @has_no_spares(known) and @keeps_minimums(known)

  claim @has_no_spares(known) and @keeps_minimums(known) and @has_all_standing(known)
  claim if rules.plan_fits(known.round.cluster, old @homes) {
    rules.plan_fits(known.round.cluster, @homes)
  }

  var line = Heap<Turn>()
  for episode, homes in @homes {
    invariant every id in 0..episode {
      if rules.lacks_standing(known, @homes, id) { line.items().any(turn => turn.episode == id) }
    }

    if homes.size >= known.round.cluster.episodes[episode].min_copies { continue }
    sites = known.round.cluster.count_sites(known.with_awaited(episode, homes))
    readers = known.forecast.expected(known.round.cluster, episode, known.round.now)
    line.push(Turn { sites, readers, episode }, goes_first)
  }

  while line.pop(goes_first) is some(turn) {
    invariant if rules.plan_fits(known.round.cluster, old @homes) {
      rules.plan_fits(known.round.cluster, @homes)
    }

    invariant every id in 0..@homes.size {
      if rules.lacks_standing(known, @homes, id) { line.items().any(other => other.episode == id) }
    }

    server = @best_new_site(known, turn.episode) else continue
    @add_standing(known, turn.episode, server)
    line.push(Turn { ..turn, sites: turn.sites + 1 }, goes_first)
  }
}

// A copy that's waiting for repair isn't planned, since it may be serving nobody. But it still
// holds its site, so that it isn't replaced.
fn Situation.with_awaited(self, episode: EpisodeId, homes: [ServerId]) -> List<ServerId> {
  homes + @round.awaited.filter(id => @placements[episode].status(id).is_kept)
}

// Where an episode's next standing copy goes, if it needs one and can be copied. Going by the
// emptiest disk spreads a backlog over the links, even if nobody is reading it.
fn Plan.best_new_site(self, known: Situation, episode: EpisodeId) -> ServerId? {
  proved require @has_no_spares(known)

  claim if result is some(server) { rules.may_stand_on(known, @homes, episode, server) }
  claim if result is none { not rules.lacks_standing(known, @homes, episode) }

  cluster = known.round.cluster
  counted = known.with_awaited(episode, @homes[episode])
  proof rules.sites_of_those_apart(cluster, @homes[episode], counted)
  prove if rules.lacks_standing(known, @homes, episode) { counted == @homes[episode] }
  if cluster.count_sites(counted) >= cluster.episodes[episode].min_copies { return none }
  if @sources[episode].is_empty() { return none }

  size_kb = cluster.episodes[episode].size_kb()
  var candidates = List<ServerId>()
  for server in 0..cluster.servers.size {
    invariant candidates.all(id => rules.may_stand_on(known, @homes, episode, id))
    invariant every id in 0..server {
      if counted == @homes[episode] and rules.may_stand_on(known, @homes, episode, id) {
        not candidates.is_empty()
      }
    }

    fits = @unplanned_kb[server] >= size_kb
    if fits and known.round.is_open(server) and not cluster.shares_site(server, counted) {
      candidates.push(server)
    }
  }

  fast = cluster.without_slow(episode, candidates)
  try fast.max_by(server => (@vacant_kb[server] >= size_kb, @unplanned_kb[server]))
}

fn Plan.add_standing(edit self, known: Situation, episode: EpisodeId, server: ServerId) {
  proved require @has_no_spares(known) and episode < @homes.size
  proved require @homes[episode].size < rules.minimum(known.round.cluster, episode)
  proved require rules.is_open(known.round, server)
  proved require rules.has_source(known, episode) or known.placements[episode].keeps(server)
  proved require every id in @homes[episode] {
    rules.site(known.round.cluster, id) != rules.site(known.round.cluster, server)
  }

  claim @has_no_spares(known)
  claim every id in 0..@homes.size {
    if rules.lacks_standing(known, @homes, id) { rules.lacks_standing(known, old @homes, id) }
  }

  claim @homes == (old @homes).with_item_at(episode, (old @homes)[episode] + [server])

  @add_copy(known, episode, server)
  @standing.push(PlannedCopy { episode, server })
}

// Adds a standing copy or a spare, and notes whether it gives way.
fn Plan.add_copy(edit self, known: Situation, episode: EpisodeId, server: ServerId) {
  proved require @tracks_room(known.round.cluster)
  proved require episode < @homes.size and not @homes[episode].has(server)

  claim @tracks_room(known.round.cluster)
  claim @homes == (old @homes).with_item_at(episode, (old @homes)[episode] + [server])

  if giving_way.is_precaution(known, episode, @copies(episode), @fill(known, episode)) {
    @precautions[episode].push(server)
  }

  @add_home(known, episode, server)
}

fn Plan.copies(self, episode: EpisodeId) -> Size { @homes[episode].size }

// An episode with no home is judged by the draining servers that still have it.
fn Plan.fill(self, known: Situation, episode: EpisodeId) -> Fill {
  servers = if @homes[episode].is_empty() { @sources[episode] } else { @homes[episode] }
  Fill(known.round, episode, servers)
}

// A tie goes to the episode that's first in the catalog.
fn Plan.next_in_line(self, known: Situation) -> EpisodeId? {
  proved require @describes(known)

  claim if result is some(episode) { rules.is_first_in_line(known, @homes, episode) }
  claim if result is none {
    every episode in 0..@homes.size { not rules.is_eligible(known, @homes, episode) }
  }

  var first: EpisodeId? = none
  for episode in 0..@homes.size {
    // The leader is ahead of every eligible episode so far.
    invariant every other in 0..episode {
      if rules.is_eligible(known, @homes, other) {
        first is some(best) and rules.is_ahead(known, @homes, best, other)
      }
    }

    invariant if first is some(best) { best < episode and rules.is_eligible(known, @homes, best) }

    if first is some(leader) and not @is_busier(known, episode, leader) { continue }
    if @is_eligible(known, episode) { first = episode }
  }

  first
}

fn Plan.is_busier(self, known: Situation, episode: EpisodeId, other: EpisodeId) -> Bool {
  i128(known.round.expected[episode]) * @copies(other)
    > i128(known.round.expected[other]) * @copies(episode)
}

fn Plan.give_spare(edit self, known: Situation, episode: EpisodeId) {
  proved require @describes(known)
  proved require rules.is_first_in_line(known, @homes, episode) and @has_all_standing(known)

  claim @describes(known) and @has_all_standing(known)
  claim if rules.plan_fits(known.round.cluster, old @homes) {
    rules.plan_fits(known.round.cluster, @homes)
  }

  claim if (old self).lists_copies(known) { @lists_copies(known) }
  claim if (old self).keeps_minimums(known) { @keeps_minimums(known) }

  server = @best_server(known, episode) else panic("an eligible episode has a server")
  @add_copy(known, episode, server)
  @spares.push(PlannedCopy { episode, server })
}

fn Plan.is_eligible(self, known: Situation, episode: EpisodeId) -> Bool {
  proved require @describes(known)

  not @candidates(known, episode).is_empty()
}

// Where an episode's next copy may go. That's nowhere if it can't be copied or has no use for one.
fn Plan.candidates(self, known: Situation, episode: EpisodeId) -> List<ServerId> {
  proved require @describes(known)

  claim result.is_empty() != rules.is_eligible(known, @homes, episode)
  claim every server in result { rules.may_go_to(known, @homes, episode, server) }

  homes = @homes[episode]
  prove @sources[episode].is_empty() != rules.has_source(known, episode)
  if known.round.expected[episode] == 0 or @sources[episode].is_empty() { return [] }
  wants_copy = @wants_copy(known, episode)
  relief = known.relief[episode]
  if not wants_copy and homes.size >= relief.copies { return [] }

  var candidates = List<ServerId>()
  for server in 0..known.round.cluster.servers.size {
    invariant every id in 0..server {
      if rules.may_go_to(known, @homes, episode, id) { not candidates.is_empty() }
    }

    fits = @unplanned_kb[server] >= known.round.cluster.episodes[episode].size_kb()
    helps = wants_copy or relief.servers.has(server)
    if fits and helps and known.round.is_open(server) and not homes.has(server) {
      candidates.push(server)
    }
  }

  candidates
}

// How near a server is to having a copy.
table Readiness | rank: Int {
  needs_room    | 0
  has_room      | 1
  under_way     | 2
  confirmed     | 3
}

fn Plan.readiness(self, known: Situation, episode: EpisodeId, server: ServerId) -> Readiness {
  match known.placements[episode].status(server) {
    :confirmed => :confirmed
    :copying => :under_way
    :absent | :removing => {
      size_kb = known.round.cluster.episodes[episode].size_kb()
      if @vacant_kb[server] >= size_kb { :has_room } else { :needs_room }
    }
  }
}

// How well a server suits a spare. Higher is better, and the first field that differs decides.
data Merit is Ordered {
  is_quick: Bool,  // it has the copy already, or isn't much slower than another candidate
  seniority: Int,
  readiness: Int,
  idle_readers: F64,
}

fn Plan.best_server(self, known: Situation, episode: EpisodeId) -> ServerId? {
  proved require @describes(known)

  claim (result is not none) == rules.is_eligible(known, @homes, episode)
  claim if result is some(server) { rules.may_go_to(known, @homes, episode, server) }

  cluster = known.round.cluster
  candidates = @candidates(known, episode)
  fast = cluster.without_slow(episode, candidates)
  try candidates.max_by(server => {
    readiness = @readiness(known, episode, server)
    Merit {
      is_quick: readiness == :confirmed or fast.has(server),
      seniority: known.seniority(episode, server),
      readiness: readiness.rank,
      idle_readers: (1.0 - @loads[server]) * F64(cluster.servers[server].readers_per_second),
    }
  })
}

fn Plan.wants_copy(self, known: Situation, episode: EpisodeId) -> Bool {
  proved require @describes(known)

  claim result == rules.wants_copy(known, @homes[episode], episode)

  filled = @fill(known, episode)
  filled.is_popular() or filled.wants_second_copy()
}

fn Plan.add_home(edit self, known: Situation, episode: EpisodeId, server: ServerId) {
  proved require @tracks_room(known.round.cluster)
  proved require episode < @homes.size and not @homes[episode].has(server)

  claim @tracks_room(known.round.cluster)
  claim @homes == (old @homes).with_item_at(episode, (old @homes)[episode] + [server])

  load_before = demand.load(known.round.cluster, known.round.expected[episode], @homes[episode])
  for home in @homes[episode] { @loads[home] -= load_before }
  @homes[episode].push(server)
  load_after = demand.load(known.round.cluster, known.round.expected[episode], @homes[episode])
  for home in @homes[episode] { @loads[home] += load_after }

  size_kb = known.round.cluster.episodes[episode].size_kb()
  @unplanned_kb[server] -= size_kb
  if not known.placements[episode].status(server).is_kept { @vacant_kb[server] -= size_kb }
}
