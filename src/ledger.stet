// The controller's record of every copy, and its journal. Only these methods change them, so
// nothing is reclaimed without asking whether its episode can spare it.
import ./cluster { Cluster, EpisodeId, ServerId }
import ./placement { Placement }
import ./replica { Receipt }
import ./round { Round }
import ./rules

pub type CopyChange = ordered | confirmed | reclaimed | canceled

pub type Event =
  | copy_changed(EpisodeId, ServerId, CopyChange)
  | corrected(EpisodeId, audience: Size)

pub type Ledger {
  pub readonly placements: List<Placement>,  // by episode
  pub readonly journal: List<(Moment, Event)> = [],
}

// It has an entry for each episode and server, and has told no server to keep more than fits.
pub spec fn Ledger.is_set_up(self, cluster: Cluster) -> Bool {
  @placements.size == cluster.episodes.size
    and @placements.all(placement => placement.entries.size == cluster.servers.size)
    and rules.orders_fit(cluster, @placements)
}

pub fn Ledger.new(take placements: List<Placement>) -> Ledger { Ledger { placements } }

pub fn Ledger.note_correction(edit self, episode: EpisodeId, audience: Size, now: Moment) {
  @journal.push((now, :corrected(episode, audience)))
}

pub fn Ledger.accept(edit self, server: ServerId, receipts: [(EpisodeId, Receipt)], now: Moment) {
  for (episode, receipt) in receipts {
    edit placement = @placements[episode]
    was_copying = placement.status(server) == :copying
    placement.accept(server, receipt)
    if was_copying and placement.status(server) == :confirmed {
      @journal.push((now, :copy_changed(episode, server, :confirmed)))
    }
  }
}

pub fn Ledger.order(edit self, episode: EpisodeId, server: ServerId, now: Moment) {
  @placements[episode].add(server)
  @journal.push((now, :copy_changed(episode, server, :ordered)))
}

// Gives up a copy, if its episode can spare it.
pub fn Ledger.withdraw(edit self, round: Round, episode: EpisodeId, server: ServerId) {
  spec was = (old @placements)[episode]
  claim if rules.is_needed(round, was, episode, server) {
    @placements == old @placements
  } else {
    not @placements[episode].keeps(server)
  }

  is_confirmed = @placements[episode].status(server) == :confirmed
  if is_confirmed and not @can_spare(round, episode, server) { return }
  change: CopyChange = if is_confirmed { :reclaimed } else { :canceled }
  if @placements[episode].reclaim(server) {
    @journal.push((round.now, :copy_changed(episode, server, change)))
  }
}

// The episode has this copy's site, or its minimum of sites, without it. A server that has never
// answered isn't silent yet at the start of a run, but may have been down all day.
fn Ledger.can_spare(self, round: Round, episode: EpisodeId, server: ServerId) -> Bool {
  proved require @placements.get(episode)?.has(server, :confirmed) == true

  spec placement = @placements[episode]
  claim result != rules.is_needed(round, placement, episode, server)
  claim if result {
    any id in 0..placement.entries.size { id != server and placement.has(id, :confirmed) }
  }

  sources = @placements[episode].sources(round.is_reachable)
  others = sources.filter(id => id != server and round.has_answered[id])
  prove others == rules.witnesses(round, placement, server)
  round.cluster.shares_site(server, others)
    or round.cluster.count_sites(others) >= round.cluster.episodes[episode].min_copies
}
