// Clears the draining servers, as each round begins. The plan then replaces what they've lost.
import ./cluster { EpisodeId, ServerId }
import ./ledger { Ledger }
import ./round { Round }
import ./rules

// Takes from the draining servers all that the minimums let go. A copy that has to stay is a source
// for its replacement, so the slowest links are cleared first.
pub fn clear_servers(edit ledger: Ledger, round: Round) {
  proved require ledger.is_set_up(round.cluster)

  claim ledger.is_set_up(round.cluster)
  claim before Ledger.withdraw(_, given, _, _) { given.has_answered == round.has_answered }
  claim every episode, placement in ledger.placements {
    rules.is_drained(round, (old ledger.placements)[episode], placement, episode)
  }

  var servers = round.cluster.draining(round.now).filter(id => round.is_reachable[id])
  servers.sort_by(id => round.cluster.servers[id].transfer_kb_per_second)
  for episode in 0..ledger.placements.size {
    invariant every id, placement in ledger.placements {
      was = (old ledger.placements)[id]
      if id < episode { rules.is_drained(round, was, placement, id) } else { placement == was }
    }

    clear_episode(edit ledger, round, servers, episode)
  }
}

fn clear_episode(edit ledger: Ledger, round: Round, servers: [ServerId], episode: EpisodeId) {
  proved require ledger.is_set_up(round.cluster)
  proved require episode < ledger.placements.size
    and servers.all(id => id < round.is_reachable.size)
  proved require every id, answers in round.is_reachable {
    servers.has(id) == (answers and rules.is_draining(round.cluster, id, round.now))
  }

  spec was = (old ledger.placements)[episode]
  claim ledger.is_set_up(round.cluster)
  claim every id, placement in ledger.placements {
    id == episode or placement == (old ledger.placements)[id]
  }

  claim rules.is_drained(round, was, ledger.placements[episode], episode)

  for at, server in servers {
    invariant every id, placement in ledger.placements {
      id == episode or placement == (old ledger.placements)[id]
    }

    // The minimum holds after each copy goes, and one that had to stay is still needed.
    invariant rules.drains_safely(round, was, ledger.placements[episode], episode)
    invariant every id in servers[..at] {
      not ledger.placements[episode].keeps(id)
        or rules.is_needed(round, ledger.placements[episode], episode, id)
    }

    spec before = ledger.placements[episode]
    ledger.withdraw(round, episode, server)
    proof rules.one_copy_fewer(round, before, ledger.placements[episode], episode, server)
  }
}
