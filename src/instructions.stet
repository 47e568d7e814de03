// Writes what the controller sends each server at the end of a round.
import ./apportion { Plan }
import ./cluster { ServerId }
import ./giving_way
import ./message { Instruction }
import ./placement { Placement }
import ./round { Round }
import ./rules

// Every order that a server hasn't finished, so a lost one is simply sent again. Removals come
// first, to free the room for the rest, which go by their purpose, by when they're needed, and then
// by demand.
pub fn for_server(
  round: Round,
  plan: Plan,
  placements: [Placement],
  server: ServerId,
) -> List<Instruction> {
  proved require placements.size == round.cluster.episodes.size

  claim rules.lists_orders(
    placements,
    server,
    rules.is_draining(round.cluster, server, round.now),
    result,
  )
  claim result.all(given => rules.gives_purpose(round, plan, given, server))

  // No copy for readers is fetched behind one that's needed later, or that's only a precaution.
  // And no release's precaution is behind that of an episode that's out, or that opens later.
  claim every at, given in result {
    every ahead in result[..at] {
      if ahead.order.keep and given.order.keep {
        first = round.cluster.episodes[ahead.episode].release
        second = round.cluster.episodes[given.episode].release
        if given.purpose == :readers {
          ahead.purpose == :readers and first <= max(second, round.now)
        } else {
          ahead.purpose == :readers or second <= round.now or round.now < first <= second
        }
      }
    }
  }

  var instructions = List<Instruction>()
  for episode, placement in placements {
    invariant instructions.all(given => rules.gives_purpose(round, plan, given, server))

    entry = placement.entries[server]
    if not entry.status.awaits_receipt { continue }

    // A silent server's copy can't be canceled yet, but mustn't begin when the server is back.
    if entry.status == :copying and round.is_draining(server) { continue }
    sources = round.cluster.without_slow(episode, placement.sources(round.is_reachable))
    purpose = giving_way.purpose(round, plan, episode, server)
    instructions.push(Instruction { episode, order: entry.order(), sources, purpose })
  }

  instructions.sort_by(given => {
    needed = max(round.cluster.episodes[given.episode].release, round.now)
    (given.order.keep, given.purpose.rank(), needed, -round.expected[given.episode])
  })

  instructions
}
