// Which copies are precautions. Those are the ones that no reader would miss, and on every link
// they give way to the copies for readers.
//
// The planner asks `is_precaution` of each copy as it adds it, and the orders carry the `purpose`.
import ./apportion { Plan, Situation }
import ./cluster { Cluster, EpisodeId, ServerId }
import ./fill { Fill }
import ./message { Purpose }
import ./round { Round }

// An episode is barely read if it fills no more than this of its servers' reader limits.
const barely_read_percent = 1

// For this long after its release, an episode may be a surprise hit that has yet to be reported.
const unreported = 3m

// Why an episode gets its next copy. If there are several reasons, it's the first of them.
type Need =
  | many_readers  // It's popular or crowded.
  | second_copy
  | minimum

type Stage =
  | scheduled    // It isn't out yet, and the schedule has time for its copies.
  | just_opened  // It's out, but its readers have yet to be reported.
  | unscheduled  // It opened before that, or is too soon for the schedule.

// Any copy that the readers call for goes ahead if the schedule has time for it. The rest are
// judged more strictly, since a large catalog may want enough of them to make a release late.
table gives_way(need: Need, stage: Stage, is_barely_read: Bool) -> Bool {
  :minimum      | _            | _     => true
  _             | :scheduled   | _     => false
  _             | _            | true  => true
  :many_readers | _            | false => false
  :second_copy  | :just_opened | false => false
  :second_copy  | :unscheduled | false => true
}

// Judges an episode's next copy, given how many are planned so far, and how full it makes those.
pub fn is_precaution(known: Situation, episode: EpisodeId, planned: Size, fill: Fill) -> Bool {
  is_crowded = planned < known.relief[episode].copies
  is_barely_read = not fill.is_over(barely_read_percent)
  gives_way(need(fill, is_crowded), stage(known, episode), is_barely_read)
}

fn need(fill: Fill, is_crowded: Bool) -> Need {
  if is_crowded or fill.is_popular() { return :many_readers }
  if fill.wants_second_copy() { :second_copy } else { :minimum }
}

fn stage(known: Situation, episode: EpisodeId) -> Stage {
  release = known.round.cluster.episodes[episode].release
  now = known.round.now
  if release > now {
    if release > known.scheduled_after { :scheduled } else { :unscheduled }
  } else {
    if now - release < unreported { :just_opened } else { :unscheduled }
  }
}

// The schedule only has time for the releases after this. It's the last release whose copying
// should have started before the run did, or else the run's start.
pub fn scheduled_after(cluster: Cluster, copying_starts: [Moment], run_start: Moment) -> Moment {
  var last = run_start
  for id, episode in cluster.episodes {
    if copying_starts[id] < run_start { last = max(last, episode.release) }
  }

  last
}

// A copy that's no longer planned gives way too.
pub fn purpose(round: Round, plan: Plan, episode: EpisodeId, server: ServerId) -> Purpose {
  if plan.homes[episode].has(server) and not plan.precautions[episode].has(server) {
    return :readers
  }

  release = round.cluster.episodes[episode].release
  if round.now < release { :precaution_by(release) } else { :precaution }
}
