// What the controller knows of whether one server is up.
import ./cluster { Cluster }

// A server is planned around once its answers are this overdue.
const silence_limit = 1m

pub data Contact {
  last_heard: Moment,  // or the start, if it has never answered
  has_answered: Bool = false,
  was_reachable: Bool = true,  // in the last round
}

pub fn Contact.hear(edit self, now: Moment) {
  @last_heard = now
  @has_answered = true
}

pub fn Contact.is_reachable(self, cluster: Cluster, now: Moment) -> Bool {
  now - @last_heard <= silence_limit + cluster.round_trip()
}

// It was silent in the last round, and no longer is.
pub fn Contact.is_back(self, cluster: Cluster, now: Moment) -> Bool {
  not @was_reachable and @is_reachable(cluster, now)
}

// It has counted as silent for no longer than a repair may take.
pub fn Contact.is_under_repair(self, cluster: Cluster, now: Moment) -> Bool {
  silent_for = now - @last_heard - silence_limit - cluster.round_trip()
  0s < silent_for <= cluster.repair
}
