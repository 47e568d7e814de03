// What the controller goes by in one round. It's worked out as the round begins, and the drain, the
// plan and the orders all see the same one.
import ./cluster { Cluster, ServerId }
import ./demand { Rate }

pub data Round {
  cluster: read Cluster,
  now: Moment,
  expected: [Rate],      // by episode, or 0 if it isn't due for copying yet
  is_reachable: [Bool],  // by server, false if it's silent
  has_answered: [Bool],  // by server, at any time in this run
  awaited: [ServerId],   // the silent servers whose repair is still waited for
} where expected.size == cluster.episodes.size, is_reachable.size == cluster.servers.size

pub fn Round.is_draining(self, server: ServerId) -> Bool { @cluster.is_draining(server, @now) }

pub fn Round.is_open(self, server: ServerId) -> Bool {
  @is_reachable[server] and not @is_draining(server)
}
