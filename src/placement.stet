// The controller's record of where one episode's copies are.
import ./cluster { ServerId }
import ./rules
import ./replica { Order, Receipt }

// A copy is kept from when it's ordered until its removal is, whether or not it's finished.
pub table Status | is_kept: Bool | awaits_receipt: Bool {
  absent         | false         | false
  copying        | true          | true
  confirmed      | true          | false
  removing       | false         | true
}

pub data Entry { version: Int, status: Status }

pub fn Entry.order(self) -> Order { Order { version: @version, keep: @status.is_kept } }

pub type Placement { pub readonly entries: List<Entry> }  // by server
  claim @entries.count(entry => entry.status == :confirmed) >= 1

// `is_stored` says which servers begin with a whole copy.
pub fn Placement.new(is_stored: [Bool]) -> Placement {
  require is_stored.has(true)

  entries = is_stored.map(is_here => {
    Entry { version: 0, status: if is_here { :confirmed } else { :absent } }
  })

  Placement { entries }
}

pub fn Placement.status(self, server: ServerId) -> Status { @entries[server].status }

pub spec fn Placement.has(self, server: Int, status: Status) -> Bool {
  @entries.get(server)?.status == status
}

pub spec fn Placement.keeps(self, server: Int) -> Bool {
  @has(server, :copying) or @has(server, :confirmed)
}

pub fn Placement.count(self, status: Status) -> Int {
  @entries.count(entry => entry.status == status)
}

pub fn Placement.servers_with(self, status: Status) -> List<ServerId> {
  claim every server in result { @has(server, status) }
  claim every server, entry in @entries { entry.status != status or result.has(server) }

  var servers = List<ServerId>()
  for server, entry in @entries {
    if entry.status == status { servers.push(server) }
  }

  servers
}

// The confirmed copies on servers that aren't silent.
pub fn Placement.sources(self, is_reachable: [Bool]) -> List<ServerId> {
  claim result == rules.live_servers(self, is_reachable)

  var servers = List<ServerId>()
  for server, answers in is_reachable {
    if answers and @status(server) == :confirmed { servers.push(server) }
  }

  servers
}

pub fn Placement.add(edit self, server: ServerId) {
  claim @status(server).is_kept

  if @status(server).is_kept { return }
  @entries[server] = Entry { version: @entries[server].version + 1, status: :copying }
}

// A copy stops counting as confirmed here, before the order to remove it is even sent. Returns
// false if there's no copy to remove, or if it's the last confirmed one.
pub fn Placement.reclaim(edit self, server: ServerId) -> Bool {
  spec is_last = (old self).status(server) == :confirmed and (old self).count(:confirmed) == 1
  claim result == ((old self).status(server).is_kept and not is_last)
  claim if result { @status(server) == :removing } else { self == old self }

  if not @status(server).is_kept { return false }
  if @status(server) == :confirmed and @count(:confirmed) < 2 { return false }
  @entries[server] = Entry { version: @entries[server].version + 1, status: :removing }
  true
}

// A receipt for an earlier order is ignored, since its copy may have been removed since.
pub fn Placement.accept(edit self, server: ServerId, receipt: Receipt) {
  entry = @entries[server]
  if receipt.version != entry.version { return }
  match entry.status {
    :copying => if receipt.is_complete { @entries[server].status = :confirmed }
    :removing => @entries[server].status = :absent
    :absent | :confirmed => {}
  }
}
