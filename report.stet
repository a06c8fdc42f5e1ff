// What a machine has done so far, and what that cost.

pub data Report {
  // Reads and writes that completed, and those of them that reached another node's memory.
  accesses: Int = 0,
  remote_accesses: Int = 0,

  // Accesses that found their mapping hidden.
  samples: Int = 0,

  // Each of these copies a page once.
  moves: Int = 0,
  replications: Int = 0,

  // Replicas that a write removed.
  invalidations: Int = 0,

  // Replicas that gave up their frames to another page's only copy, to another replica or to a
  // loan.
  evictions: Int = 0,

  // Replicas that gave way to another replica without being idle. Each is also an eviction and a
  // replication, and costs nothing more.
  displacements: Int = 0,

  // Samples that called for a copy on a node that had no room for it.
  no_room: Int = 0,
}

// What each event costs, in nanoseconds. The defaults are rough figures for 4 KiB pages on a server
// with a few sockets. Prices only affect the report, and never where a page goes.
pub data Prices {
  // How much longer a remote access takes than a local one.
  remote_access: u32 = 60,

  // Copying a page to another node, and mapping it there.
  page_copy: u32 = 2_000,

  // Hiding a mapping, and taking the fault.
  sample: u32 = 1_000,

  // Taking a copy away from the processors that were using it, after a move, a write or an
  // eviction.
  removal: u32 = 1_000,
}

// The time that was lost, in nanoseconds, compared with a machine whose every access is local. A
// count times a price can be too large for an Int.
pub data Costs { remote: i128, copying: i128, sampling: i128 }

pub fn Costs.total(self) -> i128 { @remote + @copying + @sampling }

Costs is Shown {
  fn text(self) -> Text {
    "{@remote} ns on remote accesses, against {@copying} ns copying and {@sampling} ns sampling"
  }
}

pub fn Report.costs(self, prices: Prices = Prices {}) -> Costs {
  claim never panics

  copies = i128(@moves) + @replications
  removals = i128(@moves) + @invalidations + @evictions
  Costs {
    remote: i128(@remote_accesses) * prices.remote_access,
    copying: copies * prices.page_copy + removals * prices.removal,
    sampling: i128(@samples) * prices.sample,
  }
}

// Returns what has happened since an earlier report from the same machine.
pub fn Report.since(self, earlier: Report) -> Report {
  Report {
    accesses: @accesses - earlier.accesses,
    remote_accesses: @remote_accesses - earlier.remote_accesses,
    samples: @samples - earlier.samples,
    moves: @moves - earlier.moves,
    replications: @replications - earlier.replications,
    invalidations: @invalidations - earlier.invalidations,
    evictions: @evictions - earlier.evictions,
    displacements: @displacements - earlier.displacements,
    no_room: @no_room - earlier.no_room,
  }
}
