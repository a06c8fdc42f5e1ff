// What a machine has done so far.

pub data Report {
  // Reads and writes that completed, and those of them that reached another node's memory.
  accesses: Int = 0,
  remote_accesses: Int = 0,

  // Accesses that found their mapping hidden.
  samples: Int = 0,

  // Each of these copies a page once.
  moves: Int = 0,
  replications: Int = 0,

  // Copies that a write removed.
  invalidations: Int = 0,

  // Replicas that gave up their frames to another page's only copy.
  evictions: Int = 0,

  // Samples that called for a copy on a node that had no room for it.
  no_room: Int = 0,
}
