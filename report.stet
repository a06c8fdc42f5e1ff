// What a machine has done so far.

pub data Report {
  // Reads and writes that completed, and those of them that reached another node's memory.
  accesses: Int = 0,
  remote_accesses: Int = 0,

  // Accesses that found their mapping hidden.
  samples: Int = 0,

  moves: Int = 0,

  // Samples that called for a copy on a node that had no room for it.
  no_room: Int = 0,
}
