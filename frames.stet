// The machine's physical memory. Frames are numbered across the whole machine, and each node owns a
// run of them.

// A page table entry has 28 bits for a frame. With 4 KiB pages, that's 1 TiB.
pub const max_frames = 1 << 28

pub type Frame = u32 where it < max_frames

// The frames of one node.
type Pool { first: Size, capacity: Size, free: List<Frame> } where free.size <= capacity
  claim every frame in @free { @first <= frame < @first + @capacity }
  claim every j in 0..@free.size {
    every i in 0..j { @free[i] != @free[j] }
  }

// A place in a node's queue of replicas, which is a doubly linked ring.
type Link { older: u32, newer: u32, page: u32 = 0 }

// For proofs only: a number for each frame, which rises along a queue from its oldest replica. That
// rules out a ring of links that has come loose from its queue.
spec data Numbers { items: List<Int> }
type Ranks { numbers: ProofOnly<Numbers> }

// Nothing is stored, so this only lets a machine be compared.
Ranks is Equal {
  fn equals(self, _other: Ranks) -> Bool { true }
}

pub type Frames {
  // One word stands for all that a frame holds, which is enough to show a stale or a lost copy.
  contents: List<u64>,
  pools: List<Pool>,

  // There's a link for each frame, and then one for each node, which joins the ends of its queue. A
  // link that's in no queue points to itself.
  links: List<Link>,
  ranks: Ranks,
}
  // No frame belongs to two nodes.
  claim every j in 0..@pools.size {
    every i in 0..j { @pools[i].first + @pools[i].capacity <= @pools[j].first }
  }
  claim every pool in @pools { pool.first + pool.capacity <= @contents.size }
  claim @contents.size <= max_frames

  // Each node's links make one ring, and no other link leads into it.
  claim @links.size == @contents.size + @pools.size and @links.size <= 1 << 32
  claim @ranks.numbers.items.size == @contents.size
  claim every f in 0..@contents.size { @links[f].older != f or @links[f].newer == f }
  claim every n in 0..@pools.size {
    every at, link in @links {
      if @is_in_ring(n, at) {
        @is_in_ring(n, link.older)
          and @links[link.older].newer == at
          and @is_in_ring(n, link.newer)
          and @links[link.newer].older == at
      }
    }
  }
  claim every n in 0..@pools.size {
    every at, link in @links {
      if @is_queued(n, at) and link.older < @contents.size { @rank(link.older) < @rank(at) }
    }
  }
  claim every rank in @ranks.numbers.items { rank >= 0 }

  // A node never gains or loses a frame.
  claim every method { @has_layout_of(old self) }

pub spec fn Frames.node_count(self) -> Int { @pools.size }

pub spec fn Frames.capacity(self, node: Int) -> Int {
  if 0 <= node < @pools.size { @pools[node].capacity } else { 0 }
}

pub spec fn Frames.owns(self, node: Int, frame: Int) -> Bool {
  0 <= node < @pools.size
    and @pools[node].first <= frame < @pools[node].first + @pools[node].capacity
}

pub spec fn Frames.has_layout_of(self, other: Frames) -> Bool {
  @contents.size == other.contents.size
    and @pools.size == other.pools.size
    and every n in 0..@pools.size {
      @pools[n].first == other.pools[n].first and @pools[n].capacity == other.pools[n].capacity
    }
}

// Whether this is one of the node's frames, and is in use.
pub spec fn Frames.is_taken(self, node: Int, frame: Frame) -> Bool {
  @owns(node, frame) and not @pools[node].free.has(frame)
}

pub spec fn Frames.free_count(self, node: Int) -> Int {
  if 0 <= node < @pools.size { @pools[node].free.size } else { 0 }
}

pub spec fn Frames.word(self, frame: Frame) -> u64 {
  if frame < @contents.size { @contents[frame] } else { 0 }
}

// Whether this is one of the node's frames, and is in its queue of replicas.
pub spec fn Frames.is_queued(self, node: Int, frame: Int) -> Bool {
  @owns(node, frame) and frame < @links.size and @links[frame].older != frame
}

// The page that a queued frame holds.
pub spec fn Frames.page_in(self, frame: Int) -> u32 {
  if 0 <= frame < @links.size { @links[frame].page } else { 0 }
}

spec fn Frames.is_in_ring(self, node: Int, at: Int) -> Bool {
  at == @contents.size + node or @is_queued(node, at)
}

spec fn Frames.rank(self, frame: Int) -> Int { @ranks.numbers.items.get(frame) else 0 }

// Takes the number of frames on each node.
pub fn Frames.new(capacities: [Size]) -> Frames {
  require capacities.sum() <= max_frames
  claim result.node_count() == capacities.size
  claim every n in 0..capacities.size {
    every f: Frame { not result.is_queued(n, f) }
  }

  claim every n, capacity in capacities {
    result.capacity(n) == capacity and result.free_count(n) == capacity
  }

  var pools = List<Pool>(), total = 0
  for node, capacity in capacities {
    invariant pools.size == node and total == capacities[..node].sum()
    invariant every n, pool in pools {
      pool.capacity == capacities[n]
        and pool.free.size == pool.capacity
        and pool.first + pool.capacity <= total
    }

    invariant every j in 0..node {
      every i in 0..j { pools[i].first + pools[i].capacity <= pools[j].first }
    }

    free = List.filled_by(capacity, i => Frame(total + capacity - 1 - i))
    pools.push(Pool { first: total, capacity, free })
    total += capacity
  }

  links = List.filled_by(total + pools.size, at => unlinked(u32(at)))
  ranks = Ranks { numbers: proof_only(Numbers { items: range_list(0, total) }) }
  Frames { contents: List.filled(total, u64(0)), pools, links, ranks }
}

fn unlinked(at: u32) -> Link { Link { older: at, newer: at } }

pub fn Frames.load(self, frame: Frame) -> u64 {
  claim result == @word(frame)

  @contents[frame]
}

pub fn Frames.store(edit self, frame: Frame, value: u64) {
  claim every f: Frame {
    @word(f) == if f == frame { value } else { (old self).word(f) }
  }

  @contents[frame] = value
}

pub fn Frames.used(self, node: Size) -> Size {
  claim result == @capacity(node) - @free_count(node)

  @pools[node].capacity - @pools[node].free.size
}

// Takes one of a node's free frames and fills it, or returns none if the node is full.
pub fn Frames.allocate(edit self, node: Size, value: u64) -> Frame? {
  claim (result is none) == ((old self).free_count(node) == 0)
  claim if result is some(taken) {
    not (old self).is_taken(node, taken)
  } else {
    identical(self, old self)
  }

  claim every f: Frame {
    @word(f) == if result == f { value } else { (old self).word(f) }
  }

  claim every n in 0..@node_count() {
    @free_count(n) == (old self).free_count(n) - Int(n == node and result is not none)
  }

  claim every n in 0..@node_count() {
    every f: Frame {
      @is_taken(n, f) == ((old self).is_taken(n, f) or (n == node and result == f))
    }
  }

  frame = try @pools[node].free.pop()
  @contents[frame] = value
  frame
}

pub fn Frames.free(edit self, node: Size, frame: Frame) {
  proved require @is_taken(node, frame)
  claim every n in 0..@node_count() { @free_count(n) == (old self).free_count(n) + Int(n == node) }
  claim every n in 0..@node_count() {
    every f: Frame {
      @is_taken(n, f) == ((old self).is_taken(n, f) and f != frame)
    }
  }

  claim every n in 0..@node_count() {
    every f: Frame {
      @is_queued(n, f) == ((old self).is_queued(n, f) and f != frame)
    }
  }

  claim every f: Frame { f == frame or @page_in(f) == (old self).page_in(f) }

  edit pool = @pools[node]
  if not pool.first <= frame < pool.first + pool.capacity { panic("the frame is another node's") }
  proof pigeonhole_in_range(pool.free + [frame], f => f, pool.first, pool.first + pool.capacity)
  pool.free.push(frame)
  @unmark_replica(frame)
}

fn Frames.queue_end(self, node: Size) -> u32 { u32(@contents.size + node) }

// Records that a frame holds its node's newest replica.
pub fn Frames.mark_replica(edit self, node: Size, frame: Frame, page: u32) {
  proved require @owns(node, frame) and not @is_queued(node, frame)
  claim every n in 0..@node_count() {
    every f: Frame {
      @is_queued(n, f) == ((old self).is_queued(n, f) or (n == node and f == frame))
    }
  }

  claim every f: Frame {
    @page_in(f) == if f == frame { page } else { (old self).page_in(f) }
  }

  end = @queue_end(node)
  newest = @links[end].older
  spec rank = @rank(newest) + 1
  @links[frame] = Link { older: newest, newer: end, page }
  @links[newest].newer = frame
  @links[end].older = frame
  @ranks.numbers = proof_only(Numbers { items: @ranks.numbers.items.with_item_at(frame, rank) })
}

// Takes a frame out of its node's queue of replicas, if it's there.
fn Frames.unmark_replica(edit self, frame: Frame) {
  proved require any n in 0..@node_count() { @owns(n, frame) }
  claim every n in 0..@node_count() {
    every f: Frame {
      @is_queued(n, f) == ((old self).is_queued(n, f) and f != frame)
    }
  }

  claim every f: Frame { f == frame or @page_in(f) == (old self).page_in(f) }

  link = replace(edit @links[frame], unlinked(frame))
  if link.older == frame { return }
  @links[link.older].newer = link.newer
  @links[link.newer].older = link.older
}

pub fn Frames.is_full(self, node: Size) -> Bool {
  claim result == (@free_count(node) == 0)

  @pools[node].free.is_empty()
}

// Returns the page of the replica that the node has held longest.
pub fn Frames.oldest_replica(self, node: Size) -> u32? {
  claim if result is some(page) {
    any f: Frame { @is_queued(node, f) and @page_in(f) == page }
  }

  claim if result is none {
    every f: Frame { not @is_queued(node, f) }
  }

  end = @queue_end(node)
  oldest = @links[end].newer
  prove every f: Frame {
    if @is_queued(node, f) { oldest != end }
  } by {
    leads_to_the_end(self, node, f)
  }

  prove if oldest != end { @is_queued(node, oldest) and oldest < max_frames }
  if oldest == end { none } else { @links[oldest].page }
}

// The older links from any queued frame lead to its queue's end, so that queue doesn't look empty.
proof fn leads_to_the_end(frames: Frames, node: Int, frame: Int) {
  require frames.is_queued(node, frame)
  decreases frames.rank(frame)
  claim frames.links[frames.contents.size + node].newer != frames.contents.size + node

  older = frames.links[frame].older
  if older != frames.contents.size + node { leads_to_the_end(frames, node, older) }
}
