// The machine's physical memory. Frames are numbered across the whole machine, and each node owns a
// run of them.
import ./queues { Queues }
import ./waits { Ranking, Wait }

// A page table entry has 28 bits for a frame. With 4 KiB pages, that's 1 TiB.
pub const max_frames = 1 << 28

pub type Frame = u32 where it < max_frames

// The frames of one node. The first few in the free list may be lent, and aren't handed out.
type Pool { first: Size, capacity: Size, free: List<Frame>, lent: Size = 0 }
  where lent <= free.size <= capacity
  claim every frame in @free { @first <= frame < @first + @capacity }
  claim every j in 0..@free.size {
    every i in 0..j { @free[i] != @free[j] }
  }

pub type Frames {
  // One word stands for all that a frame holds, which is enough to show a stale or a lost copy.
  contents: List<u64>,
  pools: List<Pool>,

  // The frames that hold replicas, ranked by their waits, and the page in each.
  replicas: Ranking,
  pages: List<u32>,

  // Those whose replicas are idle, in the order that they became so.
  idle: Queues,
}
  // No frame belongs to two nodes.
  claim every j in 0..@pools.size {
    every i in 0..j { @pools[i].first + @pools[i].capacity <= @pools[j].first }
  }
  claim every pool in @pools { pool.first + pool.capacity <= @contents.size }
  claim @contents.size <= max_frames

  // A node's replicas are in its own frames.
  claim @replicas.frame_count == @contents.size and @replicas.node_count == @pools.size
  claim @pages.size == @contents.size
  claim every n in 0..@pools.size {
    every f: Int {
      if @holds_replica(n, f) { @owns(n, f) }
    }
  }

  // Only a replica is ever idle.
  claim @idle.frame_count == @contents.size and @idle.queue_count == @pools.size
  claim every n in 0..@pools.size {
    every f: Int {
      if @is_idle(n, f) { @holds_replica(n, f) }
    }
  }

  // A frame always belongs to the same node, even while it's lent.
  claim every method { @has_layout_of(old self) }
  claim every method except [set_count] { @has_counts_of(old self) }

  claim every method except [mark_replica, set_wait] {
    every f: Frame { @wait_in(f) == (old self).wait_in(f) }
  }

pub spec fn Frames.node_count(self) -> Int { @pools.size }

// How many frames the node was made with.
pub spec fn Frames.capacity(self, node: Int) -> Int {
  if 0 <= node < @pools.size { @pools[node].capacity } else { 0 }
}

// How many of those aren't lent.
pub spec fn Frames.frame_count(self, node: Int) -> Int {
  if 0 <= node < @pools.size { @pools[node].capacity - @pools[node].lent } else { 0 }
}

pub spec fn Frames.owns(self, node: Int, frame: Int) -> Bool {
  0 <= node < @pools.size
    and @pools[node].first <= frame < @pools[node].first + @pools[node].capacity
}

pub spec fn Frames.has_layout_of(self, other: Frames) -> Bool {
  @contents.size == other.contents.size
    and @pools.size == other.pools.size
    and every n in 0..@pools.size {
      @pools[n].first == other.pools[n].first and @pools[n].capacity == other.pools[n].capacity
    }
}

pub spec fn Frames.has_counts_of(self, other: Frames) -> Bool {
  every n in 0..@pools.size { @frame_count(n) == other.frame_count(n) }
}

pub spec fn Frames.differs_only_in_idle(self, other: Frames) -> Bool {
  identical(@contents, other.contents)
    and identical(@pools, other.pools)
    and identical(@replicas, other.replicas)
    and identical(@pages, other.pages)
}

// Whether this is one of the node's frames, and is in use.
pub spec fn Frames.is_taken(self, node: Int, frame: Frame) -> Bool {
  @owns(node, frame) and not @pools[node].free.has(frame)
}

pub spec fn Frames.free_count(self, node: Int) -> Int {
  if 0 <= node < @pools.size { @pools[node].free.size - @pools[node].lent } else { 0 }
}

pub spec fn Frames.word(self, frame: Frame) -> u64 {
  if frame < @contents.size { @contents[frame] } else { 0 }
}

// Whether this is one of the node's frames, and holds a replica.
pub spec fn Frames.holds_replica(self, node: Int, frame: Int) -> Bool { @replicas.has(node, frame) }

// Whether this is one of the node's frames, and holds an idle replica.
pub spec fn Frames.is_idle(self, node: Int, frame: Int) -> Bool { @idle.has(node, frame) }

pub spec fn Frames.is_slowest(self, node: Int, frame: Int) -> Bool {
  opaque

  @holds_replica(node, frame) and every f: Frame {
    if @holds_replica(node, f) { @wait_in(f) <= @wait_in(frame) }
  }
}

// What has_wait_at_least has to answer. This looks at every frame, and that only at the slowest.
pub spec fn Frames.has_wait_at_least_spec(self, node: Int, length: Int) -> Bool {
  opaque

  any f: Frame { @holds_replica(node, f) and @wait_in(f) >= length }
}

// The page whose replica the frame holds.
pub spec fn Frames.page_in(self, frame: Int) -> u32 {
  if 0 <= frame < @pages.size { @pages[frame] } else { 0 }
}

// The length of the wait of the frame's replica.
pub spec fn Frames.wait_in(self, frame: Int) -> Int {
  opaque

  claim result >= 1

  @replicas.wait_in(frame).length()
}

// Takes the number of frames on each node.
pub fn Frames.new(capacities: [Size]) -> Frames {
  require capacities.sum() <= max_frames
  claim result.node_count() == capacities.size
  claim every n in 0..capacities.size {
    every f: Frame { not result.holds_replica(n, f) }
  }

  claim every n, capacity in capacities {
    result.capacity(n) == result.frame_count(n) == result.free_count(n) == capacity
  }

  var pools = List<Pool>(), total = 0
  for node, capacity in capacities {
    invariant pools.size == node and total == capacities[..node].sum()
    invariant every n, pool in pools {
      pool.capacity == capacities[n]
        and pool.free.size == pool.capacity
        and pool.lent == 0
        and pool.first + pool.capacity <= total
    }

    invariant every j in 0..node {
      every i in 0..j { pools[i].first + pools[i].capacity <= pools[j].first }
    }

    free = List.filled_by(capacity, i => Frame(total + capacity - 1 - i))
    pools.push(Pool { first: total, capacity, free })
    total += capacity
  }

  Frames {
    contents: List.filled(total, u64(0)),
    pools,
    replicas: Ranking.new(total, pools.size),
    pages: List.filled(total, u32(0)),
    idle: Queues.new(total, pools.size),
  }
}

pub fn Frames.load(self, frame: Frame) -> u64 {
  claim result == @word(frame)

  @contents[frame]
}

pub fn Frames.store(edit self, frame: Frame, value: u64) {
  claim every f: Frame {
    @word(f) == if f == frame { value } else { (old self).word(f) }
  }

  @contents[frame] = value
}

pub fn Frames.used(self, node: Size) -> Size {
  claim result == @frame_count(node) - @free_count(node)

  @pools[node].capacity - @pools[node].free.size
}

pub fn Frames.count(self, node: Size) -> Size {
  claim result == @frame_count(node)

  @pools[node].capacity - @pools[node].lent
}

// How many frames the node has when none is lent.
pub fn Frames.max_count(self, node: Size) -> Size {
  claim result == @capacity(node)

  @pools[node].capacity
}

// Lends free frames, or takes lent ones back, so that the node has this many.
pub fn Frames.set_count(edit self, node: Size, count: Size) {
  proved require node < @node_count() and @used(node) <= count <= @capacity(node)
  claim if count == (old self).frame_count(node) { identical(self, old self) }
  claim every n in 0..@node_count() {
    @frame_count(n) == if n == node { count } else { (old self).frame_count(n) }
  }

  @pools[node].lent = @pools[node].capacity - count
}

// Takes one of a node's free frames and fills it, or returns none if the node is full.
pub fn Frames.allocate(edit self, node: Size, value: u64) -> Frame? {
  claim (result is none) == ((old self).free_count(node) == 0)
  claim if result is some(taken) {
    not (old self).is_taken(node, taken)
  } else {
    identical(self, old self)
  }

  claim every f: Frame {
    @word(f) == if result == f { value } else { (old self).word(f) }
  }

  claim every n in 0..@node_count() {
    @free_count(n) == (old self).free_count(n) - Int(n == node and result is not none)
  }

  claim every n in 0..@node_count() {
    every f: Frame {
      @is_taken(n, f) == ((old self).is_taken(n, f) or (n == node and result == f))
    }
  }

  if @is_full(node) { return none }
  frame = @pools[node].free.pop() else panic("a node that isn't full has a free frame")
  @contents[frame] = value
  frame
}

pub fn Frames.free(edit self, node: Size, frame: Frame) {
  proved require @is_taken(node, frame)
  claim every n in 0..@node_count() { @free_count(n) == (old self).free_count(n) + Int(n == node) }
  claim every n in 0..@node_count() {
    every f: Frame {
      @is_taken(n, f) == ((old self).is_taken(n, f) and f != frame)
    }
  }

  claim every n in 0..@node_count() {
    every f: Frame {
      @holds_replica(n, f) == ((old self).holds_replica(n, f) and f != frame)
    }
  }

  claim every n in 0..@node_count() {
    every f: Frame { @is_idle(n, f) == ((old self).is_idle(n, f) and f != frame) }
  }

  claim every f: Frame { f == frame or @page_in(f) == (old self).page_in(f) }

  edit pool = @pools[node]
  if not pool.first <= frame < pool.first + pool.capacity { panic("the frame is another node's") }
  proof pigeonhole_in_range(pool.free + [frame], f => f, pool.first, pool.first + pool.capacity)
  pool.free.push(frame)
  @unmark_replica(node, frame)
}

// Records that a frame holds its node's newest replica.
pub fn Frames.mark_replica(edit self, node: Size, frame: Frame, page: u32, wait: Wait) {
  proved require @owns(node, frame) and not @holds_replica(node, frame)
  claim every n in 0..@node_count() {
    every f: Frame {
      @holds_replica(n, f) == ((old self).holds_replica(n, f) or (n == node and f == frame))
    }
  }

  claim every f: Frame {
    @page_in(f) == if f == frame { page } else { (old self).page_in(f) }
  }

  claim every f: Frame {
    @wait_in(f) == if f == frame { wait.length() } else { (old self).wait_in(f) }
  }

  @replicas.push(node, frame, wait)
  @pages[frame] = page
}

// Gives a replica a new wait, and makes it the last to go of those that have that wait.
pub fn Frames.set_wait(edit self, node: Size, frame: Frame, wait: Wait) {
  proved require @holds_replica(node, frame)
  claim every n in 0..@node_count() {
    every f: Frame { @holds_replica(n, f) == (old self).holds_replica(n, f) }
  }

  claim every f: Frame {
    @wait_in(f) == if f == frame { wait.length() } else { (old self).wait_in(f) }
  }

  @replicas.remove(node, frame)
  @replicas.push(node, frame, wait)
}

pub fn Frames.wait(self, frame: Frame) -> Wait {
  claim result.length() == @wait_in(frame)

  @replicas.wait(frame)
}

// Records that a frame no longer holds a replica, if it did.
fn Frames.unmark_replica(edit self, node: Size, frame: Frame) {
  proved require @owns(node, frame)
  claim every n in 0..@node_count() {
    every f: Frame {
      @holds_replica(n, f) == ((old self).holds_replica(n, f) and f != frame)
    }
  }

  claim every n in 0..@node_count() {
    every f: Frame { @is_idle(n, f) == ((old self).is_idle(n, f) and f != frame) }
  }

  claim every f: Frame { f == frame or @page_in(f) == (old self).page_in(f) }

  @replicas.remove(node, frame)
  @idle.remove(frame)
}

// Records that a frame's replica is idle. If it already was, it keeps its place in the queue.
pub fn Frames.mark_idle(edit self, node: Size, frame: Frame) {
  proved require @holds_replica(node, frame)
  claim every n in 0..@node_count() {
    every f: Frame {
      @is_idle(n, f) == ((old self).is_idle(n, f) or (n == node and f == frame))
    }
  }

  if not @idle.contains(frame) { @idle.push(node, frame) }
}

pub fn Frames.mark_busy(edit self, frame: Frame) {
  proved require any n in 0..@node_count() { @owns(n, frame) }
  claim every n in 0..@node_count() {
    every f: Frame { @is_idle(n, f) == ((old self).is_idle(n, f) and f != frame) }
  }

  @idle.remove(frame)
}

pub fn Frames.is_full(self, node: Size) -> Bool {
  claim result == (@free_count(node) == 0)

  @pools[node].free.size == @pools[node].lent
}

pub fn Frames.has_idle(self, node: Size) -> Bool {
  proved require node < @node_count()
  claim result == any f: Frame { @is_idle(node, f) }

  @idle.oldest(node) is not none
}

// Whether the node has a replica whose wait is at least this long.
pub fn Frames.has_wait_at_least(self, node: Size, length: Int) -> Bool {
  proved require node < @node_count()
  claim result == @has_wait_at_least_spec(node, length)

  @replicas.slowest(node) is some(frame) and @replicas.wait(frame).length() >= length
}

// Returns the page of the node's slowest replica.
pub fn Frames.slowest_replica(self, node: Size) -> u32? {
  proved require node < @node_count()
  claim if result is some(page) {
    any f: Frame { @is_slowest(node, f) and @page_in(f) == page }
  }

  claim if result is none {
    every f: Frame { not @holds_replica(node, f) }
  }

  @pages[try @replicas.slowest(node)]
}

// Returns the page of the node's replica that has been idle longest.
pub fn Frames.longest_idle(self, node: Size) -> u32? {
  proved require node < @node_count()
  claim if result is some(page) {
    any f: Frame { @is_idle(node, f) and @page_in(f) == page }
  }

  claim if result is none {
    every f: Frame { not @is_idle(node, f) }
  }

  @pages[try @idle.oldest(node)]
}
