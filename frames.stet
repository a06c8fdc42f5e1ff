// The machine's physical memory. Frames are numbered across the whole machine, and each node owns a
// run of them.

// A page table entry has 28 bits for a frame. With 4 KiB pages, that's 1 TiB.
pub const max_frames = 1 << 28

pub type Frame = u32 where it < max_frames

// The frames of one node.
type Pool { first: Size, capacity: Size, free: List<Frame> } where free.size <= capacity

// A place in a node's queue of replicas, which is a doubly linked ring.
type Link { older: u32, newer: u32, page: u32 = 0 }

pub type Frames {
  // One word stands for all that a frame holds, which is enough to show a stale or a lost copy.
  contents: List<u64>,
  pools: List<Pool>,

  // There's a link for each frame, and then one for each node, which joins the ends of its queue. A
  // link that's in no queue points to itself.
  links: List<Link>,
}

// Takes the number of frames on each node.
pub fn Frames.new(capacities: [Size]) -> Frames {
  var pools = List<Pool>(), total = 0
  for capacity in capacities {
    free = List.filled_by(capacity, i => Frame(total + capacity - 1 - i))
    pools.push(Pool { first: total, capacity, free })
    total += capacity
  }

  links = List.filled_by(total + pools.size, at => unlinked(u32(at)))
  Frames { contents: List.filled(total, u64(0)), pools, links }
}

fn unlinked(at: u32) -> Link { Link { older: at, newer: at } }

pub fn Frames.load(self, frame: Frame) -> u64 { @contents[frame] }

pub fn Frames.store(edit self, frame: Frame, value: u64) { @contents[frame] = value }

pub fn Frames.used(self, node: Size) -> Size { @pools[node].capacity - @pools[node].free.size }

// Takes one of a node's free frames and fills it, or returns none if the node is full.
pub fn Frames.allocate(edit self, node: Size, value: u64) -> Frame? {
  frame = try @pools[node].free.pop()
  @contents[frame] = value
  frame
}

pub fn Frames.free(edit self, node: Size, frame: Frame) {
  edit pool = @pools[node]
  if not pool.first <= frame < pool.first + pool.capacity { panic("the frame is another node's") }
  pool.free.push(frame)
  @unmark_replica(frame)
}

fn Frames.queue_end(self, node: Size) -> u32 { u32(@contents.size + node) }

// Records that a frame holds its node's newest replica.
pub fn Frames.mark_replica(edit self, node: Size, frame: Frame, page: u32) {
  end = @queue_end(node)
  newest = @links[end].older
  @links[frame] = Link { older: newest, newer: end, page }
  @links[newest].newer = frame
  @links[end].older = frame
}

// Takes a frame out of its node's queue of replicas, if it's there.
pub fn Frames.unmark_replica(edit self, frame: Frame) {
  link = replace(edit @links[frame], unlinked(frame))
  if link.older == frame { return }
  @links[link.older].newer = link.newer
  @links[link.newer].older = link.older
}

pub fn Frames.is_full(self, node: Size) -> Bool { @pools[node].free.is_empty() }

// Returns the page of the replica that the node has held longest.
pub fn Frames.oldest_replica(self, node: Size) -> u32? {
  end = @queue_end(node)
  oldest = @links[end].newer
  if oldest == end { none } else { @links[oldest].page }
}
