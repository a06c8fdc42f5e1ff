// The machine's physical memory. Frames are numbered across the whole machine, and each node owns a
// run of them.

// A page table entry has 28 bits for a frame. With 4 KiB pages, that's 1 TiB.
pub const max_frames = 1 << 28

pub type Frame = u32 where it < max_frames

// The frames of one node.
type Pool { first: Size, capacity: Size, free: List<Frame> } where free.size <= capacity

pub type Frames {
  // One word stands for all that a frame holds, which is enough to show a stale or a lost copy.
  contents: List<u64>,
  pools: List<Pool>,
}

// Takes the number of frames on each node.
pub fn Frames.new(capacities: [Size]) -> Frames {
  var pools = List<Pool>(), total = 0
  for capacity in capacities {
    free = List.filled_by(capacity, i => Frame(total + capacity - 1 - i))
    pools.push(Pool { first: total, capacity, free })
    total += capacity
  }

  Frames { contents: List.filled(total, u64(0)), pools }
}

pub fn Frames.load(self, frame: Frame) -> u64 { @contents[frame] }

pub fn Frames.store(edit self, frame: Frame, value: u64) { @contents[frame] = value }

pub fn Frames.used(self, node: Size) -> Size { @pools[node].capacity - @pools[node].free.size }

// Takes one of a node's free frames and fills it, or returns none if the node is full.
pub fn Frames.allocate(edit self, node: Size, value: u64) -> Frame? {
  frame = try @pools[node].free.pop()
  @contents[frame] = value
  frame
}

pub fn Frames.free(edit self, node: Size, frame: Frame) {
  edit pool = @pools[node]
  if not pool.first <= frame < pool.first + pool.capacity { panic("the frame is another node's") }
  pool.free.push(frame)
}
