// Each node's replicas, ranked by how long they waited to be read. A wait is a power of two, so a
// node has a queue for each one, and nothing here takes longer as it gets more frames.
import ./queues { Queues }

// A machine runs for fewer than 2^53 accesses.
const exponent_count = 53

type Exponent = u8 where it < exponent_count

// A number of accesses, rounded down to a power of two.
pub type Wait { exponent: Exponent }

pub const shortest = Wait { exponent: 0 }

// The largest power of two that's no more than a positive number.
pub spec fn rounded_down(number: Int) -> Int {
  opaque

  claim result >= 1

  if number < 2 { 1 } else { 2 * rounded_down(number / 2) }
}

pub fn Wait.new(accesses: Int) -> Wait {
  require 1 <= accesses < 1 << exponent_count
  claim result.length() == rounded_down(accesses)

  exponent = Exponent(accesses.bit_width() - 1)
  proof rounds_to_its_top_bit(accesses, exponent)
  Wait { exponent }
}

pub fn Wait.length(self) -> Int { 1 << Int(@exponent) }

pub type Ranking {
  pub readonly frame_count: Size,
  pub readonly node_count: Size,

  // Each frame's wait. The frames in a queue are in the order that their waits were set.
  waits: List<Wait>,
  queues: Queues,

  // The exponent of each node's longest wait, or 0 if it has no replica.
  longest: List<Exponent>,
}
  claim @waits.size == @frame_count == @queues.frame_count
  claim @longest.size == @node_count and @queues.queue_count == @node_count * exponent_count

  // A frame is only ever in the queue for its wait.
  claim every q in 0..@queues.queue_count {
    every f: Int {
      if @queues.has(q, f) { q % exponent_count == @wait_in(f).exponent }
    }
  }
  claim every n in 0..@node_count {
    every f: Int {
      if @has(n, f) { @wait_in(f).exponent <= @longest[n] }
    }
  }
  claim every n in 0..@node_count {
    @longest[n] == 0 or any f: Int { @queues.has(n * exponent_count + @longest[n], f) }
  }

  claim every method {
    @frame_count == old @frame_count and @node_count == old @node_count
  }

fn queue_of(node: Size, exponent: Exponent) -> Size { node * exponent_count + exponent }

// Whether the frame is ranked among the node's.
pub spec fn Ranking.has(self, node: Int, frame: Int) -> Bool {
  @queues.has(node * exponent_count + @wait_in(frame).exponent, frame)
}

// The wait of a ranked frame.
pub spec fn Ranking.wait_in(self, frame: Int) -> Wait { @waits.get(frame) else shortest }

pub fn Ranking.new(frame_count: Size, node_count: Size) -> Ranking {
  claim result.frame_count == frame_count and result.node_count == node_count
  claim every n in 0..node_count {
    every f: Int { not result.has(n, f) }
  }

  Ranking {
    frame_count,
    node_count,
    waits: List.filled(frame_count, shortest),
    queues: Queues.new(frame_count, node_count * exponent_count),
    longest: List.filled(node_count, Exponent(0)),
  }
}

pub fn Ranking.wait(self, frame: u32) -> Wait {
  claim result == @wait_in(frame)

  @waits[frame]
}

// Adds a frame, as the node's newest with this wait.
pub fn Ranking.push(edit self, node: Size, frame: u32, wait: Wait) {
  proved require node < @node_count and frame < @frame_count
  proved require every n in 0..@node_count { not @has(n, frame) }
  claim never panics
  claim every n in 0..@node_count {
    every f: Int {
      @has(n, f) == ((old self).has(n, f) or (n == node and f == frame))
    }
  }

  claim every f: Int {
    @wait_in(f) == if f == frame { wait } else { (old self).wait_in(f) }
  }

  @queues.push(queue_of(node, wait.exponent), frame)
  @waits[frame] = wait
  @longest[node] = max(@longest[node], wait.exponent)
}

// Takes one of the node's frames out, if it's ranked.
pub fn Ranking.remove(edit self, node: Size, frame: u32) {
  proved require node < @node_count and frame < @frame_count
  proved require every n in 0..@node_count { n == node or not @has(n, frame) }
  claim never panics
  claim every n in 0..@node_count {
    every f: Int { @has(n, f) == ((old self).has(n, f) and f != frame) }
  }

  claim every f: Int { @wait_in(f) == (old self).wait_in(f) }

  @queues.remove(frame)
  var longest = @longest[node]
  while longest > 0 and @queues.oldest(queue_of(node, longest)) is none {
    invariant every f: Int {
      if @has(node, f) { @wait_in(f).exponent <= longest }
    }

    longest -= 1
  }

  @longest[node] = longest
}

// Returns the node's frame with the longest wait, and of those the one that was added first.
pub fn Ranking.slowest(self, node: Size) -> u32? {
  proved require node < @node_count
  claim never panics
  claim if result is some(frame) {
    @has(node, frame) and every f: Int {
      if @has(node, f) { @wait_in(f).length() <= @wait_in(frame).length() }
    }
  }

  claim if result is none {
    every f: Int { not @has(node, f) }
  }

  @queues.oldest(queue_of(node, @longest[node]))
}

proof fn rounds_to_its_top_bit(number: Int, exponent: Int) {
  require 0 <= exponent < exponent_count, 1 << exponent <= number < 2 << exponent
  decreases exponent
  claim rounded_down(number) == 1 << exponent

  if exponent > 0 { rounds_to_its_top_bit(number / 2, exponent - 1) }
}
