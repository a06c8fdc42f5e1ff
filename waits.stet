// Each node's replicas, ranked by how long they waited to be read. A wait is a power of two, so a
// node has a queue for each one, and nothing here takes longer as it gets more frames.
import ./queues { Queues }

// A machine runs for fewer than 2^53 accesses.
const exponent_count = 53

type Exponent = u8 where it < exponent_count

// A number of accesses, rounded down to a power of two.
pub type Wait { exponent: Exponent }

pub const shortest = Wait { exponent: 0 }

pub fn Wait.new(accesses: Int) -> Wait {
  require 1 <= accesses < 1 << exponent_count
  claim result.length() <= accesses < 2 * result.length()

  Wait { exponent: Exponent(accesses.bit_width() - 1) }
}

pub fn Wait.length(self) -> Int { 1 << Int(@exponent) }

pub type Ranking {
  pub readonly frame_count: Size,
  pub readonly node_count: Size,

  // Each frame's wait. The frames in a queue are in the order that their waits were set.
  waits: List<Wait>,
  queues: Queues,

  // The exponent of each node's longest wait, or 0 if it has no replica.
  longest: List<Exponent>,
}

fn queue_of(node: Size, exponent: Exponent) -> Size { node * exponent_count + exponent }

// Whether the frame is ranked among the node's.
pub spec fn Ranking.has(self, node: Int, frame: Int) -> Bool {
  @queues.has(node * exponent_count + @wait_in(frame).exponent, frame)
}

// The wait of a ranked frame.
pub spec fn Ranking.wait_in(self, frame: Int) -> Wait { @waits.get(frame) else shortest }

pub fn Ranking.new(frame_count: Size, node_count: Size) -> Ranking {
  Ranking {
    frame_count,
    node_count,
    waits: List.filled(frame_count, shortest),
    queues: Queues.new(frame_count, node_count * exponent_count),
    longest: List.filled(node_count, Exponent(0)),
  }
}

pub fn Ranking.wait(self, frame: u32) -> Wait { @waits[frame] }

// Adds a frame, as the node's newest with this wait.
pub fn Ranking.push(edit self, node: Size, frame: u32, wait: Wait) {
  @queues.push(queue_of(node, wait.exponent), frame)
  @waits[frame] = wait
  @longest[node] = max(@longest[node], wait.exponent)
}

// Takes one of the node's frames out, if it's ranked.
pub fn Ranking.remove(edit self, node: Size, frame: u32) {
  @queues.remove(frame)
  var longest = @longest[node]
  while longest > 0 and @queues.oldest(queue_of(node, longest)) is none { longest -= 1 }
  @longest[node] = longest
}

// Returns the node's frame with the longest wait, and of those the one that was added first.
pub fn Ranking.slowest(self, node: Size) -> u32? { @queues.oldest(queue_of(node, @longest[node])) }
