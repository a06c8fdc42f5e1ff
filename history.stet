// The one word that's remembered about each page, and the decision that's made from it.
//
//   bits 0-5    the node of the last sample
//   bit 6       whether that sample was remote
//   bits 11-63  when the last cooling-off period began, or 0 if there hasn't been one

must not panic

pub const max_nodes = 64
pub type Node = Int where 0 <= it < max_nodes

// Time is counted in accesses, and the first is at 1. At 100 million a second, 53 bits last for
// nearly three years.
pub type Time = Int where 0 <= it < 1 << 53

pub type History = distinct u64

const node_mask: u64 = 0x3f
const remote_bit: u64 = 1 << 6
const time_shift = 11
const time_mask: u64 = ~((1 << time_shift) - 1)

// An access that found its mapping hidden. It's remote if its node has no copy of the page.
pub data Sample { node: Node, is_remote: Bool, time: Time }

// The cooling-off period is in accesses.
pub data Rules { cooling_off: Int }

pub type Decision = leave | move

pub const blank = History(0)

// The history of a page whose cooling-off period begins now. Earlier samples are forgotten, since
// they were taken when the page was somewhere else.
pub fn cooling_from(now: Time) -> History {
  claim result.cooling_since() == now and not result.was_remote()

  History(u64(now) << time_shift)
}

pub fn History.last_node(self) -> Node { Int(u64(self) & node_mask) }

pub fn History.was_remote(self) -> Bool { (u64(self) & remote_bit) != 0 }

pub fn History.cooling_since(self) -> Time { Int(u64(self) >> time_shift) }

pub fn History.after_sample(self, sample: Sample) -> History {
  claim result.last_node() == sample.node and result.was_remote() == sample.is_remote
  claim result.cooling_since() == @cooling_since()

  remote = if sample.is_remote { remote_bit } else { 0 }
  History((u64(self) & time_mask) | remote | u64(sample.node))
}

fn History.is_cooling(self, now: Time, rules: Rules) -> Bool {
  @cooling_since() != 0 and now - @cooling_since() <= rules.cooling_off
}

// Says what to do with a page, given its history from before this sample.
pub fn History.decide(self, sample: Sample, rules: Rules) -> Decision {
  if not sample.is_remote or @is_cooling(sample.time, rules) { return :leave }
  if @was_remote() and @last_node() == sample.node { :move } else { :leave }
}
