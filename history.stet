// The one word that's remembered about each page, and the decision that's made from it.
//
//   bits 0-5    the node of the last sample
//   bit 6       whether that sample was remote, unless a cooling-off period has begun since
//   bits 7-9    the number of samples since the last write, up to max_reads
//   bit 10      whether those came from more than one node
//   bits 11-63  when the last cooling-off period began, or 0 if there hasn't been one

must not panic

pub const max_nodes = 64
pub type Node = Int where 0 <= it < max_nodes

// Time is counted in accesses, and the first is at 1. At 100 million a second, 53 bits last for
// nearly three years.
pub type Time = Int where 0 <= it < 1 << 53

// The count of read samples stops here, which fills its three bits. Other claims take their limit
// from this constant, so this one holds it to the figure that users are given.
pub const max_reads = 7

claim max_reads == 7

// The number of read samples that makes a page count as read-only. It takes two to show that a page
// is shared.
pub type ReadCount = Int where 2 <= it <= max_reads

pub type History = distinct u64

const node_mask: u64 = 0x3f
const remote_bit: u64 = 1 << 6
const reads_shift = 7
const shared_bit: u64 = 1 << 10
const time_shift = 11
const time_mask: u64 = ~((1 << time_shift) - 1)

// An access that found its mapping hidden. It's remote if its node has no copy of the page.
pub data Sample { node: Node, is_remote: Bool, is_write: Bool, time: Time }

// The cooling-off period is in accesses.
pub data Rules { cooling_off: Int, reads_to_replicate: ReadCount? }

pub type Decision = leave | move | replicate

pub const blank = History(0)

pub fn History.last_node(self) -> Node { Int(u64(self) & node_mask) }

pub fn History.was_remote(self) -> Bool { (u64(self) & remote_bit) != 0 }

pub fn History.reads(self) -> Int { Int((u64(self) >> reads_shift) & max_reads) }

pub fn History.is_shared(self) -> Bool { (u64(self) & shared_bit) != 0 }

pub fn History.cooling_since(self) -> Time { Int(u64(self) >> time_shift) }

pub spec fn History.has_reads_of(self, other: History) -> Bool {
  @reads() == other.reads()
    and @is_shared() == other.is_shared()
    and @last_node() == other.last_node()
}

// Begins a cooling-off period. It takes two new samples to move the page, but its read samples
// still count toward replicating it.
pub fn History.cooling_from(self, now: Time) -> History {
  claim result.cooling_since() == now and not result.was_remote()
  claim result.has_reads_of(self)

  History((u64(self) & ~(time_mask | remote_bit)) | (u64(now) << time_shift))
}

// Every write counts here, and not only those that are sampled.
pub fn History.after_write(self) -> History {
  claim result.reads() == 0 and not result.is_shared()
  claim result.last_node() == @last_node() and result.was_remote() == @was_remote()
  claim result.cooling_since() == @cooling_since()

  History(u64(self) & (time_mask | remote_bit | node_mask))
}

pub fn History.after_sample(self, sample: Sample) -> History {
  claim result.last_node() == sample.node and result.was_remote() == sample.is_remote
  claim result.cooling_since() == @cooling_since()
  claim result.reads() == if sample.is_write { 0 } else { min(@reads() + 1, max_reads) }
  claim result.is_shared()
    == (not sample.is_write and @reads() > 0 and (@is_shared() or @last_node() != sample.node))

  var word = (u64(self) & time_mask) | u64(sample.node)
  if sample.is_remote { word |= remote_bit }
  if sample.is_write { return History(word) }

  if @reads() > 0 and (@is_shared() or @last_node() != sample.node) { word |= shared_bit }
  History(word | (u64(min(@reads() + 1, max_reads)) << reads_shift))
}

fn History.is_cooling(self, now: Time, rules: Rules) -> Bool {
  @cooling_since() != 0 and now - @cooling_since() <= rules.cooling_off
}

// A page that has replicas is always read-only, until the write that removes them.
pub fn History.is_read_only(self, rules: Rules) -> Bool {
  rules.reads_to_replicate is some(needed) and @reads() >= needed
}

// Says what to do with a page, given its history from before this sample.
pub fn History.decide(self, sample: Sample, rules: Rules) -> Decision {
  if not sample.is_remote or @is_cooling(sample.time, rules) { return :leave }
  updated = @after_sample(sample)
  if updated.is_read_only(rules) and updated.is_shared() { return :replicate }

  // Two reads from one node don't show that nobody else reads the page, and once it has moved, it
  // doesn't give up its frame as a replica would. So wait until it could be replicated instead.
  if rules.reads_to_replicate is some(needed) and 2 <= updated.reads() < needed { return :leave }
  if @was_remote() and @last_node() == sample.node { :move } else { :leave }
}
