// Page table entries, and the changes that are made to all of one page's entries together.
//
// A page's *row* is its entry in each node's table, in the order of the nodes. It's the only record
// of where the page's copies are.
import ./frames { Frame }

// bits 0-1   the Kind
// bit 2      whether it's visible, so that an access goes through without a fault
// bit 3      whether a write does too, which is never so for a page that has replicas
// bits 4-31  the frame
pub type Entry = distinct u32

// What the entry's frame is to the node whose table it's in.
pub type Kind = unmapped | remote | original | replica

pub const unmapped = Entry(0)

const kind_mask: u32 = 0b11
const visible_bit: u32 = 1 << 2
const writable_bit: u32 = 1 << 3
const frame_shift = 4

pub fn Entry.new(kind: Kind, frame: Frame) -> Entry {
  claim result.kind() == kind and result.frame() == frame and result.is_visible()

  Entry((frame << frame_shift) | visible_bit | u32(Int(kind)))
}

pub fn Entry.kind(self) -> Kind {
  match u32(self) & kind_mask {
    0 => :unmapped
    1 => :remote
    2 => :original
    else => :replica
  }
}

pub fn Entry.frame(self) -> Frame { u32(self) >> frame_shift }

// Whether the node has a copy of the page in its own memory.
pub fn Entry.is_local(self) -> Bool { @kind() is :original | :replica }

pub fn Entry.is_visible(self) -> Bool { (u32(self) & visible_bit) != 0 }

// Whether an access goes through without a fault. It picks a bit by shifting, since a branch on a
// trace's mix of reads and writes would often be mispredicted.
pub fn Entry.allows(self, is_write: Bool) -> Bool {
  claim result == ((u32(self) & if is_write { writable_bit } else { visible_bit }) != 0)

  (u32(self) & (visible_bit << Int(is_write))) != 0
}

pub fn has_replicas(row: [Entry]) -> Bool { row.any(entry => entry.kind() == :replica) }

// Makes the next access to the page fault, and also the next write.
pub fn hide(edit row: [Entry], only_remote: Bool) {
  claim same_mappings(row, old row)

  for edit entry in row {
    if only_remote and entry.is_local() { continue }
    entry = Entry(u32(entry) & ~(visible_bit | writable_bit))
  }
}

// Lets every node read a page that's in memory.
pub fn show(edit row: [Entry]) {
  claim same_mappings(row, old row)

  for edit entry in row { entry = Entry(u32(entry) | visible_bit) }
}

// Lets every node read and write a page that has just one copy.
pub fn allow_writes(edit row: [Entry]) {
  require not has_replicas(row)
  claim same_mappings(row, old row)

  for edit entry in row { entry = Entry(u32(entry) | visible_bit | writable_bit) }
}

spec fn same_mappings(a: [Entry], b: [Entry]) -> Bool {
  a.size == b.size and every node, entry in a {
    entry.kind() == b[node].kind() and entry.frame() == b[node].frame()
  }
}

// Returns the node that holds the original, or none if the page isn't in memory.
pub fn home(row: [Entry]) -> Size? { row.find_where(entry => entry.kind() == :original) }

// Points every node at one frame, which belongs to the given node.
pub fn map_only_copy(edit row: [Entry], node: Size, frame: Frame) {
  require node < row.size
  claim every other, entry in row {
    entry.frame() == frame and entry.is_local() == (other == node)
  }

  row.fill(Entry.new(:remote, frame))
  row[node] = Entry.new(:original, frame)
}
