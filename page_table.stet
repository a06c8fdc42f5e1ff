// The nodes' page tables. Each change claims what every entry is afterwards.
//
// A page's *row* is its entry in each node's table, in the order of the nodes. It's the only record
// of where the page's copies are.
import ./frames { Frame }
import ./history { Node }

// A frame records its page in 32 bits.
pub const max_pages = 1 << 32

pub type NodeCount = Int where 1 <= it <= history.max_nodes
pub type PageCount = Int where 1 <= it <= max_pages
pub type Page = Int where 0 <= it < max_pages

// bits 0-1   the Kind
// bit 2      whether it's visible, so that an access goes through without a fault
// bit 3      whether a write does too, which is never so for a page that has replicas
// bits 4-31  the frame
//
// For a replica, bit 2 does the job of a processor's accessed bit. The scanner clears it, and only
// a read from that node sets it again. That read faults, but isn't a sample.
pub type Entry = distinct u32

// What the entry's frame is to the node whose table it's in.
pub type Kind = unmapped | remote | original | replica

pub const unmapped = Entry(0)

const kind_mask: u32 = 0b11
const visible_bit: u32 = 1 << 2
const writable_bit: u32 = 1 << 3
const frame_shift = 4

pub fn Entry.new(kind: Kind, frame: Frame) -> Entry {
  claim result.kind() == kind and result.frame() == frame
  claim result.is_visible() and not result.is_writable()

  Entry((frame << frame_shift) | visible_bit | u32(Int(kind)))
}

pub fn Entry.kind(self) -> Kind {
  match u32(self) & kind_mask {
    0 => :unmapped
    1 => :remote
    2 => :original
    else => :replica
  }
}

pub fn Entry.frame(self) -> Frame { u32(self) >> frame_shift }

// Whether the node has a copy of the page in its own memory.
pub fn Entry.is_local(self) -> Bool { @kind() is :original | :replica }

pub fn Entry.is_visible(self) -> Bool { (u32(self) & visible_bit) != 0 }

// Whether an access to a page that's in memory would be a sample.
pub fn Entry.is_hidden(self) -> Bool { not @is_visible() and @kind() != :replica }

pub fn Entry.is_writable(self) -> Bool { (u32(self) & writable_bit) != 0 }

// Whether an access goes through without a fault. It picks a bit by shifting, since a branch on a
// trace's mix of reads and writes would often be mispredicted.
pub fn Entry.allows(self, is_write: Bool) -> Bool {
  claim result == if is_write { @is_writable() } else { @is_visible() }

  (u32(self) & (visible_bit << Int(is_write))) != 0
}

pub fn Entry.hidden(self) -> Entry {
  claim result.kind() == @kind() and result.frame() == @frame()
  claim not result.is_visible() and not result.is_writable()

  Entry(u32(self) & ~(visible_bit | writable_bit))
}

pub fn Entry.shown(self) -> Entry {
  claim result.kind() == @kind() and result.frame() == @frame()
  claim result.is_visible() and result.is_writable() == @is_writable()

  Entry(u32(self) | visible_bit)
}

pub fn Entry.made_writable(self) -> Entry {
  claim result.kind() == @kind() and result.frame() == @frame()
  claim result.is_visible() and result.is_writable()

  Entry(u32(self) | visible_bit | writable_bit)
}

// The nodes' page tables are interleaved, so that all of a page's entries share a cache line.
pub type Tables {
  pub readonly node_count: NodeCount,
  pub readonly page_count: PageCount,
  entries: List<Entry>,
}
  claim @entries.size == @page_count * @node_count

  claim every method except [row] {
    @node_count == old @node_count and @page_count == old @page_count
  }

// A node's entry for a page. It's unmapped if either of them doesn't exist.
pub spec fn Tables.at(self, node: Int, page: Int) -> Entry {
  entry_in(@entries, @node_count, node, page)
}

pub spec fn Tables.is_replicated(self, page: Int) -> Bool {
  any n in 0..@node_count { @at(n, page).kind() == :replica }
}

// The number of pages that the node has a copy of.
pub spec fn Tables.pages_held(self, node: Int) -> Int {
  range_list(0, @page_count).count(page => @at(node, page).is_local())
}

pub spec fn Tables.originals_held(self, node: Int) -> Int {
  opaque

  range_list(0, @page_count).count(page => @at(node, page).kind() == :original)
}

spec fn entry_in(entries: [Entry], node_count: Int, node: Int, page: Int) -> Entry {
  opaque

  index = page * node_count + node
  if 0 <= node < node_count and 0 <= index < entries.size { entries[index] } else { unmapped }
}

pub fn Tables.new(node_count: NodeCount, page_count: PageCount) -> Tables {
  claim result.node_count == node_count and result.page_count == page_count
  claim every p in 0..page_count {
    every n in 0..node_count { result.at(n, p) == unmapped }
  }

  Tables { node_count, page_count, entries: List.filled(page_count * node_count, unmapped) }
}

fn Tables.row(self, page: Page) -> edit [Entry] {
  @entries[page * @node_count..(page + 1) * @node_count]
}

pub fn Tables.entry(self, node: Node, page: Page) -> Entry {
  claim if node < @node_count { result == @at(node, page) }

  @entries[page * @node_count + node]
}

// Asks the host's cache for an entry, which needn't exist.
pub fn Tables.prefetch(self, node: u8, page: u32) {
  @entries.prefetch(Int(page) * @node_count + node)
}

// Returns the node that holds the original, or none if the page isn't in memory.
pub fn Tables.home(self, page: Page) -> Node? {
  claim if result is some(node) { node < @node_count and @at(node, page).kind() == :original }
  claim if result is none {
    every n in 0..@node_count { @at(n, page).kind() != :original }
  }

  Node(try @row(page).find_where(entry => entry.kind() == :original))
}

pub fn Tables.has_replicas(self, page: Page) -> Bool {
  claim result == @is_replicated(page)

  @row(page).any(entry => entry.kind() == :replica)
}

pub fn Tables.copy_count(self, page: Page) -> Int {
  claim result == range_list(0, @node_count).count(n => @at(n, page).is_local())

  @row(page).count(entry => entry.is_local())
}

// Makes the chosen nodes' next access to the page fault, and also their next write.
pub fn Tables.hide(edit self, page: Page, is_chosen: pure fn(Node, Kind) -> Bool) {
  claim every p in 0..@page_count {
    every n in 0..@node_count {
      was = (old self).at(n, p)
      @at(n, p) == if p == page and is_chosen(n, was.kind()) { was.hidden() } else { was }
    }
  }

  for node, edit entry in @row(page) {
    if is_chosen(node, entry.kind()) { entry = entry.hidden() }
  }
}

// Lets every node read a page that's in memory without being sampled. A replica that hasn't been
// read stays marked so.
pub fn Tables.show(edit self, page: Page) {
  claim every p in 0..@page_count {
    every n in 0..@node_count {
      was = (old self).at(n, p)
      @at(n, p) == if p == page and was.kind() != :replica { was.shown() } else { was }
    }
  }

  for edit entry in @row(page) {
    if entry.kind() != :replica { entry = entry.shown() }
  }
}

// Lets every node read and write a page that has just one copy.
pub fn Tables.allow_writes(edit self, page: Page) {
  require not @has_replicas(page)
  claim every p in 0..@page_count {
    every n in 0..@node_count {
      was = (old self).at(n, p)
      @at(n, p) == if p == page { was.made_writable() } else { was }
    }
  }

  for edit entry in @row(page) { entry = entry.made_writable() }
}

pub fn Tables.set(edit self, node: Node, page: Page, entry: Entry) {
  require node < @node_count
  claim every p in 0..@page_count {
    every n in 0..@node_count {
      @at(n, p) == if p == page and n == node { entry } else { (old self).at(n, p) }
    }
  }

  @entries[page * @node_count + node] = entry
}

pub fn Tables.set_row(edit self, page: Page, entry: Entry) {
  claim every p in 0..@page_count {
    every n in 0..@node_count {
      @at(n, p) == if p == page { entry } else { (old self).at(n, p) }
    }
  }

  @row(page).fill(entry)
}

// Points every node at one frame, which belongs to the given node.
pub fn Tables.map_only_copy(edit self, node: Node, page: Page, frame: Frame) {
  claim @maps_only_copy(node, page, frame) and @differs_only_at(page, old self)

  @set_row(page, Entry.new(:remote, frame))
  @set(node, page, Entry.new(:original, frame))
}

pub spec fn Tables.maps_only_copy(self, node: Int, page: Int, frame: Frame) -> Bool {
  every n in 0..@node_count {
    @at(n, page) == Entry.new(if n == node { :original } else { :remote }, frame)
  }
}

pub spec fn Tables.differs_only_at(self, page: Int, other: Tables) -> Bool {
  every p in 0..@page_count {
    every n in 0..@node_count { p == page or @at(n, p) == other.at(n, p) }
  }
}

// A change to one page's row only changes a node's counts of pages and originals by that page.
pub proof fn count_one_page(before: Tables, after: Tables, page: Int) {
  require before.node_count == after.node_count, before.page_count == after.page_count
  require 0 <= page < after.page_count, after.differs_only_at(page, before)
  claim every n in 0..after.node_count {
    after.pages_held(n) - Int(after.at(n, page).is_local())
      == before.pages_held(n) - Int(before.at(n, page).is_local())
  } by {
    count_differs_at(
      range_list(0, after.page_count),
      page,
      p => after.at(n, p).is_local(),
      p => before.at(n, p).is_local(),
    )
  }

  claim every n in 0..after.node_count {
    after.originals_held(n) - Int(after.at(n, page).kind() == :original)
      == before.originals_held(n) - Int(before.at(n, page).kind() == :original)
  } by {
    count_differs_at(
      range_list(0, after.page_count),
      page,
      p => after.at(n, p).kind() == :original,
      p => before.at(n, p).kind() == :original,
    )
  }
}

// Each page that a node holds beyond its originals is a replica.
pub proof fn the_rest_are_replicas(tables: Tables, node: Int) {
  require tables.pages_held(node) > tables.originals_held(node)
  claim any p in 0..tables.page_count { tables.at(node, p).kind() == :replica }
}

pub proof fn originals_are_held(tables: Tables, node: Int) {
  claim tables.originals_held(node) <= tables.pages_held(node)
}
