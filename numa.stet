// Simulates a multi-socket machine whose pages follow the threads that use them.

pub module

import ./frames { Frame, Frames }
import ./page_table { Entry }

// A page's word of history has six bits for a node.
pub const max_nodes = 64

// A page table entry has 28 bits for a frame.
pub const max_frames = frames.max_frames

// A frame records its page in 32 bits.
pub const max_pages = 1 << 32

pub type SetupError = node_count(Int) | frame_count | page_count(Int)

SetupError is Shown {
  fn text(self) -> Text {
    match self {
      :node_count(count) => "a machine has 1 to {max_nodes} nodes, not {count}"
      :frame_count => "each node has 0 or more frames, and a machine has at most {max_frames}"
      :page_count(count) => "a machine has 1 to {max_pages} pages, not {count}"
    }
  }
}

// A call that fails with one of these has changed nothing.
pub type AccessError = no_such_node(Int) | no_such_page(Int) | out_of_frames

AccessError is Shown {
  fn text(self) -> Text {
    match self {
      :no_such_node(node) => "there's no node {node}"
      :no_such_page(page) => "there's no page {page}"
      :out_of_frames => "every frame holds a page"
    }
  }
}

type NodeCount = Int where 1 <= it <= max_nodes
type PageCount = Int where 1 <= it <= max_pages
type Node = Int where 0 <= it < max_nodes
type Page = Int where 0 <= it < max_pages

pub type Machine {
  pub readonly node_count: NodeCount,
  pub readonly page_count: PageCount,

  // The nodes' page tables are interleaved, so that all of a page's entries share a cache line.
  tables: List<Entry>,
  frames: Frames,
}

// Makes a machine with a node for each item of frames, which says how many frames that node has.
// Pages are numbered from 0, and take no frame until they're touched.
pub fn Machine.new(frames: [Int], pages: Int) -> Machine fails SetupError {
  node_count = NodeCount.of(frames.size) else fail SetupError.node_count(frames.size)
  page_count = PageCount.of(pages) else fail SetupError.page_count(pages)
  if frames.any(count => not 0 <= count <= max_frames) or frames.sum() > max_frames {
    fail SetupError.frame_count
  }

  Machine {
    node_count,
    page_count,
    tables: List.filled(page_count * node_count, page_table.unmapped),
    frames: Frames.new(frames.map(count => Size(count))),
  }
}

// Reads a page from a thread on the given node. A page that hasn't been written holds 0.
pub fn Machine.read(edit self, node: Int, page: Int) -> u64 fails AccessError {
  @frames.load(@translate(@checked_node(node), @checked_page(page)))
}

// Writes a page from a thread on the given node.
pub fn Machine.write(edit self, node: Int, page: Int, value: u64) fails AccessError {
  frame = @translate(@checked_node(node), @checked_page(page))
  @frames.store(frame, value)
}

// Frees a page's frames and forgets it, as if it had never been touched.
pub fn Machine.release(edit self, page: Int) fails AccessError {
  checked = @checked_page(page)
  for node in 0..@node_count {
    entry = @row(checked)[node]
    if entry.is_local() { @frames.free(node, entry.frame()) }
  }

  @row(checked).fill(page_table.unmapped)
}

// Returns the node that holds a page's original, or none if the page isn't in memory.
pub fn Machine.home(self, page: Int) -> Int? fails AccessError {
  page_table.home(@row(@checked_page(page)))
}

pub fn Machine.frames_used(self, node: Int) -> Int fails AccessError {
  @frames.used(@checked_node(node))
}

fn Machine.checked_node(self, node: Int) -> Node {
  if not 0 <= node < @node_count { fail AccessError.no_such_node(node) }
  node
}

fn Machine.checked_page(self, page: Int) -> Page {
  if not 0 <= page < @page_count { fail AccessError.no_such_page(page) }
  page
}

fn Machine.row(self, page: Page) -> edit [Entry] {
  @tables[page * @node_count..(page + 1) * @node_count]
}

fn Machine.entry(self, node: Node, page: Page) -> edit Entry { @tables[page * @node_count + node] }

// Returns the frame that an access reaches.
fn Machine.translate(edit self, node: Node, page: Page) -> Frame {
  if @entry(node, page) == page_table.unmapped { @place(node, page) }
  @entry(node, page).frame()
}

// Puts a new page on the node that touched it, or else on the next one that has room.
fn Machine.place(edit self, toucher: Node, page: Page) {
  for step in 0..@node_count {
    node = (toucher + step) % @node_count
    frame = @frames.allocate(node, 0) else continue
    page_table.map_only_copy(edit @row(page), node, frame)
    return
  }

  fail AccessError.out_of_frames
}
