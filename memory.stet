// Where each page's copies are. This keeps the page tables and the frames in step, and knows
// nothing of why a page moves.
import ./frames { Frame, Frames }
import ./history { Node }
import ./page_table { Entry, Page, PageCount, Tables }

pub type Memory { pub readonly tables: Tables, pub readonly frames: Frames }

// Takes the number of frames on each node.
pub fn Memory.new(capacities: [Size], page_count: PageCount) -> Memory {
  Memory { tables: Tables.new(capacities.size, page_count), frames: Frames.new(capacities) }
}

pub fn Memory.hide(edit self, page: Page, only_remote: Bool) { @tables.hide(page, only_remote) }

pub fn Memory.show(edit self, page: Page) { @tables.show(page) }

pub fn Memory.allow_writes(edit self, page: Page) { @tables.allow_writes(page) }

pub fn Memory.store(edit self, frame: Frame, value: u64) { @frames.store(frame, value) }

// Puts a new page on the node, or returns false if it's full.
pub fn Memory.place(edit self, node: Node, page: Page) -> Bool {
  frame = @frames.allocate(node, 0) else return false
  @tables.map_only_copy(node, page, frame)
  true
}

// Moves a page to a node that has no copy of it, or returns false if that's full.
pub fn Memory.move(edit self, node: Node, page: Page) -> Bool {
  frame = @frames.allocate(node, @load(node, page)) else return false
  keep_only(edit @tables, edit @frames, node, page, frame)
  true
}

// Copies a page to a node that has no copy of it, or returns false if that's full.
pub fn Memory.replicate(edit self, node: Node, page: Page) -> Bool {
  frame = @frames.allocate(node, @load(node, page)) else return false
  @tables.set(node, page, Entry.new(:replica, frame))
  @frames.mark_replica(node, frame, u32(page))
  true
}

// If the node is full, evicts its oldest replica, if it has any. Returns whether it did.
pub fn Memory.evict_if_full(edit self, node: Node) -> Bool {
  if not @frames.is_full(node) { return false }
  page = @frames.oldest_replica(node) else return false
  original = @tables.entry(@home_of_replicated(page), page)
  @frames.free(node, @tables.entry(node, page).frame())
  @tables.set(node, page, Entry.new(:remote, original.frame()))
  true
}

// Leaves only the copy that the writer reaches: its own if it has one, and otherwise the original.
pub fn Memory.remove_other_copies(edit self, writer: Node, page: Page) {
  entry = @tables.entry(writer, page)
  keeper = if entry.is_local() { writer } else { @home_of_replicated(page) }
  keep_only(edit @tables, edit @frames, keeper, page, entry.frame())
}

pub fn Memory.release(edit self, page: Page) {
  free_copies(@tables, edit @frames, page, keeper: none)
  @tables.set_row(page, page_table.unmapped)
}

fn Memory.load(self, node: Node, page: Page) -> u64 {
  @frames.load(@tables.entry(node, page).frame())
}

fn Memory.home_of_replicated(self, page: Page) -> Node {
  @tables.home(page) else panic("a page with replicas has an original")
}

// Makes one of the keeper's frames the page's only copy.
fn keep_only(edit tables: Tables, edit frames: Frames, keeper: Node, page: Page, frame: Frame) {
  free_copies(tables, edit frames, page, keeper)
  frames.unmark_replica(frame)
  tables.map_only_copy(keeper, page, frame)
}

// Frees each copy of a page but the keeper's. The caller has to replace their entries.
fn free_copies(tables: Tables, edit frames: Frames, page: Page, keeper: Node?) {
  for node in 0..tables.node_count {
    entry = tables.entry(node, page)
    if entry.is_local() and keeper != node { frames.free(node, entry.frame()) }
  }
}
