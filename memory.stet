// Where each page's copies are. This keeps the page tables and the frames in step, and knows
// nothing of why a page moves.
import ./frames { Frame, Frames }
import ./history { Node }
import ./page_table { Entry, Page, PageCount, Tables }
import ./waits { Wait }

pub type Memory {
  pub readonly tables: Tables,
  pub readonly frames: Frames,

  // How many originals each node holds.
  originals: List<Int>,
}
  claim @tables.node_count == @frames.node_count()

  // No node holds more pages than it has frames, and no frame is ever lost.
  claim every n in 0..@tables.node_count {
    @tables.pages_held(n) + @frames.free_count(n) == @frames.frame_count(n)
  }

  claim @originals.size == @tables.node_count
  claim every n in 0..@tables.node_count { @originals[n] == @tables.originals_held(n) }

  // No copy is ever stale: a page has the same word from every node.
  claim every p in 0..@tables.page_count {
    every n in 0..@tables.node_count { @word(n, p) == @word(0, p) }
  }

  // A page with replicas has no writable entry, so a write to it always faults.
  claim every p in 0..@tables.page_count {
    every n in 0..@tables.node_count {
      if @tables.at(n, p).is_writable() {
        not @tables.is_replicated(p)
          and every m in 0..@tables.node_count { @tables.at(m, p).is_visible() }
      }
    }
  }

  // A page is either unmapped everywhere, or has one original that each node uses or has copied.
  claim every p in 0..@tables.page_count {
    every n in 0..@tables.node_count {
      @tables.at(n, p) == page_table.unmapped
        or any home in 0..@tables.node_count { @tables.at(home, p).kind() == :original }
    }
  }
  claim every p in 0..@tables.page_count {
    every home in 0..@tables.node_count {
      every n in 0..@tables.node_count {
        (original, other) = (@tables.at(home, p), @tables.at(n, p))
        if original.kind() == :original and n != home {
          other.kind() == :replica
            or (other.kind() == :remote and other.frame() == original.frame())
        }
      }
    }
  }

  // Each copy has one of its node's frames to itself.
  claim has_its_frames(@tables, @frames)
  claim every n in 0..@tables.node_count {
    every p in 0..@tables.page_count {
      every q in 0..@tables.page_count {
        (a, b) = (@tables.at(n, p), @tables.at(n, q))
        if p != q and a.is_local() and b.is_local() { a.frame() != b.frame() }
      }
    }
  }

  // The frames and the page tables agree on which frames hold replicas, and of which pages.
  claim every p in 0..@tables.page_count {
    every n in 0..@tables.node_count {
      entry = @tables.at(n, p)
      if entry.kind() == :replica {
        @frames.holds_replica(n, entry.frame()) and @frames.page_in(entry.frame()) == p
      }
    }
  }
  claim every n in 0..@tables.node_count {
    every f: Frame {
      if @frames.holds_replica(n, f) {
        page = @frames.page_in(f)
        page < @tables.page_count
          and @tables.at(n, page).kind() == :replica
          and @tables.at(n, page).frame() == f
      }
    }
  }

  // An idle replica can't be read without a fault.
  claim every p in 0..@tables.page_count {
    every n in 0..@tables.node_count {
      if @is_idle(n, p) { not @tables.at(n, p).is_visible() }
    }
  }

  claim every method { @has_layout_of(old self) }
  claim every method except [set_frames] { @frames.has_counts_of(old @frames) }

  // Nothing else makes a replica older or younger, and a new one has just been read.
  claim every method except [age_replicas, mark_read] { @keeps_ages_of(old self) }

  claim every method except [replicate, set_wait] { @keeps_waits_of(old self) }

  // Wherever a page goes, it keeps its word.
  claim every method except [store, release] {
    every p in 0..@tables.page_count { @word(0, p) == (old self).word(0, p) }
  }

spec fn has_its_frames(tables: Tables, frames: Frames) -> Bool {
  every p in 0..tables.page_count {
    every n in 0..tables.node_count {
      if tables.at(n, p).is_local() { frames.is_taken(n, tables.at(n, p).frame()) }
    }
  }
}

// What the node would read from the page.
pub spec fn Memory.word(self, node: Int, page: Int) -> u64 {
  entry = @tables.at(node, page)
  if entry.kind() == :unmapped { 0 } else { @frames.word(entry.frame()) }
}

pub spec fn Memory.is_idle(self, node: Int, page: Int) -> Bool {
  entry = @tables.at(node, page)
  entry.kind() == :replica and @frames.is_idle(node, entry.frame())
}

pub spec fn Memory.has_idle_replica(self, node: Int) -> Bool {
  any p in 0..@tables.page_count { @is_idle(node, p) }
}

// A replica is idle once it's this old.
pub const idle_age = 2

// A replica's age is how often the scanner has reached it since its node last read it, up to
// idle_age. Any other entry's is 0.
pub spec fn Memory.age(self, node: Int, page: Int) -> Int {
  entry = @tables.at(node, page)
  if @is_idle(node, page) {
    idle_age
  } else {
    Int(entry.kind() == :replica and not entry.is_visible())
  }
}

pub spec fn Memory.keeps_ages_of(self, other: Memory) -> Bool {
  every p in 0..@tables.page_count {
    every n in 0..@tables.node_count {
      if @tables.at(n, p).kind() == :replica { @age(n, p) == other.age(n, p) }
    }
  }
}

// The length of a replica's wait. Any other entry's is 0.
pub spec fn Memory.wait(self, node: Int, page: Int) -> Int {
  entry = @tables.at(node, page)
  if entry.kind() == :replica { @frames.wait_in(entry.frame()) } else { 0 }
}

pub spec fn Memory.has_longest_wait(self, node: Int, page: Int) -> Bool {
  entry = @tables.at(node, page)
  entry.kind() == :replica and @frames.is_slowest(node, entry.frame())
}

pub spec fn Memory.keeps_waits_of(self, other: Memory) -> Bool {
  every p in 0..@tables.page_count {
    every n in 0..@tables.node_count {
      if @tables.at(n, p).kind() == :replica { @wait(n, p) == other.wait(n, p) }
    }
  }
}

// Whether one replica has been given this wait, and the rest have kept theirs.
pub spec fn Memory.has_set_wait(self, before: Memory, node: Int, page: Int, length: Int) -> Bool {
  every p in 0..@tables.page_count {
    every n in 0..@tables.node_count {
      if @tables.at(n, p).kind() == :replica {
        @wait(n, p) == if n == node and p == page { length } else { before.wait(n, p) }
      }
    }
  }
}

pub spec fn Memory.has_layout_of(self, other: Memory) -> Bool {
  @tables.node_count == other.tables.node_count
    and @tables.page_count == other.tables.page_count
    and every n in 0..@tables.node_count { @frames.capacity(n) == other.frames.capacity(n) }
}

// Takes the number of frames on each node.
pub fn Memory.new(capacities: [Size], page_count: PageCount) -> Memory {
  claim result.tables.node_count == capacities.size and result.tables.page_count == page_count
  claim every n, capacity in capacities {
    result.frames.capacity(n) == result.frames.frame_count(n) == capacity
  }

  claim every p in 0..page_count {
    every n in 0..capacities.size { result.tables.at(n, p) == page_table.unmapped }
  }

  Memory {
    tables: Tables.new(capacities.size, page_count),
    frames: Frames.new(capacities),
    originals: List.filled(capacities.size, 0),
  }
}

pub fn Memory.original_count(self, node: Node) -> Int {
  proved require node < @tables.node_count
  claim result == @tables.originals_held(node)

  @originals[node]
}

// Lends free frames, or takes lent ones back, so that the node has this many.
pub fn Memory.set_frames(edit self, node: Node, count: Size) {
  proved require node < @tables.node_count
  proved require @tables.pages_held(node) <= count <= @frames.capacity(node)
  claim never panics
  claim if count == (old @frames).frame_count(node) { identical(self, old self) }
  claim every n in 0..@tables.node_count {
    @frames.frame_count(n) == if n == node { count } else { (old @frames).frame_count(n) }
  }

  @frames.set_count(node, count)
}

// Hides a page from each node that has no copy of it, and perhaps from its home.
pub fn Memory.hide(edit self, page: Page, from_home: Bool) {
  proved require page < @tables.page_count
  proved require if not from_home {
    every n in 0..@tables.node_count { not @tables.at(n, page).is_writable() }
  }

  claim never panics
  claim @tables.differs_only_at(page, old @tables)
  claim every n in 0..@tables.node_count {
    was = (old @tables).at(n, page)
    hides = was.kind() == :remote or (from_home and was.kind() == :original)
    @tables.at(n, page) == if hides { was.hidden() } else { was }
  }

  @tables.hide(page, (_, kind) => kind == :remote or (from_home and kind == :original))
}

// Hides a page from each node that has no copy of it, and has a free frame, an idle replica or one
// whose wait is at least min_displaced_wait.
pub fn Memory.hide_where_there_is_room(edit self, page: Page, min_displaced_wait: Int?) {
  proved require page < @tables.page_count
  proved require every n in 0..@tables.node_count { not @tables.at(n, page).is_writable() }
  claim never panics
  claim @tables.differs_only_at(page, old @tables)
  claim every n in 0..@tables.node_count {
    was = (old @tables).at(n, page)
    has_frame = @frames.free_count(n) > 0 or (old self).has_idle_replica(n)
    displaces = min_displaced_wait is some(length) and @frames.has_wait_at_least_spec(n, length)
    hides = was.kind() == :remote and (has_frame or displaces)
    @tables.at(n, page) == if hides { was.hidden() } else { was }
  }

  prove every n in 0..@tables.node_count { @frames.has_idle(n) == @has_idle_replica(n) } by {
    idle_frames_hold_idle_replicas(self, n)
  }

  @tables.hide(page, (node, kind) => {
    kind == :remote
      and (not @frames.is_full(node)
        or @frames.has_idle(node)
        or (min_displaced_wait is some(length) and @frames.has_wait_at_least(node, length)))
  })
}

pub fn Memory.show(edit self, page: Page) {
  proved require page < @tables.page_count and @tables.at(0, page).kind() != :unmapped
  claim never panics
  claim @tables.differs_only_at(page, old @tables)
  claim every n in 0..@tables.node_count {
    was = (old @tables).at(n, page)
    @tables.at(n, page) == if was.kind() == :replica { was } else { was.shown() }
  }

  @tables.show(page)
  proof page_table.count_one_page(old @tables, @tables, page)
}

// Marks each of a page's replicas as unread. One that was still unread from last time becomes idle.
pub fn Memory.age_replicas(edit self, page: Page) {
  proved require page < @tables.page_count
  claim never panics
  claim @tables.differs_only_at(page, old @tables)
  claim every n in 0..@tables.node_count {
    was = (old @tables).at(n, page)
    @tables.at(n, page) == if was.kind() == :replica { was.hidden() } else { was }
  }

  claim every p in 0..@tables.page_count {
    every n in 0..@tables.node_count {
      is_reached = p == page and @tables.at(n, p).kind() == :replica
      @age(n, p) == min((old self).age(n, p) + Int(is_reached), idle_age)
    }
  }

  for node in 0..@tables.node_count {
    invariant identical(@tables, old @tables) and @frames.differs_only_in_idle(old @frames)
    invariant every n in 0..@tables.node_count {
      was = @tables.at(n, page)
      is_marked = n < node and was.kind() == :replica and not was.is_visible()
      every f: Frame {
        @frames.is_idle(n, f) == ((old @frames).is_idle(n, f) or (is_marked and f == was.frame()))
      }
    }

    entry = @tables.entry(node, page)
    if entry.kind() == :replica and not entry.is_visible() {
      @frames.mark_idle(node, entry.frame())
    }
  }

  @tables.hide(page, (_, kind) => kind == :replica)
  proof page_table.count_one_page(old @tables, @tables, page)
}

// Records that the node has read its replica of a page.
pub fn Memory.mark_read(edit self, node: Node, page: Page) {
  proved require node < @tables.node_count and page < @tables.page_count
  proved require @tables.at(node, page).kind() == :replica
  claim never panics
  claim @tables.differs_only_at(page, old @tables)
  claim every n in 0..@tables.node_count {
    was = (old @tables).at(n, page)
    @tables.at(n, page) == if n == node { was.shown() } else { was }
  }

  claim every p in 0..@tables.page_count {
    every n in 0..@tables.node_count {
      @age(n, p) == if n == node and p == page { 0 } else { (old self).age(n, p) }
    }
  }

  entry = @tables.entry(node, page)
  @frames.mark_busy(entry.frame())
  @tables.set(node, page, entry.shown())
  proof page_table.count_one_page(old @tables, @tables, page)
}

pub fn Memory.set_wait(edit self, node: Node, page: Page, wait: Wait) {
  proved require node < @tables.node_count and page < @tables.page_count
  proved require @tables.at(node, page).kind() == :replica
  claim never panics
  claim @has_set_wait(old self, node, page, wait.length())

  @frames.set_wait(node, @tables.entry(node, page).frame(), wait)
}

pub fn Memory.allow_writes(edit self, page: Page) {
  proved require page < @tables.page_count and @tables.at(0, page).kind() != :unmapped
  proved require not @tables.is_replicated(page)
  claim never panics
  claim @tables.differs_only_at(page, old @tables)
  claim every n in 0..@tables.node_count {
    @tables.at(n, page) == (old @tables).at(n, page).made_writable()
  }

  @tables.allow_writes(page)
  proof page_table.count_one_page(old @tables, @tables, page)
}

// Writes to the frame that holds a page's only copy.
pub fn Memory.store(edit self, page: ProofOnly<Int>, frame: Frame, value: u64) {
  proved require 0 <= page < @tables.page_count and not @tables.is_replicated(page)
  proved require @tables.at(0, page).kind() != :unmapped and @tables.at(0, page).frame() == frame
  claim never panics
  claim every p in 0..@tables.page_count {
    @word(0, p) == if p == page { value } else { (old self).word(0, p) }
  }

  @frames.store(frame, value)
}

// Puts a new page on the node, or returns false if it's full.
pub fn Memory.place(edit self, node: Node, page: Page) -> Bool {
  proved require node < @tables.node_count and page < @tables.page_count
  proved require @tables.at(node, page).kind() == :unmapped
  claim never panics
  claim result == ((old @frames).free_count(node) > 0)
  claim if not result { identical(self, old self) }
  claim if result {
    @tables.maps_only_copy(node, page, @tables.at(node, page).frame())
  }

  claim @tables.differs_only_at(page, old @tables)

  frame = @frames.allocate(node, 0) else return false
  @originals[node] += 1
  @tables.map_only_copy(node, page, frame)
  proof page_table.count_one_page(old @tables, @tables, page)
  true
}

// Moves a page to a node that has no copy of it, or returns false if that's full.
pub fn Memory.move(edit self, node: Node, page: Page) -> Bool {
  proved require node < @tables.node_count and page < @tables.page_count
  proved require @tables.at(node, page).kind() == :remote
  claim never panics
  claim result == ((old @frames).free_count(node) > 0)
  claim if not result { identical(self, old self) }
  claim if result {
    @tables.maps_only_copy(node, page, @tables.at(node, page).frame())
  }

  claim @tables.differs_only_at(page, old @tables)

  home = @home_of(page)
  frame = @frames.allocate(node, @load(node, page)) else return false
  prove every p in 0..@tables.page_count {
    every n in 0..@tables.node_count {
      entry = (old @tables).at(n, p)
      entry.kind() == :unmapped or entry.frame() != frame
    }
  }

  @originals[home] -= 1
  @originals[node] += 1
  free_copies(@tables, edit @frames, page, keeper: none)
  @tables.map_only_copy(node, page, frame)
  proof page_table.count_one_page(old @tables, @tables, page)
  prove every p in 0..@tables.page_count {
    every n in 0..@tables.node_count { @word(n, p) == (old self).word(n, p) }
  }

  prove every p in 0..@tables.page_count {
    every n in 0..@tables.node_count { p == page or @is_idle(n, p) == (old self).is_idle(n, p) }
  }

  true
}

// Copies a page to a node that has no copy of it, or returns false if that's full.
pub fn Memory.replicate(edit self, node: Node, page: Page, wait: Wait) -> Bool {
  proved require node < @tables.node_count and page < @tables.page_count
  proved require @tables.at(node, page).kind() == :remote
  proved require every n in 0..@tables.node_count { not @tables.at(n, page).is_writable() }
  claim never panics
  claim result == ((old @frames).free_count(node) > 0)
  claim if not result { identical(self, old self) }
  claim if result {
    @tables.at(node, page) == Entry.new(:replica, @tables.at(node, page).frame())
  }

  claim every n in 0..@tables.node_count {
    n == node or @tables.at(n, page) == (old @tables).at(n, page)
  }

  claim @tables.differs_only_at(page, old @tables)
  claim @has_set_wait(old self, node, page, wait.length())

  frame = @frames.allocate(node, @load(node, page)) else return false
  prove every p in 0..@tables.page_count {
    every n in 0..@tables.node_count {
      entry = (old @tables).at(n, p)
      entry.kind() == :unmapped or entry.frame() != frame
    }
  }

  @tables.set(node, page, Entry.new(:replica, frame))
  @frames.mark_replica(node, frame, u32(page), wait)
  proof page_table.count_one_page(old @tables, @tables, page)
  true
}

// If the node is full, evicts the replica that has been idle longest, or else its slowest, if it
// has any. Returns whether it did.
pub fn Memory.evict_if_full(edit self, node: Node) -> Bool {
  proved require node < @tables.node_count
  claim never panics
  claim if result {
    (old @frames).free_count(node) == 0 and @frames.free_count(node) == 1
  } else {
    identical(self, old self)
  }

  claim if result {
    any p in 0..@tables.page_count { (old @tables).is_replicated(p) }
  }

  claim if @frames.free_count(node) == 0 {
    every p in 0..@tables.page_count { @tables.at(node, p).kind() != :replica }
  }

  claim every p in 0..@tables.page_count {
    every n in 0..@tables.node_count {
      (was, now) = ((old @tables).at(n, p), @tables.at(n, p))
      now == was
        or (n == node and was.kind() == :replica and now == Entry.new(:remote, now.frame()))
    }
  }

  // A busy replica only goes if none is idle, and none has a longer wait.
  claim if (old self).has_idle_replica(node) {
    every p in 0..@tables.page_count {
      @tables.at(node, p) == (old @tables).at(node, p) or (old self).is_idle(node, p)
    }
  }

  claim every p in 0..@tables.page_count {
    @tables.at(node, p) == (old @tables).at(node, p)
      or (old self).is_idle(node, p)
      or (old self).has_longest_wait(node, p)
  }

  if not @frames.is_full(node) { return false }
  page = @frames.longest_idle(node) else @frames.slowest_replica(node) else return false
  prove page < @tables.page_count and @tables.at(node, page).kind() == :replica
  original = @tables.entry(@home_of(page), page)
  @frames.free(node, @tables.entry(node, page).frame())
  @tables.set(node, page, Entry.new(:remote, original.frame()))
  proof page_table.count_one_page(old @tables, @tables, page)
  true
}

// Leaves only the original.
pub fn Memory.remove_replicas(edit self, page: Page) {
  proved require page < @tables.page_count and @tables.is_replicated(page)
  claim never panics
  claim @tables.differs_only_at(page, old @tables)
  claim any home in 0..@tables.node_count {
    original = (old @tables).at(home, page)
    original.kind() == :original and @tables.maps_only_copy(home, page, original.frame())
  }

  home = @home_of(page)
  frame = @tables.entry(home, page).frame()
  free_copies(@tables, edit @frames, page, keeper: home)
  @tables.map_only_copy(home, page, frame)
  proof page_table.count_one_page(old @tables, @tables, page)
}

pub fn Memory.release(edit self, page: Page) {
  proved require page < @tables.page_count
  claim never panics
  claim @tables.differs_only_at(page, old @tables)
  claim every n in 0..@tables.node_count { @tables.at(n, page) == page_table.unmapped }
  claim every p in 0..@tables.page_count {
    @word(0, p) == if p == page { 0 } else { (old self).word(0, p) }
  }

  if @tables.home(page) is some(home) { @originals[home] -= 1 }
  free_copies(@tables, edit @frames, page, keeper: none)
  @tables.set_row(page, page_table.unmapped)
  proof page_table.count_one_page(old @tables, @tables, page)
}

fn Memory.load(self, node: Node, page: Page) -> u64 {
  @frames.load(@tables.entry(node, page).frame())
}

fn Memory.home_of(self, page: Page) -> Node {
  @tables.home(page) else panic("a page that's in memory has an original")
}

// Frees each copy of a page but the keeper's. The caller has to replace their entries.
fn free_copies(tables: Tables, edit frames: Frames, page: Page, keeper: Node?) {
  proved require tables.node_count == frames.node_count() and page < tables.page_count
  proved require has_its_frames(tables, frames)
  claim has_freed(tables, old frames, frames, page, keeper, tables.node_count)

  for node in 0..tables.node_count {
    invariant has_freed(tables, old frames, frames, page, keeper, node)

    entry = tables.entry(node, page)
    if entry.is_local() and keeper != node { frames.free(node, entry.frame()) }
  }
}

// What free_copies has done to the frames, once it has been through some of the nodes.
spec fn has_freed(
  tables: Tables,
  before: Frames,
  after: Frames,
  page: Int,
  keeper: Node?,
  nodes_done: Int,
) -> Bool {
  after.has_layout_of(before) and after.has_counts_of(before) and every n in 0..tables.node_count {
    entry = tables.at(n, page)
    is_freed = n < nodes_done and entry.is_local() and keeper != n
    after.free_count(n) == before.free_count(n) + Int(is_freed) and every f: Frame {
      if is_freed and f == entry.frame() {
        not after.is_taken(n, f) and not after.holds_replica(n, f)
      } else {
        after.is_taken(n, f) == before.is_taken(n, f)
          and after.holds_replica(n, f) == before.holds_replica(n, f)
          and after.is_idle(n, f) == before.is_idle(n, f)
          and (not after.holds_replica(n, f) or after.page_in(f) == before.page_in(f))
      }
    }
  }
}

// The frames and the page tables agree on whether a node has an idle replica.
pub proof fn idle_frames_hold_idle_replicas(memory: Memory, node: Int) {
  require 0 <= node < memory.tables.node_count
  claim (any f: Frame { memory.frames.is_idle(node, f) }) == memory.has_idle_replica(node)
}
