// Simulates a multi-socket machine whose pages follow the threads that use them.

pub module

part rules

import random
import ./frames { Frame }
import ./history { History, Node, Rules, Sample, Time }
import ./memory { Memory }
import ./page_table { Entry, Page }
import ./report
import ./waits { Wait }

pub type Report = report.Report
pub type Prices = report.Prices
pub type Costs = report.Costs
pub type ReadCount = history.ReadCount

// A page's word of history has six bits for a node.
pub const max_nodes = history.max_nodes

// A page table entry has 28 bits for a frame.
pub const max_frames = frames.max_frames

// A frame records its page in 32 bits.
pub const max_pages = page_table.max_pages

pub type Interval = Int where it >= 1
pub type Ratio = Int where it >= 2

pub data Policy {
  // The scanner hides the next page after this many accesses. It goes through all the page numbers
  // in turn, which is called a sweep. With none, pages stay where they were first touched.
  scan_interval: Interval? = 200,

  // The length of a cooling-off period, in sweeps of scan_interval * pages accesses.
  cooling_sweeps: Size = 4,

  // A page counts as read-only after this many samples with no write among or between them. It's
  // then replicated if they came from more than one node, and else moves to its reader. With none,
  // pages only move, and two samples are always enough.
  reads_to_replicate: ReadCount? = 3,

  // Seeds the scanner's pauses between sweeps. The same seed and accesses give the same run.
  seed: Int = 0,

  // Gives a crowded node's frames to the pages that it reads soonest after the scanner reaches
  // them. A busy replica gives way to a new one if its wait is at least this many times as long.
  // A good choice is 32. With none, waits aren't measured.
  displace_ratio: Ratio? = none,
}

pub type SetupError = node_count(Int) | frame_count | page_count(Int)

SetupError is Shown {
  fn text(self) -> Text {
    match self {
      :node_count(count) => "a machine has 1 to {max_nodes} nodes, not {count}"
      :frame_count => "each node has 0 or more frames, and a machine has at most {max_frames}"
      :page_count(count) => "a machine has 1 to {max_pages} pages, not {count}"
    }
  }
}

// An access that fails with one of these has changed nothing.
pub type AccessError = no_such_node(Int) | no_such_page(Int) | out_of_frames

AccessError is Shown {
  fn text(self) -> Text {
    match self {
      :no_such_node(node) => "there's no node {node}"
      :no_such_page(page) => "there's no page {page}"
      :out_of_frames => "every frame holds a different page"
    }
  }
}

// A call of set_frames that fails with one of these has changed nothing.
pub type FrameCountError =
  | out_of_range(count: Int, most: Int)
  | too_many_originals(count: Int, originals: Int)

FrameCountError is Shown {
  fn text(self) -> Text {
    match self {
      :out_of_range(count, most) => "the node can have 0 to {most} frames, not {count}"
      :too_many_originals(count, originals) => {
        noun = if originals == 1 { "frame" } else { "frames" }
        "the node's originals take {originals} {noun}, so it can't have {count}"
      }
    }
  }
}

// One step of a trace.
pub data Access { node: u8, page: u32, is_write: Bool = false }

// How many accesses ahead a replay asks the host's cache for an entry.
const prefetch_distance = 32

type NodeCount = Int where 1 <= it <= max_nodes
type PageCount = Int where 1 <= it <= max_pages

pub type Machine {
  pub readonly node_count: NodeCount,
  pub readonly page_count: PageCount,

  memory: Memory,
  histories: List<History>,
  rules: Rules,
  displace_ratio: Ratio?,

  // Once there have been next_scan accesses, the scanner hides scan_page.
  scan_interval: Interval,
  next_scan: Int,
  scan_page: Page = 0,
  seed: Int,

  // When the scanner last reached the last page.
  last_sweep_end: Int = 0,

  // Its count of accesses is also the machine's clock.
  pub readonly report: Report = Report {},
}
  claim @memory.tables.node_count == @node_count and @memory.tables.page_count == @page_count
  claim @histories.size == @page_count and @scan_page < @page_count
  claim @report.accesses >= 0 and @rules.cooling_off >= 0

  // No node holds more pages than it has frames.
  claim every n in 0..@node_count { @pages_held(n) <= @frame_count(n) }

  // A page with replicas counts as read-only and shared, so no sample moves it. It has also cooled.
  claim every p, past in @histories {
    if @is_replicated(p) {
      past.is_read_only(@rules) and past.is_shared() and not @is_cooling_at(p, @report.accesses + 1)
    }
  }

  // If a node could give a page its second sample in a row, the home could give one first.
  claim every p in 0..@page_count {
    every n in 0..@node_count {
      if @was_last_remote_sample(n, p) and @is_hidden(n, p) {
        every home in 0..@node_count { not @is_home(home, p) or @is_hidden(home, p) }
      }
    }
  }

  // A new page starts with no samples, and isn't cooling off.
  claim every p, past in @histories { @is_in_memory(p) or past == history.blank }

  // A write only goes through without a fault if the history has no reads to forget.
  claim every p, past in @histories {
    every n in 0..@node_count {
      if @at(n, p).is_writable() { past.reads() == 0 }
    }
  }

  claim every method { @has_setup_of(old self) }
  claim every method except [set_frames] { @has_frame_counts_of(old self) }

  // Only write and release change a page's word, so a replayed write doesn't.
  claim every method except [write, release] {
    every p in 0..@page_count { @word(p) == (old self).word(p) }
  }

  // Only the scanner and a read of a replica change its age.
  claim every method except [read, write, replay, access, scan, read_fault] {
    @memory.keeps_ages_of(old @memory)
  }

  // Only a read of a replica, or the sample that makes it, sets its wait.
  claim every method except [read, write, replay, access, read_fault, sample, replicate] {
    @memory.keeps_waits_of(old @memory)
  }

  // Only an access can move a page or advance the scanner.
  claim every pub method except [read, write, replay] {
    scanner_waits(old self, self)
      and every p in 0..@page_count { stays(old self, self, p) or not @is_in_memory(p) }
  }

  // Only an access or a loan adds to the report.
  claim every pub method except [read, write, replay, set_frames] { @report == old @report }

// Makes a machine with a node for each item of frames, which says how many frames that node has.
// Pages are numbered from 0, and take no frame until they're touched.
pub fn Machine.new(frames: [Int], pages: Int, policy: Policy = Policy {}) -> Machine
    fails SetupError {
  claim succeeds
    == (1 <= frames.size <= max_nodes
      and 1 <= pages <= max_pages
      and frames.sum() <= max_frames
      and every count in frames { count >= 0 })
  claim if succeeds {
    result.node_count == frames.size
      and result.page_count == pages
      and (every n, count in frames { result.frame_count(n) == result.frames_made(n) == count })
      and every p in 0..pages { not result.is_in_memory(p) and result.word(p) == 0 }
  }

  claim never panics
  claim if succeeds { result.starts_with(policy) and result.report == Report {} }
  claim if succeeds and policy.scan_interval is some(interval) {
    result.cooling_off() == min(interval * pages * policy.cooling_sweeps, Int.max_value())
  }

  node_count = NodeCount.of(frames.size) else fail SetupError.node_count(frames.size)
  page_count = PageCount.of(pages) else fail SetupError.page_count(pages)
  if frames.any(count => not 0 <= count <= max_frames) or frames.sum() > max_frames {
    fail SetupError.frame_count
  }

  // The clock never gets near the largest Int, so that stands for "never" in both of these.
  scan_interval = policy.scan_interval else Int.max_value()
  cooling_off = scan_interval.saturating_mul(page_count).saturating_mul(policy.cooling_sweeps)

  Machine {
    node_count,
    page_count,
    memory: Memory.new(frames.map(count => Size(count)), page_count),
    histories: List.filled(page_count, history.blank),
    rules: Rules { cooling_off, reads_to_replicate: policy.reads_to_replicate },
    displace_ratio: policy.displace_ratio,
    scan_interval,
    next_scan: scan_interval,
    seed: policy.seed,
  }
}

// Reads a page from a thread on the given node. A page that hasn't been written holds 0.
pub fn Machine.read(edit self, node: Int, page: Int) -> u64 fails AccessError {
  claim fails == (old self).refuses(node, page)
  claim if fails { identical(self, old self) }
  claim if succeeds { result == (old self).word(page) }
  claim if succeeds {
    Step { before: old self, after: self, node, page, is_write: false }.keeps_the_rules()
  }

  @memory.frames.load(@access(@checked_node(node), @checked_page(page), is_write: false))
}

// Writes a page from a thread on the given node. If the page has replicas, they're removed, and
// the write goes to the original.
pub fn Machine.write(edit self, node: Int, page: Int, value: u64) fails AccessError {
  claim fails == (old self).refuses(node, page)
  claim if fails { identical(self, old self) }
  claim if succeeds {
    every p in 0..@page_count {
      @word(p) == if p == page { value } else { (old self).word(p) }
    }
  }

  // A write removes all other replicas before it completes.
  claim if succeeds { @is_in_memory(page) and not @is_replicated(page) }
  claim if succeeds {
    Step { before: old self, after: self, node, page, is_write: true }.keeps_the_rules()
  }

  frame = @access(@checked_node(node), @checked_page(page), is_write: true)
  @memory.store(proof_only(page), frame, value)
}

// Makes each access in a trace, as read and write would, but faster. A write leaves the page's word
// as it was. If an access fails, those before it stay done, and report.accesses counts them.
pub fn Machine.replay(edit self, trace: [Access]) fails AccessError {
  claim if succeeds { @report.accesses == old @report.accesses + trace.size }
  claim if fails {
    done = @report.accesses - old @report.accesses
    0 <= done < trace.size and @refuses(trace[done].node, trace[done].page)
  }

  claim every p in 0..@page_count {
    if (old self).is_in_memory(p) { @is_in_memory(p) }
  }

  // Each access that it makes keeps the same rules as a read or a write.
  claim any made: Run { made.replays(trace, old self, self) }

  spec var run = Run { steps: [] }
  for at, next in trace {
    invariant run.steps.size == at and run.replays(trace, old self, self)
    invariant every p in 0..@page_count {
      if (old self).is_in_memory(p) { @is_in_memory(p) }
    }

    spec before = self
    if trace.get(at + prefetch_distance) is some(later) {
      @memory.tables.prefetch(later.node, later.page)
    }

    _ = @access(@checked_node(next.node), @checked_page(next.page), next.is_write)
    spec step = Step {
      before,
      after: self,
      node: next.node,
      page: next.page,
      is_write: next.is_write,
    }

    spec run = Run { steps: run.steps + [step] }
  }
}

// Frees a page's frames and forgets it, as if it had never been touched.
pub fn Machine.release(edit self, page: Int) fails AccessError {
  claim fails == not 0 <= page < @page_count
  claim if fails { identical(self, old self) }
  claim if succeeds { not @is_in_memory(page) }
  claim others_stay(old self, self, page) and evicts_rightly(old self, self, page)
  claim every p in 0..@page_count {
    @word(p) == if p == page { 0 } else { (old self).word(p) }
  }

  claim never panics

  checked = @checked_page(page)
  @memory.release(checked)
  @histories[checked] = history.blank
}

// Lends some of a node's frames, or takes them back, so that it has this many, up to the number
// that it was made with. Free frames go first, and then replicas give way as they would to new
// pages. An original never does, so this fails if the node holds more of those than count.
pub fn Machine.set_frames(edit self, node: Int, count: Int) fails AccessError | FrameCountError {
  claim succeeds
    == (0 <= node < @node_count and (old self).originals_held(node) <= count <= @frames_made(node))
  claim if fails or count == (old self).frame_count(node) { identical(self, old self) }
  claim if succeeds {
    every n in 0..@node_count {
      @frame_count(n) == if n == node { count } else { (old self).frame_count(n) }
    }
  }

  // It evicts no more replicas than it has to, and counts each one.
  spec excess = max((old self).pages_held(node) - count, 0)
  claim if succeeds { @pages_held(node) == (old self).pages_held(node) - excess }
  claim if succeeds { counts_evictions(old self, self, excess) }
  claim lends_rightly(old self, self, node)

  // A count that has room for all that the node holds is never refused, so frames can come back.
  claim if 0 <= node < @node_count and (old self).pages_held(node) <= count <= @frames_made(node) {
    succeeds
  }

  // No page is lost, moved or forgotten.
  claim every p in 0..@page_count { stays(old self, self, p) }

  proof page_table.originals_are_held(@memory.tables, node)
  checked = @checked_node(node)
  most = @memory.frames.max_count(checked)
  if not 0 <= count <= most { fail FrameCountError.out_of_range(count, most) }
  originals = @memory.original_count(checked)
  if count < originals { fail FrameCountError.too_many_originals(count, originals) }

  before_evicting = max(count, @memory.frames.used(checked))
  @memory.set_frames(checked, before_evicting)

  // The node is full at the start of each pass, so each evicts one replica and lends its frame.
  for left in reverse count..before_evicting {
    invariant @has_setup_of(old self)
    invariant @pages_held(node) == min(left, (old self).pages_held(node))
    invariant every n in 0..@node_count {
      @frame_count(n) == if n == node { left } else { (old self).frame_count(n) }
    }

    invariant @originals_held(node) == originals
    invariant counts_evictions(old self, self, before_evicting - left)
    invariant lends_rightly(old self, self, node)
    invariant @memory.keeps_ages_of(old @memory) and @memory.keeps_waits_of(old @memory)
    invariant every p in 0..@page_count { @word(p) == (old self).word(p) }

    prove every p in 0..@page_count {
      every q in 0..@page_count {
        if @may_evict(node, p) and not @is_idle(node, p) and @has_replica(node, q) {
          not @is_idle(node, q) and @replica_wait(node, q) <= @replica_wait(node, p)
        }
      }
    }

    proof page_table.the_rest_are_replicas(@memory.tables, node)
    @make_room(checked)
    @memory.set_frames(checked, left)
  }
}

// Returns how many frames the node has now, which leaves out those that are lent.
pub fn Machine.frames(self, node: Int) -> Int fails AccessError {
  claim fails == not 0 <= node < @node_count
  claim if succeeds { result == @frame_count(node) }

  @memory.frames.count(@checked_node(node))
}

// Returns the node that holds a page's original, or none if the page isn't in memory.
pub fn Machine.home(self, page: Int) -> Int? fails AccessError {
  claim fails == not 0 <= page < @page_count
  claim if succeeds {
    every n: Int { (result == n) == @is_home(n, page) }
  }

  @memory.tables.home(@checked_page(page))
}

// Returns the nodes that hold the page's original or a replica of it, in order.
pub fn Machine.holders(self, page: Int) -> List<Int> fails AccessError {
  claim fails == not 0 <= page < @page_count
  claim if succeeds {
    result == range_list(0, @node_count).filter(n => @holds(n, page))
  }

  var nodes = List<Int>()
  checked = @checked_page(page)
  for node in 0..@node_count {
    if @entry(node, checked).is_local() { nodes.push(node) }
  }

  nodes
}

pub fn Machine.frames_used(self, node: Int) -> Int fails AccessError {
  claim fails == not 0 <= node < @node_count
  claim if succeeds { result == @pages_held(node) }

  @memory.frames.used(@checked_node(node))
}

// Returns the wait of the node's replica of a page, in accesses. It's none if the node has no
// replica of it, or the policy has no displace_ratio.
pub fn Machine.wait(self, node: Int, page: Int) -> Int? fails AccessError {
  claim fails == not @has(node, page)
  claim if succeeds {
    (result is not none) == (@has_replica(node, page) and @displace_ratio is not none)
  }

  claim if succeeds and result is some(length) { length == @replica_wait(node, page) }

  entry = @entry(@checked_node(node), @checked_page(page))
  if entry.kind() != :replica or @displace_ratio is none { return none }
  @memory.frames.wait(entry.frame()).length()
}

fn Machine.checked_node(self, node: Int) -> Node {
  if not 0 <= node < @node_count { fail AccessError.no_such_node(node) }
  node
}

fn Machine.checked_page(self, page: Int) -> Page {
  if not 0 <= page < @page_count { fail AccessError.no_such_page(page) }
  page
}

fn Machine.entry(self, node: Node, page: Page) -> Entry { @memory.tables.entry(node, page) }

// The time of the access that's under way.
fn Machine.now(self) -> Time { @report.accesses + 1 }

// When the scanner last reached a page, which it must have done. It keeps an even pace within a
// sweep, so this needn't be stored for each page.
fn Machine.last_reached(self, page: Page) -> Int {
  claim result == @reached_at(page)

  if page < @scan_page {
    @next_scan - (@scan_page - page) * @scan_interval
  } else {
    @last_sweep_end - (@page_count - 1 - page) * @scan_interval
  }
}

// The wait of the access that's under way. With no displace_ratio they're all the same, so that a
// node's slowest replica is its oldest.
fn Machine.current_wait(self, page: Page) -> Wait {
  claim if @displace_ratio is not none { result.length() == @next_wait(page) }

  if @displace_ratio is none { waits.shortest } else { Wait.new(@now() - @last_reached(page)) }
}

// A replica whose wait is at least this long is slow enough to give way to the sample that's under
// way. It's none if no wait is.
fn Machine.too_slow(self, page: Page) -> Int? {
  claim every n in 0..@node_count {
    @has_slow_replica(n, page)
      == (result is some(length) and @memory.frames.holds_as_slow_as(n, length))
  }

  ratio = try @displace_ratio
  ratio.checked_mul(@current_wait(page).length())
}

// Makes an access, and returns the frame that it reaches.
inline fn Machine.access(edit self, node: Node, page: Page, is_write: Bool) -> Frame {
  proved require @has(node, page)
  claim fails == (old self).refuses(node, page)
  claim if fails { identical(self, old self) }
  claim if succeeds { @is_in_memory(page) and result == @at(node, page).frame() }
  claim if succeeds and is_write { not @is_replicated(page) }
  claim if succeeds {
    Step { before: old self, after: self, node, page, is_write }.keeps_the_rules()
  }

  if not @entry(node, page).allows(is_write) {
    if is_write { @write_fault(node, page) } else { @read_fault(node, page) }
  }

  spec faulted = Step { before: old self, after: self, node, page, is_write }
  prove faulted.places_rightly() and faulted.counts_its_fault() and faulted.ages_replicas(false)

  entry = @entry(node, page)
  @report.accesses += 1
  @report.remote_accesses += Int(not entry.is_local())
  if @report.accesses == @next_scan { @scan() }
  proof scanning_breaks_no_rule(faulted, self)
  spec scans = @report.accesses == old @next_scan
  prove every p in 0..@page_count {
    every n in 0..@node_count {
      if @has_replica(n, p) {
        faulted.after.has_replica(n, p)
          and @age(n, p) == min(faulted.after.age(n, p) + Int(scans and p == old @scan_page), 2)
      }
    }
  }

  entry.frame()
}

fn Machine.scan(edit self) {
  claim has_same_mappings(old self, self)
  claim has_scanned(old self, self)
  claim every p in 0..@page_count {
    every n in 0..@node_count {
      if @has_replica(n, p) {
        @age(n, p) == min((old self).age(n, p) + Int(p == old @scan_page), 2)
      }
    }
  }

  // There's nothing more to learn from the nodes that hold a read-only page, and their samples
  // would crowd out those of its other readers. Their writes fault already. But if one more sample
  // could move the page, its home needs the chance to show that it's using it.
  past = @histories[@scan_page]
  may_move = past.was_remote() and not @entry(past.last_node(), @scan_page).is_local()
  @memory.hide(@scan_page, from_home: may_move or not past.is_read_only(@rules))

  // Only a read-only page can have replicas.
  if past.is_read_only(@rules) { @memory.age_replicas(@scan_page) }

  @next_scan += @scan_interval
  if @scan_page + 1 < @page_count {
    @scan_page += 1
    return
  }

  // Pause for up to a quarter of a sweep. Otherwise a program that loops in step with the scanner
  // would have each page sampled from the same node every time.
  @scan_page = 0
  @last_sweep_end = @report.accesses
  var rng = random.stream(@seed, @report.accesses)
  @next_scan += rng.below(@scan_interval * @page_count / 4 + 1)
}

fn Machine.read_fault(edit self, node: Node, page: Page) {
  proved require @has(node, page)
  proved require not @at(node, page).is_visible()
  claim fails == (old self).refuses(node, page)
  claim if fails { identical(self, old self) }
  claim if succeeds { @is_in_memory(page) }
  claim if succeeds {
    step = Step { before: old self, after: self, node, page, is_write: false }
    step.places_rightly() and step.counts_its_fault() and step.ages_replicas(false)
  }

  claim if succeeds {
    Step { before: old self, after: self, node, page, is_write: false }.sets_waits()
  }

  match @entry(node, page).kind() {
    :unmapped => @place(node, page)
    :remote | :original => @sample(node, page, is_write: false)
    :replica => {
      @memory.mark_read(node, page)
      if @displace_ratio is not none { @memory.set_wait(node, page, @current_wait(page)) }
    }
  }
}

// The first write after each sample comes here, as it would set a processor's dirty bit. So the
// history learns of writes that aren't sampled, and the rest of them needn't touch it.
fn Machine.write_fault(edit self, node: Node, page: Page) {
  proved require @has(node, page)
  claim fails == (old self).refuses(node, page)
  claim if fails { identical(self, old self) }
  claim if succeeds { @is_in_memory(page) and not @is_replicated(page) }
  claim if succeeds {
    step = Step { before: old self, after: self, node, page, is_write: true }
    step.places_rightly() and step.counts_its_fault() and step.ages_replicas(false)
  }

  entry = @entry(node, page)
  if entry.kind() == :unmapped {
    @place(node, page)
  } else {
    if @memory.tables.has_replicas(page) { @remove_replicas(page) }
    if entry.is_hidden() { @sample(node, page, is_write: true) }
  }

  @note_write(page)
  prove @memory.keeps_ages_of(old @memory)

  // The rules are too much for the prover to take all at once here.
  spec step = Step { before: old self, after: self, node, page, is_write: true }
  prove if step.changes_home() { step.is_second_sample() }
  prove step.moves_only_when_due()
  prove step.copies_only_on_a_sample()
  prove step.copies_when_due()
  prove evicts_rightly(old self, self, page)
  prove step.remembers_its_sample()
  prove step.starts_cooling_off()
  prove others_stay(old self, self, page)
}

fn Machine.note_write(edit self, page: Page) {
  proved require page < @page_count and @is_in_memory(page) and not @is_replicated(page)
  claim has_same_mappings(old self, self)
  claim @histories == (old @histories).with_item_at(page, (old self).past(page).after_write())

  @histories[page] = @histories[page].after_write()
  @memory.allow_writes(page)
}

// Puts a new page on the node that touched it, or else on the next one that has room.
fn Machine.place(edit self, toucher: Node, page: Page) {
  proved require @has(toucher, page) and not @is_in_memory(page)
  claim fails == (old self).is_full()
  claim if fails { identical(self, old self) }
  claim if succeeds { @is_in_memory(page) and not @is_replicated(page) }
  claim others_stay(old self, self, page) and evicts_rightly(old self, self, page)

  for step in 0..@node_count {
    invariant identical(self, old self)
    invariant every n in 0..@node_count {
      if toucher <= n < toucher + step or n < toucher + step - @node_count {
        @memory.frames.free_count(n) == 0
          and every p in 0..@page_count { @at(n, p).kind() != :replica }
      }
    }

    node = (toucher + step) % @node_count
    @make_room(node)
    if @memory.place(node, page) { return }
  }

  fail AccessError.out_of_frames
}

// Learns from the first access to a page since it was hidden. The whole row is shown again, so that
// a node that seldom uses the page is seldom sampled, and not once in every sweep.
fn Machine.sample(edit self, node: Node, page: Page, is_write: Bool) {
  proved require @has(node, page)
  proved require @is_in_memory(page)
  proved require every n in 0..@node_count { not @at(n, page).is_writable() }
  proved require not (is_write and @is_replicated(page))
  claim @is_in_memory(page) and not (is_write and @is_replicated(page))
  claim others_stay(old self, self, page) and evicts_rightly(old self, self, page)
  claim if not is_write
      and is_due_a_replica(old self, node, page)
      and (old self).has_room_for(node, page) {
    @has_replica(node, page)
  }

  claim Step { before: old self, after: self, node, page, is_write }.keeps_its_replicas()
  claim took_sample(old self, self, node, page, is_write)
  claim @report.samples == old @report.samples + 1
  claim Step { before: old self, after: self, node, page, is_write }.moves_only_to_a_lone_reader()
  claim Step { before: old self, after: self, node, page, is_write }.counts_its_copy()
  claim Step { before: old self, after: self, node, page, is_write }.crowds_nobody_out()
  claim is_write or Step { before: old self, after: self, node, page, is_write }.adds_a_read()
  claim if is_write { @memory.keeps_waits_of(old @memory) }
  claim if not (old self).has_replica(node, page) {
    Step { before: old self, after: self, node, page, is_write }.sets_waits()
  }

  @memory.show(page)
  @report.samples += 1

  sample = Sample { node, is_remote: not @entry(node, page).is_local(), is_write, time: @now() }
  earlier = @histories[page]
  @histories[page] = earlier.after_sample(sample)
  prove @next_wait(page) == (old self).next_wait(page)
  prove every p in 0..@page_count {
    every n in 0..@node_count { @memory.wait(n, p) == (old @memory).wait(n, p) }
  }

  prove every n in 0..@node_count { @has_idle_replica(n) == (old self).has_idle_replica(n) }
  prove every n in 0..@node_count { @fits_a_replica(n) == (old self).fits_a_replica(n) }
  prove every n in 0..@node_count {
    @has_slow_replica(n, page) == (old self).has_slow_replica(n, page)
  }

  prove every p in 0..@page_count {
    every n in 0..@node_count { @may_evict(n, p) == (old self).may_evict(n, p) }
  }

  match earlier.decide(sample, @rules) {
    :leave => {}
    :move => @move(node, page)
    :replicate => @replicate(node, page)
  }
}

fn Machine.move(edit self, node: Node, page: Page) {
  proved require @has(node, page) and @was_last_remote_sample(node, page)
  proved require @at(node, page).kind() == :remote and not @is_replicated(page)
  claim others_stay(old self, self, page) and evicts_rightly(old self, self, page)
  claim @is_in_memory(page) and not @is_replicated(page)
  claim if @is_home(node, page) {
    @has_begun_cooling(page)
  } else {
    stays(old self, self, page) and not (old self).fits_a_replica(node)
  }

  claim @past(page).has_reads_of((old self).past(page))
  claim @report.moves == old @report.moves + Int(@is_home(node, page))
  claim if @past(page).is_read_only(@rules) and not @holds(node, page) {
    is_hidden_where_it_fits(old self, self, page)
  }

  @make_room(node)
  if @memory.move(node, page) {
    @histories[page] = @histories[page].cooling_from(@now())
    @report.moves += 1
  } else {
    // The node has no replica at all, or one would have made room.
    prove every f: Frame { not @memory.frames.is_queued(node, f) }
    prove not @has_slow_replica(node, page)
    @note_no_room(page)
  }
}

fn Machine.replicate(edit self, node: Node, page: Page) {
  proved require @has(node, page) and @was_last_remote_sample(node, page)
  proved require @at(node, page).kind() == :remote
  proved require @histories[page].is_read_only(@rules) and @histories[page].is_shared()
  proved require not @is_cooling_at(page, @report.accesses + 1)
  claim others_stay(old self, self, page) and evicts_rightly(old self, self, page)
  claim every n in 0..@node_count {
    is_new = n == node and (old self).has_room_for(node, page)
    @at(n, page).kind() == if is_new { :replica } else { (old self).at(n, page).kind() }
  }

  claim @report.replications == old @report.replications + Int(@holds(node, page))
  claim @report.displacements
    == old @report.displacements + Int(@holds(node, page) and not (old self).fits_a_replica(node))
  claim if @displace_ratio is not none {
    @memory.has_set_wait(old @memory, node, page, (old self).next_wait(page))
  }

  claim if @past(page).is_read_only(@rules) and not @holds(node, page) {
    is_hidden_where_it_fits(old self, self, page)
  }

  @make_room_for_replica(node, page)
  if @memory.replicate(node, page, @current_wait(page)) {
    @report.replications += 1
  } else {
    @note_no_room(page)
  }
}

// A replica only takes a frame that's free, or whose replica is idle or much slower. If it could
// evict any other, a node that reads more read-only pages than it has frames would copy at every
// sample.
fn Machine.make_room_for_replica(edit self, node: Node, page: Page) {
  proved require node < @node_count
  claim @has_free_frame(node) == (old self).has_room_for(node, page)
  claim if (old self).has_free_frame(node) or not @has_free_frame(node) {
    identical(self, old self)
  }

  claim every p in 0..@page_count { stays(old self, self, p) }
  claim every p in 0..@page_count {
    every n in 0..@node_count {
      @at(n, p) == (old self).at(n, p)
        or (n == node
          and (old self).may_evict(n, p)
          and @at(n, p) == Entry.new(:remote, @at(n, p).frame()))
    }
  }

  claim @report.displacements
    == old @report.displacements
      + Int(@has_free_frame(node) and not (old self).fits_a_replica(node))

  proof memory.idle_frames_hold_idle_replicas(@memory, node)
  if @memory.frames.has_idle(node) {
    @make_room(node)
  } else if @memory.frames.is_full(node) and @can_displace(node, page) {
    @make_room(node)
    @report.displacements += 1
  }
}

fn Machine.can_displace(self, node: Node, page: Page) -> Bool {
  proved require node < @node_count
  claim result == @has_slow_replica(node, page)

  length = @too_slow(page) else return false
  @memory.frames.has_as_slow_as(node, length)
}

// A read-only page is hidden again from the nodes that do have room. Otherwise a full node that
// always gets to it first would take every sample, and they'd never get their replicas.
fn Machine.note_no_room(edit self, page: Page) {
  proved require page < @page_count
  proved require not @has_room_for(@past(page).last_node(), page)
  claim has_same_mappings(old self, self)
  claim if @is_in_memory(page) and @past(page).is_read_only(@rules) {
    is_hidden_where_it_fits(old self, self, page)
  }

  @report.no_room += 1
  if @histories[page].is_read_only(@rules) { @memory.hide_where_it_fits(page, @too_slow(page)) }
}

fn Machine.make_room(edit self, node: Node) {
  proved require node < @node_count
  claim every p in 0..@page_count { stays(old self, self, p) }
  claim if (old self).has_free_frame(node) { identical(self, old self) }
  claim every p in 0..@page_count {
    every n in 0..@node_count {
      @at(n, p) == (old self).at(n, p) or (n == node and (old self).may_evict(n, p))
    }
  }

  if @memory.evict_if_full(node) { @report.evictions += 1 }
}

// The original stays even if the writer has a replica. One sample can get a node a replica, so
// keeping that would move the page without a second.
fn Machine.remove_replicas(edit self, page: Page) {
  proved require page < @page_count and @is_replicated(page)
  claim others_stay(old self, self, page)
    and @memory.tables.differs_only_at(page, old @memory.tables)
  claim @has_begun_cooling(page)
  claim @is_in_memory(page) and not @is_replicated(page)
  claim every n in 0..@node_count {
    @is_home(n, page) == (old self).is_home(n, page) and not @at(n, page).is_writable()
  }

  claim @report.invalidations == old @report.invalidations + (old self).copy_count(page) - 1

  @report.invalidations += @memory.tables.copy_count(page) - 1
  @memory.remove_replicas(page)
  @histories[page] = @histories[page].cooling_from(@now())
}
