// Simulates a multi-socket machine whose pages follow the threads that use them. This file has
// the public types and calls, and its parts do the work behind them.

pub module

part machine/faults    // One access, and its faults.
part machine/scanner   // Hiding pages, and measuring waits.
part machine/sampling  // Moving and replicating pages.
part machine/eviction  // Making room on a full node.

// What the claims say, and their lemmas. rules.stet has a map.
part rules, rules/state, rules/changes, rules/loans, proofs/machine

import random
import ./frames { Frame }
import ./history { History, Node, Rules, Sample, Time, max_reads }
import ./memory { Memory, idle_age }
import ./page_table { Entry, Page }
import ./report
import ./waits { Wait }

// Callers can't import the other modules, so each of their types that a caller meets has an alias.
pub type Report = report.Report
pub type Prices = report.Prices
pub type Costs = report.Costs
pub type ReadCount = history.ReadCount
pub type NodeCount = page_table.NodeCount
pub type PageCount = page_table.PageCount

// A page's word of history has six bits for a node.
pub const max_nodes = history.max_nodes

// A page table entry has 28 bits for a frame.
pub const max_frames = frames.max_frames

// A frame records its page in 32 bits.
pub const max_pages = page_table.max_pages

pub type Interval = Int where it >= 1
pub type Ratio = Int where it >= 2

pub data Policy {
  // The scanner hides the next page after this many accesses. It goes through all the page numbers
  // in turn, which is called a sweep. With none, pages stay where they were first touched.
  scan_interval: Interval? = 200,

  // The length of a cooling-off period, in sweeps of scan_interval * pages accesses.
  cooling_sweeps: Size = 4,

  // A page counts as read-only after this many samples with no write among or between them. It's
  // then replicated if they came from more than one node, and else moves to its reader. With none,
  // pages only move, and two samples are always enough.
  reads_to_replicate: ReadCount? = 3,

  // Seeds the scanner's pauses between sweeps. The same seed and accesses give the same run.
  seed: Int = 0,

  // Gives a crowded node's frames to the pages that it reads soonest after the scanner reaches
  // them. A busy replica gives way to a new one if its wait is at least this many times as long.
  // A good choice is 32. With none, waits aren't measured.
  displace_ratio: Ratio? = none,
}

pub type SetupError = node_count(Int) | frame_count | page_count(Int)

SetupError is Shown {
  fn text(self) -> Text {
    match self {
      :node_count(count) => "a machine has 1 to {max_nodes} nodes, not {count}"
      :frame_count => "each node has 0 or more frames, and a machine has at most {max_frames}"
      :page_count(count) => "a machine has 1 to {max_pages} pages, not {count}"
    }
  }
}

// An access that fails with one of these has changed nothing.
pub type AccessError = no_such_node(Int) | no_such_page(Int) | out_of_frames

AccessError is Shown {
  fn text(self) -> Text {
    match self {
      :no_such_node(node) => "there's no node {node}"
      :no_such_page(page) => "there's no page {page}"
      :out_of_frames => "every frame holds a different page"
    }
  }
}

// A call of set_frames that fails with one of these has changed nothing.
pub type FrameCountError =
  | out_of_range(count: Int, most: Int)
  | too_many_originals(count: Int, originals: Int)

FrameCountError is Shown {
  fn text(self) -> Text {
    match self {
      :out_of_range(count, most) => "the node can have 0 to {most} frames, not {count}"
      :too_many_originals(count, originals) => {
        noun = if originals == 1 { "frame" } else { "frames" }
        "the node's originals take {originals} {noun}, so it can't have {count}"
      }
    }
  }
}

// One step of a trace.
pub data Access { node: u8, page: u32, is_write: Bool = false }

// How many accesses ahead a replay asks the host's cache for an entry.
const prefetch_distance = 32

pub type Machine {
  pub readonly node_count: NodeCount,
  pub readonly page_count: PageCount,

  memory: Memory,
  histories: List<History>,
  rules: Rules,
  displace_ratio: Ratio?,

  // Once there have been next_scan accesses, the scanner hides scan_page.
  scan_interval: Interval,
  next_scan: Int,
  scan_page: Page = 0,
  seed: Int,

  // When the scanner last reached the last page.
  last_sweep_end: Int = 0,

  // Its count of accesses is also the machine's clock.
  pub readonly report: Report = Report {},
}
  claim @memory.tables.node_count == @node_count and @memory.tables.page_count == @page_count
  claim @histories.size == @page_count and @scan_page < @page_count
  claim @report.accesses >= 0 and @rules.cooling_off >= 0

  // No node holds more pages than it has frames.
  claim every n in 0..@node_count { @pages_held(n) <= @frame_count(n) }

  // A page with replicas counts as read-only and shared, so no sample moves it. It has also cooled.
  claim every p, past in @histories {
    if @is_replicated(p) {
      past.is_read_only(@rules) and past.is_shared() and not @is_cooling_at(p, @report.accesses + 1)
    }
  }

  // If a node could give a page its second sample in a row, the home could give one first.
  claim every p in 0..@page_count {
    every n in 0..@node_count {
      if @was_last_remote_sample(n, p) and @is_hidden(n, p) {
        every home in 0..@node_count { not @is_home(home, p) or @is_hidden(home, p) }
      }
    }
  }

  // A new page starts with no samples, and isn't cooling off.
  claim every p, past in @histories { @is_in_memory(p) or past == history.blank }

  // A write only goes through without a fault if the history has no reads to forget.
  claim every p, past in @histories {
    every n in 0..@node_count {
      if @at(n, p).is_writable() { past.reads() == 0 }
    }
  }

  claim every method { @has_setup_of(old self) }
  claim every method except [set_frames] { @has_frame_counts_of(old self) }

  // Only write and release change a page's word, so a replayed write doesn't.
  claim every method except [write, release] {
    every p in 0..@page_count { @word(p) == (old self).word(p) }
  }

  // Only the scanner and a read of a replica change its age.
  claim every method except [read, write, replay, access, scan, read_fault] {
    @memory.keeps_ages_of(old @memory)
  }

  // Only a read of a replica, or the sample that makes it, sets its wait.
  claim every method except [read, write, replay, access, read_fault, sample, replicate] {
    @memory.keeps_waits_of(old @memory)
  }

  // Only an access can move a page or advance the scanner.
  claim every pub method except [read, write, replay] {
    scanner_stands_still(old self, self)
      and every p in 0..@page_count { stays(old self, self, p) or not @is_in_memory(p) }
  }

  // Only an access or a loan adds to the report.
  claim every pub method except [read, write, replay, set_frames] { @report == old @report }

// Makes a machine with a node for each item of frames, which says how many frames that node has.
// Pages are numbered from 0, and take no frame until they're touched.
pub fn Machine.new(frames: [Int], pages: Int, policy: Policy = Policy {}) -> Machine
    fails SetupError {
  claim succeeds
    == (1 <= frames.size <= max_nodes
      and 1 <= pages <= max_pages
      and frames.sum() <= max_frames
      and every count in frames { count >= 0 })
  claim if succeeds {
    result.node_count == frames.size
      and result.page_count == pages
      and (every n, count in frames { result.frame_count(n) == result.frames_made(n) == count })
      and every p in 0..pages { not result.is_in_memory(p) and result.word(p) == 0 }
  }

  claim never panics
  claim if succeeds { result.starts_with(policy) and result.report == Report {} }
  claim if succeeds and policy.scan_interval is some(interval) {
    result.cooling_off() == min(interval * pages * policy.cooling_sweeps, Int.max_value())
  }

  node_count = NodeCount.of(frames.size) else fail SetupError.node_count(frames.size)
  page_count = PageCount.of(pages) else fail SetupError.page_count(pages)
  if frames.any(count => not 0 <= count <= max_frames) or frames.sum() > max_frames {
    fail SetupError.frame_count
  }

  // The clock never gets near the largest Int, so that stands for "never" in both of these.
  scan_interval = policy.scan_interval else Int.max_value()
  cooling_off = scan_interval.saturating_mul(page_count).saturating_mul(policy.cooling_sweeps)

  Machine {
    node_count,
    page_count,
    memory: Memory.new(frames.map(count => Size(count)), page_count),
    histories: List.filled(page_count, history.blank),
    rules: Rules { cooling_off, reads_to_replicate: policy.reads_to_replicate },
    displace_ratio: policy.displace_ratio,
    scan_interval,
    next_scan: scan_interval,
    seed: policy.seed,
  }
}

// Reads a page from a thread on the given node. A page that hasn't been written holds 0.
pub fn Machine.read(edit self, node: Int, page: Int) -> u64 fails AccessError {
  claim fails == (old self).refuses(node, page)
  claim if fails { identical(self, old self) }
  claim if succeeds { result == (old self).word(page) }
  claim if succeeds {
    Step { before: old self, after: self, node, page, is_write: false }.keeps_the_rules()
  }

  @memory.frames.load(@access(@checked_node(node), @checked_page(page), is_write: false))
}

// Writes a page from a thread on the given node. If the page has replicas, they're removed, and
// the write goes to the original.
pub fn Machine.write(edit self, node: Int, page: Int, value: u64) fails AccessError {
  claim fails == (old self).refuses(node, page)
  claim if fails { identical(self, old self) }
  claim if succeeds {
    every p in 0..@page_count {
      @word(p) == if p == page { value } else { (old self).word(p) }
    }
  }

  // A write removes all other replicas before it completes.
  claim if succeeds { @is_in_memory(page) and not @is_replicated(page) }
  claim if succeeds {
    Step { before: old self, after: self, node, page, is_write: true }.keeps_the_rules()
  }

  frame = @access(@checked_node(node), @checked_page(page), is_write: true)
  @memory.store(proof_only(page), frame, value)
}

// Makes each access in a trace, as read and write would, but faster. A write leaves the page's word
// as it was. If an access fails, those before it stay done, and report.accesses counts them.
pub fn Machine.replay(edit self, trace: [Access]) fails AccessError {
  claim if succeeds { @report.accesses == old @report.accesses + trace.size }
  claim if fails {
    done = @report.accesses - old @report.accesses
    0 <= done < trace.size and @refuses(trace[done].node, trace[done].page)
  }

  claim every p in 0..@page_count {
    if (old self).is_in_memory(p) { @is_in_memory(p) }
  }

  // Each access that it makes keeps the same rules as a read or a write.
  claim any made: Run { made.replays(trace, old self, self) }

  spec var run = Run { steps: [] }
  for at, next in trace {
    invariant run.steps.size == at and run.replays(trace, old self, self)
    invariant every p in 0..@page_count {
      if (old self).is_in_memory(p) { @is_in_memory(p) }
    }

    spec before = self
    if trace.get(at + prefetch_distance) is some(later) {
      @memory.tables.prefetch(later.node, later.page)
    }

    _ = @access(@checked_node(next.node), @checked_page(next.page), next.is_write)
    spec step = Step {
      before,
      after: self,
      node: next.node,
      page: next.page,
      is_write: next.is_write,
    }

    spec run = Run { steps: run.steps + [step] }
  }
}

// Frees a page's frames and forgets it, as if it had never been touched.
pub fn Machine.release(edit self, page: Int) fails AccessError {
  claim fails == not 0 <= page < @page_count
  claim if fails { identical(self, old self) }
  claim if succeeds { not @is_in_memory(page) }
  claim others_stay(old self, self, page) and evicts_rightly(old self, self, page)
  claim every p in 0..@page_count {
    @word(p) == if p == page { 0 } else { (old self).word(p) }
  }

  claim never panics

  checked = @checked_page(page)
  @memory.release(checked)
  @histories[checked] = history.blank
}

// Lends some of a node's frames, or takes them back, so that it has this many, up to the number
// that it was made with. Free frames go first, and then replicas give way as they would to new
// pages. An original never does, so this fails if the node holds more of those than count.
pub fn Machine.set_frames(edit self, node: Int, count: Int) fails AccessError | FrameCountError {
  claim succeeds
    == (0 <= node < @node_count and (old self).originals_held(node) <= count <= @frames_made(node))
  claim if fails or count == (old self).frame_count(node) { identical(self, old self) }
  claim if succeeds {
    every n in 0..@node_count {
      @frame_count(n) == if n == node { count } else { (old self).frame_count(n) }
    }
  }

  // It evicts no more replicas than it has to, and counts each one.
  spec excess = max((old self).pages_held(node) - count, 0)
  claim if succeeds { @pages_held(node) == (old self).pages_held(node) - excess }
  claim if succeeds { counts_evictions(old self, self, excess) }
  claim lends_rightly(old self, self, node)

  // A count that has room for all that the node holds is never refused, so frames can come back.
  claim if 0 <= node < @node_count and (old self).pages_held(node) <= count <= @frames_made(node) {
    succeeds
  }

  // No page is lost, moved or forgotten.
  claim every p in 0..@page_count { stays(old self, self, p) }

  // The originals are among the pages held, so a count that fits those passes the test below.
  proof page_table.originals_are_held(@memory.tables, node)

  checked = @checked_node(node)
  most = @memory.frames.max_count(checked)
  if not 0 <= count <= most { fail FrameCountError.out_of_range(count, most) }
  originals = @memory.original_count(checked)
  if count < originals { fail FrameCountError.too_many_originals(count, originals) }

  before_evicting = max(count, @memory.frames.used(checked))
  @memory.set_frames(checked, before_evicting)

  // The node is full at the start of each pass, so each evicts one replica and lends its frame.
  for left in reverse count..before_evicting {
    invariant @pages_held(node) == min(left, (old self).pages_held(node))
    invariant every n in 0..@node_count {
      @frame_count(n) == if n == node { left } else { (old self).frame_count(n) }
    }

    invariant lends_rightly(old self, self, node)
    invariant @memory.keeps_ages_of(old @memory) and @memory.keeps_waits_of(old @memory)

    // No pass evicts an original, so the test of count above still holds.
    invariant @originals_held(node) == originals

    // make_room claims what may_evict allows, but lends_rightly compares the replicas' waits.
    proof only_the_slowest_may_go(self, node)

    // The node holds more than its originals, so there's a replica to evict.
    proof page_table.the_rest_are_replicas(@memory.tables, node)
    @make_room(checked)
    @memory.set_frames(checked, left)
  }
}

// Returns how many frames the node has now, which leaves out those that are lent.
pub fn Machine.frames(self, node: Int) -> Int fails AccessError {
  claim fails == not 0 <= node < @node_count
  claim if succeeds { result == @frame_count(node) }

  @memory.frames.count(@checked_node(node))
}

// Returns the node that holds a page's original, or none if the page isn't in memory.
pub fn Machine.home(self, page: Int) -> Int? fails AccessError {
  claim fails == not 0 <= page < @page_count
  claim if succeeds {
    every n: Int { (result == n) == @is_home(n, page) }
  }

  @memory.tables.home(@checked_page(page))
}

// Returns the nodes that hold the page's original or a replica of it, in order.
pub fn Machine.holders(self, page: Int) -> List<Int> fails AccessError {
  claim fails == not 0 <= page < @page_count
  claim if succeeds {
    result == range_list(0, @node_count).filter(n => @holds(n, page))
  }

  var nodes = List<Int>()
  checked = @checked_page(page)
  for node in 0..@node_count {
    if @entry(node, checked).is_local() { nodes.push(node) }
  }

  nodes
}

pub fn Machine.frames_used(self, node: Int) -> Int fails AccessError {
  claim fails == not 0 <= node < @node_count
  claim if succeeds { result == @pages_held(node) }

  @memory.frames.used(@checked_node(node))
}

// Returns the wait of the node's replica of a page, in accesses. It's none if the node has no
// replica of it, or the policy has no displace_ratio.
pub fn Machine.wait(self, node: Int, page: Int) -> Int? fails AccessError {
  claim fails == not @has(node, page)
  claim if succeeds {
    (result is not none) == (@has_replica(node, page) and @displace_ratio is not none)
  }

  claim if succeeds and result is some(length) { length == @replica_wait(node, page) }

  entry = @entry(@checked_node(node), @checked_page(page))
  if entry.kind() != :replica or @displace_ratio is none { return none }
  @memory.frames.wait(entry.frame()).length()
}

fn Machine.checked_node(self, node: Int) -> Node {
  if not 0 <= node < @node_count { fail AccessError.no_such_node(node) }
  node
}

fn Machine.checked_page(self, page: Int) -> Page {
  if not 0 <= page < @page_count { fail AccessError.no_such_page(page) }
  page
}

fn Machine.entry(self, node: Node, page: Page) -> Entry { @memory.tables.entry(node, page) }
