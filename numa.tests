// tests/scripts.tests explains the words of a script, such as 1r0=42 and 1w0@1.
import ./tests/scripts { play, run_one_page }

test "a page is placed where it's first touched, and every node sees what's written" {
  var machine = Machine.new([2, 2], 4)
  expect machine.home(3) is none
  expect machine.read(1, 3) == 0
  machine.write(0, 3, 42)
  expect machine.home(3) == 1 and machine.read(0, 3) == 42 and machine.read(1, 3) == 42
}

test "new pages spill to the next node with room, until there's none" {
  var machine = Machine.new([1, 1, 0, 1], 4)
  for page in 0..3 { machine.write(1, page, 1) }
  expect [machine.home(0), machine.home(1), machine.home(2)] == [1, 3, 0]

  before = machine
  expect machine.write(1, 3, 1) fails AccessError.out_of_frames
  expect machine.read(1, 3) fails AccessError.out_of_frames
  expect machine == before
}

test "a released page gives back its frame, and starts again from 0" {
  var machine = Machine.new([1], 2)
  machine.write(0, 0, 9)
  machine.release(0)
  machine.release(0)
  expect machine.home(0) is none and machine.frames_used(0) == 0
  expect machine.read(0, 0) == 0 and machine.frames_used(0) == 1
}

test "nodes and pages that don't exist are refused" {
  var machine = Machine.new([1, 1], 2)
  bad = each(-1, 2, Int.min_value(), Int.max_value())
  expect machine.read(bad, 0) fails AccessError.no_such_node(_)
  expect machine.write(bad, 0, 1) fails AccessError.no_such_node(_)
  expect machine.frames_used(bad) fails AccessError.no_such_node(_)
  expect machine.read(0, bad) fails AccessError.no_such_page(_)
  expect machine.write(0, bad, 1) fails AccessError.no_such_page(_)
  expect machine.release(bad) fails AccessError.no_such_page(_)
  expect machine.home(bad) fails AccessError.no_such_page(_)
}

test "a machine that can't be built is refused" {
  expect Machine.new([], 1) fails SetupError.node_count(0)
  expect Machine.new(List.filled(65, 1), 1) fails SetupError.node_count(65)
  expect Machine.new([1], 0) fails SetupError.page_count(0)
  expect Machine.new([1], max_pages + 1) fails SetupError.page_count(_)
  expect Machine.new([2, -1], 1) fails SetupError.frame_count
  expect Machine.new([max_frames, 1], 1) fails SetupError.frame_count
  expect Machine.new([Int.max_value(), Int.max_value()], 1) fails SetupError.frame_count
}

test "of two bad arguments, the same one is always reported" {
  var machine = Machine.new([1, 1], 3), messages = List<Text>()
  _ = Machine.new([], 0) catch error { messages.push("{error}") }
  _ = Machine.new([-1], 0) catch error { messages.push("{error}") }
  _ = machine.read(2, 3) catch error { messages.push("{error}") }
  _ = machine.read(1, 3) catch error { messages.push("{error}") }
  expect messages == [
    "a machine has 1 to 64 nodes, not 0",
    "a machine has 1 to 4294967296 pages, not 0",
    "there's no node 2",
    "there's no page 3",
  ]
}

fn numbers_in(message: Str) -> List<Int> { message.words().filter_map(word => word.to_int()) }

test "every error writes its numbers in plain digits" (given: Int, limit: Int) {
  expect numbers_in("{SetupError.node_count(given)}") == [1, max_nodes, given]
  expect numbers_in("{SetupError.frame_count}") == [0, max_frames]
  expect numbers_in("{SetupError.page_count(given)}") == [1, max_pages, given]
  expect numbers_in("{AccessError.no_such_node(given)}") == [given]
  expect numbers_in("{AccessError.no_such_page(given)}") == [given]
  expect numbers_in("{FrameCountError.out_of_range(given, limit)}") == [0, limit, given]
  expect numbers_in("{FrameCountError.too_many_originals(given, limit)}") == [limit, given]
}

// With one page, every access after the first is a sample, and a sweep is one access.
fn sampling_always(cooling_sweeps: Size = 0) -> Policy {
  Policy { scan_interval: 1, cooling_sweeps }
}

test "a page follows a thread after two samples in a row, and takes its contents" {
  var machine = Machine.new([1, 1], 1, Policy { ..sampling_always(), reads_to_replicate: 2 })
  machine.write(0, 0, 42)
  expect machine.read(1, 0) == 42 and machine.home(0) == 0
  expect machine.read(1, 0) == 42 and machine.home(0) == 1
  expect machine.frames_used(0) == 0 and machine.frames_used(1) == 1
  expect machine.report == Report { accesses: 3, remote_accesses: 1, samples: 2, moves: 1 }
}

test "a page that's written by nodes in turn stays put" {
  var machine = Machine.new([1, 1, 1], 1, sampling_always())
  play(edit machine, "0w0@0 1w0@0 2w0@0 1w0@0 0w0@0 1w0@0 2w0@0")
}

test "a page that has moved sits out its cooling-off period" {
  var machine = Machine.new([1, 1], 1, sampling_always(3))
  play(edit machine, "0w0@0 1w0@0 1w0@1 0w0@1 0w0@1 0w0@1 0w0@0")
}

test "a release ends a cooling-off period" {
  var machine = run_one_page([1, 1], "0w0 1w0 1w0", reads_to_replicate: 2, cooling_sweeps: 100)
  play(edit machine, "0w0@1 0w0@1")
  machine.release(0)
  play(edit machine, "1w0 0w0 0w0@0")
  expect machine.report.samples == 6 and machine.report.moves == 2
}

test "the longest cooling-off period doesn't wrap around" {
  var machine = Machine.new([1, 1], 1, Policy { scan_interval: 256, cooling_sweeps: 1 << 56 })
  for node in [0, 1, 0] { play(edit machine, "{node}w0 ".repeat(1024)) }
  expect machine.home(0) == 1 and machine.report.moves == 1
}

test "a page waits for room on the node that wants it" {
  var machine = Machine.new([1, 1], 2, sampling_always())
  machine.write(1, 1, 5)
  play(edit machine, "0w0@0 1w0@0 1w0@0 1w0@0 1w0@0 1w0@0")
  expect machine.report.no_room == 1
  machine.release(1)
  play(edit machine, "1w0@1")
}

test "a released page's samples don't count toward moving the next page with its number" {
  var machine = Machine.new([1, 1], 1, sampling_always())
  play(edit machine, "0w0 1w0")
  machine.release(0)
  play(edit machine, "0w0@0 1w0@0 1w0@1")
}

test "only hidden mappings give samples" {
  var scanned = Machine.new([1, 1], 1, Policy { scan_interval: 3 })
  play(edit scanned, "0w0@0 1w0@0 1w0@0 1w0@0 1w0@0 1w0@0 1w0@1")

  var unscanned = Machine.new([1, 1], 1, Policy { scan_interval: none })
  play(edit unscanned, "0w0 1w0 1w0 1w0 1w0 1w0 1w0")
  expect unscanned.report == Report { accesses: 7, remote_accesses: 6 }
}

// Page 0 holds 42. Its original is on node 0, and nodes 1 and 2 have replicas, but node 3 doesn't.
fn replicated(cooling_sweeps: Size = 0) -> Machine {
  var machine = Machine.new([1, 1, 1, 1], 1, sampling_always(cooling_sweeps))
  machine.write(0, 0, 42)
  play(edit machine, "1r0=42 2r0=42 1r0=42 2r0=42")
  expect machine.holders(0) == [0, 1, 2] and machine.home(0) == 0
  machine
}

test "a page that everybody only reads gets a replica on each reader, and then costs nothing" {
  var machine = replicated()
  play(edit machine, "3r0=42")
  settled = Report { accesses: 6, remote_accesses: 2, samples: 5, replications: 3 }
  expect machine.report == settled
  play(edit machine, "0r0=42 1r0=42 2r0=42 3r0=42")
  expect machine.report == Report { ..settled, accesses: 10 }
}

test "a write from any node keeps the original, and removes the replicas" {
  var machine = replicated(cooling_sweeps: 100)
  machine.write(each(0..4), 0, 43)
  expect machine.holders(0) == [0] and machine.home(0) == 0
  expect machine.report.invalidations == 2 and machine.report.moves == 0
  for node in 0..4 { expect machine.frames_used(node) == Int(node == 0) }
  play(edit machine, "0r0=43 1r0=43 2r0=43 3r0=43")
}

test "a write that removes replicas can be the first of two samples" {
  var machine = run_one_page([1, 1, 1], "0w0 0r0 1r0", reads_to_replicate: 2)
  expect machine.holders(0) == [0, 1]
  play(edit machine, "2w0")
  expect machine.holders(0) == [0]
  play(edit machine, "2w0")
  report = machine.report
  expect machine.holders(0) == [2]
  expect report.samples == 4 and report.invalidations == 1 and report.moves == 1
}

test "a replica's own node needs one write more" {
  var machine = run_one_page([1, 1, 1], "0w0 0r0 1r0 1w0 1w0", reads_to_replicate: 2)
  expect machine.holders(0) == [0] and machine.report.samples == 3
  play(edit machine, "1w0")
  expect machine.holders(0) == [1] and machine.report.samples == 4
}

test "one read and one write don't take a page from the node that uses it" {
  var machine = Machine.new([8, 8], 4)
  play(edit machine, "0r0=0 ".repeat(5000))
  before = machine.report
  play(edit machine, "1r0=0")
  machine.write(1, 0, 43)
  expect machine.report.since(before).samples == 1
  expect machine.holders(0) == [0]
}

test "a page that has lost its replicas cools off before it gets more" {
  var machine = replicated(cooling_sweeps: 5)
  machine.write(0, 0, 43)
  play(edit machine, "1r0=43 2r0=43 1r0=43 2r0=43 1r0=43")
  expect machine.holders(0) == [0]
  play(edit machine, "2r0=43")
  expect machine.holders(0) == [0, 2]
}

test "writes that are never sampled still keep a page from being replicated" {
  var machine = Machine.new([1, 1, 1], 1, Policy { scan_interval: 2 })
  for round in 0..20 {
    play(edit machine, "{1 + round % 2}r0={round} 0w0={round + 1}")
  }

  expect machine.report.samples == 19 and machine.report.replications == 0
}

test "releasing a page frees its replicas too" {
  var machine = replicated()
  machine.release(0)
  expect machine.holders(0).is_empty()
  for node in 0..4 { expect machine.frames_used(node) == 0 }
}

test "replication can be turned off" {
  var machine = Machine.new([1, 1, 1], 1, Policy { ..sampling_always(), reads_to_replicate: none })
  play(edit machine, "0r0=0 1r0=0 2r0=0 1r0=0 2r0=0 1r0=0 2r0=0")
  expect machine.holders(0) == [0]
}

test "a page isn't moved on an old sample when its home has been reading it since" {
  var machine = Machine.new([1, 1], 2, sampling_always())
  for node in 0..2 { machine.write(node, node, 42) }
  play(edit machine, "1r0 ".repeat(100))  // Node 1 has no room for it yet.
  play(edit machine, "0r0 ".repeat(100))
  machine.release(1)
  before = machine.report
  play(edit machine, "1r0=42")
  expect machine.report.since(before).samples == 1
  expect machine.holders(0) == [0, 1]
}

// Pages 0 to 3 are on node 0, and hold 100 more than their numbers. Node 1 is full of replicas, of
// page 1 and then of page 0.
fn full_of_replicas() -> Machine {
  var machine = Machine.new([4, 2], 7, sampling_always())
  for page in 0..4 { machine.write(0, page, u64(100 + page)) }
  for page in [1, 0] {
    // The nodes take turns of a sweep each, so that both are sampled.
    for turn in 0..50 {
      play(edit machine, "{turn % 2}r{page} ".repeat(machine.page_count))
    }
  }

  expect machine.holders(0) == [0, 1] and machine.holders(1) == [0, 1]
  machine
}

test "a new page evicts the oldest replica, and is refused only when there are none" {
  var machine = full_of_replicas()
  expect machine.read(0, 4) == 0 and machine.home(4) == 1
  expect machine.holders(1) == [0] and machine.holders(0) == [0, 1]
  expect machine.read(1, 1) == 101
  machine.write(1, 5, 105)
  expect machine.write(1, 6, 106) fails AccessError.out_of_frames
  expect machine.report.evictions == 2
}

test "a page that moves evicts a replica" {
  var machine = full_of_replicas()
  play(edit machine, "1r2 ".repeat(350))
  expect machine.holders(2) == [1] and machine.holders(1) == [0] and machine.read(1, 2) == 102
}

test "a replica doesn't evict another that's still being read" {
  var machine = full_of_replicas()
  for _ in 0..100 {
    for (node, page) in [(1, 0), (1, 1), (0, 2), (1, 2)] { _ = machine.read(node, page) }
  }

  expect machine.holders(2) == [0] and machine.report.evictions == 0 and machine.report.no_room > 0
}

test "a replica evicts one that only other nodes still read, whose page keeps its word" {
  var machine = full_of_replicas()
  for _ in 0..100 {
    for (node, page) in [(1, 1), (0, 0), (0, 2), (1, 2)] { _ = machine.read(node, page) }
  }

  expect machine.holders(0) == [0] and machine.holders(1) == [0, 1] and machine.holders(2) == [0, 1]
  expect machine.report.evictions == 1 and machine.read(1, 0) == 100 and machine.read(1, 2) == 102
}

test "a page that takes a removed replica's frame is never evicted" {
  var machine = full_of_replicas()
  machine.write(1, 1, 201)
  machine.write(1, 4, 104)
  expect machine.holders(0) == [0, 1]
  machine.write(1, 5, 105)
  expect machine.holders(4) == [1] and machine.holders(0) == [0]
  expect machine.read(0, 1) == 201 and machine.read(0, 4) == 104
}

test "a replayed write removes the replicas, and leaves the page's word as it was" {
  var machine = replicated(cooling_sweeps: 100)
  machine.replay([Access { node: u8(each(0..4)), page: 0, is_write: true }])
  expect machine.holders(0) == [0]
  play(edit machine, "0r0=42 1r0=42 2r0=42 3r0=42")
}

test "replayed writes move a page with its word, and leave a new page at 0" {
  var machine = Machine.new([1, 1], 1, sampling_always())
  writes = List.filled(2, Access { node: 1, page: 0, is_write: true })
  machine.write(0, 0, 42)
  machine.replay(writes)
  expect machine.home(0) == 1
  play(edit machine, "1r0=42 0r0=42")

  machine.release(0)
  machine.replay(writes)
  play(edit machine, "1r0=0 0r0=0")
}

test "a replay can be empty, or run out of frames" {
  before = Machine.new([1, 1], 3, Policy { ..sampling_always(), reads_to_replicate: 2 })
  var machine = copy before, message = ""
  machine.replay([])
  expect machine == before

  writes = List.filled_by(3, page => Access { node: 0, page: u32(page), is_write: true })
  machine.replay(writes + [Access { node: 1, page: 0 }]) catch error { message = "{error}" }
  expect message == "every frame holds a different page"
  expect machine.report.accesses == 2 and machine.report.remote_accesses == 1
  expect machine.home(0) == 0 and machine.home(1) == 1 and machine.home(2) is none
}

test "a replay stops at the first access that fails, wherever that points" {
  var machine = Machine.new([1, 1], 2)
  bad = each(Access { node: 255, page: 0 }, Access { node: 0, page: 0xffff_ffff })
  good = List.filled(100, Access { node: 1, page: 1, is_write: true })
  expect machine.replay(good + [bad] + good) fails _
  expect machine.report.accesses == 100 and machine.home(1) == 1
}

// A sweep is a whole number of these loops, so a scanner that kept perfect time would catch the
// same node at each page every time, and never learn that the page is shared.
test "nodes that take strict turns are all sampled" {
  pages_a_turn = each(1, 16)
  var machine = Machine.new([16, 16, 16, 16], 16)
  for _ in 0..2500 {
    for first in 0..16 by pages_a_turn {
      for node in 0..4 {
        for page in first..first + pages_a_turn { _ = machine.read(node, page) }
      }
    }
  }

  for page in 0..16 { expect machine.holders(page) == [0, 1, 2, 3] }
}

test "a full node that reads each page first doesn't keep the others from their replicas" {
  var machine = Machine.new([each(0, 8), 64, 64, 64], 64)
  for page in 0..64 { machine.write(3, page, 42) }
  for _ in 0..1000 {  // That's about 18 sweeps.
    for page in 0..64 {
      for node in 0..4 { _ = machine.read(node, page) }
    }
  }

  expect [machine.frames_used(1), machine.frames_used(2)] == [64, 64]
}

test "no node keeps a page just because its writes are in step with the scanner" {
  var machine = Machine.new([1, 1, 1, 1], 1, Policy { cooling_sweeps: 0 }), homes = Set<Int>()
  for turn in 0..40_000 {
    machine.write(turn % 4, 0, 7)
    homes.add(try machine.home(0))
  }

  expect homes.size == 4
}

test "the seed changes the run in README.md, but not where its pages end up" {
  (seed, remote_accesses) = each((0, 1310), (1, 1400))
  var machine = Machine.new([8, 8], 4, Policy { seed })
  play(edit machine, "0w0 0w1 " + "0r0 1r0 1w1 ".repeat(10_000))
  report = machine.report
  expect report.remote_accesses == remote_accesses
  expect machine.holders(0) == [0, 1] and machine.holders(1) == [1]
  expect report.samples == 38 and report.moves == 1 and report.replications == 1
}
