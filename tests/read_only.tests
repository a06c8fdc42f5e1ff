// Which read samples count toward replicating a page, and when reads move it instead.
import numa { Machine, Policy, ReadCount, Report }
import ./fares { Search }
import ./scripts { run_on, run_one_page }

test "read samples from before a move count, once the page has cooled off" {
  moved = run_one_page([1, 1, 1], "0w0 1r0 1r0", reads_to_replicate: 2, cooling_sweeps: 2)
  expect moved.holders(0) == [1]
  cooling = run_on(moved, "2r0 2r0")
  expect cooling.holders(0) == [1]

  machine = run_on(cooling, "2r0")
  report = machine.report
  expect machine.holders(0) == [1, 2]
  expect report.samples == 5 and report.moves == 1 and report.replications == 1
}

test "the read sample that moves a page counts, and so does its node" {
  moved = run_one_page([1, 1, 1], "0w0 1w0 1r0")
  expect moved.holders(0) == [1]

  machine = run_on(moved, "2r0 2r0")
  report = machine.report
  expect machine.holders(0) == [1, 2]
  expect report.samples == 4 and report.moves == 1 and report.replications == 1
}

test "two read samples leave a page alone, for a third to replicate" {
  left = run_one_page([1, 1, 1], "0w0 1r0 1r0")
  expect left.holders(0) == [0] and run_on(left, "2r0").holders(0) == [0, 2]

  rounds = "1r0 1r0 2r0 2r0 0r0 0r0 ".repeat(1000)
  expect run_one_page([1, 1, 1], "0w0 {rounds}").report
    == Report { accesses: 6001, remote_accesses: 2, samples: 4, replications: 2 }
}

test "a page moves to its lone reader once it's read-only, and is still read-only there" {
  expect run_one_page([1, 1, 1], "0w0 1r0 1r0").holders(0) == [0]
  moved = run_one_page([1, 1, 1], "0w0 1r0 1r0 1r0")
  expect moved.holders(0) == [1] and moved.report.samples == 3 and moved.report.remote_accesses == 2
  settled = run_on(moved, "1r0")
  expect settled.report.samples == 3

  written = run_on(settled, "1w0 2r0 2r0")
  expect written.holders(0) == [1]
  machine = run_on(written, "2r0")
  report = machine.report
  expect machine.holders(0) == [2]
  expect report.samples == 6 and report.moves == 2 and report.replications == 0
}

test "two samples move a page if either is a write" {
  expect run_one_page([1, 1, 1], each("0w0 1r0 1w0", "0w0 1w0 1r0", "0w0 1w0 1w0")).holders(0)
    == [1]
}

test "two read samples move a page if a write came between them" {
  // The third access and the fifth are samples.
  start = Machine.new([1, 1], 1, Policy { scan_interval: 2 })
  expect run_on(start, "0w0 0w0 1r0 0w0 1r0").holders(0) == [1]
  expect run_on(start, "0w0 0w0 1r0 0r0 1r0").holders(0) == [0]
}

test "two read samples move a page if replication is off" {
  moved = run_one_page([1, 1, 1], "0w0 1r0 1r0", reads_to_replicate: none)
  expect moved.holders(0) == [1] and run_on(moved, "2r0").holders(0) == [1]
  expect run_on(moved, "2r0 2r0").holders(0) == [2]
}

test "the highest reads_to_replicate takes seven samples to move a page, or to replicate it" {
  five_reads = "1r0 ".repeat(5)
  alone = run_one_page([1, 1, 1], "0w0 1r0 {five_reads}", reads_to_replicate: 7)
  expect alone.holders(0) == [0] and run_on(alone, "1r0").holders(0) == [1]

  together = run_one_page([1, 1, 1], "0w0 2r0 {five_reads}", reads_to_replicate: 7)
  expect together.holders(0) == [0] and run_on(together, "1r0").holders(0) == [0, 1]
}

test "a page that's left alone evicts nothing, and doesn't count in no_room" {
  policy = Policy { scan_interval: 1 }
  full = run_on(Machine.new([2, each(0, 1)], 2, policy), "0w0 0w1 0r1 0r1 0r1 0r1 1r1")
  expect full.frames_used(1) == full.frames(1)
  expect run_on(full, "1r0 1r0 1r0").report.since(full.report)
    == Report { accesses: 3, remote_accesses: 3, samples: 2 }
}

test "nodes that take turns at two slow passes over the fares all get replicas" {
  set_time_limit(120s)
  fare_count = 512
  var machine = Machine.new(List.filled(4, fare_count + 4), fare_count + 4)
  fares.load(edit machine, fare_count)
  for pass in 0..16 {
    node = (1 + pass / 2) % 4
    for fare in 0..fare_count {
      _ = machine.read(node, fare)
      for _ in 0..499 { _ = machine.read(node, fare_count + node) }
    }
  }

  for fare in 0..fare_count { expect machine.holders(fare) == [0, 1, 2, 3] }
  expect machine.report.moves <= fare_count
}

// Node 0 has loaded every fare, and the others have room for few of them.
fn small_nodes(reads_to_replicate: ReadCount) -> Machine {
  policy = Policy { reads_to_replicate, displace_ratio: 32 }
  var machine = Machine.new([2048, 64, 64, 64], 2048, policy)
  fares.load(edit machine, 2048)
  machine
}

test "seldom-read fares leave the small nodes room for the popular ones" {
  set_time_limit(120s)
  var machine = small_nodes(reads_to_replicate: 3), search = Search {}
  last_million = search.read_millions(edit machine, 6)
  report = machine.report
  expect last_million.remote_accesses == 106_347
  expect report.samples == 26_824 and report.moves == 90 and report.replications == 671
  expect report.evictions == 479 and report.displacements == 407 and report.no_room == 17_268
}

test "with a higher reads_to_replicate, fewer of them move by chance" {
  set_time_limit(120s)
  var machine = small_nodes(reads_to_replicate: 4), search = Search {}
  last_million = search.read_millions(edit machine, 6)
  report = machine.report
  expect report.moves == 24 and last_million.remote_accesses == 73_207
}
