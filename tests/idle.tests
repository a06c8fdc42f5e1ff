// When a replica becomes idle, and who may then take its frame.
import numa { Machine, Report }
import ./fares
import ./scripts { all_holders, run, two_replicas }

// On frames [3, 1], node 1 gets page 0 at the fifth access, and that's idle after the tenth.
const until_idle = "0w0 0w1 0w2 0r0 1r0 0r1 0r2 0r2 1r1 0r2"

test "a replica takes another's frame once that's idle, and no sooner" {
  expect all_holders(run([3, 1], until_idle)) == [[0, 1], [0], [0]]
  machine = run([3, 1], "{until_idle} 0r2 1r1")
  expect all_holders(machine) == [[0], [0, 1], [0]]
  expect machine.report == Report {
    accesses: 12,
    remote_accesses: 1,
    samples: 7,
    replications: 2,
    evictions: 1,
    no_room: 1,
  }
}

test "a read makes an idle replica busy again" {
  machine = run([3, 1], "{until_idle} 1r0 1r1")
  expect all_holders(machine) == [[0, 1], [0], [0]]
  expect machine.report
    == Report { accesses: 12, remote_accesses: 2, samples: 7, replications: 1, no_room: 2 }
}

test "a write removes an idle replica as it would any other" {
  machine = run([3, 1], "{until_idle} 0w0")
  expect machine.report.invalidations == 1 and machine.report.evictions == 0
  expect machine.frames_used(1) == 0
}

test "reading an idle replica is local and costs nothing, and writing it isn't a sample" {
  before = run([3, 1], until_idle).report
  expect run([3, 1], "{until_idle} 1r0").report.since(before) == Report { accesses: 1 }
  expect run([3, 1], "{until_idle} 1w0").report.since(before)
    == Report { accesses: 1, remote_accesses: 1, invalidations: 1 }
}

test "a new page takes an idle replica's frame, though another is older" {
  machine = run([2, 2], "{two_replicas} 1r0 1r0 1r0 1r0 1r0 1w2")
  expect all_holders(machine) == [[0, 1], [0], [1]] and machine.report.evictions == 1
}

test "a new page takes the frame that has been idle longest, however often that's scanned again" {
  more_reads = "0r0 ".repeat(each(0..7))
  machine = run([2, 2], "{two_replicas} 1r0 1r0 0r0 0r0 0r0 0r0 0r0 {more_reads}1w2")
  expect all_holders(machine) == [[0, 1], [0], [1]] and machine.report.evictions == 1
}

test "a page that moves takes an idle replica's frame, though another is older" {
  machine = run([3, 2], "{two_replicas} 0w2 1r0 1r0 1w2 1r0 1r0 1w2")
  expect all_holders(machine) == [[0, 1], [0], [1]]
  expect machine.report.moves == 1 and machine.report.evictions == 1
}

test "after a sample that finds no room, a full node with an idle replica is sampled at once" {
  machine = run([3, 0, 1], "0w0 0w1 0w2 0r0 2r0 0r1 0r2 0r2 0r2 0r2 0r2 1r1 2r1")
  expect all_holders(machine) == [[0], [0, 2], [0]]
  expect machine.report == Report {
    accesses: 13,
    remote_accesses: 1,
    samples: 7,
    replications: 2,
    evictions: 1,
    no_room: 1,
  }
}

test "a node that reads more pages than it has frames doesn't copy them in and out" {
  var machine = Machine.new([8, 2], 8)
  fares.load(edit machine, 8)
  for i in 0..200_000 { _ = machine.read(i % 2, i / 2 % 8) }
  report = machine.report
  expect report.replications == 2 and report.evictions == 0 and report.moves == 0
}

test "nodes that are full of yesterday's fares get today's" {
  var machine = Machine.new([512, 64, 64, 64], 512), before_last_million = Report {}
  fares.load(edit machine, 512)
  for first_fare in [0, 64] {
    for i in 0..2_000_000 {
      if i == 1_000_000 { before_last_million = machine.report }
      _ = machine.read(i % 4, first_fare + i / 4 % 64)
    }
  }

  report = machine.report
  expect report.since(before_last_million).remote_accesses == 0
  expect report.replications == 384 and report.evictions == 192 and report.moves == 0
}
