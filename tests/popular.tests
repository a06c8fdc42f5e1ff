// How long a replica waited, and who may take its frame for that.
import numa { AccessError, Machine, Policy, Ratio, Report }
import ./fares { Search }
import ./scripts { all_holders, run, run_on, two_replicas }
import ./workloads

// On frames [3, 1], node 1 gets page 0 at the fifth access, just after the scanner has reached it.
const one_replica = "0w0 0w1 0w2 0r0 1r0 0r1 0r2"

test "a replica has its sample's wait, and then that of its first read after each scan" {
  expect run([3, 1], one_replica, 2).wait(1, 0) == 1
  expect run([3, 1], "{one_replica} 0r2 1r0", 2).wait(1, 0) == 2
  expect run([3, 1], "{one_replica} 0r2 1r0 0r2 1r0", 2).wait(1, 0) == 1
}

test "an idle replica's wait counts from the scanner's latest visit" {
  expect run([3, 1], "{one_replica} 0r2 0r2 0r2 0r2 1r0", 2).wait(1, 0) == 2
}

test "only a replica has a wait, and only with the option on" {
  machine = run([3, 1], one_replica, 2)
  expect machine.wait(0, 0) is none and machine.wait(1, 1) is none
  expect run([3, 1], "", 2).wait(1, 0) is none
  expect run([3, 1], one_replica).wait(1, 0) is none
}

test "asking for the wait of a node or a page that doesn't exist fails" {
  machine = run([3, 1], one_replica, each(workloads.off_and_on))
  for node in [-1, 2] {
    expect machine.wait(node, 0) fails AccessError.no_such_node(_)
  }

  for page in [-1, 3] {
    expect machine.wait(0, page) fails AccessError.no_such_page(_)
  }
}

// Then page 0's wait becomes 2, and node 1 is sampled on page 1 with a wait of 1.
const sooner_sample = "0r2 1r0 0r2 0r2 1r1"

test "a replica gives way to a page that's read enough sooner" {
  machine = run([3, 1], "{one_replica} {sooner_sample}", 2)
  expect all_holders(machine) == [[0], [0, 1], [0]]
  expect machine.report
    == Report { accesses: 12, samples: 6, replications: 2, evictions: 1, displacements: 1 }
  expect machine.report.costs().copying == 5000
  expect machine.wait(1, 1) == 1 and machine.wait(1, 0) is none and machine.wait(0, 1) is none
}

test "it stays with the option off, and with the largest ratio" {
  script = "{one_replica} {sooner_sample}"
  (off, largest) = (run([3, 1], script), run([3, 1], script, Int.max_value()))
  expect off.wait(1, 0) is none and largest.wait(1, 0) == 2
  for machine in [off, largest] {
    expect all_holders(machine) == [[0, 1], [0], [0]]
    expect machine.report
      == Report { accesses: 12, remote_accesses: 1, samples: 6, replications: 1, no_room: 1 }
  }
}

test "a ratio times a wait doesn't wrap around" {
  ratio: Ratio = each(1 << 62, Int.max_value())
  machine = run([3, 1], "{one_replica} 0r2 1r0 1r1", ratio)
  expect machine.report.no_room == 1 and machine.report.displacements == 0
}

test "only the first read after a scan sets a wait" {
  machine = run([3, 1], "{one_replica} 1r0 1r0 1r0 0r2 1r1", 2)
  expect machine.wait(1, 0) == 1 and machine.report.no_room == 1
}

test "waits are rounded down before they're compared" {
  machine = run([3, 1], "{one_replica} 0r2 0r2 1r0 0r2 1r1", 3)
  expect machine.wait(1, 0) == 2 and machine.report.no_room == 1
}

test "a new page takes the slowest replica's frame, though another is older" {
  script = "{two_replicas} 0r0 1r0 0r0 1r1"
  before = run([2, 2], script, 2)
  expect before.wait(1, 0) == 1 and before.wait(1, 1) == 2

  machine = run([2, 2], "{script} 1w2", 2)
  expect all_holders(machine) == [[0, 1], [0], [1]]
  expect machine.report.evictions == 1 and machine.report.displacements == 0
  expect all_holders(run([2, 2], "{script} 1w2")) == [[0], [0, 1], [1]]
}

test "of two equal waits, the one that was set longer ago goes" {
  script = "{two_replicas} 0r0 1r0"
  before = run([2, 2], script, 2)
  expect before.wait(1, 0) == 1 and before.wait(1, 1) == 1
  expect all_holders(run([2, 2], "{script} 1w2", 2)) == [[0, 1], [0], [1]]
}

test "an idle replica goes before the slowest" {
  machine = run([2, 2], "{two_replicas} 0r0 0r0 1r0 0r0 0r0 1w2", 2)
  expect all_holders(machine) == [[0, 1], [0], [1]] and machine.wait(1, 0) == 2
}

// Runs the first accesses of a script in which the scanner pauses. It reaches page 0 after accesses
// 8, 27, 43, 59 and 76, and page 1 after 16, 35, 51 and 67.
fn run_with_pauses(accesses: Size, displace_ratio: Ratio) -> Machine {
  policy = Policy { scan_interval: 8, cooling_sweeps: 0, reads_to_replicate: 2, displace_ratio }
  words = List.filled_by(accesses, at => access_numbered(at + 1))
  run_on(Machine.new([2, 0, 1], 2, policy), words.join(" "))
}

table access_numbered(number: Int) -> Str {
  1        => "0w0"
  2        => "0w1"
  17       => "0r1"
  28 or 59 => "2r0"
  68       => "1r1"
  69       => "2r1"
  else     => "0r0"
}

test "a wait counts the accesses in the scanner's pauses" {
  expect run_with_pauses(28, 8).wait(2, 0) == 1 and run_with_pauses(59, 8).wait(2, 0) == 16
}

test "after a sample that finds no room, a node whose replica would have given way is sampled" {
  expect run_with_pauses(67, 8).report.no_room == 0 and run_with_pauses(68, 8).report.no_room == 1
  machine = run_with_pauses(69, 8)
  report = machine.report
  expect machine.holders(1) == [0, 2] and machine.wait(2, 1) == 2
  expect report.samples == 5 and report.no_room == 1 and report.displacements == 1
}

test "that node's own wait then decides" {
  report = run_with_pauses(69, 16).report
  expect report.samples == 5 and report.no_room == 2 and report.displacements == 0
}

test "a node whose replica wouldn't have given way isn't sampled" {
  report = run_with_pauses(69, 32).report
  expect report.samples == 4 and report.no_room == 1 and report.displacements == 0
}

// Each node has its share of the fares, and room for replicas of just the popular ones.
fn crowded_nodes(displace_ratio: Ratio?) -> Machine {
  var machine = Machine.new([160, 160, 160, 160], 512, Policy { displace_ratio })
  fares.load(edit machine, 512, writers: 4)
  machine
}

test "crowded nodes give their frames to the popular fares" {
  var machine = crowded_nodes(displace_ratio: 32), search = Search {}
  last_million = search.read_millions(edit machine, 3)
  report = machine.report
  expect last_million.remote_accesses == 69_824
  expect report.samples == 13_154 and report.moves == 18 and report.replications == 781
  expect report.evictions == 653 and report.displacements == 642 and report.no_room == 9013
}

test "with the option off, they keep the fares that were sampled first" {
  var machine = crowded_nodes(displace_ratio: none), search = Search {}
  last_million = search.read_millions(edit machine, 3)
  report = machine.report
  expect last_million.remote_accesses == 736_312 and report.displacements == 0
}
