// Lending a node's frames, and taking them back.
import numa { AccessError, FrameCountError, Machine, Policy, Report }
import ./fares { Search }
import ./scripts { all_holders, run, run_on, two_replicas }
import ./workloads

fn with_frames(start: Machine, node: Int, count: Int) -> Machine {
  var machine = copy start
  machine.set_frames(node, count)
  machine
}

test "a new page passes over a node that has lent its free frames, until they come back" {
  lent = run_on(with_frames(run([3, 3], "0w0"), 0, 1), "0w1")
  expect lent.home(1) == 1 and lent.frames(0) == 1 and lent.frames(1) == 3

  machine = run_on(with_frames(lent, 0, 3), "0w2")
  report = machine.report
  expect machine.home(2) == 0
  expect report.accesses == 3 and report.remote_accesses == 1 and report.evictions == 0
}

test "a loan takes the oldest replica's frame, or with a ratio the slowest's" {
  ratio = each(workloads.off_and_on)
  before = run([2, 2], "{two_replicas} 0r0 1r0 0r0 1r1", ratio)
  expect with_frames(before, 1, 2) == before

  machine = with_frames(before, 1, 1)
  if ratio is none {
    expect all_holders(machine) == [[0], [0, 1], []]
  } else {
    expect all_holders(machine) == [[0, 1], [0], []] and machine.wait(1, 0) == 1
  }

  report = machine.report
  expect report.since(before.report) == Report { evictions: 1 }
  expect report.accesses == 10 and report.evictions == 1 and report.displacements == 0
  expect report.costs().copying == 5000
}

test "an idle replica's frame is lent before the slowest's" {
  machine = with_frames(run([2, 2], "{two_replicas} 0r0 0r0 1r0 0r0 0r0", 2), 1, 1)
  expect all_holders(machine) == [[0, 1], [0], []] and machine.wait(1, 0) == 2
}

test "a loan takes the replica that has been idle longest" {
  machine = with_frames(run([2, 2], "{two_replicas} 1r0 1r0 0r0 0r0 0r0 0r0 0r0"), 1, 1)
  expect all_holders(machine) == [[0, 1], [0], []] and machine.report.evictions == 1
}

test "free frames are lent before any replica's" {
  before = run([2, 5], two_replicas)
  expect with_frames(before, 1, 2).report == before.report
  expect with_frames(before, 1, 1).report.since(before.report) == Report { evictions: 1 }
}

test "a node with no frames reads remotely, and gets its replicas again once they're back" {
  var machine = run([2, 2], "")
  machine.write(0, 0, 199)
  machine.write(0, 1, 249)
  machine = with_frames(run_on(machine, "0r0 0r1 1r0 1r1"), 1, 0)
  expect machine.report.evictions == 2 and machine.frames_used(1) == 0
  expect machine.read(1, 0) == 199 and machine.read(1, 1) == 249
  expect machine.report.remote_accesses == 2

  machine.set_frames(1, 2)
  expect machine.frames_used(1) == 0
  machine = run_on(machine, "1r0 1r1")
  report = machine.report
  expect all_holders(machine) == [[0, 1], [0, 1], []]
  expect report.accesses == 10 and report.remote_accesses == 2 and report.samples == 6
  expect report.replications == 4 and report.evictions == 2
}

test "a new page is refused when every frame that isn't lent holds a different page" {
  var machine = run_on(with_frames(with_frames(run([2, 2], ""), 0, 1), 1, 1), "0w0 0w1")
  expect machine.write(0, 2, 0) fails AccessError.out_of_frames
  machine.set_frames(1, 2)
  machine.write(0, 2, 0)
  expect machine.home(2) == 1
}

test "a node that doesn't exist and a count that's out of range are refused" {
  before = run([2, 2], "")
  var machine = copy before
  for node in [2, -1, Int.max_value()] {
    expect machine.frames(node) fails AccessError.no_such_node(_)
    expect machine.set_frames(node, each(1, -1)) fails AccessError.no_such_node(_)
  }

  for count in [-1, 3, Int.min_value(), Int.max_value()] {
    expect machine.set_frames(0, count) fails FrameCountError.out_of_range(_, 2)
  }

  expect machine == before and machine.frames(0) == 2
  machine.set_frames(0, 1)
  expect machine.set_frames(0, 3) fails FrameCountError.out_of_range(3, 2)
  machine.set_frames(0, 2)
  expect machine == before
}

test "a count that wouldn't hold the node's originals is refused, before any replica goes" {
  before = run([2, 3], "{two_replicas} 1w2")
  var machine = copy before
  expect machine.set_frames(1, 0) fails FrameCountError.too_many_originals(0, 1)

  // Node 1's replicas don't take the place of node 0's originals.
  expect machine.set_frames(0, 1) fails FrameCountError.too_many_originals(1, 2)
  expect machine == before

  machine.set_frames(1, 1)
  expect all_holders(machine) == [[0], [0], [1]]
}

test "an original's frame can be lent once its page has moved or been released" {
  var machine = run([2, 2], "0w0 0w1 1w0 1w0 1w0 1w0")
  expect machine.home(0) == 1 and machine.set_frames(1, 0) fails _
  machine.set_frames(0, 1)
  machine.release(1)
  machine.set_frames(0, 0)
  expect machine.frames(0) == 0
}

test "a refusal says what the count could be" {
  expect "{FrameCountError.out_of_range(3, 2)}" == "the node can have 0 to 2 frames, not 3"
  expect "{FrameCountError.too_many_originals(1, 2)}"
    == "the node's originals take 2 frames, so it can't have 1"
  expect "{FrameCountError.too_many_originals(0, 1)}"
    == "the node's originals take 1 frame, so it can't have 0"
}

test "a large node's refusal writes both of its numbers in plain digits" {
  var machine = Machine.new([131_072], 131_072), message = ""
  fares.load(edit machine, 131_072)
  machine.set_frames(0, 131_071) catch error { message = "{error}" }
  expect message == "the node's originals take 131072 frames, so it can't have 131071"
}

test "the fare search slows while the nightly batch has its frames, and then recovers" {
  var machine = Machine.new([512, 512, 512, 512], 512, Policy { displace_ratio: 32 })
  fares.load(edit machine, 512, writers: 4)
  var search = Search {}
  _ = search.read_millions(edit machine, 1)
  for node, used in [509, 506, 509, 507] { expect machine.frames_used(node) == used }

  evening = machine.report
  for node in 0..4 { machine.set_frames(node, 200) }
  expect machine.report.since(evening) == Report { evictions: 1231 }
  expect search.read_millions(edit machine, 1).remote_accesses == 61_069

  for node in 0..4 { machine.set_frames(node, 512) }
  expect search.read_millions(edit machine, 1).remote_accesses == 9254
  for node in 0..4 { expect machine.frames_used(node) == 512 }

  report = machine.report
  expect report.samples == 8256 and report.moves == 18 and report.replications == 3329
  expect report.evictions == 1793 and report.displacements == 559 and report.no_room == 2817
}

// The plain version and the watcher are tried on these runs.
test "in long runs, loans often evict one replica or several, and are often refused" {
  var single = 0, several = 0, refused = 0
  for seed in 0..120 {
    (setup, steps) = workloads.lending_run(seed)
    var machine = setup.machine()
    for step in steps {
      before = machine.report
      outcome = workloads.perform(edit machine, step, 1)
      :set_frames(node, count) = step else continue
      evictions = machine.report.since(before).evictions
      single += Int(evictions == 1)
      several += Int(evictions > 1)
      refused += Int(outcome is none and 0 <= count <= setup.frames[node])
    }
  }

  expect single > 50 and several > 50 and refused > 50
}
