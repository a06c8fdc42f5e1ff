// Which read samples count toward replicating a page, and when reads move it instead.
import numa { Machine, Policy, ReadCount }
import ./scripts { run_on }

// Runs a script on three nodes and one page, which the scanner reaches after every access.
fn run(script: Str, reads_to_replicate: ReadCount? = 3, cooling_sweeps: Size = 0) -> Machine {
  policy = Policy { scan_interval: 1, cooling_sweeps, reads_to_replicate }
  run_on(Machine.new([1, 1, 1], 1, policy), script)
}

test "read samples from before a move count, once the page has cooled off" {
  moved = run("0w0 1r0 1r0", reads_to_replicate: 2, cooling_sweeps: 2)
  expect moved.holders(0) == [1]
  cooling = run_on(moved, "2r0 2r0")
  expect cooling.holders(0) == [1]

  machine = run_on(cooling, "2r0")
  report = machine.report
  expect machine.holders(0) == [1, 2]
  expect report.samples == 5 and report.moves == 1 and report.replications == 1
}

test "the read sample that moves a page counts, and so does its node" {
  moved = run("0w0 1w0 1r0")
  expect moved.holders(0) == [1]

  machine = run_on(moved, "2r0 2r0")
  report = machine.report
  expect machine.holders(0) == [1, 2]
  expect report.samples == 4 and report.moves == 1 and report.replications == 1
}

test "nodes that take turns at two slow passes over the fares all get replicas" {
  set_time_limit(120s)
  fares = 512
  var machine = Machine.new(List.filled(4, fares + 4), fares + 4)
  for fare in 0..fares { machine.write(0, fare, 199) }
  for pass in 0..16 {
    node = (1 + pass / 2) % 4
    for fare in 0..fares {
      _ = machine.read(node, fare)
      for _ in 0..499 { _ = machine.read(node, fares + node) }
    }
  }

  for fare in 0..fares { expect machine.holders(fare) == [0, 1, 2, 3] }
  expect machine.report.moves <= fares
}
