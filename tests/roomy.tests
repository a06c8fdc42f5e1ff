// Checks that idle replicas and waits make no difference while every node has room. The counts here
// come from commit 04111b2, before replicas could go idle, given today's history.stet. To take them
// again, run `sh tests/repin.sh`. Counts that were copied from today's machine would show nothing.
import numa { Report }
import ./workloads { Setup }

test "runs in which no node fills up give the reports that they would with no idle replicas" {
  ratio = each(workloads.off_and_on)
  var reports = List<Report>()
  for seed in 0..300 {
    (setup, steps) = workloads.long_run(seed)
    roomy = Setup { ..setup, frames: setup.frames.map(_ => setup.pages + 1) }
    var machine = roomy.with_ratio(ratio).machine()
    for step in steps { _ = workloads.perform(edit machine, step, 1) }
    reports.push(machine.report)
  }

  expect reports.sum(report => report.accesses) == 297_034
  expect reports.sum(report => report.remote_accesses) == 72_409
  expect reports.sum(report => report.samples) == 83_060
  expect reports.sum(report => report.moves) == 3_604
  expect reports.sum(report => report.replications) == 13_441
  expect reports.sum(report => report.invalidations) == 7_486
  expect reports.all(report => report.evictions == 0 and report.no_room == 0)
}
