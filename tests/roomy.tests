// Checks that idle replicas and waits make no difference while every node has room. The counts here
// were taken from the machine as it was before replicas could go idle.
import numa { Report }
import ./workloads { Setup }

test "runs in which no node fills up give the reports that they always have" {
  ratio = each(workloads.off_and_on)
  var reports = List<Report>()
  for seed in 0..300 {
    (setup, steps) = workloads.long_run(seed)
    roomy = Setup { ..setup, frames: setup.frames.map(_ => setup.pages + 1) }
    var machine = roomy.with_ratio(ratio).machine()
    for step in steps { _ = workloads.perform(edit machine, step, 1) }
    reports.push(machine.report)
  }

  expect reports.sum(report => report.accesses) == 297_034
  expect reports.sum(report => report.remote_accesses) == 72_233
  expect reports.sum(report => report.samples) == 86_684
  expect reports.sum(report => report.moves) == 5_350
  expect reports.sum(report => report.replications) == 12_616
  expect reports.sum(report => report.invalidations) == 6_975
  expect reports.all(report => report.evictions == 0 and report.no_room == 0)
}
