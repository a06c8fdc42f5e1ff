// Checks that waits make no difference while displace_ratio is off. The numbers here come from
// commit e61ccb4, which had neither that option nor loans, given today's history.stet. To take them
// again, run `sh tests/repin.sh`. Numbers that were copied from today's machine would show nothing.
import numa { Policy, Report }
import ./workloads { Setup }

fn mixed(hash: u64, number: u64) -> u64 { (hash *% 1_000_003) +% number }

// Returns a hash of every step's answer and holders, and each run's report.
fn run_all(adjust: fn(Setup) -> Setup) -> (u64, List<Report>) {
  var reports = List<Report>(), answers: u64 = 0
  for seed in 0..300 {
    (setup, steps) = workloads.long_run(seed)
    var machine = adjust(setup).machine()
    for at, step in steps {
      outcome = workloads.perform(edit machine, step, u64(at + 1))
      answers = mixed(answers, if outcome is some(word) { word + 1 } else { 0 })
      for page in 0..setup.pages {
        for node in machine.holders(page) {
          answers = mixed(answers, u64(page * numa.max_nodes + node))
        }
      }
    }

    reports.push(machine.report)
  }

  (answers, reports)
}

test "crowded runs give the answers and reports that they would with no waits" {
  set_time_limit(120s)
  (answers, reports) = run_all(setup => setup)
  expect answers == 17_264_702_225_268_310_893
  expect reports.sum(report => report.accesses) == 278_345
  expect reports.sum(report => report.remote_accesses) == 124_989
  expect reports.sum(report => report.samples) == 101_216
  expect reports.sum(report => report.moves) == 1_844
  expect reports.sum(report => report.replications) == 7_804
  expect reports.sum(report => report.invalidations) == 2_916
  expect reports.sum(report => report.evictions) == 2_603
  expect reports.sum(report => report.no_room) == 31_560
}

test "so do crowded runs with replication off" {
  set_time_limit(120s)
  (answers, reports) = run_all(setup => {
    Setup { ..setup, policy: Policy { ..setup.policy, reads_to_replicate: none } }
  })

  expect answers == 13_434_774_873_132_462_130
  expect reports.sum(report => report.remote_accesses) == 141_284
  expect reports.sum(report => report.samples) == 128_223
  expect reports.sum(report => report.moves) == 5_280
  expect reports.sum(report => report.no_room) == 18_109
}
