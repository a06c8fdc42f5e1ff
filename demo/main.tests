fn lost(reports: [Report]) -> i128 { reports.sum(report => report.costs().total()) }

test "moving pays for itself, and replicating pays again" {
  set_time_limit(120s)
  still = run(Policy { scan_interval: none })
  moving = run(Policy { reads_to_replicate: none })
  replicating = run(Policy {})
  expect lost(moving) < lost(still) and lost(replicating) < lost(moving) / 2

  // Only the seat counts, which every node writes, have no good place.
  for phase in [Phase.settled, Phase.recovered] {
    report = replicating[Int(phase)]
    expect report.remote_accesses < report.accesses / 25
  }
}

test "displacing pays for itself on a crowded machine" {
  set_time_limit(120s)
  (off, on) = (run_crowded(Policy {}), run_crowded(Policy { displace_ratio: 32 }))
  expect lost(on) < lost(off) / 2

  // Only the reads of the other fares, a tenth of them all, can't be local.
  expect on[2].remote_accesses < on[2].accesses / 10
}
