fn times(n: Int) -> Report {
  Report {
    accesses: 1000 * n,
    remote_accesses: 100 * n,
    samples: 50 * n,
    moves: 2 * n,
    replications: 13 * n,
    invalidations: 5 * n,
    evictions: 3 * n,
    displacements: 2 * n,
    no_room: 7 * n,
  }
}

test "each event is charged at its own price" {
  costs = times(1).costs(Prices { remote_access: 3, page_copy: 1000, sample: 7, removal: 10 })
  expect costs == Costs { remote: 300, copying: 15_100, sampling: 350 } and costs.total() == 15_750
  expect "{costs}" == "300 ns on remote accesses, against 15100 ns copying and 350 ns sampling"
}

test "the longest run at the highest price is still exact" {
  costs = Report { remote_accesses: 1 << 53 }.costs(Prices { remote_access: 0xffff_ffff })
  expect costs.total() == (i128(1) << 85) - (1 << 53)
}

expect times(5).since(times(2)) == times(3)
