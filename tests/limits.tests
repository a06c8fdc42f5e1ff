// Four of the ways in which placement falls short, which README.md gives under "Limits".
import numa { FrameCountError, Interval, Machine, Policy, Report }
import random
import ./fares

// Node 1 reads each page once, and node 0 then writes it 99 times. Returns the last round's share
// of remote accesses, in percent.
fn remote_after_first_touches(policy: Policy) -> Int {
  var machine = Machine.new([64, 64], 64, policy), before = Report {}
  fares.load(edit machine, 64)
  for _ in 0..100 {
    before = machine.report
    for page in 0..64 {
      _ = machine.read(1, page)
      for _ in 0..99 { machine.write(0, page, 199) }
    }
  }

  last_round = machine.report.since(before)
  100 * last_round.remote_accesses / last_round.accesses
}

test "pages follow the node that touches them first, which turning placement off shows" {
  expect remote_after_first_touches(Policy {}) == 99
  expect remote_after_first_touches(Policy { scan_interval: none }) == 1
}

// Four nodes make two million reads of 512 fares, and use no other page. A fare that moves by
// chance takes ten sweeps to cool off and reach every node.
fn replicas_made(pages: Int, scan_interval: Interval) -> Int {
  var machine = Machine.new([512, 512, 512, 512], pages, Policy { scan_interval })
  fares.load(edit machine, 512)
  var rng = random.new(1)
  for turn in 0..2_000_000 { _ = machine.read(turn % 4, rng.below(512)) }
  machine.report.replications
}

test "unused page numbers stall placement, unless scan_interval is lowered to match" {
  expect replicas_made(pages: 512, scan_interval: 200) == 3 * 512
  expect replicas_made(pages: 5120, scan_interval: 200) == 0
  expect replicas_made(pages: 5120, scan_interval: 20) == 3 * 512
}

// Each of two nodes first touches 64 pages, and from then on only writes the other's.
fn after_trading_pages(frames: [Int]) -> Report {
  var machine = Machine.new(frames, 128), rng = random.new(1)
  fares.load(edit machine, 128, writers: 2)
  for turn in 0..2_000_000 {
    machine.write(turn % 2, 2 * rng.below(64) + 1 - turn % 2, 199)
  }

  machine.report
}

test "two full nodes never swap pages, though one spare frame lets them all move" {
  full = after_trading_pages([64, 64])
  expect full.moves == 0 and full.remote_accesses == 2_000_000
  expect after_trading_pages([65, 64]).moves == 128
}

test "the node that loaded all the fares can lend few of its frames" {
  var machine = Machine.new([512, 512, 512, 512], 512), rng = random.new(1)
  fares.load(edit machine, 512)
  for turn in 0..3_000_000 { _ = machine.read(turn % 4, rng.below(512)) }
  for fare in 0..512 { expect machine.holders(fare) == [0, 1, 2, 3] }
  expect machine.set_frames(0, 200) fails FrameCountError.too_many_originals(200, 493)
}
