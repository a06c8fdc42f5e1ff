// Runs machines whose page and frame numbers don't fit in 16 bits, and whose nodes hold thousands
// of replicas. The other tests look at every page after every step, so theirs have to be small.
import numa { FrameCountError, Machine, Policy, Report }
import random
import ./workloads

const pages = 70_000

// Counts each node's pages from the page tables, and not from its pool of frames.
fn expect_pages_fit(machine: Machine, frames: [Int]) {
  var held = List.filled(frames.size, 0)
  for page in 0..pages {
    for node in machine.holders(page) { held[node] += 1 }
  }

  for node, count in held {
    expect count <= frames[node] and count == machine.frames_used(node)
  }
}

test "a large, crowded machine keeps every page's word, and stays within its frames" {
  set_time_limit(120s)
  nodes = each(3, numa.max_nodes)
  frames = List.filled(nodes, pages * 9 / 8 / nodes)
  displace_ratio = each(workloads.off_and_on)
  policy = Policy { scan_interval: 1, cooling_sweeps: 1, displace_ratio }
  var machine = Machine.new(frames, pages, policy)
  var rng = random.new(nodes), words = List.filled(pages, u64(0))
  for round in 0..3 {
    for _ in 0..5 * pages {
      // Every node reads the even pages. Each odd one has one user, which changes every round.
      page = rng.below(pages)
      is_shared = page % 2 == 0
      node = if is_shared { rng.below(nodes) } else { (page / 2 + round) % nodes }
      if rng.chance(0.01) {
        machine.release(page)
        words[page] = 0
      } else if rng.chance(if is_shared { 0.03 } else { 0.5 }) {
        words[page] = u64(machine.report.accesses + 1)
        machine.write(node, page, words[page])
        expect machine.holders(page).size == 1
      } else {
        expect machine.read(node, page) == words[page]
      }
    }

    expect_pages_fit(machine, frames)
  }

  report = machine.report
  expect report.moves > 1000 and report.replications > 1000 and report.invalidations > 1000
  expect report.evictions > 1000 and report.no_room > 1000
  if displace_ratio is not none { expect report.displacements > 1000 }
}

test "a large node lends every frame that isn't an original's, and fills them all again" {
  set_time_limit(120s)
  displace_ratio = each(workloads.off_and_on)
  policy = Policy { scan_interval: 1, cooling_sweeps: 0, reads_to_replicate: 2, displace_ratio }
  var machine = Machine.new([pages, pages], pages, policy)
  for page in 0..pages { machine.write(page % 2, page, u64(page)) }
  for count in [pages, pages / 2, pages] {
    (before, used) = (machine.report, machine.frames_used(1))
    machine.set_frames(1, count)
    expect machine.report.since(before) == Report { evictions: max(used - count, 0) }
    expect machine.set_frames(1, pages / 2 - 1) fails FrameCountError.too_many_originals(_, _)

    // The nodes take turns, so both are sampled on every page.
    for turn in 0..12 {
      for page in 0..pages { expect machine.read(turn % 2, page) == u64(page) }
    }

    expect_pages_fit(machine, [pages, count])
    expect machine.frames_used(1) == count
  }
}
