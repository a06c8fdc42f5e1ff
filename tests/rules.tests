// Watches a machine from outside while all its nodes use it. After every step, it checks the rules
// that NOTES.md says must always hold. It knows nothing of how the machine decides.
import numa { Machine, Report }
import ./workloads { Setup, Sketch, Step }

// What the watcher has seen of a page since it was last released.
data Seen {
  value: u64 = 0,
  home: Int? = none,
  holders: List<Int> = [],

  // Each sample's node, or none if it was local.
  samples: List<Int?> = [],
  cool_until: Int = 0,

  // Since the last write: the node of each read sample, and how often reads have moved the page.
  readers: List<Int> = [],
  moves_by_reads: Int = 0,

  // The number of each node's latest access.
  last_used: Map<Int, Int> = Map(),
}

fn watch(start: Setup, steps: [Step]) -> Report {
  // This has the frames that each node has now.
  var setup = copy start
  var machine = setup.machine(), seen = List.filled(setup.pages, Seen {})
  for at, step in steps {
    before = machine
    outcome = workloads.perform(edit machine, step, u64(at + 1))
    match step {
      :release(page) => seen[page] = Seen {}
      :set_frames(node, count) => {
        originals = seen.count(page => page.home == node)
        expect (outcome is not none) == (originals <= count <= start.frames[node])
        if outcome is none or count == setup.frames[node] {
          expect machine == before
          continue
        }

        setup.frames[node] = count
        watch_loan(before, machine, node, count)
      }
      :load(node, page) | :store(node, page) => {
        pages_in_memory = seen.count(other => not other.holders.is_empty())
        is_full = seen[page].holders.is_empty() and pages_in_memory == setup.frames.sum()
        expect (outcome is none) == is_full
        if is_full {
          expect machine == before
          continue
        }

        if step is :store(_, _) {
          seen[page] = Seen { ..seen[page], value: u64(at + 1), readers: [], moves_by_reads: 0 }
          expect machine.holders(page).size == 1
          expect_everyone_reads(machine, page, seen[page].value)
        } else {
          watch_read(edit seen[page], setup, before.report, machine.report, node)
        }

        expect outcome == seen[page].value
        watch_replicas(seen, setup, before.report, machine, node, page)
        watch_displacement(setup, before, machine, node, page)
        watch_access(edit seen[page], setup, before.report, machine, node, page)
      }
    }

    watch_frames(edit seen, setup, machine)
  }

  expect_every_frame_usable(machine, start)
  machine.report
}

fn watch_access(
  edit seen: Seen,
  setup: Setup,
  before: Report,
  after: Machine,
  node: Int,
  page: Int,
) {
  report = after.report
  holders = after.holders(page)
  if report.samples > before.samples {
    seen.samples.push(if seen.holders.has(node) { none } else { node })
  }

  was_copied = not seen.holders.is_empty() and holders.any(holder => not seen.holders.has(holder))
  lost = seen.holders.count(holder => not holders.has(holder))
  has_moved = seen.home is not none and after.home(page) != seen.home
  if was_copied or has_moved { expect report.accesses > seen.cool_until }
  if has_moved {
    expect holders == [node] and seen.samples.last_items(2) == [some(node), some(node)]
  }

  if lost > 0 {
    sweep = setup.pages * (setup.policy.scan_interval else panic("nothing is lost with no scanner"))
    seen.cool_until = report.accesses + setup.policy.cooling_sweeps * sweep
  }

  expect report.accesses == before.accesses + 1
  expect report.remote_accesses == before.remote_accesses + Int(not holders.has(node))
  expect report.moves == before.moves + Int(has_moved)
  expect report.replications == before.replications + Int(was_copied and not has_moved)
  expect report.invalidations == before.invalidations + if has_moved { 0 } else { lost }
  seen.home = after.home(page)
  seen.holders = holders
  seen.last_used[node] = report.accesses
}

// A remote read sample calls for a replica just when the page is read-only, shared and cool.
fn watch_read(edit seen: Seen, setup: Setup, before: Report, after: Report, node: Int) {
  needed = setup.policy.reads_to_replicate else return
  change = after.since(before)
  seen.moves_by_reads += change.moves
  expect seen.moves_by_reads <= 1
  if change.samples == 0 { return }

  seen.readers.push(node)
  if 2 <= seen.readers.size < needed {
    expect change.moves == 0 and change.evictions == 0 and change.no_room == 0
  }

  may_copy = not seen.holders.has(node) and after.accesses > seen.cool_until
  if may_copy and seen.readers.size >= needed and seen.readers.any(reader => reader != node) {
    expect change.replications + change.no_room == 1
  } else {
    expect change.replications == 0
  }
}

// The watcher can't see the scanner. But that takes at least a sweep to reach a page twice, and at
// most two sweeps and their pauses.
fn watch_replicas(
  seen: [Seen],
  setup: Setup,
  before: Report,
  after: Machine,
  node: Int,
  page: Int,
) {
  sweep = setup.pages * (setup.policy.scan_interval else return)
  change = after.report.since(before)
  for other, was in seen {
    if other == page or was.home == node or not was.holders.has(node) { continue }
    unread_for = after.report.accesses - (was.last_used.get(node) else panic("a read made it"))
    if change.no_room + change.displacements > 0 { expect unread_for <= 2 * (sweep + sweep / 4) }
    if change.replications > change.displacements and not after.holders(other).has(node) {
      expect unread_for > sweep
    }
  }

  if change.no_room > 0 { expect after.frames_used(node) == setup.frames[node] }
}

// A displacement costs a full node just one replica, which has its longest wait and is slow enough.
fn watch_displacement(setup: Setup, before: Machine, after: Machine, node: Int, page: Int) {
  change = after.report.since(before.report)
  if change.displacements == 0 { return }
  expect change
    == Report { accesses: 1, samples: 1, replications: 1, evictions: 1, displacements: 1 }
  expect before.frames_used(node) == setup.frames[node]

  var longest = 0, lost = List<Int>()
  for other in 0..setup.pages {
    wait = before.wait(node, other) else continue
    longest = max(longest, wait)
    if not after.holders(other).has(node) { lost.push(wait) }
  }

  expect lost == [longest]
  expect setup.policy.displace_ratio is some(ratio)
    and after.wait(node, page) is some(newcomer)
    and longest >= ratio * newcomer
}

// A loan costs its own node just the replicas that no longer fit, and nothing else changes.
fn watch_loan(before: Machine, after: Machine, node: Int, count: Int) {
  excess = max(before.frames_used(node) - count, 0)
  expect after.report.since(before.report) == Report { evictions: excess }
  expect after.frames_used(node) == before.frames_used(node) - excess
  for page in 0..after.page_count {
    holders = after.holders(page)
    expect after.home(page) == before.home(page)
    expect holders == before.holders(page).filter(other => other != node or holders.has(node))
    for holder in holders { expect after.wait(holder, page) == before.wait(holder, page) }
  }
}

// Gives a copy of the machine all of its frames back, and has each node in turn fill its own.
fn expect_every_frame_usable(machine: Machine, start: Setup) {
  var probe = copy machine
  for node, count in start.frames {
    probe.set_frames(node, count)
    for page in 0..start.pages { probe.release(page) }
    fitting = min(count, start.pages)
    for page in 0..fitting { probe.write(node, page, u64(page + 1)) }
    expect probe.frames_used(node) == fitting
    for page in 0..fitting { expect probe.read(node, page) == u64(page + 1) }
  }
}

// Reads a copy of the machine, so that the run isn't disturbed.
fn expect_everyone_reads(machine: Machine, page: Int, value: u64) {
  var probe = copy machine
  for node in 0..machine.node_count { expect probe.read(node, page) == value }
}

// Other pages may have lost replicas, but never their last copy, and they can't have gained any.
fn watch_frames(edit seen: [Seen], setup: Setup, machine: Machine) {
  var held = List.filled(setup.frames.size, 0)
  for page in 0..setup.pages {
    holders = machine.holders(page)
    expect holders.is_empty() == seen[page].holders.is_empty()
    expect holders.all(node => seen[page].holders.has(node))
    for node in holders { held[node] += 1 }
    seen[page].holders = holders
  }

  for node, count in held {
    expect count <= setup.frames[node] and count == machine.frames_used(node)
    expect machine.frames(node) == setup.frames[node]
  }
}

test "the rules hold on any small machine" (sketch: Sketch) {
  (setup, steps) = sketch.expand()
  for ratio in workloads.ratios { _ = watch(setup.with_ratio(ratio), steps) }
}

test "the rules hold through long runs, in which everything happens often" {
  set_time_limit(120s)
  ratio = each(workloads.off_and_on)
  var reports = List<Report>()
  for seed in 0..120 {
    (setup, steps) = workloads.long_run(seed)
    reports.push(watch(setup.with_ratio(ratio), steps))
  }

  expect reports.sum(report => report.moves) > 100
  expect reports.sum(report => report.replications) > 100
  expect reports.sum(report => report.invalidations) > 100
  expect reports.sum(report => report.evictions) > 100
  expect reports.sum(report => report.no_room) > 100
  if ratio is not none { expect reports.sum(report => report.displacements) > 100 }
}

test "the rules hold through long runs in which frames are lent" {
  set_time_limit(120s)
  ratio = each(workloads.off_and_on)
  for seed in 0..120 {
    (setup, steps) = workloads.lending_run(seed)
    _ = watch(setup.with_ratio(ratio), steps)
  }
}
