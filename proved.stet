// The rules that a user relies on, where they span several calls. rules.stet has those for one
// access. This file is only here for its proofs, and the package's users can't import it.

part proofs/runs       // Their helper lemmas.
part proofs/decisions  // Claims about a page's word of history by itself.

import ./history { Decision, History, Rules, Sample, Time, max_reads }
import ./memory { idle_age }
import ./numa { Access, Machine, Run, Step }
import ./waits

// --- Words, homes and frames ---

// Any node reads what was written, whatever the machine has done with the page in between.
pub fn read_back(
  edit machine: Machine,
  writer: Int,
  reader: Int,
  page: Int,
  value: u64,
  trace: [Access],
) -> u64 fails numa.AccessError {
  claim if succeeds { result == value }
  claim if not (old machine).refuses(writer, page) and machine.has(reader, page) { succeeds }

  machine.write(writer, page, value)
  machine.replay(trace) catch _ {}
  machine.read(reader, page)
}

// A page that's in memory has exactly one original.
pub proof fn has_one_home(machine: Machine, page: Int) {
  require 0 <= page < machine.page_count, machine.is_in_memory(page)
  claim any home in 0..machine.node_count {
    machine.is_home(home, page)
      and every n in 0..machine.node_count { n == home or not machine.is_home(n, page) }
  }
}

// Whatever happens during a loan, the node can have its frames back, and every page keeps its word.
pub fn lend_and_take_back(edit machine: Machine, node: Int, count: Int, trace: [Access])
    fails numa.AccessError | numa.FrameCountError {
  proved require 0 <= node < machine.node_count and count <= machine.frame_count(node)
  claim succeeds and machine.frame_count(node) == (old machine).frame_count(node)
  claim every p in 0..machine.page_count { machine.word(p) == (old machine).word(p) }

  had = machine.frames(node)
  machine.set_frames(node, count) catch _ {}
  machine.replay(trace) catch _ {}
  machine.set_frames(node, had)
}

// --- Moving ---

// Whether the page's last sample before this step was a remote one from the node.
spec fn was_last_sampled_from(run: Run, at: Int, node: Int, page: Int) -> Bool {
  if not 0 < at <= run.steps.size { return false }
  step = run.steps[at - 1]
  if step.page == page and step.is_sample() {
    return step.node == node and not step.before.holds(node, page)
  }

  was_last_sampled_from(run, at - 1, node, page)
}

// In a run that begins before a page is touched, any access that changes that page's home is a
// sample, and the page's sample before it came from the same remote node.
pub proof fn a_move_takes_two_samples(run: Run, at: Int) {
  require run.keeps_the_rules(), 0 <= at < run.steps.size
  require run.steps[at].changes_home(), not run.steps[0].before.is_in_memory(run.steps[at].page)
  claim run.steps[at].moves()
  claim run.steps[at].is_sample()
    and was_last_sampled_from(run, at, run.steps[at].node, run.steps[at].page)

  remembers_the_last_sample(run, at, run.steps[at].node, run.steps[at].page)
}

// A page that has moved stays at its new home for the whole of the cooling-off period.
pub proof fn a_moved_page_stays(run: Run, moved_at: Int, at: Int) {
  require run.keeps_the_rules(), 0 <= moved_at <= at < run.steps.size
  require run.steps[moved_at].moves(), at <= moved_at + run.steps[moved_at].before.cooling_off()
  decreases at

  spec move = run.steps[moved_at]
  spec later = run.steps[at].after
  claim later.is_home(move.node, move.page)
  claim later.has(move.node, move.page) and later.cooling_off() == move.before.cooling_off()
  claim later.cooling_since(move.page)
    == move.before.report.accesses + 1
    == later.report.accesses - (at - moved_at)

  prove run.steps[at].keeps_the_rules()
  unfold run.steps[at].keeps_the_rules()
  if at > moved_at { a_moved_page_stays(run, moved_at, at - 1) }
}

// --- Pages that are only read ---

// The node of each of the page's read samples, from its last write up to this step.
spec fn sampled_readers(run: Run, at: Int, page: Int) -> [Int] {
  if not 0 < at <= run.steps.size { return [] }
  step = run.steps[at - 1]
  if step.page == page and step.is_write { return [] }
  earlier = sampled_readers(run, at - 1, page)
  if step.page == page and step.is_sample() { earlier + [step.node] } else { earlier }
}

// In a run that begins before a page is touched, every read sample since its last write counts, and
// so does its node.
pub proof fn counts_every_read_sample(run: Run, at: Int, node: Int, page: Int) {
  require run.keeps_the_rules(), 0 <= at < run.steps.size
  require not run.steps[0].before.is_in_memory(page), run.steps[at].before.has(node, page)
  decreases at

  spec machine = run.steps[at].before
  spec readers = sampled_readers(run, at, page)
  claim machine.reads_counted(page) == min(readers.size, max_reads)
  claim machine.has_reader_besides(node, page) == any reader in readers { reader != node }

  if at > 0 {
    prove run.steps[at - 1].keeps_the_rules()
    unfold run.steps[at - 1].keeps_the_rules()
    counts_every_read_sample(run, at - 1, node, page)
  }
}

// A page that several nodes only read gets replicated, wherever it has been. Once it has had enough
// read samples, the next remote one makes a replica, if the page has cooled and the node has room.
pub proof fn a_shared_page_is_replicated(run: Run, at: Int) {
  require run.keeps_the_rules(), 0 <= at < run.steps.size
  require not run.steps[0].before.is_in_memory(run.steps[at].page)

  spec step = run.steps[at]
  spec readers = sampled_readers(run, at + 1, step.page)
  claim if step.before.reads_to_replicate() is some(needed)
      and readers.size >= needed
      and (any reader in readers { reader != step.node })
      and step.is_sample()
      and not step.before.holds(step.node, step.page)
      and not step.is_cooling()
      and step.before.has_room_for(step.node, step.page) {
    step.after.has_replica(step.node, step.page)
  }

  counts_every_read_sample(run, at, step.node, step.page)
  prove step.keeps_the_rules()
  unfold step.keeps_the_rules()
}

// With replication on, two read samples with no write between them never move a page that doesn't
// count as read-only. Nor do they move one that another node has been seen to read.
pub proof fn two_reads_only_move_a_read_only_page(run: Run, at: Int) {
  require run.keeps_the_rules(), 0 <= at < run.steps.size
  require run.steps[at].changes_home(), not run.steps[0].before.is_in_memory(run.steps[at].page)

  spec step = run.steps[at]
  spec readers = sampled_readers(run, at + 1, step.page)
  claim if readers.size >= 2 and step.before.reads_to_replicate() is some(needed) {
    readers.size >= needed and every reader in readers { reader == step.node }
  }

  prove step.keeps_the_rules()
  unfold step.keeps_the_rules()
  counts_every_read_sample(run, at, step.node, step.page)
}

// With replication on, a page that a read has moved stays where it is until it's written.
pub proof fn reads_move_a_page_at_most_once(run: Run, moved_at: Int, at: Int) {
  require run.keeps_the_rules(), 0 <= moved_at <= at < run.steps.size
  require run.steps[moved_at].moves(), run.steps[moved_at].before.reads_to_replicate() is not none
  require every i in moved_at..at + 1 {
    not (run.steps[i].is_write and run.steps[i].page == run.steps[moved_at].page)
  }

  decreases at

  spec move = run.steps[moved_at]
  spec later = run.steps[at].after
  claim later.is_home(move.node, move.page)
  claim later.has(move.node, move.page) and later.reads_to_replicate() is not none
  claim every n in 0..later.node_count { n == move.node or later.has_reader_besides(n, move.page) }

  prove run.steps[at].keeps_the_rules()
  unfold run.steps[at].keeps_the_rules()
  if at > moved_at { reads_move_a_page_at_most_once(run, moved_at, at - 1) }
}

// --- Keeping and displacing replicas ---

// How often the scanner reached the page in the steps from start up to end.
spec fn times_reached(run: Run, start: Int, end: Int, page: Int) -> Int {
  claim result >= 0

  if not 0 <= start < end <= run.steps.size { return 0 }
  times_reached(run, start, end - 1, page) + Int(run.steps[end - 1].reaches(page))
}

// A replica that's in use isn't copied in and out. From its node's read until the scanner has
// reached its page twice, only a write, a page's original or a page that's read displace_ratio
// times sooner can take it away.
pub proof fn a_replica_in_use_stays(run: Run, read_at: Int, at: Int) {
  require run.keeps_the_rules(), 0 <= read_at < at < run.steps.size
  require times_reached(run, read_at, at, run.steps[read_at].page) < idle_age

  spec used = run.steps[read_at]
  spec step = run.steps[at]
  claim if step.before.has_replica(used.node, used.page) {
    step.after.has_replica(used.node, used.page)
      or (step.is_write and step.page == used.page)
      or (step.after.is_home(used.node, step.page) and not step.before.holds(used.node, step.page))
      or step.before.gives_way(used.node, used.page, step.after.replica_wait(used.node, step.page))
  }

  is_no_older_than_its_last_read(run, read_at, at - 1)
  only_a_slow_replica_is_displaced(step, used.node, used.page)
}

// A replica that isn't idle gives way to another replica only if it has its node's longest wait,
// none there is idle, and its wait is at least displace_ratio times the newcomer's.
pub proof fn only_a_slow_replica_is_displaced(step: Step, node: Int, page: Int) {
  require step.keeps_the_rules(), step.before.has(node, page)

  spec is_lost = step.before.has_replica(node, page) and not step.after.has_replica(node, page)
  claim if is_lost
      and not step.before.is_idle(node, page)
      and step.after.has_replica(node, step.page) {
    step.before.gives_way(node, page, step.after.replica_wait(node, step.page))
  }

  unfold step.keeps_the_rules()
  numa.the_slowest_gives_way(step.before, node, page, step.page)
}

// Nothing is displaced with the option off, and a node never trades a replica that's in use for one
// that it was no quicker to read.
pub proof fn displacing_does_no_harm(step: Step, page: Int) {
  require step.keeps_the_rules(), step.before.has(step.node, page)
  claim if not step.before.measures_waits() {
    step.after.report.displacements == step.before.report.displacements
  }

  spec is_busy =
    step.before.has_replica(step.node, page) and not step.before.is_idle(step.node, page)
  claim if is_busy
      and step.before.replica_wait(step.node, page)
        <= step.after.replica_wait(step.node, step.page) {
    step.after.has_replica(step.node, page)
  }

  only_a_slow_replica_is_displaced(step, step.node, page)
}

// An access's wait is the number of accesses since the scanner last reached its page, counting this
// one, rounded down to a power of two.
pub proof fn a_wait_counts_from_the_last_scan(run: Run, scan_at: Int, at: Int, page: Int) {
  require run.keeps_the_rules(), 0 <= scan_at <= at < run.steps.size
  require run.steps[scan_at].reaches(page)
  require every i in scan_at + 1..at + 1 { not run.steps[i].reaches(page) }
  decreases at

  spec later = run.steps[at].after
  claim page < later.page_count and later.report.accesses - later.reached_at(page) == at - scan_at
  claim later.next_wait(page) == waits.rounded_down(at + 1 - scan_at)

  if at > scan_at { a_wait_counts_from_the_last_scan(run, scan_at, at - 1, page) }
  numa.dates_each_scan(run.steps[at], page)
}
