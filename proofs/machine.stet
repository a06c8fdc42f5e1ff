// The lemmas behind the machine's claims, and what the stages of an access claim on the way to
// Step.keeps_the_rules. Nothing here is a rule of its own.

part of numa

// --- A fault, and the scan after it ---

// What a fault does. Counting the access and running the scanner come after it.
spec fn Step.faults_rightly(self) -> Bool {
  @places_rightly() and @counts_its_fault() and @ages_replicas(scans: false)
}

// A scan only hides entries, so a page that was placed rightly before it still is.
proof fn scanning_breaks_no_rule(step: Step, scanned: Machine) {
  require step.before.has(step.node, step.page)
  require step.before.node_count == step.after.node_count == scanned.node_count
  require step.before.page_count == step.after.page_count == scanned.page_count
  require has_same_mappings(step.after, scanned), scanned.histories == step.after.histories
  require scanned.report.evictions == step.after.report.evictions
  require scanned.report.no_room == step.after.report.no_room
  require every n in 0..scanned.node_count {
    scanned.is_hidden(n, step.page) or not step.after.is_hidden(n, step.page)
  }

  require step.places_rightly()
  claim Step { ..step, after: scanned }.places_rightly()
}

// --- A sample ---
// A write may have shown the page before it's sampled, so these don't ask that it's hidden.

// The page only moves if that's due, and then cools off. A node that's due it gets a copy if that
// fits, no other node does, and the sample is remembered.
spec fn Step.places_its_sampled_page(self) -> Bool {
  may_copy = not @before.holds(@node, @page) and not @is_cooling()
  is_due = may_copy and @before.was_last_remote_sample(@node, @page) and not @is_an_early_read()
  moves = not @before.holds(@node, @page) and @after.is_home(@node, @page)
  (is_due or not moves)
    and @moves_only_to_a_lone_reader()
    and @leaves_an_early_read_alone()
    and (@after.holds(@node, @page) or not is_due or not @before.has_free_or_idle_frame(@node))
    and @after.cooling_since(@page) == (if moves { @time() } else { @before.cooling_since(@page) })
    and every n in 0..@before.node_count {
      (moves or @after.is_home(n, @page) == @before.is_home(n, @page))
        and (@before.holds(n, @page) or not @after.holds(n, @page) or (n == @node and may_copy))
        and @after.was_last_remote_sample(n, @page)
          == (n == @node and not @before.holds(n, @page) and not moves)
    }
}

// A reader gets the replica that it's due if it has room, and otherwise leaves the others their
// chance. A read loses its page no replica, and a write leaves it none.
spec fn Step.shares_its_sampled_page(self) -> Bool {
  gets_a_replica =
    not @is_write and is_due_a_replica(@before, @node, @page) and @before.has_room_for(@node, @page)

  (not gets_a_replica or @after.has_replica(@node, @page))
    and @displaces_only_when_due()
    and @crowds_nobody_out()
    and @keeps_its_replicas()
    and @removes_replicas()
}

// The sample is counted in the report and the page's history, and gives any new replica its wait.
spec fn Step.records_its_sample(self) -> Bool {
  @after.report.samples == @before.report.samples + 1
    and @counts_its_copy()
    and (if @is_write { @after.memory.keeps_waits_of(@before.memory) } else { @adds_a_read() })
    and (@before.has_replica(@node, @page) or @sets_waits())
}

// No page has been copied or evicted, and no time has passed.
spec fn has_only_recorded(before: Machine, after: Machine) -> Bool {
  after.has_setup_of(before)
    and has_same_mappings(before, after)
    and identical(after.memory.frames, before.memory.frames)
    and scanner_stands_still(before, after)
    and after.report.accesses == before.report.accesses
}

// Showing a page and recording its sample change no wait, no node's room for it, and nothing about
// which replica may be evicted.
proof fn recording_a_sample_changes_no_room(before: Machine, after: Machine, page: Int) {
  require has_only_recorded(before, after)
  claim after.next_wait(page) == before.next_wait(page)
  claim every p in 0..after.page_count {
    every n in 0..after.node_count { after.replica_wait(n, p) == before.replica_wait(n, p) }
  }

  claim every n in 0..after.node_count { after.has_idle_replica(n) == before.has_idle_replica(n) }
  claim every n in 0..after.node_count {
    after.has_free_or_idle_frame(n) == before.has_free_or_idle_frame(n)
  }

  claim every n in 0..after.node_count {
    after.has_slow_replica(n, page) == before.has_slow_replica(n, page)
  }

  claim every p in 0..after.page_count {
    every n in 0..after.node_count { after.may_evict(n, p) == before.may_evict(n, p) }
  }
}

// So an eviction that's right from just after the sample was recorded is right from before it too.
proof fn recording_a_sample_changes_no_eviction(
  before: Machine,
  recorded: Machine,
  after: Machine,
  page: Int,
) {
  require has_only_recorded(before, recorded), evicts_rightly(recorded, after, page)
  claim evicts_rightly(before, after, page)

  recording_a_sample_changes_no_room(before, recorded, page)
}

// --- Waits ---

// An access changes reached_at just for the page that the scanner reaches, to the present time.
pub proof fn dates_each_scan(step: Step, page: Int) {
  require step.keeps_the_rules(), 0 <= page < step.before.page_count
  claim step.after.reached_at(page)
    == if step.reaches(page) { step.after.report.accesses } else { step.before.reached_at(page) }
}

// If a busy replica may be evicted, none on its node is idle or has a longer wait.
proof fn only_the_slowest_may_go(machine: Machine, node: Int) {
  require 0 <= node < machine.node_count
  claim every p in 0..machine.page_count {
    every q in 0..machine.page_count {
      if machine.may_evict(node, p)
          and not machine.is_idle(node, p)
          and machine.has_replica(node, q) {
        not machine.is_idle(node, q)
          and machine.replica_wait(node, q) <= machine.replica_wait(node, p)
      }
    }
  }
}

// A busy replica that may be evicted is slow enough itself, if any on its node is.
pub proof fn the_slowest_gives_way(machine: Machine, node: Int, page: Int, new_page: Int) {
  require machine.has(node, page)
  claim if machine.may_evict(node, page)
      and not machine.is_idle(node, page)
      and machine.has_slow_replica(node, new_page) {
    machine.gives_way(node, page, machine.next_wait(new_page))
  }
}
