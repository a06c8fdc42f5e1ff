// The terms in which numa.stet states its rules. Nothing here is compiled.

part of numa

pub spec fn Machine.has(self, node: Int, page: Int) -> Bool {
  0 <= node < @node_count and 0 <= page < @page_count
}

pub spec fn Machine.has_setup_of(self, other: Machine) -> Bool {
  @node_count == other.node_count
    and @page_count == other.page_count
    and @rules == other.rules
    and @displace_ratio == other.displace_ratio
    and @scan_interval == other.scan_interval
    and every n in 0..@node_count { @frames_made(n) == other.frames_made(n) }
}

pub spec fn Machine.has_frame_counts_of(self, other: Machine) -> Bool {
  every n in 0..@node_count { @frame_count(n) == other.frame_count(n) }
}

pub spec fn Machine.starts_with(self, policy: Policy) -> Bool {
  @rules.reads_to_replicate == policy.reads_to_replicate
    and @displace_ratio == policy.displace_ratio
    and @next_scan == @scan_interval == (policy.scan_interval else Int.max_value())
}

// What a read of the page returns.
pub spec fn Machine.word(self, page: Int) -> u64 { @memory.word(0, page) }

pub spec fn Machine.is_in_memory(self, page: Int) -> Bool { @at(0, page).kind() != :unmapped }

// Whether the node has the page's original or a replica.
pub spec fn Machine.holds(self, node: Int, page: Int) -> Bool { @at(node, page).is_local() }

pub spec fn Machine.is_home(self, node: Int, page: Int) -> Bool {
  @at(node, page).kind() == :original
}

pub spec fn Machine.is_replicated(self, page: Int) -> Bool { @memory.tables.is_replicated(page) }

pub spec fn Machine.copy_count(self, page: Int) -> Int {
  range_list(0, @node_count).count(node => @holds(node, page))
}

pub spec fn Machine.pages_held(self, node: Int) -> Int { @memory.tables.pages_held(node) }

pub spec fn Machine.originals_held(self, node: Int) -> Int { @memory.tables.originals_held(node) }

// How many frames the node was made with, and how many it has now.
pub spec fn Machine.frames_made(self, node: Int) -> Int { @memory.frames.capacity(node) }

pub spec fn Machine.frame_count(self, node: Int) -> Int { @memory.frames.frame_count(node) }

pub spec fn Machine.has_free_frame(self, node: Int) -> Bool {
  @pages_held(node) < @frame_count(node)
}

// Whether every frame holds a different page.
pub spec fn Machine.is_full(self) -> Bool {
  (every n in 0..@node_count { @pages_held(n) == @frame_count(n) })
    and every p in 0..@page_count { not @is_replicated(p) }
}

// An access fails exactly when this is true.
pub spec fn Machine.refuses(self, node: Int, page: Int) -> Bool {
  not @has(node, page) or (not @is_in_memory(page) and @is_full())
}

// Whether the node's next access to the page would be a sample.
pub spec fn Machine.is_hidden(self, node: Int, page: Int) -> Bool {
  @is_in_memory(page) and not @at(node, page).is_visible() and @at(node, page).kind() != :replica
}

pub spec fn Machine.has_replica(self, node: Int, page: Int) -> Bool {
  @at(node, page).kind() == :replica
}

// How often the scanner has reached a replica's page since its node last read it, up to idle_age.
// Step.ages_replicas says that it's just that.
pub spec fn Machine.age(self, node: Int, page: Int) -> Int { @memory.age(node, page) }

pub spec fn Machine.is_idle(self, node: Int, page: Int) -> Bool { @age(node, page) == idle_age }

pub spec fn Machine.has_idle_replica(self, node: Int) -> Bool {
  any p in 0..@page_count { @is_idle(node, p) }
}

pub spec fn Machine.fits_a_replica(self, node: Int) -> Bool {
  @has_free_frame(node) or @has_idle_replica(node)
}

// When the scanner last reached the page, if it has. proved.stet shows that it's just that.
pub spec fn Machine.reached_at(self, page: Int) -> Int {
  if page < @scan_page {
    counted_back(@next_scan, @scan_page - page, @scan_interval)
  } else {
    counted_back(@last_sweep_end, @page_count - 1 - page, @scan_interval)
  }
}

spec fn counted_back(time: Int, scans: Int, interval: Int) -> Int {
  opaque

  time - scans * interval
}

// The wait of the next access, if that's to this page.
pub spec fn Machine.next_wait(self, page: Int) -> Int {
  waits.rounded_down(@report.accesses + 1 - @reached_at(page))
}

// It's 0 if the node has no replica of the page. Step.sets_waits says what it is otherwise.
pub spec fn Machine.replica_wait(self, node: Int, page: Int) -> Int { @memory.wait(node, page) }

// Whether this is an idle replica, or has the longest wait on a node where none is idle.
spec fn Machine.may_evict(self, node: Int, page: Int) -> Bool {
  @is_idle(node, page) or (not @has_idle_replica(node) and @memory.has_longest_wait(node, page))
}

pub spec fn Machine.measures_waits(self) -> Bool { @displace_ratio is not none }

// Whether a busy replica may give way to a new one that has this wait.
pub spec fn Machine.gives_way(self, node: Int, page: Int, new_wait: Int) -> Bool {
  not @has_idle_replica(node)
    and (every p in 0..@page_count { @replica_wait(node, p) <= @replica_wait(node, page) })
    and new_wait >= 1
    and @displace_ratio is some(ratio)
    and @replica_wait(node, page) >= ratio * new_wait
}

// Whether one of the node's replicas has a wait of at least displace_ratio times the next access's.
pub spec fn Machine.has_slow_replica(self, node: Int, page: Int) -> Bool {
  @displace_ratio is some(ratio)
    and @memory.frames.holds_as_slow_as(node, times(ratio, @next_wait(page)))
}

// Most proofs only need to know that this product hasn't changed.
spec fn times(ratio: Int, wait: Int) -> Int {
  opaque

  ratio * wait
}

// Whether the next access could get the node a frame for a replica of this page.
pub spec fn Machine.has_room_for(self, node: Int, page: Int) -> Bool {
  @fits_a_replica(node) or @has_slow_replica(node, page)
}

// Whether the page is now hidden from each node that lacks it, and had room for it before.
spec fn is_hidden_where_it_fits(before: Machine, after: Machine, page: Int) -> Bool {
  every n in 0..before.node_count {
    if before.has_room_for(n, page) and not after.holds(n, page) { after.is_hidden(n, page) }
  }
}

// Whether the page's latest sample came from this node, and was remote.
pub spec fn Machine.was_last_remote_sample(self, node: Int, page: Int) -> Bool {
  @past(page).was_remote() and @past(page).last_node() == node
}

// How many read samples the page has had since its last write, up to max_reads, and whether any of
// them came from another node. proved.stet shows that they're just that.
pub spec fn Machine.reads_counted(self, page: Int) -> Int { @past(page).reads() }

pub spec fn Machine.has_reader_besides(self, node: Int, page: Int) -> Bool {
  @past(page).reads() > 0 and (@past(page).is_shared() or @past(page).last_node() != node)
}

pub spec fn Machine.reads_to_replicate(self) -> ReadCount? { @rules.reads_to_replicate }

// The number of the access that began the page's latest cooling-off period, or 0 if none has.
pub spec fn Machine.cooling_since(self, page: Int) -> Int { @past(page).cooling_since() }

// The number of accesses in a cooling-off period.
pub spec fn Machine.cooling_off(self) -> Int { @rules.cooling_off }

// Whether the page's cooling-off period covers the access with this number.
pub spec fn Machine.is_cooling_at(self, page: Int, time: Int) -> Bool {
  @cooling_since(page) != 0 and time <= @cooling_since(page) + @cooling_off()
}

// The access that's under way has started a cooling-off period, so a move takes two new samples.
spec fn Machine.has_begun_cooling(self, page: Int) -> Bool {
  @cooling_since(page) == @report.accesses + 1 and not @past(page).was_remote()
}

spec fn Machine.past(self, page: Int) -> History { @histories.get(page) else history.blank }

spec fn Machine.at(self, node: Int, page: Int) -> Entry { @memory.tables.at(node, page) }

// One access that succeeded, with the machine before and after it.
pub spec data Step { before: Machine, after: Machine, node: Int, page: Int, is_write: Bool }

pub spec fn Step.keeps_the_rules(self) -> Bool {
  opaque

  @before.has(@node, @page)
    and @after.has_setup_of(@before)
    and @after.has_frame_counts_of(@before)
    and @places_rightly()
    and @counts_the_access()
    and @counts_its_fault()
    and scans_on_time(@before, @after)
    and @ages_replicas(@scans())
    and @sets_waits()
}

spec fn Step.places_rightly(self) -> Bool {
  @moves_only_when_due()
    and @moves_only_to_a_lone_reader()
    and @leaves_an_early_read_alone()
    and @copies_only_on_a_sample()
    and @copies_when_due()
    and @replicates_when_due()
    and @displaces_only_when_due()
    and evicts_rightly(@before, @after, @page)
    and @keeps_its_replicas()
    and @crowds_nobody_out()
    and @remembers_its_sample()
    and @counts_reads()
    and @starts_cooling_off()
    and others_stay(@before, @after, @page)
    and @removes_replicas()
}

// A write removes all other replicas before it completes.
spec fn Step.removes_replicas(self) -> Bool {
  @after.is_in_memory(@page) and not (@is_write and @after.is_replicated(@page))
}

// A page only leaves its home for the node that's using it, and never while it's cooling off. That
// takes a second sample in a row from that node, which the home could have given in its place.
spec fn Step.moves_only_when_due(self) -> Bool {
  every n in 0..@before.node_count {
    if @before.is_home(n, @page) and not @after.is_home(n, @page) {
      @after.is_home(@node, @page)
        and not @is_cooling()
        and @is_second_sample()
        and @before.is_hidden(n, @page)
    }
  }
}

// With replication on, two read samples with no write between them only move a page that's then
// read-only, and has had no other sampled reader.
spec fn Step.moves_only_to_a_lone_reader(self) -> Bool {
  if @moves() and @follows_a_read_sample() and @before.reads_to_replicate() is not none {
    not @is_an_early_read() and not @before.has_reader_besides(@node, @page)
  }
}

// An early read evicts nothing, and doesn't count in no_room.
spec fn Step.leaves_an_early_read_alone(self) -> Bool {
  (was, now) = (@before.report, @after.report)
  if @is_an_early_read() {
    now.evictions == was.evictions and now.no_room == was.no_room
  }
}

// A node only gains a copy of a page that's in memory by its own sample, once the page has cooled.
spec fn Step.copies_only_on_a_sample(self) -> Bool {
  every n in 0..@before.node_count {
    if @before.is_in_memory(@page) and @after.holds(n, @page) and not @before.holds(n, @page) {
      n == @node and @is_sample() and not @is_cooling()
    }
  }
}

// A second sample always gets a node a copy if the page has cooled and the node has a free frame or
// an idle replica, unless it's an early read or a write that removes replicas.
spec fn Step.copies_when_due(self) -> Bool {
  has_room = @before.fits_a_replica(@node)
  if @is_second_sample() and has_room and not @is_cooling() and not @invalidates() {
    @after.holds(@node, @page) or @is_an_early_read()
  }
}

// A node that's due a replica gets it, if it has a free frame, or an idle or slow enough replica.
spec fn Step.replicates_when_due(self) -> Bool {
  is_due = @is_sample() and not @is_write and is_due_a_replica(@before, @node, @page)
  if is_due and @before.has_room_for(@node, @page) { @after.has_replica(@node, @page) }
}

// A node with no free frame and no idle replica only gains a replica if it has one that's slow
// enough to give way.
spec fn Step.displaces_only_when_due(self) -> Bool {
  if @displaces() { @before.has_slow_replica(@node, @page) }
}

// Whether a read sample from this node would make enough of them, from more than one node.
spec fn is_due_a_replica(machine: Machine, node: Int, page: Int) -> Bool {
  past = machine.past(page)
  not machine.holds(node, page)
    and not machine.is_cooling_at(page, machine.report.accesses + 1)
    and machine.rules.reads_to_replicate is some(needed)
    and past.reads() + 1 >= needed
    and (past.is_shared() or past.last_node() != node)
}

// Another page only loses a replica on a full node that gains this page. A replica that isn't idle
// only gives way if none there is idle, and none has a longer wait. For another replica, that wait
// also has to be at least displace_ratio times the sample's.
spec fn evicts_rightly(before: Machine, after: Machine, page: Int) -> Bool {
  every p in 0..before.page_count {
    every n in 0..before.node_count {
      if p != page and before.has_replica(n, p) and not after.has_replica(n, p) {
        not before.has_free_frame(n)
          and not before.holds(n, page)
          and after.holds(n, page)
          and before.may_evict(n, p)
          and (before.is_idle(n, p) or after.is_home(n, page) or before.has_slow_replica(n, page))
      }
    }
  }
}

// Only this node loses replicas, and every other entry is as it was. A replica that isn't idle only
// goes if none that stays there is idle, or has a longer wait.
spec fn lends_rightly(before: Machine, after: Machine, node: Int) -> Bool {
  (every p in 0..before.page_count {
    every n in 0..before.node_count {
      after.at(n, p) == before.at(n, p)
        or (n == node and before.has_replica(n, p) and after.at(n, p).kind() == :remote)
    }
  })
    and every gone in 0..before.page_count {
      every kept in 0..before.page_count {
        is_lost = before.has_replica(node, gone) and not after.has_replica(node, gone)
        if is_lost and not before.is_idle(node, gone) and after.has_replica(node, kept) {
          not before.is_idle(node, kept)
            and before.replica_wait(node, kept) <= before.replica_wait(node, gone)
        }
      }
    }
}

// The report has this many more evictions, and is otherwise the same.
spec fn counts_evictions(before: Machine, after: Machine, count: Int) -> Bool {
  after.report.evictions == before.report.evictions + count
    and Report { ..after.report, evictions: before.report.evictions } == before.report
}

// A read costs its own page no replica.
spec fn Step.keeps_its_replicas(self) -> Bool {
  every n in 0..@before.node_count {
    if @before.has_replica(n, @page) and not @is_write { @after.has_replica(n, @page) }
  }
}

// An access starts the count afresh for its own node's replica, and for no other. Then the scanner,
// if it runs, adds one for each replica of its page.
spec fn Step.ages_replicas(self, scans: Bool) -> Bool {
  every p in 0..@before.page_count {
    every n in 0..@before.node_count {
      age = if n == @node and p == @page { 0 } else { @before.age(n, p) }
      if @after.has_replica(n, p) {
        @after.age(n, p) == min(age + Int(scans and p == @before.scan_page), idle_age)
      }
    }
  }
}

// A replica takes the wait of the access that makes it, and of its own node's first read since the
// scanner reached its page. Nothing else sets it.
spec fn Step.sets_waits(self) -> Bool {
  is_set = not @before.has_replica(@node, @page) or @before.age(@node, @page) > 0
  length = if is_set { @before.next_wait(@page) } else { @before.replica_wait(@node, @page) }
  @before.displace_ratio is none or @after.memory.has_set_wait(@before.memory, @node, @page, length)
}

// If a node is due a copy of a read-only page and doesn't get one, each other node that lacks one
// and would have had room for it can still be sampled.
spec fn Step.crowds_nobody_out(self) -> Bool {
  past = @after.past(@page)
  is_due = not @is_cooling() and (@is_second_sample() or (@is_sample() and past.is_shared()))
  if is_due and past.is_read_only(@before.rules) and not @after.holds(@node, @page) {
    is_hidden_where_it_fits(@before, @after, @page)
  }
}

// The latest sample is remembered until there's another, or the page moves or loses its replicas to
// a write.
spec fn Step.remembers_its_sample(self) -> Bool {
  every n in 0..@before.node_count {
    @after.was_last_remote_sample(n, @page)
      == if @is_sample() {
        n == @node and not @before.holds(n, @page) and not @moves()
      } else {
        @before.was_last_remote_sample(n, @page) and not @invalidates()
      }
  }
}

// Every read sample counts toward replicating its page, and of all accesses only a write starts
// that count again.
spec fn Step.counts_reads(self) -> Bool {
  if @is_write {
    @after.reads_counted(@page) == 0
  } else if @is_sample() {
    @adds_a_read()
  } else {
    @after.past(@page) == @before.past(@page)
  }
}

spec fn Step.adds_a_read(self) -> Bool {
  now = @after.past(@page)
  now.reads() == min(@before.reads_counted(@page) + 1, max_reads)
    and now.last_node() == @node
    and now.is_shared() == @before.has_reader_besides(@node, @page)
}

// A move starts a cooling-off period, and so does a write that removes replicas. Nothing else
// starts or ends one.
spec fn Step.starts_cooling_off(self) -> Bool {
  @after.cooling_since(@page)
    == if @moves() or @invalidates() { @time() } else { @before.cooling_since(@page) }
}

spec fn Step.counts_the_access(self) -> Bool {
  (was, now) = (@before.report, @after.report)
  now.accesses == was.accesses + 1
    and now.remote_accesses == was.remote_accesses + Int(not @after.holds(@node, @page))
}

spec fn Step.counts_its_fault(self) -> Bool {
  (was, now) = (@before.report, @after.report)
  removed = if @invalidates() { @before.copy_count(@page) - 1 } else { 0 }
  now.samples == was.samples + Int(@is_sample())
    and now.invalidations == was.invalidations + removed
    and @counts_its_copy()
}

spec fn Step.counts_its_copy(self) -> Bool {
  (was, now) = (@before.report, @after.report)
  now.moves == was.moves + Int(@moves())
    and now.replications == was.replications + Int(@copies() and not @moves())
    and now.displacements == was.displacements + Int(@displaces())
}

// The most that can happen to any other page is that it loses a replica.
spec fn others_stay(before: Machine, after: Machine, page: Int) -> Bool {
  every p in 0..before.page_count { p == page or stays(before, after, p) }
}

spec fn stays(before: Machine, after: Machine, page: Int) -> Bool {
  after.past(page) == before.past(page)
    and after.is_in_memory(page) == before.is_in_memory(page)
    and every n in 0..before.node_count {
      after.is_home(n, page) == before.is_home(n, page)
        and (before.holds(n, page) or not after.holds(n, page))
    }
}

// Every entry still points where it did, though it may have been hidden or shown.
spec fn has_same_mappings(before: Machine, after: Machine) -> Bool {
  every p in 0..before.page_count {
    every n in 0..before.node_count {
      after.at(n, p).kind() == before.at(n, p).kind()
        and after.at(n, p).frame() == before.at(n, p).frame()
    }
  }
}

// An access runs the scanner exactly when that's due.
spec fn scans_on_time(before: Machine, after: Machine) -> Bool {
  if after.report.accesses == before.next_scan {
    has_scanned(before, after)
  } else {
    scanner_stands_still(before, after)
  }
}

spec fn scanner_stands_still(before: Machine, after: Machine) -> Bool {
  after.next_scan == before.next_scan
    and after.scan_page == before.scan_page
    and after.last_sweep_end == before.last_sweep_end
}

// The scanner's page is hidden from every node, except perhaps the holders of a read-only one. The
// next page is due after one interval, or between sweeps up to a quarter of a sweep later.
spec fn has_scanned(before: Machine, after: Machine) -> Bool {
  page = before.scan_page
  pause = after.next_scan - before.next_scan - before.scan_interval
  longest_pause = if after.scan_page == 0 {
    before.scan_interval * before.page_count / 4
  } else {
    0
  }

  after.scan_page == (page + 1) % before.page_count
    and 0 <= pause <= longest_pause
    and after.last_sweep_end
      == (if after.scan_page == 0 { after.report.accesses } else { before.last_sweep_end })
    and every n in 0..before.node_count {
      not after.at(n, page).is_visible()
        or (after.holds(n, page) and after.past(page).is_read_only(before.rules))
    }
}

spec fn Step.time(self) -> Int { @before.report.accesses + 1 }

spec fn Step.scans(self) -> Bool { @after.report.accesses == @before.next_scan }

pub spec fn Step.reaches(self, page: Int) -> Bool { @scans() and @before.scan_page == page }

pub spec fn Step.is_cooling(self) -> Bool { @before.is_cooling_at(@page, @time()) }

pub spec fn Step.is_sample(self) -> Bool { @before.is_hidden(@node, @page) }

spec fn Step.is_second_sample(self) -> Bool {
  @is_sample() and not @before.holds(@node, @page) and @before.was_last_remote_sample(@node, @page)
}

// Whether this is a read, and so was the page's last sample, with no write between them.
spec fn Step.follows_a_read_sample(self) -> Bool {
  not @is_write and @before.reads_counted(@page) > 0
}

// Whether it's such a read, with replication on, and too early to make the page read-only.
spec fn Step.is_an_early_read(self) -> Bool {
  @follows_a_read_sample()
    and @before.reads_to_replicate() is some(needed)
    and @before.reads_counted(@page) + 1 < needed
}

spec fn Step.copies(self) -> Bool {
  @before.is_in_memory(@page) and not @before.holds(@node, @page) and @after.holds(@node, @page)
}

pub spec fn Step.moves(self) -> Bool { @copies() and @after.is_home(@node, @page) }

// Whether the node gains a replica, though it had no free frame and no idle replica.
spec fn Step.displaces(self) -> Bool {
  @copies() and not @moves() and not @before.fits_a_replica(@node)
}

pub spec fn Step.changes_home(self) -> Bool {
  any n in 0..@before.node_count { @before.is_home(n, @page) and not @after.is_home(n, @page) }
}

spec fn Step.invalidates(self) -> Bool { @is_write and @before.is_replicated(@page) }

// Accesses that were made one after another.
pub spec data Run { steps: List<Step> }

pub spec fn Run.keeps_the_rules(self) -> Bool {
  (every step in @steps { step.keeps_the_rules() })
    and every i in 1..@steps.size { identical(@steps[i].before, @steps[i - 1].after) }
}

// Whether these are the first accesses of the trace, and lead from one machine to the other.
pub spec fn Run.replays(self, trace: [Access], start: Machine, end: Machine) -> Bool {
  @keeps_the_rules()
    and @steps.size == end.report.accesses - start.report.accesses
    and (if @steps.size == 0 {
      identical(start, end)
    } else {
      identical(@steps[0].before, start) and identical(@steps[@steps.size - 1].after, end)
    })
    and @steps.size <= trace.size
    and every i, step in @steps {
      step.node == trace[i].node
        and step.page == trace[i].page
        and step.is_write == trace[i].is_write
    }
}

// What a fault does. Counting the access and running the scanner come after it.
spec fn Step.faults_rightly(self) -> Bool {
  @places_rightly() and @counts_its_fault() and @ages_replicas(scans: false)
}

// A reader gets the replica that it's due if it has room, and otherwise leaves the others their
// chance. A read loses its page no replica, and a write leaves it none.
spec fn Step.shares_its_sampled_page(self) -> Bool {
  gets_a_replica =
    not @is_write and is_due_a_replica(@before, @node, @page) and @before.has_room_for(@node, @page)

  (not gets_a_replica or @after.has_replica(@node, @page))
    and @displaces_only_when_due()
    and @crowds_nobody_out()
    and @keeps_its_replicas()
    and @removes_replicas()
}

// The sample is counted in the report and the page's history, and gives any new replica its wait.
spec fn Step.records_its_sample(self) -> Bool {
  @after.report.samples == @before.report.samples + 1
    and @counts_its_copy()
    and (if @is_write { @after.memory.keeps_waits_of(@before.memory) } else { @adds_a_read() })
    and (@before.has_replica(@node, @page) or @sets_waits())
}

// The page only moves if that's due, and then cools off. A node that's due it gets a copy if that
// fits, no other node does, and the sample is remembered.
spec fn Step.places_its_sampled_page(self) -> Bool {
  may_copy = not @before.holds(@node, @page) and not @is_cooling()
  is_due = may_copy and @before.was_last_remote_sample(@node, @page) and not @is_an_early_read()
  moves = not @before.holds(@node, @page) and @after.is_home(@node, @page)
  (is_due or not moves)
    and @moves_only_to_a_lone_reader()
    and @leaves_an_early_read_alone()
    and (@after.holds(@node, @page) or not is_due or not @before.fits_a_replica(@node))
    and @after.cooling_since(@page) == (if moves { @time() } else { @before.cooling_since(@page) })
    and every n in 0..@before.node_count {
      (moves or @after.is_home(n, @page) == @before.is_home(n, @page))
        and (@before.holds(n, @page) or not @after.holds(n, @page) or (n == @node and may_copy))
        and @after.was_last_remote_sample(n, @page)
          == (n == @node and not @before.holds(n, @page) and not moves)
    }
}

// No page has been copied or evicted, and no time has passed.
spec fn has_only_recorded(before: Machine, after: Machine) -> Bool {
  after.has_setup_of(before)
    and has_same_mappings(before, after)
    and identical(after.memory.frames, before.memory.frames)
    and scanner_stands_still(before, after)
    and after.report.accesses == before.report.accesses
}

// Showing a page and recording its sample change no wait, no node's room for it, and nothing about
// which replica may be evicted.
proof fn recording_a_sample_changes_no_room(before: Machine, after: Machine, page: Int) {
  require has_only_recorded(before, after)
  claim after.next_wait(page) == before.next_wait(page)
  claim every p in 0..after.page_count {
    every n in 0..after.node_count { after.replica_wait(n, p) == before.replica_wait(n, p) }
  }

  claim every n in 0..after.node_count { after.has_idle_replica(n) == before.has_idle_replica(n) }
  claim every n in 0..after.node_count { after.fits_a_replica(n) == before.fits_a_replica(n) }
  claim every n in 0..after.node_count {
    after.has_slow_replica(n, page) == before.has_slow_replica(n, page)
  }

  claim every p in 0..after.page_count {
    every n in 0..after.node_count { after.may_evict(n, p) == before.may_evict(n, p) }
  }
}

// So an eviction that's right from just after the sample was recorded is right from before it too.
proof fn recording_a_sample_changes_no_eviction(
  before: Machine,
  recorded: Machine,
  after: Machine,
  page: Int,
) {
  require has_only_recorded(before, recorded), evicts_rightly(recorded, after, page)
  claim evicts_rightly(before, after, page)

  recording_a_sample_changes_no_room(before, recorded, page)
}

// A scan only hides entries, so a page that was placed rightly before it still is.
proof fn scanning_breaks_no_rule(step: Step, scanned: Machine) {
  require step.before.has(step.node, step.page)
  require step.before.node_count == step.after.node_count == scanned.node_count
  require step.before.page_count == step.after.page_count == scanned.page_count
  require has_same_mappings(step.after, scanned), scanned.histories == step.after.histories
  require scanned.report.evictions == step.after.report.evictions
  require scanned.report.no_room == step.after.report.no_room
  require every n in 0..scanned.node_count {
    scanned.is_hidden(n, step.page) or not step.after.is_hidden(n, step.page)
  }

  require step.places_rightly()
  claim Step { ..step, after: scanned }.places_rightly()
}

// An access changes reached_at just for the page that the scanner reaches, to the present time.
pub proof fn dates_each_scan(step: Step, page: Int) {
  require step.keeps_the_rules(), 0 <= page < step.before.page_count
  claim step.after.reached_at(page)
    == if step.reaches(page) { step.after.report.accesses } else { step.before.reached_at(page) }
}

// A busy replica that may be evicted is slow enough itself, if any on its node is.
pub proof fn the_slowest_gives_way(machine: Machine, node: Int, page: Int, new_page: Int) {
  require machine.has(node, page)
  claim if machine.may_evict(node, page)
      and not machine.is_idle(node, page)
      and machine.has_slow_replica(node, new_page) {
    machine.gives_way(node, page, machine.next_wait(new_page))
  }
}

// If a busy replica may be evicted, none on its node is idle or has a longer wait.
proof fn only_the_slowest_may_go(machine: Machine, node: Int) {
  require 0 <= node < machine.node_count
  claim every p in 0..machine.page_count {
    every q in 0..machine.page_count {
      if machine.may_evict(node, p)
          and not machine.is_idle(node, p)
          and machine.has_replica(node, q) {
        not machine.is_idle(node, q)
          and machine.replica_wait(node, q) <= machine.replica_wait(node, p)
      }
    }
  }
}
