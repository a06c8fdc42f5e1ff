// The rules that each access keeps. Start at Step.keeps_the_rules, which names them all.
//
// The rest of what's only there for claims, and is never compiled, is in these files:
//
//   rules/state.stet     terms for a machine at one moment, such as holds and is_idle
//   rules/changes.stet   terms for a change, such as Step, is_sample and stays
//   rules/loans.stet     the rules of a loan
//   proofs/machine.stet  lemmas for the machine's own claims
//   proved.stet          the rules about whole runs, which follow from those here

part of numa

pub spec fn Step.keeps_the_rules(self) -> Bool {
  opaque

  @before.has(@node, @page)
    and @after.has_setup_of(@before)
    and @after.has_frame_counts_of(@before)
    and @places_rightly()
    and @counts_the_access()
    and @counts_its_fault()
    and scans_on_time(@before, @after)
    and @ages_replicas(@scans())
    and @sets_waits()
}

spec fn Step.places_rightly(self) -> Bool {
  @moves_only_when_due()
    and @moves_only_to_a_lone_reader()
    and @leaves_an_early_read_alone()
    and @copies_only_on_a_sample()
    and @copies_when_due()
    and @replicates_when_due()
    and @displaces_only_when_due()
    and evicts_rightly(@before, @after, @page)
    and @keeps_its_replicas()
    and @crowds_nobody_out()
    and @remembers_its_sample()
    and @counts_reads()
    and @starts_cooling_off()
    and others_stay(@before, @after, @page)
    and @removes_replicas()
}

// --- Moving and copying ---

// A page only leaves its home for the node that's using it, and never while it's cooling off. That
// takes a second sample in a row from that node, which the home could have given in its place.
spec fn Step.moves_only_when_due(self) -> Bool {
  every n in 0..@before.node_count {
    if @before.is_home(n, @page) and not @after.is_home(n, @page) {
      @after.is_home(@node, @page)
        and not @is_cooling()
        and @is_second_sample()
        and @before.is_hidden(n, @page)
    }
  }
}

// With replication on, two read samples with no write between them only move a page that's then
// read-only, and has had no other sampled reader.
spec fn Step.moves_only_to_a_lone_reader(self) -> Bool {
  if @moves() and @follows_a_read_sample() and @before.reads_to_replicate() is not none {
    not @is_an_early_read() and not @before.has_reader_besides(@node, @page)
  }
}

// An early read evicts nothing, and doesn't count in no_room.
spec fn Step.leaves_an_early_read_alone(self) -> Bool {
  (was, now) = (@before.report, @after.report)
  if @is_an_early_read() {
    now.evictions == was.evictions and now.no_room == was.no_room
  }
}

// A node only gains a copy of a page that's in memory by its own sample, once the page has cooled.
spec fn Step.copies_only_on_a_sample(self) -> Bool {
  every n in 0..@before.node_count {
    if @before.is_in_memory(@page) and @after.holds(n, @page) and not @before.holds(n, @page) {
      n == @node and @is_sample() and not @is_cooling()
    }
  }
}

// A second sample always gets a node a copy if the page has cooled and the node has a free frame or
// an idle replica, unless it's an early read or a write that removes replicas.
spec fn Step.copies_when_due(self) -> Bool {
  has_room = @before.has_free_or_idle_frame(@node)
  if @is_second_sample() and has_room and not @is_cooling() and not @invalidates() {
    @after.holds(@node, @page) or @is_an_early_read()
  }
}

// --- Gaining and losing replicas ---

// A node that's due a replica gets it, if it has a free frame, or an idle or slow enough replica.
spec fn Step.replicates_when_due(self) -> Bool {
  is_due = @is_sample() and not @is_write and is_due_a_replica(@before, @node, @page)
  if is_due and @before.has_room_for(@node, @page) { @after.has_replica(@node, @page) }
}

// A node with no free frame and no idle replica only gains a replica if it has one that's slow
// enough to give way.
spec fn Step.displaces_only_when_due(self) -> Bool {
  if @displaces() { @before.has_slow_replica(@node, @page) }
}

// Another page only loses a replica on a full node that gains this page. A replica that isn't idle
// only gives way if none there is idle, and none has a longer wait. For another replica, that wait
// also has to be at least displace_ratio times the sample's.
spec fn evicts_rightly(before: Machine, after: Machine, page: Int) -> Bool {
  every p in 0..before.page_count {
    every n in 0..before.node_count {
      if p != page and before.has_replica(n, p) and not after.has_replica(n, p) {
        not before.has_free_frame(n)
          and not before.holds(n, page)
          and after.holds(n, page)
          and before.may_evict(n, p)
          and (before.is_idle(n, p) or after.is_home(n, page) or before.has_slow_replica(n, page))
      }
    }
  }
}

// A read costs its own page no replica.
spec fn Step.keeps_its_replicas(self) -> Bool {
  every n in 0..@before.node_count {
    if @before.has_replica(n, @page) and not @is_write { @after.has_replica(n, @page) }
  }
}

// If a node is due a copy of a read-only page and doesn't get one, each other node that lacks one
// and would have had room for it can still be sampled.
spec fn Step.crowds_nobody_out(self) -> Bool {
  past = @after.past(@page)
  is_due = not @is_cooling() and (@is_second_sample() or (@is_sample() and past.is_shared()))
  if is_due and past.is_read_only(@before.rules) and not @after.holds(@node, @page) {
    is_hidden_where_there_is_room(@before, @after, @page)
  }
}

// A write removes all other replicas before it completes.
spec fn Step.removes_replicas(self) -> Bool {
  @after.is_in_memory(@page) and not (@is_write and @after.is_replicated(@page))
}

// --- The page's history ---

// The latest sample is remembered until there's another, or the page moves or loses its replicas to
// a write.
spec fn Step.remembers_its_sample(self) -> Bool {
  every n in 0..@before.node_count {
    @after.was_last_remote_sample(n, @page)
      == if @is_sample() {
        n == @node and not @before.holds(n, @page) and not @moves()
      } else {
        @before.was_last_remote_sample(n, @page) and not @invalidates()
      }
  }
}

// Every read sample counts toward replicating its page, and of all accesses only a write starts
// that count again.
spec fn Step.counts_reads(self) -> Bool {
  if @is_write {
    @after.reads_counted(@page) == 0
  } else if @is_sample() {
    @adds_a_read()
  } else {
    @after.past(@page) == @before.past(@page)
  }
}

spec fn Step.adds_a_read(self) -> Bool {
  now = @after.past(@page)
  now.reads() == min(@before.reads_counted(@page) + 1, max_reads)
    and now.last_node() == @node
    and now.is_shared() == @before.has_reader_besides(@node, @page)
}

// A move starts a cooling-off period, and so does a write that removes replicas. Nothing else
// starts or ends one.
spec fn Step.starts_cooling_off(self) -> Bool {
  @after.cooling_since(@page)
    == if @moves() or @invalidates() { @time() } else { @before.cooling_since(@page) }
}

// --- The report ---

spec fn Step.counts_the_access(self) -> Bool {
  (was, now) = (@before.report, @after.report)
  now.accesses == was.accesses + 1
    and now.remote_accesses == was.remote_accesses + Int(not @after.holds(@node, @page))
}

spec fn Step.counts_its_fault(self) -> Bool {
  (was, now) = (@before.report, @after.report)
  removed = if @invalidates() { @before.copy_count(@page) - 1 } else { 0 }
  now.samples == was.samples + Int(@is_sample())
    and now.invalidations == was.invalidations + removed
    and @counts_its_copy()
}

spec fn Step.counts_its_copy(self) -> Bool {
  (was, now) = (@before.report, @after.report)
  now.moves == was.moves + Int(@moves())
    and now.replications == was.replications + Int(@copies() and not @moves())
    and now.displacements == was.displacements + Int(@displaces())
}

// --- The scanner, ages and waits ---

// An access runs the scanner exactly when that's due.
spec fn scans_on_time(before: Machine, after: Machine) -> Bool {
  if after.report.accesses == before.next_scan {
    has_scanned(before, after)
  } else {
    scanner_stands_still(before, after)
  }
}

// An access starts the count afresh for its own node's replica, and for no other. Then the scanner,
// if it runs, adds one for each replica of its page.
spec fn Step.ages_replicas(self, scans: Bool) -> Bool {
  every p in 0..@before.page_count {
    every n in 0..@before.node_count {
      age = if n == @node and p == @page { 0 } else { @before.age(n, p) }
      if @after.has_replica(n, p) {
        @after.age(n, p) == min(age + Int(scans and p == @before.scan_page), idle_age)
      }
    }
  }
}

// A replica takes the wait of the access that makes it, and of its own node's first read since the
// scanner reached its page. Nothing else sets it.
spec fn Step.sets_waits(self) -> Bool {
  is_set = not @before.has_replica(@node, @page) or @before.age(@node, @page) > 0
  length = if is_set { @before.next_wait(@page) } else { @before.replica_wait(@node, @page) }
  @before.displace_ratio is none or @after.memory.has_set_wait(@before.memory, @node, @page, length)
}

// --- Several accesses ---

// Accesses that were made one after another.
pub spec data Run { steps: List<Step> }

pub spec fn Run.keeps_the_rules(self) -> Bool {
  (every step in @steps { step.keeps_the_rules() })
    and every i in 1..@steps.size { identical(@steps[i].before, @steps[i - 1].after) }
}

// Whether these are the first accesses of the trace, and lead from one machine to the other.
pub spec fn Run.replays(self, trace: [Access], start: Machine, end: Machine) -> Bool {
  @keeps_the_rules()
    and @steps.size == end.report.accesses - start.report.accesses
    and (if @steps.size == 0 {
      identical(start, end)
    } else {
      identical(@steps[0].before, start) and identical(@steps[@steps.size - 1].after, end)
    })
    and @steps.size <= trace.size
    and every i, step in @steps {
      step.node == trace[i].node
        and step.page == trace[i].page
        and step.is_write == trace[i].is_write
    }
}
