// One access, and the fault that it takes if its page table entry doesn't let it through.

part of numa

// Makes an access, and returns the frame that it reaches.
inline fn Machine.access(edit self, node: Node, page: Page, is_write: Bool) -> Frame {
  proved require @has(node, page)
  claim fails == (old self).refuses(node, page)
  claim if fails { identical(self, old self) }
  claim if succeeds { @is_in_memory(page) and result == @at(node, page).frame() }
  claim if succeeds and is_write { not @is_replicated(page) }
  claim if succeeds {
    Step { before: old self, after: self, node, page, is_write }.keeps_the_rules()
  }

  if not @entry(node, page).allows(is_write) {
    if is_write { @write_fault(node, page) } else { @read_fault(node, page) }
  }

  // The rules hold so far with a fault or without, so the rest of the proof needn't ask which.
  spec faulted = Step { before: old self, after: self, node, page, is_write }
  prove faulted.faults_rightly()

  entry = @entry(node, page)
  @report.accesses += 1
  @report.remote_accesses += Int(not entry.is_local())
  if @report.accesses == @next_scan { @scan() }

  // The claim is about the machine after any scan, so carry the rules of placement past that.
  proof scanning_breaks_no_rule(faulted, self)

  // The fault and the scan each claim their own change of ages. This joins them for ages_replicas.
  spec scans = @report.accesses == old @next_scan
  prove every p in 0..@page_count {
    every n in 0..@node_count {
      if @has_replica(n, p) {
        faulted.after.has_replica(n, p)
          and @age(n, p)
            == min(faulted.after.age(n, p) + Int(scans and p == old @scan_page), idle_age)
      }
    }
  }

  entry.frame()
}

// The time of the access that's under way.
fn Machine.now(self) -> Time { @report.accesses + 1 }

fn Machine.read_fault(edit self, node: Node, page: Page) {
  proved require @has(node, page)
  proved require not @at(node, page).is_visible()
  claim fails == (old self).refuses(node, page)
  claim if fails { identical(self, old self) }
  claim if succeeds { @is_in_memory(page) }
  claim if succeeds {
    step = Step { before: old self, after: self, node, page, is_write: false }
    step.faults_rightly() and step.sets_waits()
  }

  match @entry(node, page).kind() {
    :unmapped => @place(node, page)
    :remote | :original => @sample(node, page, is_write: false)
    :replica => {
      @memory.mark_read(node, page)
      if @displace_ratio is not none { @memory.set_wait(node, page, @current_wait(page)) }
    }
  }
}

// The first write after each sample comes here, as it would set a processor's dirty bit. So the
// history learns of writes that aren't sampled, and the rest of them needn't touch it.
fn Machine.write_fault(edit self, node: Node, page: Page) {
  proved require @has(node, page)
  claim fails == (old self).refuses(node, page)
  claim if fails { identical(self, old self) }
  claim if succeeds { @is_in_memory(page) and not @is_replicated(page) }
  claim if succeeds {
    Step { before: old self, after: self, node, page, is_write: true }.faults_rightly()
  }

  entry = @entry(node, page)
  if entry.kind() == :unmapped {
    @place(node, page)
  } else {
    if @memory.tables.has_replicas(page) { @remove_replicas(page) }
    if entry.is_hidden() { @sample(node, page, is_write: true) }
  }

  @note_write(page)

  // None of those calls ages a replica, which is most of ages_replicas.
  prove @memory.keeps_ages_of(old @memory)

  // The rules are too much for the prover to take all at once here.
  spec step = Step { before: old self, after: self, node, page, is_write: true }
  prove if step.changes_home() { step.is_second_sample() }
  prove step.moves_only_when_due()
  prove step.copies_only_on_a_sample()
  prove step.copies_when_due()
  prove evicts_rightly(old self, self, page)
  prove step.remembers_its_sample()
  prove step.starts_cooling_off()
  prove others_stay(old self, self, page)
}

fn Machine.note_write(edit self, page: Page) {
  proved require page < @page_count and @is_in_memory(page) and not @is_replicated(page)
  claim has_same_mappings(old self, self)
  claim @histories == (old @histories).with_item_at(page, (old self).past(page).after_write())

  @histories[page] = @histories[page].after_write()
  @memory.allow_writes(page)
}

// The original stays even if the writer has a replica. One sample can get a node a replica, so
// keeping that would move the page without a second.
fn Machine.remove_replicas(edit self, page: Page) {
  proved require page < @page_count and @is_replicated(page)
  claim others_stay(old self, self, page)
    and @memory.tables.differs_only_at(page, old @memory.tables)
  claim @has_begun_cooling(page)
  claim @is_in_memory(page) and not @is_replicated(page)
  claim every n in 0..@node_count {
    @is_home(n, page) == (old self).is_home(n, page) and not @at(n, page).is_writable()
  }

  claim @report.invalidations == old @report.invalidations + (old self).copy_count(page) - 1

  @report.invalidations += @memory.tables.copy_count(page) - 1
  @memory.remove_replicas(page)
  @histories[page] = @histories[page].cooling_from(@now())
}

// Puts a new page on the node that touched it, or else on the next one that has room.
fn Machine.place(edit self, toucher: Node, page: Page) {
  proved require @has(toucher, page) and not @is_in_memory(page)
  claim fails == (old self).is_full()
  claim if fails { identical(self, old self) }
  claim if succeeds { @is_in_memory(page) and not @is_replicated(page) }
  claim others_stay(old self, self, page) and evicts_rightly(old self, self, page)

  for step in 0..@node_count {
    invariant identical(self, old self)
    invariant every n in 0..@node_count {
      if toucher <= n < toucher + step or n < toucher + step - @node_count {
        @memory.frames.free_count(n) == 0
          and every p in 0..@page_count { @at(n, p).kind() != :replica }
      }
    }

    node = (toucher + step) % @node_count
    @make_room(node)
    if @memory.place(node, page) { return }
  }

  fail AccessError.out_of_frames
}
