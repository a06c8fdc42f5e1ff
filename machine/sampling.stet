// What the machine does with a sample: it moves the page, replicates it or leaves it alone.
// History.decide chooses which.

part of numa

// Learns from the first access to a page since it was hidden. The whole row is shown again, so that
// a node that seldom uses the page is seldom sampled, and not once in every sweep.
fn Machine.sample(edit self, node: Node, page: Page, is_write: Bool) {
  proved require @has(node, page)
  proved require @is_in_memory(page)
  proved require every n in 0..@node_count { not @at(n, page).is_writable() }
  proved require not (is_write and @is_replicated(page))
  claim others_stay(old self, self, page) and evicts_rightly(old self, self, page)

  // The prover can't take these three as one claim.
  spec start = Step { before: old self, after: old self, node, page, is_write }
  claim Step { ..start, after: self }.places_its_sampled_page()
  claim Step { ..start, after: self }.shares_its_sampled_page()
  claim Step { ..start, after: self }.records_its_sample()

  @memory.show(page)
  @report.samples += 1

  sample = Sample { node, is_remote: not @entry(node, page).is_local(), is_write, time: @now() }
  earlier = @histories[page]
  @histories[page] = earlier.after_sample(sample)

  // The claims of move and replicate start from here, so two lemmas carry them back to the entry.
  spec recorded = self
  proof recording_a_sample_changes_no_room(old self, recorded, page)
  match earlier.decide(sample, @rules) {
    :leave => {}
    :move => @move(node, page)
    :replicate => @replicate(node, page)
  }

  proof recording_a_sample_changes_no_eviction(old self, recorded, self, page)
}

fn Machine.move(edit self, node: Node, page: Page) {
  proved require @has(node, page) and @was_last_remote_sample(node, page)
  proved require @at(node, page).kind() == :remote and not @is_replicated(page)
  claim others_stay(old self, self, page) and evicts_rightly(old self, self, page)
  claim @is_in_memory(page) and not @is_replicated(page)
  claim if @is_home(node, page) {
    @has_begun_cooling(page)
  } else {
    stays(old self, self, page) and not (old self).has_free_or_idle_frame(node)
  }

  claim @past(page).has_reads_of((old self).past(page))
  claim @report.moves == old @report.moves + Int(@is_home(node, page))
  claim if @past(page).is_read_only(@rules) and not @holds(node, page) {
    is_hidden_where_there_is_room(old self, self, page)
  }

  @make_room(node)
  if @memory.move(node, page) {
    @histories[page] = @histories[page].cooling_from(@now())
    @report.moves += 1
  } else {
    // The node has no replica at all, or one would have made room.
    prove every f: Frame { not @memory.frames.holds_replica(node, f) }
    prove not @has_slow_replica(node, page)
    @note_no_room(page)
  }
}

fn Machine.replicate(edit self, node: Node, page: Page) {
  proved require @has(node, page) and @was_last_remote_sample(node, page)
  proved require @at(node, page).kind() == :remote
  proved require @histories[page].is_read_only(@rules) and @histories[page].is_shared()
  proved require not @is_cooling_at(page, @report.accesses + 1)
  claim others_stay(old self, self, page) and evicts_rightly(old self, self, page)
  claim every n in 0..@node_count {
    is_new = n == node and (old self).has_room_for(node, page)
    @at(n, page).kind() == if is_new { :replica } else { (old self).at(n, page).kind() }
  }

  claim @report.replications == old @report.replications + Int(@holds(node, page))
  claim @report.displacements
    == old @report.displacements
      + Int(@holds(node, page) and not (old self).has_free_or_idle_frame(node))
  claim if @displace_ratio is not none {
    @memory.has_set_wait(old @memory, node, page, (old self).next_wait(page))
  }

  claim if @past(page).is_read_only(@rules) and not @holds(node, page) {
    is_hidden_where_there_is_room(old self, self, page)
  }

  @make_room_for_replica(node, page)
  if @memory.replicate(node, page, @current_wait(page)) {
    @report.replications += 1
  } else {
    @note_no_room(page)
  }
}

// A read-only page is hidden again from the nodes that do have room. Otherwise a full node that
// always gets to it first would take every sample, and they'd never get their replicas.
fn Machine.note_no_room(edit self, page: Page) {
  proved require page < @page_count
  proved require not @has_room_for(@past(page).last_node(), page)
  claim has_same_mappings(old self, self)
  claim if @is_in_memory(page) and @past(page).is_read_only(@rules) {
    is_hidden_where_there_is_room(old self, self, page)
  }

  @report.no_room += 1
  if @histories[page].is_read_only(@rules) {
    @memory.hide_where_there_is_room(page, @min_displaced_wait(page))
  }
}
