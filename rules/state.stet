// The terms that describe a machine at one moment. rules.stet has a map of the rest.

part of numa

// --- Pages and their copies ---

pub spec fn Machine.has(self, node: Int, page: Int) -> Bool {
  0 <= node < @node_count and 0 <= page < @page_count
}

spec fn Machine.at(self, node: Int, page: Int) -> Entry { @memory.tables.at(node, page) }

// What a read of the page returns.
pub spec fn Machine.word(self, page: Int) -> u64 { @memory.word(0, page) }

pub spec fn Machine.is_in_memory(self, page: Int) -> Bool { @at(0, page).kind() != :unmapped }

// Whether the node has the page's original or a replica.
pub spec fn Machine.holds(self, node: Int, page: Int) -> Bool { @at(node, page).is_local() }

pub spec fn Machine.is_home(self, node: Int, page: Int) -> Bool {
  @at(node, page).kind() == :original
}

pub spec fn Machine.has_replica(self, node: Int, page: Int) -> Bool {
  @at(node, page).kind() == :replica
}

pub spec fn Machine.is_replicated(self, page: Int) -> Bool { @memory.tables.is_replicated(page) }

pub spec fn Machine.copy_count(self, page: Int) -> Int {
  range_list(0, @node_count).count(node => @holds(node, page))
}

// Whether the node's next access to the page would be a sample.
pub spec fn Machine.is_hidden(self, node: Int, page: Int) -> Bool {
  @is_in_memory(page) and not @at(node, page).is_visible() and @at(node, page).kind() != :replica
}

// --- Frames ---

pub spec fn Machine.pages_held(self, node: Int) -> Int { @memory.tables.pages_held(node) }

pub spec fn Machine.originals_held(self, node: Int) -> Int { @memory.tables.originals_held(node) }

// How many frames the node was made with, and how many it has now.
pub spec fn Machine.frames_made(self, node: Int) -> Int { @memory.frames.capacity(node) }

pub spec fn Machine.frame_count(self, node: Int) -> Int { @memory.frames.frame_count(node) }

pub spec fn Machine.has_free_frame(self, node: Int) -> Bool {
  @pages_held(node) < @frame_count(node)
}

// Whether every frame holds a different page.
pub spec fn Machine.is_full(self) -> Bool {
  (every n in 0..@node_count { @pages_held(n) == @frame_count(n) })
    and every p in 0..@page_count { not @is_replicated(p) }
}

// An access fails exactly when this is true.
pub spec fn Machine.refuses(self, node: Int, page: Int) -> Bool {
  not @has(node, page) or (not @is_in_memory(page) and @is_full())
}

// --- The policy ---

pub spec fn Machine.starts_with(self, policy: Policy) -> Bool {
  @rules.reads_to_replicate == policy.reads_to_replicate
    and @displace_ratio == policy.displace_ratio
    and @next_scan == @scan_interval == (policy.scan_interval else Int.max_value())
}

pub spec fn Machine.reads_to_replicate(self) -> ReadCount? { @rules.reads_to_replicate }

// The number of accesses in a cooling-off period.
pub spec fn Machine.cooling_off(self) -> Int { @rules.cooling_off }

pub spec fn Machine.measures_waits(self) -> Bool { @displace_ratio is not none }

// --- Samples and cooling off ---

spec fn Machine.past(self, page: Int) -> History { @histories.get(page) else history.blank }

// Whether the page's latest sample came from this node, and was remote.
pub spec fn Machine.was_last_remote_sample(self, node: Int, page: Int) -> Bool {
  @past(page).was_remote() and @past(page).last_node() == node
}

// How many read samples the page has had since its last write, up to max_reads, and whether any of
// them came from another node. proved.stet shows that they're just that.
pub spec fn Machine.reads_counted(self, page: Int) -> Int { @past(page).reads() }

pub spec fn Machine.has_reader_besides(self, node: Int, page: Int) -> Bool {
  @past(page).reads() > 0 and (@past(page).is_shared() or @past(page).last_node() != node)
}

// The number of the access that began the page's latest cooling-off period, or 0 if none has.
pub spec fn Machine.cooling_since(self, page: Int) -> Int { @past(page).cooling_since() }

// Whether the page's cooling-off period covers the access with this number.
pub spec fn Machine.is_cooling_at(self, page: Int, time: Int) -> Bool {
  @cooling_since(page) != 0 and time <= @cooling_since(page) + @cooling_off()
}

// The access that's under way has started a cooling-off period, so a move takes two new samples.
spec fn Machine.has_begun_cooling(self, page: Int) -> Bool {
  @cooling_since(page) == @report.accesses + 1 and not @past(page).was_remote()
}

// Whether a read sample from this node would make enough of them, from more than one node.
spec fn is_due_a_replica(machine: Machine, node: Int, page: Int) -> Bool {
  past = machine.past(page)
  not machine.holds(node, page)
    and not machine.is_cooling_at(page, machine.report.accesses + 1)
    and machine.rules.reads_to_replicate is some(needed)
    and past.reads() + 1 >= needed
    and (past.is_shared() or past.last_node() != node)
}

// --- Idle replicas ---

// How often the scanner has reached a replica's page since its node last read it, up to idle_age.
// Step.ages_replicas says that it's just that.
pub spec fn Machine.age(self, node: Int, page: Int) -> Int { @memory.age(node, page) }

pub spec fn Machine.is_idle(self, node: Int, page: Int) -> Bool { @age(node, page) == idle_age }

pub spec fn Machine.has_idle_replica(self, node: Int) -> Bool {
  any p in 0..@page_count { @is_idle(node, p) }
}

// --- Waits ---

// When the scanner last reached the page, if it has. proved.stet shows that it's just that.
pub spec fn Machine.reached_at(self, page: Int) -> Int {
  if page < @scan_page {
    counted_back(@next_scan, @scan_page - page, @scan_interval)
  } else {
    counted_back(@last_sweep_end, @page_count - 1 - page, @scan_interval)
  }
}

spec fn counted_back(time: Int, scans: Int, interval: Int) -> Int {
  opaque

  time - scans * interval
}

// The wait of the next access, if that's to this page.
pub spec fn Machine.next_wait(self, page: Int) -> Int {
  waits.rounded_down(@report.accesses + 1 - @reached_at(page))
}

// It's 0 if the node has no replica of the page. Step.sets_waits says what it is otherwise.
pub spec fn Machine.replica_wait(self, node: Int, page: Int) -> Int { @memory.wait(node, page) }

// --- Room on a node ---

pub spec fn Machine.has_free_or_idle_frame(self, node: Int) -> Bool {
  @has_free_frame(node) or @has_idle_replica(node)
}

// Its earlier name, which callers' claims may use.
pub spec fn Machine.fits_a_replica(self, node: Int) -> Bool { @has_free_or_idle_frame(node) }

// Whether one of the node's replicas has a wait of at least displace_ratio times the next access's.
pub spec fn Machine.has_slow_replica(self, node: Int, page: Int) -> Bool {
  @displace_ratio is some(ratio)
    and @memory.frames.has_wait_at_least_spec(node, times(ratio, @next_wait(page)))
}

// Most proofs only need to know that this product hasn't changed.
spec fn times(ratio: Int, wait: Int) -> Int {
  opaque

  ratio * wait
}

// Whether the next access could get the node a frame for a replica of this page.
pub spec fn Machine.has_room_for(self, node: Int, page: Int) -> Bool {
  @has_free_or_idle_frame(node) or @has_slow_replica(node, page)
}

// Whether this is an idle replica, or has the longest wait on a node where none is idle.
spec fn Machine.may_evict(self, node: Int, page: Int) -> Bool {
  @is_idle(node, page) or (not @has_idle_replica(node) and @memory.has_longest_wait(node, page))
}

// Whether a busy replica may give way to a new one that has this wait.
pub spec fn Machine.gives_way(self, node: Int, page: Int, new_wait: Int) -> Bool {
  not @has_idle_replica(node)
    and (every p in 0..@page_count { @replica_wait(node, p) <= @replica_wait(node, page) })
    and new_wait >= 1
    and @displace_ratio is some(ratio)
    and @replica_wait(node, page) >= ratio * new_wait
}
