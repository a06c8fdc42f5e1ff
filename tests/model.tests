// A plain version of the machine, with no page tables, frames or packed words. It keeps whole lists
// of samples, and finds everything by searching.
import numa { Access, Report }
import random
import ./workloads { Setup, Sketch, Step }

data Page {
  value: u64 = 0,
  home: Int? = none,
  hidden_from: List<Int> = [],

  // Since the page last moved or lost its replicas: each sample's node, or none if it was local.
  samples: List<Int?> = [],
  cool_until: Int = 0,

  // The node of each read sample, wherever the page was then.
  readers_since_write: List<Int> = [],
}

data Replica {
  node: Int,
  page: Int,

  // The times at which the scanner has reached the page since this node last read it.
  scans: List<Int> = [],

  wait: Int,
  wait_set_at: Int,
}

fn Replica.idle_since(self) -> Int? { try @scans.get(1) }

data Model {
  setup: Setup,
  frames: List<Int>,
  pages: List<Page>,
  replicas: List<Replica> = [],  // Oldest first.
  report: Report = Report {},
  sweep_start: Int = 0,
  last_reached: Map<Int, Int> = Map(),
}

fn Model.holds(self, node: Int, page: Int) -> Bool {
  @pages[page].home == node
    or @replicas.any(replica => replica.node == node and replica.page == page)
}

fn Model.nodes(self) -> List<Int> { List.filled_by(@setup.frames.size, node => node) }

fn Model.holders(self, page: Int) -> List<Int> { @nodes().filter(node => @holds(node, page)) }

fn Model.is_read_only(self, page: Int) -> Bool {
  needed = @setup.policy.reads_to_replicate else return false
  @pages[page].readers_since_write.size >= needed
}

fn Model.pages_held(self, node: Int) -> Int {
  @pages.count(page => page.home == node) + @replicas.count(replica => replica.node == node)
}

fn Model.has_free_frame(self, node: Int) -> Bool { @pages_held(node) < @frames[node] }

// Returns a position in replicas.
fn Model.longest_idle(self, node: Int) -> Int? {
  times =
    @replicas.filter(replica => replica.node == node).filter_map(replica => replica.idle_since())
  earliest = try times.min()
  @replicas.find_where(replica => replica.node == node and replica.idle_since() == earliest)
}

fn Model.current_wait(self, page: Int) -> Int {
  reached = @last_reached.get(page) else panic("only the scanner leads to a wait")
  var wait = 1
  while 2 * wait <= @report.accesses + 1 - reached { wait *= 2 }
  wait
}

fn Model.wait(self, node: Int, page: Int) -> Int? {
  if @setup.policy.displace_ratio is none { return none }
  @replicas.first_where(replica => replica.node == node and replica.page == page)?.wait
}

// Returns a position in replicas, or none if the option is off.
fn Model.slowest(self, node: Int) -> Int? {
  if @setup.policy.displace_ratio is none { return none }
  own = @replicas.filter(replica => replica.node == node)
  @replicas.find(try own.min_by(replica => (-replica.wait, replica.wait_set_at)))
}

fn Model.has_free_or_idle_frame(self, node: Int) -> Bool {
  @has_free_frame(node) or @longest_idle(node) is not none
}

// Whether the node's slowest replica would give way to the access that's under way.
fn Model.would_displace(self, node: Int, page: Int) -> Bool {
  ratio = @setup.policy.displace_ratio else return false
  @slowest(node) is some(at) and @replicas[at].wait >= ratio * @current_wait(page)
}

fn Model.make_room(edit self, node: Int) -> Bool { @has_free_frame(node) or @evict(node) }

fn Model.evict(edit self, node: Int) -> Bool {
  oldest = @replicas.find_where(replica => replica.node == node) else return false
  _ = @replicas.remove(@longest_idle(node) else @slowest(node) else oldest)
  @report.evictions += 1
  true
}

fn Model.set_frames(edit self, node: Int, count: Int) -> Bool {
  if not @pages.count(page => page.home == node) <= count <= @setup.frames[node] { return false }
  @frames[node] = count
  while @pages_held(node) > count { expect @evict(node) }
  true
}

fn Model.place(edit self, toucher: Int, page: Int) -> Bool {
  nodes = @nodes()
  for node in nodes.filter(other => other >= toucher) + nodes.filter(other => other < toucher) {
    if @make_room(node) {
      @pages[page] = Page { home: node }
      return true
    }
  }

  false
}

fn Model.cool_off(edit self, page: Int) {
  sweep = @setup.pages * (@setup.policy.scan_interval else panic("nothing cools with no scanner"))
  @pages[page].cool_until = @report.accesses + 1 + @setup.policy.cooling_sweeps * sweep
  @pages[page].samples = []
}

fn Model.sample(edit self, node: Int, page: Int, is_write: Bool) {
  is_local = @holds(node, page)
  @report.samples += 1
  @pages[page].hidden_from = []
  @pages[page].samples.push(if is_local { none } else { node })
  if not is_write { @pages[page].readers_since_write.push(node) }
  if is_local or @report.accesses + 1 <= @pages[page].cool_until { return }

  if @is_read_only(page) and Set.of(@pages[page].readers_since_write).size > 1 {
    if @has_free_or_idle_frame(node) or @would_displace(node, page) {
      if not @has_free_or_idle_frame(node) { @report.displacements += 1 }
      expect @make_room(node)
      wait = @current_wait(page)
      @replicas.push(Replica { node, page, wait, wait_set_at: @report.accesses })
      @report.replications += 1
    } else {
      @find_no_room(page)
    }
  } else if @pages[page].samples.last_items(2) == [some(node), some(node)] {
    are_both_reads = @pages[page].readers_since_write.size >= 2
    is_replication_on = @setup.policy.reads_to_replicate is not none
    if is_replication_on and are_both_reads and not @is_read_only(page) { return }
    if @make_room(node) {
      @pages[page].home = node
      @cool_off(page)
      @report.moves += 1
    } else {
      @find_no_room(page)
    }
  }
}

fn Model.find_no_room(edit self, page: Int) {
  @report.no_room += 1
  if @is_read_only(page) {
    @pages[page].hidden_from = @nodes().filter(node => {
      not @holds(node, page) and (@has_free_or_idle_frame(node) or @would_displace(node, page))
    })
  }
}

fn Model.write(edit self, node: Int, page: Int, value: u64) {
  replica_count = @replicas.count(replica => replica.page == page)
  if replica_count > 0 {
    @replicas.retain(replica => replica.page != page)
    @report.invalidations += replica_count
    @cool_off(page)
  }

  @pages[page].value = value
  @pages[page].readers_since_write = []
  @pages[page].hidden_from = []
}

fn Model.scan(edit self) {
  interval = @setup.policy.scan_interval else return
  elapsed = @report.accesses - @sweep_start
  if elapsed <= 0 or elapsed % interval != 0 { return }

  page = elapsed / interval - 1
  @last_reached[page] = @report.accesses
  may_move = @pages[page].samples.last() is some(some(sampled)) and not @holds(sampled, page)
  @pages[page].hidden_from = @nodes().filter(node => {
    not (@is_read_only(page) and @holds(node, page)) or (may_move and @pages[page].home == node)
  })

  for edit replica in @replicas {
    if replica.page == page { replica.scans.push(@report.accesses) }
  }

  if page == @setup.pages - 1 {
    var rng = random.stream(@setup.policy.seed, @report.accesses)
    @sweep_start += elapsed + rng.below(elapsed / 4 + 1)
  }
}

fn Model.access(edit self, node: Int, page: Int, written: u64?) -> u64? {
  if @pages[page].home is none and not @place(node, page) { return none }
  is_hidden = @pages[page].hidden_from.has(node)
  if written is some(value) { @write(node, page, value) }
  if is_hidden { @sample(node, page, is_write: written is not none) }
  own = @replicas.find_where(replica => replica.node == node and replica.page == page)
  if own is some(at) and not @replicas[at].scans.is_empty() {
    @replicas[at] = Replica { node, page, wait: @current_wait(page), wait_set_at: @report.accesses }
  }

  @report.accesses += 1
  if not @holds(node, page) { @report.remote_accesses += 1 }
  @scan()
  @pages[page].value
}

fn Model.perform(edit self, step: Step, value: u64) -> u64? {
  match step {
    :load(node, page) => @access(node, page, none)
    :store(node, page) => @access(node, page, value)
    :release(page) => {
      @pages[page] = Page {}
      @replicas.retain(replica => replica.page != page)
      value
    }
    :set_frames(node, count) => if @set_frames(node, count) { value } else { none }
  }
}

fn compare(setup: Setup, steps: [Step]) {
  var machine = setup.machine()
  var model = Model { setup, frames: setup.frames, pages: List.filled(setup.pages, Page {}) }
  for at, step in steps {
    value = u64(at + 1)
    expect workloads.perform(edit machine, step, value) == model.perform(step, value)
    expect machine.report == model.report
    for page in 0..setup.pages {
      expect machine.home(page) == model.pages[page].home
      expect machine.holders(page) == model.holders(page)
      for node in machine.holders(page) {
        expect machine.wait(node, page) == model.wait(node, page)
      }
    }
  }
}

test "any small machine agrees with the plain version" (sketch: Sketch) {
  (setup, steps) = sketch.expand()
  for ratio in workloads.ratios { compare(setup.with_ratio(ratio), steps) }
}

test "long runs agree with the plain version" {
  set_time_limit(120s)
  ratio = each(workloads.ratios)
  for seed in 0..300 {
    (setup, steps) = workloads.long_run(seed)
    compare(setup.with_ratio(ratio), steps)
  }
}

test "long runs in which frames are lent agree with the plain version" {
  set_time_limit(120s)
  ratio = each(workloads.ratios)
  for seed in 0..150 {
    (setup, steps) = workloads.lending_run(seed)
    compare(setup.with_ratio(ratio), steps)
  }
}

test "a replay does what the same calls would" {
  ratio = each(workloads.ratios)
  for seed in 0..60 {
    (setup, steps) = workloads.long_run(seed)
    var called = setup.with_ratio(ratio).machine()
    var trace = List<Access>(), words = List.filled(setup.pages, u64(0))

    // Every other page starts with a word of its own, if there's room. The rest are new.
    for page in 0..setup.pages by 2 {
      words[page] = workloads.perform(edit called, :store(0, page), u64(100 + page)) else 0
    }

    var replayed = copy called
    for step in steps {
      (node, page, is_write) = match step {
        :load(node, page) => (node, page, false)
        :store(node, page) => (node, page, true)
        :release(_) | :set_frames(_, _) => continue
      }

      if workloads.perform(edit called, step, words[page]) is not none {
        trace.push(Access { node: u8(node), page: u32(page), is_write })
      }
    }

    replayed.replay(trace)
    expect replayed.report == called.report
    for page in 0..setup.pages { expect replayed.holders(page) == called.holders(page) }
    expect replayed == called
    for page in 0..setup.pages {
      if replayed.home(page) is none { continue }
      for node in 0..replayed.node_count { expect replayed.read(node, page) == words[page] }
    }
  }
}
