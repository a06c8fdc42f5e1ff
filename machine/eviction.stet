// When a full node gives up a replica. Memory.evict_if_full chooses which one.

part of numa

fn Machine.make_room(edit self, node: Node) {
  proved require node < @node_count
  claim every p in 0..@page_count { stays(old self, self, p) }
  claim if (old self).has_free_frame(node) { identical(self, old self) }
  claim every p in 0..@page_count {
    every n in 0..@node_count {
      @at(n, p) == (old self).at(n, p) or (n == node and (old self).may_evict(n, p))
    }
  }

  if @memory.evict_if_full(node) { @report.evictions += 1 }
}

// A replica only takes a frame that's free, or whose replica is idle or much slower. If it could
// evict any other, a node that reads more read-only pages than it has frames would copy at every
// sample.
fn Machine.make_room_for_replica(edit self, node: Node, page: Page) {
  proved require node < @node_count
  claim @has_free_frame(node) == (old self).has_room_for(node, page)
  claim if (old self).has_free_frame(node) or not @has_free_frame(node) {
    identical(self, old self)
  }

  claim every p in 0..@page_count { stays(old self, self, p) }
  claim every p in 0..@page_count {
    every n in 0..@node_count {
      @at(n, p) == (old self).at(n, p)
        or (n == node
          and (old self).may_evict(n, p)
          and @at(n, p) == Entry.new(:remote, @at(n, p).frame()))
    }
  }

  claim @report.displacements
    == old @report.displacements
      + Int(@has_free_frame(node) and not (old self).has_free_or_idle_frame(node))

  proof memory.idle_frames_hold_idle_replicas(@memory, node)
  if @memory.frames.has_idle(node) {
    @make_room(node)
  } else if @memory.frames.is_full(node) and @can_displace(node, page) {
    @make_room(node)
    @report.displacements += 1
  }
}

fn Machine.can_displace(self, node: Node, page: Page) -> Bool {
  proved require node < @node_count
  claim result == @has_slow_replica(node, page)

  length = @min_displaced_wait(page) else return false
  @memory.frames.has_wait_at_least(node, length)
}

// A replica whose wait is at least this long is slow enough to give way to the sample that's under
// way. It's none if no wait is.
fn Machine.min_displaced_wait(self, page: Page) -> Int? {
  claim every n in 0..@node_count {
    @has_slow_replica(n, page)
      == (result is some(length) and @memory.frames.has_wait_at_least_spec(n, length))
  }

  ratio = try @displace_ratio
  ratio.checked_mul(@current_wait(page).length())
}
