// The scanner, which hides each page in turn, and the waits that are counted from its visits.

part of numa

fn Machine.scan(edit self) {
  claim has_same_mappings(old self, self)
  claim has_scanned(old self, self)
  claim every p in 0..@page_count {
    every n in 0..@node_count {
      if @has_replica(n, p) {
        @age(n, p) == min((old self).age(n, p) + Int(p == old @scan_page), idle_age)
      }
    }
  }

  // There's nothing more to learn from the nodes that hold a read-only page, and their samples
  // would crowd out those of its other readers. Their writes fault already. But if one more sample
  // could move the page, its home needs the chance to show that it's using it.
  past = @histories[@scan_page]
  may_move = past.was_remote() and not @entry(past.last_node(), @scan_page).is_local()
  @memory.hide(@scan_page, from_home: may_move or not past.is_read_only(@rules))

  // Only a read-only page can have replicas.
  if past.is_read_only(@rules) { @memory.age_replicas(@scan_page) }

  @next_scan += @scan_interval
  if @scan_page + 1 < @page_count {
    @scan_page += 1
    return
  }

  // Pause for up to a quarter of a sweep. Otherwise a program that loops in step with the scanner
  // would have each page sampled from the same node every time.
  @scan_page = 0
  @last_sweep_end = @report.accesses
  var rng = random.stream(@seed, @report.accesses)
  @next_scan += rng.below(@scan_interval * @page_count / 4 + 1)
}

// When the scanner last reached a page, which it must have done. It keeps an even pace within a
// sweep, so this needn't be stored for each page.
fn Machine.last_reached(self, page: Page) -> Int {
  claim result == @reached_at(page)

  if page < @scan_page {
    @next_scan - (@scan_page - page) * @scan_interval
  } else {
    @last_sweep_end - (@page_count - 1 - page) * @scan_interval
  }
}

// The wait of the access that's under way. With no displace_ratio they're all the same, so that a
// node's slowest replica is its oldest.
fn Machine.current_wait(self, page: Page) -> Wait {
  claim if @displace_ratio is not none { result.length() == @next_wait(page) }

  if @displace_ratio is none { waits.shortest } else { Wait.new(@now() - @last_reached(page)) }
}
