// The terms that compare a machine with an earlier one. rules.stet has a map of the rest.

part of numa

// --- What stays the same ---

pub spec fn Machine.has_setup_of(self, other: Machine) -> Bool {
  @node_count == other.node_count
    and @page_count == other.page_count
    and @rules == other.rules
    and @displace_ratio == other.displace_ratio
    and @scan_interval == other.scan_interval
    and every n in 0..@node_count { @frames_made(n) == other.frames_made(n) }
}

pub spec fn Machine.has_frame_counts_of(self, other: Machine) -> Bool {
  every n in 0..@node_count { @frame_count(n) == other.frame_count(n) }
}

// Every entry still points where it did, though it may have been hidden or shown.
spec fn has_same_mappings(before: Machine, after: Machine) -> Bool {
  every p in 0..before.page_count {
    every n in 0..before.node_count {
      after.at(n, p).kind() == before.at(n, p).kind()
        and after.at(n, p).frame() == before.at(n, p).frame()
    }
  }
}

spec fn stays(before: Machine, after: Machine, page: Int) -> Bool {
  after.past(page) == before.past(page)
    and after.is_in_memory(page) == before.is_in_memory(page)
    and every n in 0..before.node_count {
      after.is_home(n, page) == before.is_home(n, page)
        and (before.holds(n, page) or not after.holds(n, page))
    }
}

// The most that can happen to any other page is that it loses a replica.
spec fn others_stay(before: Machine, after: Machine, page: Int) -> Bool {
  every p in 0..before.page_count { p == page or stays(before, after, p) }
}

// --- The scanner and hiding ---

spec fn scanner_stands_still(before: Machine, after: Machine) -> Bool {
  after.next_scan == before.next_scan
    and after.scan_page == before.scan_page
    and after.last_sweep_end == before.last_sweep_end
}

// The scanner's page is hidden from every node, except perhaps the holders of a read-only one. The
// next page is due after one interval, or between sweeps up to a quarter of a sweep later.
spec fn has_scanned(before: Machine, after: Machine) -> Bool {
  page = before.scan_page
  pause = after.next_scan - before.next_scan - before.scan_interval
  longest_pause = if after.scan_page == 0 {
    before.scan_interval * before.page_count / 4
  } else {
    0
  }

  after.scan_page == (page + 1) % before.page_count
    and 0 <= pause <= longest_pause
    and after.last_sweep_end
      == (if after.scan_page == 0 { after.report.accesses } else { before.last_sweep_end })
    and every n in 0..before.node_count {
      not after.at(n, page).is_visible()
        or (after.holds(n, page) and after.past(page).is_read_only(before.rules))
    }
}

// Whether the page is now hidden from each node that lacks it, and had room for it before.
spec fn is_hidden_where_there_is_room(before: Machine, after: Machine, page: Int) -> Bool {
  every n in 0..before.node_count {
    if before.has_room_for(n, page) and not after.holds(n, page) { after.is_hidden(n, page) }
  }
}

// --- What kind of access a step is ---

// One access that succeeded, with the machine before and after it.
pub spec data Step { before: Machine, after: Machine, node: Int, page: Int, is_write: Bool }

spec fn Step.time(self) -> Int { @before.report.accesses + 1 }

pub spec fn Step.is_cooling(self) -> Bool { @before.is_cooling_at(@page, @time()) }

pub spec fn Step.is_sample(self) -> Bool { @before.is_hidden(@node, @page) }

spec fn Step.is_second_sample(self) -> Bool {
  @is_sample() and not @before.holds(@node, @page) and @before.was_last_remote_sample(@node, @page)
}

// Whether this is a read, and so was the page's last sample, with no write between them.
spec fn Step.follows_a_read_sample(self) -> Bool {
  not @is_write and @before.reads_counted(@page) > 0
}

// Whether it's such a read, with replication on, and too early to make the page read-only.
spec fn Step.is_an_early_read(self) -> Bool {
  @follows_a_read_sample()
    and @before.reads_to_replicate() is some(needed)
    and @before.reads_counted(@page) + 1 < needed
}

// --- What a step does ---

spec fn Step.copies(self) -> Bool {
  @before.is_in_memory(@page) and not @before.holds(@node, @page) and @after.holds(@node, @page)
}

pub spec fn Step.moves(self) -> Bool { @copies() and @after.is_home(@node, @page) }

pub spec fn Step.changes_home(self) -> Bool {
  any n in 0..@before.node_count { @before.is_home(n, @page) and not @after.is_home(n, @page) }
}

// Whether the node gains a replica, though it had no free frame and no idle replica.
spec fn Step.displaces(self) -> Bool {
  @copies() and not @moves() and not @before.has_free_or_idle_frame(@node)
}

spec fn Step.invalidates(self) -> Bool { @is_write and @before.is_replicated(@page) }

spec fn Step.scans(self) -> Bool { @after.report.accesses == @before.next_scan }

pub spec fn Step.reaches(self, page: Int) -> Bool { @scans() and @before.scan_page == page }
