// The terms in which numa.stet states its rules. Nothing here is compiled.

part of numa

pub spec fn Machine.has(self, node: Int, page: Int) -> Bool {
  0 <= node < @node_count and 0 <= page < @page_count
}

// What a read of the page returns.
pub spec fn Machine.word(self, page: Int) -> u64 { @memory.word(0, page) }

pub spec fn Machine.is_in_memory(self, page: Int) -> Bool { @at(0, page).kind() != :unmapped }

// Whether the node has the page's original or a replica.
pub spec fn Machine.holds(self, node: Int, page: Int) -> Bool { @at(node, page).is_local() }

pub spec fn Machine.is_home(self, node: Int, page: Int) -> Bool {
  @at(node, page).kind() == :original
}

pub spec fn Machine.is_replicated(self, page: Int) -> Bool { @memory.tables.is_replicated(page) }

pub spec fn Machine.copy_count(self, page: Int) -> Int {
  range_list(0, @node_count).count(node => @holds(node, page))
}

pub spec fn Machine.pages_held(self, node: Int) -> Int { @memory.tables.pages_held(node) }

pub spec fn Machine.frame_count(self, node: Int) -> Int { @memory.frames.capacity(node) }

// Whether every frame holds a different page.
pub spec fn Machine.is_full(self) -> Bool {
  (every n in 0..@node_count { @pages_held(n) == @frame_count(n) })
    and every p in 0..@page_count { not @is_replicated(p) }
}

// An access fails exactly when this is true.
pub spec fn Machine.refuses(self, node: Int, page: Int) -> Bool {
  not @has(node, page) or (not @is_in_memory(page) and @is_full())
}

spec fn Machine.at(self, node: Int, page: Int) -> Entry { @memory.tables.at(node, page) }
