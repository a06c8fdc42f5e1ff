// The rules that Machine.set_frames keeps.

part of numa

// Only this node loses replicas, and every other entry is as it was. A replica that isn't idle only
// goes if none that stays there is idle, or has a longer wait.
spec fn lends_rightly(before: Machine, after: Machine, node: Int) -> Bool {
  (every p in 0..before.page_count {
    every n in 0..before.node_count {
      after.at(n, p) == before.at(n, p)
        or (n == node and before.has_replica(n, p) and after.at(n, p).kind() == :remote)
    }
  })
    and every gone in 0..before.page_count {
      every kept in 0..before.page_count {
        is_lost = before.has_replica(node, gone) and not after.has_replica(node, gone)
        if is_lost and not before.is_idle(node, gone) and after.has_replica(node, kept) {
          not before.is_idle(node, kept)
            and before.replica_wait(node, kept) <= before.replica_wait(node, gone)
        }
      }
    }
}

// The report has this many more evictions, and is otherwise the same.
spec fn counts_evictions(before: Machine, after: Machine, count: Int) -> Bool {
  after.report.evictions == before.report.evictions + count
    and Report { ..after.report, evictions: before.report.evictions } == before.report
}
