# Notes

## Open questions
None.

## Rules that must always hold
1. A read returns what was last written to the page, from any node, wherever the page has been.
2. A write removes all other replicas before it completes.
3. A page moves only after two consecutive samples come from the same remote node.
4. A page never moves during its cooling-off period.
5. No node holds more pages than it has frames. Here and below, frames that are lent don't count.
6. Replicas never cost me a page: a new one is refused only when every frame holds a different page.
7. The report counts every access and every copy once.
8. A replica that isn't idle gives way to another replica only if it's its node's slowest, none there
   is idle, and its wait is at least `displace_ratio` times the newcomer's.
9. A node that's due a replica gets it, if it has a free frame or an idle replica.
10. In a run in which no node ever fills up, idle replicas make no difference to any answer or to the
    report.
11. With `displace_ratio` off, waits make no difference to any answer or count, and no replica is
    displaced.
12. Lending frames evicts no more replicas than it has to, and none on another node.
13. A node that gets all its frames back can use every one of them again.
14. A run that never calls `set_frames` gives the answers and counts that it would if that call didn't
    exist, about as fast.
15. Every read sample counts toward replicating its page, and only a write or a release starts that
    count again.
16. With replication on, reads move a page at most once until it's next written or released.
17. With replication on, two read samples with no write between them never move a page that doesn't
    count as read-only.

## Other rules
- A write keeps the original, even where the writer has a replica.
- A cooling-off period starts with a move or a write that removes replicas, and stops replication too.
- A replica becomes idle when the scanner reaches its page for the second time since its own node last
  read it. The read that made it counts, and an access comes before the scan that it runs. That node's
  next read makes it busy again, and starts the count afresh. An original is never idle.
- A full node evicts the replica that has been idle longest, for another replica or for a page that's
  new or moving. If none is idle, such a page evicts its slowest replica, or with `displace_ratio` off
  its oldest. A sample that calls for a replica then displaces the slowest if rule 8 allows, and
  otherwise counts in `no_room`.
- An access's wait is the number of accesses since the scanner last reached its page, counting this
  one and those in the scanner's pauses, rounded down to a power of two.
- A replica starts with the wait of the sample that made it. It takes the wait of its own node's first
  read after the scanner has reached its page, even if it was idle. Nothing else sets it.
- A node's slowest replica has the longest wait. In a tie it's the one whose wait was set longest ago,
  and setting a wait to what it already was counts.
- A displacement is also one eviction and one replication, and costs nothing more. It starts no
  cooling-off period, and leaves the evicted page's history alone.
- An idle replica stays until its frame is needed, or its page is written or released. Reading it is
  local, isn't a sample and costs nothing. Evicting it starts no cooling-off period, and leaves its
  page's history alone.
- A node that lends frames gives up its free ones first, and then evicts replicas in the order that it
  would for new pages. Each is one eviction and no displacement, starts no cooling-off period, and
  leaves its page's history alone.
- Frames that come back are free. No page is hidden or copied for that, so they fill at later samples
  and first touches.
- `set_frames` fails and changes nothing if the count is below the node's originals, even if they have
  replicas elsewhere. A loan gets no exception from rules 3 and 4.
- `set_frames` checks the node first, then the count's range, and then the node's originals.
- A new page whose node has no room, even so, goes to the next node that has, counting up and around.
- Samples that are taken during a cooling-off period count, so a page can move on the first sample
  after it. A first touch isn't a sample, and starts no cooling-off period.
- A page that can't move for lack of room stays, and tries again at its next sample. Two full nodes
  don't swap pages.
- A read-only page with one sampled reader since its last write moves to it. One with several gets
  replicas, one at each sample, and keeps its original even if that node stops reading it.
- A node that has no copy of a page uses the original.
- The access that makes a page move or replicate is served from the new copy, and so counts as
  local.
- The scanner pauses at random for up to a quarter of a sweep after each one, so that it can't fall
  into step with a loop. A sweep of under four accesses has no pause. The same seed always gives the
  same run.
- Once a page counts as read-only, it's hidden only from the nodes that have no copy of it. If
  one of those gave its last sample, it's hidden from its home too, since another could move it.
- If a sample finds no room for a read-only page, the page is hidden again at once from the nodes
  that have no copy of it, and have a free frame, an idle replica, or a replica that would have given
  way to that sample's wait. That's so even if the sample called for a move. If one of those nodes is
  then sampled, its own access's wait decides.
