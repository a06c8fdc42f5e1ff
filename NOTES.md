# Notes

## Open questions
None.

## Rules that must always hold
1. A read returns what was last written to the page, from any node, wherever the page has been.
2. A write removes all other replicas before it completes.
3. A page moves only after two consecutive samples come from the same remote node. With replication
   on, two read samples with no write between them only move a page that counts as read-only.
4. A page never moves during its cooling-off period.
5. No node holds more pages than it has frames. Here and below, frames that are lent don't count.
6. Replicas never cost me a page: a new one is refused only when every frame holds a different page.
7. The report counts every access and every copy once.
8. A replica that isn't idle gives way to another replica only if `displace_ratio` is on, it's its
   node's slowest, none there is idle, and its wait is at least that ratio times the newcomer's.
9. A node that's due a replica gets it, if it has a free frame or an idle replica.
10. Lending frames evicts no more replicas than it has to, and none on another node.
11. A node that gets all its frames back can use every one of them again.
12. Every read sample counts toward replicating its page, and only a write or a release starts that
    count again.
13. With replication on, reads move a page at most once until it's next written or released.

## Other rules
These are the ones that neither SPEC.md nor README.md gives.

- A new page whose node has no free frame and no replica to evict goes to the next node that has
  either, counting up and around.
- A first touch isn't a sample, and starts no cooling-off period. No eviction starts one either.
- Samples that are taken during a cooling-off period count, so a page can move on the first sample
  after it.
- A page that can't move for lack of room tries again at its next sample.
- The access that makes a page move or replicate is served from the new copy, and so counts as local.
- An access comes before the scan that it runs.
- A sweep of under four accesses has no pause after it.
- The sample that makes a replica counts as a read of it, so it takes two more scans to become idle.
- A read sets a replica's wait even if the replica was idle. In a tie between waits, setting one to
  what it already was counts as setting it.
- When a page is hidden again after a sample finds no room, the next sample's own wait decides whether
  it displaces a replica.
- Of two bad arguments, the same one is always reported. `Machine.new` checks the number of nodes, then
  the pages and then the frames. Other calls check the node first. `set_frames` then checks the
  count's range, and last the node's originals.
