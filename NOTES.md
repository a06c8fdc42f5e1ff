# Notes

## Open questions
- **Which copy outlives a write?** The spec says that a write removes "all other replicas". Here the
  original stays, and the writer's own replica goes too, so its writes are remote until the page
  moves. Keeping the writer's would save that, but needs an exception to rule 3, since one sample can
  get a node a replica.
- **Should a replica that's no longer read give way to one that would be?** Here it doesn't, so a node
  that's full of yesterday's fares reads today's remotely until something frees a frame. Only
  `no_room` shows why. Evicting the oldest would cure that, but a node that reads more shared pages
  than it has frames would then copy them in and out forever.
- **What starts a cooling-off period, and what does it stop?** The spec doesn't say. Here a move
  starts one, and so does a write that removes replicas. It stops replication as well as moves.

## Rules that must always hold
1. A read returns what was last written to the page, from any node, wherever the page has been.
2. A write removes all other replicas before it completes.
3. A page moves only after two consecutive samples come from the same remote node.
4. A page never moves during its cooling-off period.
5. No node holds more pages than it has frames.
6. Replicas never cost me a page: a new one is refused only when every frame holds a different page.
7. The report counts every access and every copy once.

## Other rules
- A full node evicts its oldest replica for a page that's new or moving, but not for another replica.
- A new page whose node has no room, even so, goes to the next node that has, counting up and around.
- Samples that are taken during a cooling-off period count, so a page can move on the first sample
  after it. A first touch isn't a sample, and starts no cooling-off period.
- A page that can't move for lack of room stays, and tries again at its next sample. Two full nodes
  don't swap pages.
- A page with one sampled reader since its last write moves to it. One with several gets replicas,
  one at each sample, and keeps its original even if that node stops reading it.
- A node that has no copy of a page uses the original.
- The access that makes a page move or replicate is served from the new copy, and so counts as
  local.
- The scanner pauses at random for up to a quarter of a sweep after each one, so that it can't fall
  into step with a loop. A sweep of under four accesses has no pause. The same seed always gives the
  same run.
- Once a page counts as read-only, it's hidden only from the nodes that have no copy of it. If
  one of those gave its last sample, it's hidden from its home too, since another could move it.
- If a sample finds no room for a read-only page, the page is hidden again at once from the nodes
  that have a free frame and no copy.
