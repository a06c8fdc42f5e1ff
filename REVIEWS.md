# Reviews

## 2027-01-08, at a7e77f1
**No bug found.**

### What was tried
- A separate model of the rules in README.md and NOTES.md, against a program that imports the package.
  They agreed on every answer, error, home, holder, wait, count and total cost after each of 3 million
  calls, on 1,000 machines of 1 to 64 nodes and up to 40 pages. The calls mixed reads, writes, one-access
  replays, releases and loans, with nodes that have no frames, tied waits, arguments that are out of
  range, and the extremes of each policy field. The model was given the scanner's random pauses.
- 64 nodes with 2^28 frames and 4 million pages. Loans evicted 42 million replicas in 9 s, and every page
  kept its word. A loan that evicts nothing was about as quick there as with 4,096 pages.
- Machines that can't be built, the README's example, the demo and the benchmark.
- Not tried: a run on 2^32 pages, which needs more memory than was at hand, or one near 2^53 accesses.

### Known gaps, for the owner to decide
README.md or NOTES.md names each of these, so none is counted as a bug. The worst is first.

1. **The node that loaded the fares can't lend most of its frames, however long it waits.** Take frames
   [512, 512, 512, 512], 512 pages and the default policy. Node 0 writes every page, and the nodes take
   turns at 3 million reads of random pages. `set_frames(0, 200)` then fails with
   `too_many_originals(200, 420)`, though each of those pages has a replica on all three other nodes. It
   fails the same way after 30 million more reads, none of them from node 0. The ticket allows any count
   from 0, and its case 7 only avoids this by loading the pages evenly.
2. **Replicas that are seldom read are swapped endlessly, under the default policy.** Take four nodes of
   161 frames and 516 pages, where node p mod 4 writes page p. The nodes take turns to read. One read in
   400 is of a random one of the first 512 pages, and the rest are of the node's own page among the last
   four. The second 20 million reads make 12,684 replicas. That costs 38 ms of copying and 33 ms of
   sampling, and saves 1 ms of remote accesses against leaving placement off.
3. **Two full nodes never swap pages.** Take frames [64, 64], 128 pages and the default policy. Each node
   first touches 64 pages, and from then on only writes the other's, at random. All of 5 million writes
   are remote, and nothing moves. With frames [65, 64], every page moves and 19% are remote. A loan that
   leaves each node just its originals also leaves no frame to move to.
4. **`displace_ratio` makes useless copies of equally popular pages.** On the machine in 2, with every
   read going to a random one of the 512 pages, a ratio of 32 adds 33 ms of copying to the second 20
   million reads, and saves under 1 ms. A ratio of 2 adds 96 ms, and saves 2 ms.
5. **A machine that's too large for the host ends the caller's program.** `Machine.new` with 64 nodes
   and 2^32 pages is within the limits, and stops with "The program ran out of memory". There's no
   failure to catch.

### What's called proved
README.md left out one gap: no claim says that the machine counts a page's read samples. In a scratch
copy that recorded each page's first read sample as a write, so that nothing was ever replicated, every
claim was still proved. The tests do catch that, as 14 of the 31 in numa.tests failed.

## 2027-01-08, second review, at f317272
**One bug found.**

### Bug: a page that everybody only reads can move forever, and never be replicated
**Input.** Frames [1, 1, 1], 1 page, `scan_interval` 1, `cooling_sweeps` 0, and `reads_to_replicate` at
its default of 3. In the ticket's notation, make `0w0 1r0 1r0 2r0`. The second read moves the page to
node 1.

**The right answer** is that the holders are [1, 2]. The last read is the third sample since the write,
those came from two nodes, the page isn't cooling off, and node 2 has a free frame. README.md says that
such a page is replicated ("Where a page goes"). NOTES.md says that a page with several sampled readers
since its last write gets replicas. Neither makes an exception for a page that has moved.

**The program** gives [1], with 3 samples and no `no_room`. After `0w0`, 1,000 rounds of
`1r0 1r0 2r0 2r0 0r0 0r0` make 6,000 samples, 3,000 moves and no replica.

**It happens under the default policy too.** Take four nodes of 516 frames, and 516 pages. Node 0 writes
pages 0 to 511, the fares. Then nodes 1, 2, 3, 0 and so on each make two passes in turn, for 400 passes.
In a pass, node n reads each fare in order, and reads page 512 + n 499 times after each. That makes
102,400 moves and no replica, and costs 518 ms, against 9 ms with placement off. With one pass or three
in each turn, every fare reaches every node, for 6 or 8 ms.

**The owner's cases conflict with the written rule.** A scratch copy that followed it got both inputs
right, but missed the exact counts of this ticket's case 7 (508 frames used on node 0, not 507) and of
the last ticket's case 8 (78,005 remote reads, not 85,070). So the rule or those counts may have to give.

### What was tried
The first review checked single calls against a model, so this one looked at longer runs.
- 20,000 loops of reads, many in step with the scanner, before, during and after a loan. Each reader with
  a free frame should end with a copy. Those that didn't had pages that kept moving, as above, or a sweep
  of under four accesses, which NOTES.md says has no pause.
- 40,000 replays of 0 to 20,000 accesses, against the same calls on a copy of the machine, with loans
  between them. About 12,000 ended in a failure. The errors, reports, homes, holders and waits agreed.
- A run of 20 billion accesses, with waits on either side of 2^32 and a cooling-off period longer than
  that. Also 64 nodes with just over 2^26 pages, whose tables have more than 2^32 entries.
- `stet add`, `build`, `prove` and `release` in a new program. Its proof took a minute, as README.md says.

### More gaps, for the owner to decide
Each follows from the rules in README.md or NOTES.md, so none is counted as a bug. The worst is first.

1. **Seldom-read fares can take a node's spare frames for good, and `displace_ratio` then does nothing.**
   Take frames [2048, 64, 64, 64], 2,048 pages and a ratio of 32. Node 0 writes every page. The nodes take
   turns to read, with nine reads in ten going to the last 32 pages and the rest to any. Pages whose first
   two samples happen to come from one node move there, until nodes 1 to 3 hold only originals, which
   never give way. After 300 million reads, 75% are still remote, as with placement off. If node 0 first
   makes 2 million reads of the pages in order, nothing moves, and it settles at 7%.
2. **A page follows the node that touches it first, even if another uses it far more.** Take frames
   [64, 64], 64 pages that node 0 has written, and the default policy. For each page in turn, node 1 reads
   it once and node 0 then writes it 99 times. Every page moves to node 1. In the second 1,000 rounds 99%
   of accesses are remote, against 1% with placement off. The scanner's pauses don't prevent it.
3. **Page numbers that aren't used slow placement down.** Take four nodes of 512 frames, which take turns
   at random reads of 512 fares that node 0 wrote. With `pages` at 2^20, 100 million reads make no move
   or replica, and 75% are remote. With `pages` at 512, 0.4% are.

One harmless difference: README.md says that a page moves if the sample before came from the same remote
node. It takes one sample more if a write removed replicas between them. On the bug's small machine,
`0w0 0r0 0r0 1r0 0w0 1r0` leaves the page on node 0.

### What the owner decided
The bug is fixed, by following the written rule. For gap 1, two reads now only move a page that's
read-only. README.md gives what's left of that gap, and gaps 2 and 3, under "Where placement falls
short". The first review's gaps stay.
