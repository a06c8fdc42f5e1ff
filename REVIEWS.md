# Reviews

## 2027-01-08, at a7e77f1
**No bug found.**

### What was tried
- A separate model of the rules in README.md and NOTES.md, against a program that imports the package.
  They agreed on every answer, error, home, holder, wait, count and total cost after each of 3 million
  calls, on 1,000 machines of 1 to 64 nodes and up to 40 pages. The calls mixed reads, writes, one-access
  replays, releases and loans, with nodes that have no frames, tied waits, arguments that are out of
  range, and the extremes of each policy field. The model was given the scanner's random pauses.
- 64 nodes with 2^28 frames and 4 million pages. Loans evicted 42 million replicas in 9 s, and every page
  kept its word. A loan that evicts nothing was about as quick there as with 4,096 pages.
- Machines that can't be built, the README's example, the demo and the benchmark.
- Not tried: a run on 2^32 pages, which needs more memory than was at hand, or one near 2^53 accesses.

### Known gaps, for the owner to decide
README.md or NOTES.md names each of these, so none is counted as a bug. The worst is first.

1. **The node that loaded the fares can't lend most of its frames, however long it waits.** Take frames
   [512, 512, 512, 512], 512 pages and the default policy. Node 0 writes every page, and the nodes take
   turns at 3 million reads of random pages. `set_frames(0, 200)` then fails with
   `too_many_originals(200, 420)`, though each of those pages has a replica on all three other nodes. It
   fails the same way after 30 million more reads, none of them from node 0. The ticket allows any count
   from 0, and its case 7 only avoids this by loading the pages evenly. See the question in NOTES.md.
2. **Replicas that are seldom read are swapped endlessly, under the default policy.** Take four nodes of
   161 frames and 516 pages, where node p mod 4 writes page p. The nodes take turns to read. One read in
   400 is of a random one of the first 512 pages, and the rest are of the node's own page among the last
   four. The second 20 million reads make 12,684 replicas. That costs 38 ms of copying and 33 ms of
   sampling, and saves 1 ms of remote accesses against leaving placement off.
3. **Two full nodes never swap pages.** Take frames [64, 64], 128 pages and the default policy. Each node
   first touches 64 pages, and from then on only writes the other's, at random. All of 5 million writes
   are remote, and nothing moves. With frames [65, 64], every page moves and 19% are remote. A loan that
   leaves each node just its originals also leaves no frame to move to.
4. **`displace_ratio` makes useless copies of equally popular pages.** On the machine in 2, with every
   read going to a random one of the 512 pages, a ratio of 32 adds 33 ms of copying to the second 20
   million reads, and saves under 1 ms. A ratio of 2 adds 96 ms, and saves 2 ms.
5. **A machine that's too large for the host ends the caller's program.** `Machine.new` with 64 nodes
   and 2^32 pages is within the limits, and stops with "The program ran out of memory". There's no
   failure to catch.

### What's called proved
README.md left out one gap: no claim says that the machine counts a page's read samples. In a scratch
copy that recorded each page's first read sample as a write, so that nothing was ever replicated, every
claim was still proved. The tests do catch that, as 14 of the 31 in numa.tests failed.
