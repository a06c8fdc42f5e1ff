# numa
This package simulates a multi-socket machine, on which each processor reaches its own memory faster
than its neighbors'. Use it to find out whether a workload gains from having its pages follow the
threads that use them. You make the reads and writes. The machine samples a few of them, moves pages
toward their users, and copies the pages that everybody only reads. It then reports what the slow
accesses cost, against what the copying did.

- A **node** is one processor with its own memory.
- A **page** is a piece of the program's data. Here it holds one `u64`, which stands for its contents.
- A **frame** is the room for one page in a node's memory.
- A page that's in use has one **original**, and the node that holds that is the page's **home**.
- A **replica** is a further copy of a page, on another node.
- An access is **local** if its node has a copy of the page. Otherwise it's **remote**, and goes to the
  original.

## Running it
In your program's folder, run `stet add PATH/TO/THIS/FOLDER local/numa`. Put this in src/main.stet,
and run it with `stet run src/main.stet`.

```stet
import local/numa { Machine }

fn main() {
  // Two nodes with 8 frames each, and pages 0 to 3.
  var machine = Machine.new([8, 8], pages: 4)
  (fares, scratch) = (0, 1)
  machine.write(0, fares, 199)
  machine.write(0, scratch, 0)

  // Both nodes read the fares, and only node 1 writes the scratch page.
  for _ in 0..10_000 {
    _ = machine.read(0, fares)
    fare = machine.read(1, fares)
    machine.write(1, scratch, fare)
  }

  Console.print("fares on {machine.holders(fares)}, scratch on {machine.holders(scratch)}")
  Console.print("{machine.report.costs()}")
}
```
Its output shows that node 1 got a replica of the fares, and that the scratch page moved there:
```text
fares on [0, 1], scratch on [1]
78600 ns on remote accesses, against 5000 ns copying and 38000 ns sampling
```

For a larger example, run `stet build demo/main.stet -o tmp/demo && tmp/demo` in this folder. It runs
an airline's fare search on four nodes under three policies. Remote accesses settle at 75% if pages stay
where they were loaded, 51% if they move, and 3% if they're also replicated. It then runs a crowded
machine with a few popular fares, where they settle at 71.5% with `displace_ratio` off, and 7% with it
at 32.

## Calls
| Call | What it does |
|-|-|
| `Machine.new(frames, pages, policy)` | Makes a node for each item of `frames`, with that many frames. The policy is optional. |
| `read(node, page)`, `write(node, page, value)` | Make one access. |
| `replay(trace)` | Makes a list of `Access { node, page, is_write }`, with no values. |
| `release(page)` | Frees a page, which then reads as 0. |
| `set_frames(node, count)` | Lends some of a node's frames, or takes them back, so that it has `count`. |
| `frames(node)` | Says how many frames the node has now. |
| `home(page)`, `holders(page)`, `frames_used(node)` | Say where the original is, where all the copies are, and how full a node is. |
| `wait(node, page)` | Gives the wait of that node's replica (see "When a node is full"), or `none` if it has none or `displace_ratio` is off. |
| `report` | Counts accesses, remote ones, samples, moves, replications, invalidations (replicas that a write removed), evictions, displacements and `no_room`. |
| `report.since(earlier)`, `report.costs(prices)` | Give the counts for one stretch, and their cost in nanoseconds. `Prices` has defaults. |

Nodes and pages are numbered from 0, and a call fails if its node or page doesn't exist. An access also
fails if the page is new and every frame holds a different page. An access that fails changes nothing.

| `Policy` field | Default | Meaning |
|-|-|-|
| `scan_interval` | 200 | Accesses between hiding one page and the next. `none` turns placement off. |
| `cooling_sweeps` | 4 | How long a page is left alone after it moves or a write removes its replicas. A sweep counts as `scan_interval * pages` accesses. |
| `reads_to_replicate` | 3 | How many read samples make a page read-only, from 2 to 7. `none` turns replication off. |
| `seed` | 0 | Seeds the scanner's pauses between sweeps. The same seed and calls always give the same run. |
| `displace_ratio` | `none` | How many times a newcomer's wait a busy replica's has to be, to give way to it. It's 2 or more, and `none` turns that off. |

## Where a page goes
A page starts on the node that first touches it, if that has room. A scanner hides the pages one at a
time, and one pass over them all is a **sweep**. It pauses at random for up to a quarter of a sweep
after each one, so that it can't fall into step with a loop. The next access to a hidden page is a
**sample**. If that's remote, and the page isn't cooling off:

- The page is **replicated** on that node, if it's read-only and its read samples came from more than
  one node. The next write removes the replicas and goes to the original, even if the writer had one.
- Or else it's **moved** there, if the sample before came from the same remote node. But two read
  samples with no write between them only move a page that's then read-only. Until it is, it's left
  alone, with no eviction and no `no_room`. With replication off, any two samples will do.

A page is **read-only** once it has had `reads_to_replicate` read samples since its last write. Every
one of them counts, and so does its node, including those before a move and the one that made it. So a
read-only page is still read-only after it moves. It's hidden only from the nodes that have no copy of
it, and from its home too if one of those nodes gave its last sample.

After a move, or a write that removes replicas, a page **cools off** and needs two new samples to move.
If that write is a sample, it's the first of the two.

## When a node is full
A replica is **idle** once the scanner has reached its page twice since the replica's own node last
read it. That node's next read makes it **busy** again, and is local and not a sample.

An access's **wait** is the number of accesses since the scanner last reached its page, rounded down
to a power of two. That counts the access itself, and those in the scanner's pauses. With
`displace_ratio` on, a replica starts with the wait of the sample that made it. After each visit from
the scanner, its own node's first read sets it again, at no cost. So a popular page has a short wait.

An original never gives up its frame. A node **evicts** a replica only when it needs the frame, and
always in this order:

1. Idle replicas go first, starting with the one that has been idle longest.
2. With `displace_ratio` off, the oldest busy replica goes next. With it on, the **slowest** does. That's
   the one with the longest wait, or in a tie the one whose wait was set longest ago.

A new page, a page that moves and a loan can evict any replica. A new replica can evict an idle one,
but it only evicts the slowest if that one's wait is at least `displace_ratio` times the sample's. That's
a **displacement**, which is also one eviction and one replication, and costs nothing more.

A sample that calls for a copy and can't get a frame counts in `no_room`. If its page is read-only,
it's hidden again at once from each node that has no copy and would have had room. That includes a node
whose slowest replica would have given way to that sample.

So by default a node's spare frames go to whichever pages were sampled first, and an occasional read
keeps them there. If a few pages get most of the reads, use `Policy { displace_ratio: 32 }`.

## Lending a node's frames
`machine.set_frames(1, 200)` leaves node 1 with 200 frames, at once and until the next such call for
that node. The rest are on **loan**, and all placement goes by the 200.

Free frames are lent first, and then replicas are evicted. Each counts and costs as one eviction, and
isn't a displacement. Frames that come back are free, and only fill at later samples and first touches.
A loan isn't an access, so the scanner doesn't advance and no wait changes.

A call that fails changes nothing:

| Failure | When |
|-|-|
| `AccessError.no_such_node(node)` | The node doesn't exist. |
| `FrameCountError.out_of_range(count, most)` | The count is below 0, or above the `most` that the node was made with. |
| `FrameCountError.too_many_originals(count, originals)` | The node is home to more pages than `count`. |

## What's proved
These three promises are proved of the machine's own calls, for every size of machine:

1. **A write removes all other replicas before it completes.**
2. **A page moves only after two consecutive samples come from the same remote node, and never during
   its cooling-off period.**
3. **No node holds more pages than it has frames,** not counting those that it has lent.

The rest of this list is proved too.

- **Contents.** A read from any node returns what was last written to the page, or 0 if it's new or was
  released. A replay or a loan changes no page's contents. No two copies share a frame, and no frame is
  lost.
- **Failures.** An access or a loan fails only for the reasons above, and then changes nothing. Each
  access in a replay keeps the same rules as any other, and the replay stops at the first that fails.
- **Scanning.** The scanner hides the next page after every `scan_interval` accesses, and pauses for at
  most a quarter of a sweep between sweeps. Only a node with a copy of a read-only page may still see it.
- **Moving.** A page only moves to the node that gave the two samples, and is hidden from its home too
  before the second. With replication on, two read samples with no write between them only move a page
  that's then read-only and has had no other sampled reader since its last write. Until it's read-only,
  they leave it alone. With replication on, reads also move a page at most once until it's next written
  or released.
- **Cooling off.** A move starts a period of the policy's length, and so does a write that removes
  replicas. Until that ends or the page is released, it gets no replicas either.
- **Counting reads.** Every read sample counts toward replicating its page, and so does its node. Every
  write and release starts that count again, and nothing else does. Only a read-only page has replicas.
- **Getting a copy.** A sample that calls for a move or a replica gets its node a copy, if the node has
  a free frame or an idle replica. For a replica, one that's slow enough to displace will do too. If a
  sample finds no room for a read-only page, it's hidden again from each node that has no copy and would
  have had room.
- **Losing a replica.** A replica is only lost when its page is written or released, when its node lends
  its frame, or when its node is full and gains another page. A busy one is never evicted while its node
  keeps one that's idle or has a longer wait, and only gives way to another replica as `displace_ratio`
  allows. An eviction leaves its page's history alone.
- **Idleness and waits.** A replica is idle exactly when "When a node is full" says, and with
  `displace_ratio` on it has the wait that's described there. No access to a replica is a sample.
- **Loans.** `set_frames` leaves the node with the count that you asked for, and no other call changes
  that. It evicts only as many replicas as it has to, and none on another node. It adds just those
  evictions to the report, moves no page, and leaves the scanner and the other replicas' waits alone.
  Setting the count that a node already has changes nothing. Lent frames can always be taken back, and
  are then as free as any others.
- **Answers.** `home`, `holders`, `frames`, `frames_used` and `wait` agree with the page tables and
  frames. The report counts each access, remote access, sample, move, replication, invalidation and
  displacement once.

The proofs are about calls that don't panic. `Machine.new`, `release` and each change to the tables and
frames (memory.stet) are proved not to panic, unless the host runs out of memory. In the rest of an
access or a loan, the arithmetic for the clock, the counters, the scanner and waits is checked at run
time.

A program that imports this package proves some of its claims again, which adds two or three minutes to
its first `stet prove`.

## What's only tested
- A page is only hidden by the scanner or a sample that finds no room, and stays hidden until it's
  sampled, written or released. The proofs call any access to a hidden page a sample.
- The scanner leaves a read-only page visible to its home, unless a node with no copy gave its last
  sample.
- The machine only makes a replica when a sample calls for one.
- A new page goes to the right node, a move evicts a busy replica if it has to, and making room for a
  page evicts just one replica.
- Evictions are in the right order among idle replicas, among equal waits, and among busy replicas with
  `displace_ratio` off.
- Idle replicas and waits change nothing in a run in which no node fills up. Runs with `displace_ratio`
  off and no loan give the answers and counts that they would if neither existed.
- The rest of the report's `no_room` and `evictions` is right, as are its `since` and the amounts in
  `costs`.
- A call that fails gives the right failure, with the right numbers in it.
- A replay ends in exactly the state that the same calls would.

tests/rules.tests checks the rules after every step of generated runs, and tests/model.tests compares
such runs with a plain version, both on up to ten pages. tests/large.tests checks contents, replicas and
frames on 70,000 pages.

## Limits
**Two full nodes never swap pages.** A page only moves to a frame that's free or holds a replica. If two
nodes of 64 frames are each home to 64 pages and only write the other's, nothing moves, and every write
is remote. With one more frame, all of the pages move.

**A node that loaded all the pages can lend few of its frames.** A loan never moves or drops an original,
even one that has replicas elsewhere. A replicated page keeps its home too, even if that node stops
reading it. If node 0 writes 512 fares and four nodes then read them until each has them all, node 0 is
still home to 493. Have each node load its share instead.

**Some shared pages move by chance, and keep their frames.** If a page's first `reads_to_replicate`
read samples all come from one remote node, it moves there, even if everybody reads it. An original
never gives way to a replica, so a small node then has less room for popular pages. A higher
`reads_to_replicate` makes that rarer: of 2,048 fares that four nodes read, 90 moved with it at 3, and
24 at 4. In return a lone reader waits longer, and the node that loaded the pages keeps more of them.

**A page can follow the node that touches it first, though another uses it far more.** A sample is the
first access after the page is hidden. If, in a loop over the pages, node 1 reads each once and node 0
then writes it 99 times, they move to node 1, and 99% of accesses are remote. Comparing with placement
off shows this: with `scan_interval: none` the pages stay on node 0, which wrote them, and 1% are remote.

**Some copies gain nothing.** On a full node, replicas that are read less than once in two sweeps can be
swapped endlessly. With `displace_ratio` on, so can replicas of pages that are equally popular.

**Placement takes several sweeps, and the scanner spends a turn on every page number, used or not.** A
page gets at most one sample a sweep, not counting those that find no room. So it needs two sweeps or
more to move, and `reads_to_replicate` for its first replica. With 512 fares on four nodes and `pages` at
2^20, 100 million reads make no copy, and 75% are remote. With `pages` at 512, under 1% are.

So number your pages without gaps, and set `pages` to how many you use. If it has to be ten times that,
divide `scan_interval` by ten, and lower it for a short trace too. That takes more time on the host, and
the least is 1, at which 3% of the reads on those 2^20 pages are remote.

**A machine has up to 64 nodes, 2^28 frames and 2^32 pages, and runs for 2^53 accesses.**

**A machine that's too large for the host ends your program,** with no failure to catch. It takes 33
bytes a frame, whether or not that's lent, about 500 a node, and for each page 8 bytes and 4 more a node.
Of that, waits take 1 byte a frame and about 420 a node, with `displace_ratio` on or off.

## Speed
`stet build bench/main.stet -o tmp/bench && tmp/bench` times accesses to random pages. It gave these
times on one core, with the default policy:

| Nodes | Pages | `read` and `write` | `replay` |
|-:|-:|-:|-:|
| 4 | 1,024 | 4 ns | 3 ns |
| 4 | 65,536 | 10 ns | 4 ns |
| 8 | 16,777,216 | 75 ns | 10 ns |

The scanner ages each replica of the page that it reaches, so on replicated pages a `scan_interval` of 1
costs about 40 ns an access on 4 nodes, and 120 ns on 64. `displace_ratio` makes little difference.
Finding an idle replica or the slowest takes the same few steps however many frames a node has.
`set_frames` only takes time for the replicas that it evicts.

## Working on the package
`stet test` runs the tests, and `stet prove --thorough` proves the claims. NOTES.md has the rules that
must always hold, and the finer ones that this page leaves out.

| Where | What's there |
|-|-|
| numa.stet, report.stet | The public types and calls |
| machine/ | Faults, the scanner, sampling and eviction |
| history.stet | The one 64-bit word that's remembered of a page's past, and the decision that's made from it |
| memory.stet | Where each copy is, on top of page_table.stet, frames.stet, waits.stet and queues.stet |
| rules.stet, rules/ | What the claims say of one access or loan, with a map of their terms |
| proved.stet, proofs/ | The claims about whole runs, and the lemmas and saved proofs |
| numa.tests, tests/ | Tests of whole machines, whose helpers are scripts.tests, fares.tests and workloads.tests |
