# numa
Simulates a multi-socket machine whose pages follow the threads that use them. You make reads and
writes from its nodes. Now and then it hides a mapping to learn who touches a page, and then moves
the page, replicates it or leaves it alone. It reports what remote accesses cost, against copying.

Add it to a program with `stet add PATH/TO/THIS/FOLDER local/numa`.

```stet
import local/numa { Machine }

fn main() {
  // Two nodes with 8 frames each, and pages 0 to 3.
  var machine = Machine.new([8, 8], pages: 4)
  (fares, scratch) = (0, 1)
  machine.write(0, fares, 199)
  machine.write(0, scratch, 0)

  // Both nodes read the fares, and only node 1 writes the scratch page.
  for _ in 0..10_000 {
    _ = machine.read(0, fares)
    fare = machine.read(1, fares)
    machine.write(1, scratch, fare)
  }

  Console.print("fares on {machine.holders(fares)}, scratch on {machine.holders(scratch)}")
  Console.print("{machine.report.costs()}")
}
```
```text
fares on [0, 1], scratch on [1]
78600 ns on remote accesses, against 5000 ns copying and 38000 ns sampling
```

For a larger example, `stet build demo/main.stet -o tmp/demo && tmp/demo` runs an airline's fare
search on four nodes under three policies. Remote accesses settle at 75% if pages stay where they
were loaded, 51% if they move, and 3% if they're also replicated. It then runs a crowded machine with
a few popular fares, where they settle at 71.5% with `displace_ratio` off, and 7% with it at 32.

## Calls
| Call | What it does |
|-|-|
| `Machine.new(frames, pages, policy)` | Makes a node for each item of `frames`. The policy is optional. |
| `read(node, page)`, `write(node, page, value)` | Makes one access. A page holds one `u64`, which stands for its contents. |
| `replay(trace)` | Makes a list of `Access { node, page, is_write }`, with no values. |
| `release(page)` | Frees a page, which then reads as 0. |
| `set_frames(node, count)` | Lends some of a node's frames, or takes them back, so that it has `count`. |
| `frames(node)` | Says how many frames the node has now. |
| `home(page)`, `holders(page)`, `frames_used(node)` | Say where the original is, where all the copies are, and how full a node is. |
| `wait(node, page)` | Gives the wait of that node's replica, or `none` if it has none or `displace_ratio` is off. It fails if the node or page doesn't exist. |
| `report` | Counts accesses, remote ones, samples, moves, replications, invalidations, evictions, displacements and `no_room`. |
| `report.since(earlier)`, `report.costs(prices)` | Give the counts for one stretch, and their cost in nanoseconds. `Prices` has defaults. |

An access fails, and changes nothing, if its node or page doesn't exist, or if the page is new and
every frame holds a different page. Pages are numbered from 0, so renumber a trace's sparse addresses.

## Where a page goes
A page starts on the node that first touches it. A scanner hides the pages one at a time, and one
pass over them all is a *sweep*. The next access to a hidden page is a *sample*. If that's remote,
and the page isn't cooling off:

- It's **replicated** on that node, if it's read-only and its read samples came from more than one
  node. The next write removes the replicas, and goes to the original.
- Or else it's **moved** there, if the sample before came from the same remote node. But two read
  samples with no write between them only move a page that's then read-only. Until it is, it's left
  alone, with no eviction and no `no_room`. With replication off, any two samples will do.

A page is **read-only** once it has had `reads_to_replicate` read samples since its last write. Every
one of them counts, and so does its node, including those before a move and the one that made it. So a
read-only page is still read-only after it moves, and is hidden only from the nodes that have no copy
of it. It's hidden from its home too if one of those nodes gave its last sample.

After a move, or a write that removes replicas, a page cools off and needs two new samples to move. If
that write is a sample, it's the first of the two.

A replica is **idle** once the scanner has reached its page twice since the replica's own node last
read it. That node's next read makes it busy again, and is local and not a sample. When a full node
needs a frame, it evicts the replica that has been idle longest. If none is idle, a page that's new or
moving evicts the oldest replica, but a new replica isn't made, and its sample counts in `no_room`.
So yesterday's fares give way to today's, and replicas that are read in every sweep aren't swapped.
`displace_ratio` changes what happens when none is idle, as the next section says.

| `Policy` field | Default | Meaning |
|-|-|-|
| `scan_interval` | 200 | Accesses between hiding one page and the next. `none` turns placement off. |
| `cooling_sweeps` | 4 | How long a page is left alone after it moves or a write removes its replicas. A sweep counts as `scan_interval * pages` accesses. |
| `reads_to_replicate` | 3 | How many read samples make a page read-only, from 2 to 7. `none` turns replication off. |
| `seed` | 0 | Seeds the scanner's pauses between sweeps. |
| `displace_ratio` | `none` | How many times a newcomer's wait a busy replica's has to be, to give way to it. It's 2 or more, and `none` turns that off. |

A page gets at most one sample a sweep, not counting those that find no room. So run for
several sweeps, or lower `scan_interval` for a short trace. All that's remembered of a page's past is
one 64-bit word (history.stet). NOTES.md has the finer rules.

## Where placement falls short
**Some shared pages move by chance, and keep their frames.** If a page's first `reads_to_replicate`
read samples all come from one remote node, it moves there, even if everybody reads it. An original
never gives way to a replica, so a small node then has less room for popular pages. A higher
`reads_to_replicate` makes that rarer: of 2,048 fares that four nodes read, 90 moved with it at 3, and
24 at 4. In return a lone reader waits longer, and the node that loaded the pages keeps more of them.

**A page can follow the node that touches it first, though another uses it far more.** A sample is the
first access after the page is hidden. If, in a loop over the pages, node 1 reads each once and node 0
then writes it 99 times, they move to node 1, and 99% of accesses are remote. Comparing with placement
off shows this: with `scan_interval: none` the pages stay on node 0, which wrote them, and 1% are remote.

**The scanner spends a turn on every page number, used or not.** So a sweep takes
`scan_interval * pages` accesses, and a page needs two sweeps or more to move, and `reads_to_replicate`
for its first replica. With 512 fares on four nodes and `pages` at 2^20, 100 million reads make no copy,
and 75% are remote. With `pages` at 512, under 1% are.

So number your pages without gaps, and set `pages` to how many you use. If it has to be ten times that,
divide `scan_interval` by ten, so that a sweep stays as short and your run has many of them. That takes
more time on the host, and the least is 1, at which 3% of the reads on those 2^20 pages are remote.

## Popular pages on a crowded node
By default a node's spare frames go to whichever pages were sampled first, and an occasional read keeps
them there. If a few pages get most of the reads, use `Policy { displace_ratio: 32 }`. A popular page is
read soon after the scanner reaches it, and that then decides.

An access's **wait** is the number of accesses since the scanner last reached its page, rounded down
to a power of two. That counts the access itself, and those in the scanner's pauses. A replica starts
with the wait of the sample that made it. After each visit from the scanner, its own node's first read
sets it again, and is still local and free. A node's **slowest** replica has the longest wait, and in
a tie it's the one whose wait was set longest ago. On a full node with no idle replica:

- A sample that calls for a replica evicts the slowest, if that one's wait is at least `displace_ratio`
  times the sample's. That's a **displacement**, which is also one eviction and one replication, and
  costs nothing more. Otherwise the sample counts in `no_room`.
- A page that's new or moving evicts the slowest instead of the oldest, whatever its wait.

After a sample finds no room, a read-only page is hidden again from each node that has no copy and
would have had room, which includes those whose slowest replica would have given way to that sample.

There are two limits:
- Among equally popular pages, the option makes copies that gain nothing.
- Even without it, replicas that are read less than once in two sweeps can be swapped endlessly.

## Lending a node's frames
`machine.set_frames(1, 200)` leaves node 1 with 200 frames, at once and until the next such call for
that node. All placement then goes by that count, which `machine.frames(1)` gives.

Free frames are given up first. Then the node's replicas give way, one after another, in the order that
they would to a new page. Each counts and costs as one eviction, and isn't a displacement. Frames that
come back are free, and fill in the usual ways. Setting the count that a node already has does nothing.
Neither call is an access, so the scanner doesn't advance and no wait changes.

A call that fails changes nothing:

| Failure | When |
|-|-|
| `AccessError.no_such_node(node)` | The node doesn't exist. `frames` fails with this too. |
| `FrameCountError.out_of_range(count, most)` | The count is below 0, or above the `most` that the node was made with. |
| `FrameCountError.too_many_originals(count, originals)` | The node is home to more pages than `count`. |

**A loan never moves or drops an original,** even one that has replicas elsewhere. So the least that a
node can have is the `originals` in that last failure, until some of them move or are released.

## Size and speed
A machine has up to 64 nodes, 2^28 frames and 2^32 pages, and runs for 2^53 accesses. It takes 33
bytes a frame, about 500 a node, and for each page 8 bytes and 4 more a node. Of that, waits take 1
byte a frame and about 420 a node, with `displace_ratio` on or off. `Machine.new` ends the program if
the host can't give it that much.

`stet build bench/main.stet -o tmp/bench && tmp/bench` times accesses to random pages. On one core:

| Nodes | Pages | `read` and `write` | `replay` |
|-:|-:|-:|-:|
| 4 | 1,024 | 4 ns | 3 ns |
| 4 | 65,536 | 10 ns | 4 ns |
| 8 | 16,777,216 | 75 ns | 10 ns |

That's with the default policy. The scanner ages each replica of the page that it reaches, so on
replicated pages a `scan_interval` of 1 costs about 40 ns an access on 4 nodes, and 120 ns on 64.
`displace_ratio` makes little difference. Finding an idle replica or the slowest takes the same few
steps however many frames a node has. `set_frames` only takes time for the replicas that it evicts,
and a lent frame still takes its memory on the host.

## What's proved, and what's tested
The rules below are **proved** of the machine's own calls, for every size of machine. The claims are in
numa.stet, their terms in rules.stet, and the rules about whole runs in proved.stet.

**Reads and writes**
- A read from any node returns what was last written to the page, or 0 if it's new or was released.
  A replay or a loan changes no page's word.
- After a write, the page has one copy.
- No node holds more pages than it has frames, not counting those that it has lent. No two copies share
  a frame, and no frame is lost.
- An access fails only for the reasons under Calls, and then changes nothing.
- Each access in a replay keeps all of these rules, and the replay stops at the first that fails.

**Sampling and moving**
- The scanner hides the next page after every `scan_interval` accesses, and pauses for at most a quarter
  of a sweep between sweeps. It hides the page from every node, except that those with a copy of a
  read-only page may still see it.
- A page moves only after two consecutive samples from the same remote node, and only to that node.
  The page is hidden from its home too before the second, so the home has a chance to keep it.
- That second sample always gets the node a copy, if the page isn't cooling off, the node has a free
  frame or an idle replica, and the access isn't a write that removes replicas or a read that the next
  rule leaves alone.
- With replication on, two read samples with no write between them only move a page that's then
  read-only, and has had no other sampled reader since its last write. If it isn't read-only yet, the
  second evicts nothing, and doesn't count in `no_room`.
- With replication on, reads move a page at most once until it's next written or released.
- A move starts a cooling-off period of the policy's length, and so does a write that removes
  replicas. Until that ends or the page is released, it doesn't move and gets no replicas.

**Replicas.** A remote node's read sample is *due* a replica if the page is then read-only, its read
samples since the last write came from more than one node, and it isn't cooling off.
- Every read sample counts toward replicating its page, and so does its node, wherever the page has
  been since. Every write and release starts that count again, and nothing else does.
- Only a read-only page has replicas.
- A node that's due a replica gets it if it has room. That means a free frame, an idle replica, or one
  whose wait is at least `displace_ratio` times the sample's.
- If a sample calls for moving or replicating a read-only page and finds no room, the page is hidden
  again at once from each node that has no copy and would have had room.
- A replica is idle exactly when the scanner has reached its page twice since its own node last read
  it. No access to a replica is a sample.
- With `displace_ratio` on, a replica's wait is counted and set as "Popular pages on a crowded node"
  describes.
- A replica is only lost when its page is written or released, when its node lends its frame, or when
  its node is full and gains another page. An eviction leaves its page's history alone.
- A busy replica is never evicted while its node keeps one that's idle or has a longer wait.
- A busy replica only gives way to another replica if `displace_ratio` is on, and its wait is at least
  that many times the newcomer's.

**Loans**
- `set_frames` leaves the node with the count that you asked for, and no other call changes that.
- It evicts only as many replicas as it has to, and none on another node. It adds just those evictions
  to the report, moves no page, and leaves the scanner and the other replicas' waits alone.
- It fails only for the three reasons under "Lending a node's frames", and then changes nothing.
  Setting the count that a node already has changes nothing either.
- Lent frames can always be taken back, and are then as free as any others.

**What the machine tells you**
- `home`, `holders`, `frames`, `frames_used` and `wait` agree with the page tables and frames.
- The report counts each access, remote access, sample, move, replication, invalidation and
  displacement once.

**Where the proofs stop.** They're about calls that don't panic. `Machine.new`, `release` and each
change to the tables and frames (memory.stet) are proved not to panic, unless the host runs out of
memory. In the rest of an access or a loan, the arithmetic for the clock, the counters, the scanner and
waits is **checked at run time**.

These too are **only tested**:
- That a page is only hidden by the scanner or a sample that finds no room, and that it stays hidden
  until it's sampled, written or released. The proofs call any access to a hidden page a sample.
- That the scanner leaves a read-only page visible to its home, unless a node with no copy gave its last
  sample.
- That the machine only makes a replica when one is due.
- Which node a new page goes to, and that a move evicts a busy replica if it has to.
- That making room for a page evicts just one replica.
- The rest of the order of evictions, for a page or a loan: the longest idle goes first, the oldest busy
  one goes with `displace_ratio` off, and of two equal waits the one that was set longer ago goes.
- That idle replicas and waits change nothing in a run in which no node fills up.
- That runs with `displace_ratio` off and no loan give the answers and counts that they would if
  neither existed.
- The rest of the report's `no_room` and `evictions`, its `since`, and the amounts in `costs`.
- Which failure `set_frames` gives, and the numbers in it.
- That a replay ends in exactly the state that the same calls would.

tests/rules.tests checks the rules after every step of generated runs, and tests/model.tests compares
such runs with a plain version, both on up to ten pages. tests/large.tests checks words, replicas and
frames on 70,000 pages.

A program that imports this package proves some of its claims again, which adds about a minute to
its first `stet prove`.
