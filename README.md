# numa
Simulates a multi-socket machine whose pages follow the threads that use them. You make reads and
writes from its nodes. Now and then it hides a mapping to learn who touches a page, and then moves
the page, replicates it or leaves it alone. It reports what remote accesses cost, against copying.

Add it to a program with `stet add PATH/TO/THIS/FOLDER local/numa`.

```stet
import local/numa { Machine }

fn main() {
  // Two nodes with 8 frames each, and pages 0 to 3.
  var machine = Machine.new([8, 8], pages: 4)
  (fares, scratch) = (0, 1)
  machine.write(0, fares, 199)
  machine.write(0, scratch, 0)

  // Both nodes read the fares, and only node 1 writes the scratch page.
  for _ in 0..10_000 {
    _ = machine.read(0, fares)
    fare = machine.read(1, fares)
    machine.write(1, scratch, fare)
  }

  Console.print("fares on {machine.holders(fares)}, scratch on {machine.holders(scratch)}")
  Console.print("{machine.report.costs()}")
}
```
```text
fares on [0, 1], scratch on [1]
78600 ns on remote accesses, against 5000 ns copying and 38000 ns sampling
```

For a larger example, `stet build demo/main.stet -o tmp/demo && tmp/demo` runs an airline's fare
search on four nodes under three policies. Remote accesses settle at 75% if pages stay where they
were loaded, 51% if they move, and 3% if they're also replicated.

## Calls
| Call | What it does |
|-|-|
| `Machine.new(frames, pages, policy)` | Makes a node for each item of `frames`. The policy is optional. |
| `read(node, page)`, `write(node, page, value)` | Makes one access. A page holds one `u64`, which stands for its contents. |
| `replay(trace)` | Makes a list of `Access { node, page, is_write }`, with no values. |
| `release(page)` | Frees a page, which then reads as 0. |
| `home(page)`, `holders(page)`, `frames_used(node)` | Say where the original is, where all the copies are, and how full a node is. |
| `report` | Counts accesses, remote ones, samples, moves, replications, invalidations and evictions. |
| `report.since(earlier)`, `report.costs(prices)` | Give the counts for one stretch, and their cost in nanoseconds. `Prices` has defaults. |

An access fails, and changes nothing, if its node or page doesn't exist, or if the page is new and
every frame holds a different page. Pages are numbered from 0, so renumber a trace's sparse addresses.

## Where a page goes
A page starts on the node that first touches it. A scanner hides the pages one at a time, and one
pass over them all is a *sweep*. The next access to a hidden page is a *sample*. If that's remote,
and the page isn't cooling off:

- It's **replicated** on that node, if it has had enough samples since its last write, from more
  than one node. The next write removes the other copies.
- Or else it's **moved** there, if the sample before came from the same remote node.

| `Policy` field | Default | Meaning |
|-|-|-|
| `scan_interval` | 200 | Accesses between hiding one page and the next. `none` turns placement off. |
| `cooling_sweeps` | 4 | How long a page is left alone after it moves or a write removes its replicas. A sweep counts as `scan_interval * pages` accesses. |
| `reads_to_replicate` | 3 | How many samples are enough, from 2 to 7. `none` turns replication off. |
| `seed` | 0 | Seeds the scanner's pauses between sweeps. |

A page gets at most one sample a sweep, so run for several sweeps, or lower `scan_interval` for a short
trace. All that's remembered of a page's past is one 64-bit word (history.stet). NOTES.md has the
finer rules.

## Size and speed
A machine has up to 64 nodes, 2^28 frames and 2^32 pages, and runs for 2^53 accesses. It takes 24
bytes a frame, and for each page 8 bytes and 4 more a node. `Machine.new` ends the program if the host
can't give it that much.

`stet build bench/main.stet -o tmp/bench && tmp/bench` times accesses to random pages. On one core:

| Nodes | Pages | `read` and `write` | `replay` |
|-:|-:|-:|-:|
| 4 | 1,024 | 4 ns | 3 ns |
| 4 | 65,536 | 10 ns | 4 ns |
| 8 | 16,777,216 | 75 ns | 10 ns |

## What's proved, and what's tested
These are **proved** of the decision that's made from a page's word of history (proved.stet):
- It says to move only after two consecutive samples from the same remote node. Once the page has
  cooled, two such samples always make it say to move or replicate.
- It says to leave a page alone for the whole of a cooling-off period, whatever samples and writes
  come.
- It says to replicate only after enough read samples in a row since the last write, and only if more
  than one node has been sampled since that write.

It's also proved that hiding and showing a page never change where its entries point.

The machine around that decision is **only tested**: that it takes the right samples, starts each
cooling-off period and does as it's told, that a write removes the other replicas, that a read returns
the last write, that no node holds more pages than it has frames, and that the report is right.
tests/rules.tests checks those after every step of generated runs, and tests/model.tests compares the
same kind of runs with a plain version. At run time, it's **checked** that a frame is freed on the node
that owns it, and that a page is made writable only while it has no replicas.
