// Times the simulator on machines of several sizes. Half of the pages are read by every node, and
// each of the rest is read and written by one. They're picked at random, which is the worst case
// for the host's caches.
import numa { Access, Machine }
import random

const trace_size = 500_000
const traces = 100

fn fill_trace(edit trace: [Access], edit rng: random.Rng, nodes: Int, pages: Int) {
  for edit access in trace {
    page = rng.below(pages)
    access = if page < pages / 2 {
      Access { node: u8(rng.below(nodes)), page: u32(page) }
    } else {
      Access { node: u8(page % nodes), page: u32(page), is_write: rng.chance(0.125) }
    }
  }
}

// Returns the sum of what was read, so that the reads can't be optimized away.
fn call_each(edit machine: Machine, trace: [Access]) -> u64 {
  var sum: u64 = 0
  for access in trace {
    if access.is_write {
      machine.write(access.node, access.page, 1)
    } else {
      sum += machine.read(access.node, access.page)
    }
  }

  sum
}

fn per_access(time: Duration) -> Text {
  "{(time.float_seconds() * 1e9 / F64(traces * trace_size)).to_fixed(1)} ns"
}

fn compare(nodes: Int, pages: Int) {
  var called = Machine.new(List.filled(nodes, 2 * pages / nodes), pages)
  for page in 0..pages { called.write(0, page, 1) }

  var replayed = copy called, calling = 0s, replaying = 0s, sum: u64 = 0
  var rng = random.new(1), trace = List.filled(trace_size, Access { node: 0, page: 0 })
  for _ in 0..traces {
    fill_trace(edit trace, edit rng, nodes, pages)
    start = Clock.monotonic()
    sum += call_each(edit called, trace)
    middle = Clock.monotonic()
    replayed.replay(trace)
    replaying += Clock.monotonic() - middle
    calling += middle - start
  }

  if called.report != replayed.report { panic("a replay should match the calls") }
  Console.print("{nodes} nodes, {pages.with_commas()} pages, {Int(sum).with_commas()} reads")
  Console.print("  {per_access(calling)} an access by calls, {per_access(replaying)} by replay")
}

fn main() {
  for (nodes, pages) in [(4, 1 << 10), (4, 1 << 16), (64, 1 << 16), (8, 1 << 20), (8, 1 << 24)] {
    compare(nodes, pages)
  }
}
