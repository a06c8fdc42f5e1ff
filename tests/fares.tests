// An airline's fares and its search of them, for the other tests here. A fare is a page.
import numa { Machine, Report }

// Node 0 writes each of the first pages, in order, or the first few nodes take turns to.
pub fn load(edit machine: Machine, count: Int, writers: Int = 1) {
  for fare in 0..count { machine.write(fare % writers, fare, 199) }
}

const popular_count = 32

// Four nodes take turns to read, and nine reads in ten are of the last 32 pages. The tests' exact
// counts depend on this generator of random numbers, which is Park and Miller's.
pub data Search { state: Int = 1 }

fn Search.next_fare(edit self, count: Int) -> Int {
  @state = 48_271 * @state % 2_147_483_647
  pick = @state / 10
  if @state % 10 == 0 { pick % count } else { count - popular_count + pick % popular_count }
}

// Makes this many million reads, and returns the report of the last million.
pub fn Search.read_millions(edit self, edit machine: Machine, millions: Int) -> Report {
  var before = machine.report
  for _ in 0..millions {
    before = machine.report
    for turn in 0..1_000_000 { _ = machine.read(turn % 4, @next_fare(machine.page_count)) }
  }

  machine.report.since(before)
}

test "a search always begins with the same fares" {
  var search = Search {}
  for fare in [507, 483, 480, 511] { expect search.next_fare(512) == fare }
}
