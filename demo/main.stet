// An airline's fare search on four sockets, run under three policies.
//
// Node 0 loads everything, as a program's main thread does. Then a search thread on each node reads
// the fare tables, works in its own scratch pages, and now and then updates the seat counts.
import numa { Machine, Policy, Report }
import random
import unicode

const nodes = 4

// The pages are laid out in this order.
const fare_pages = 256
const seat_pages = 16
const scratch_pages_each = 60
const first_scratch_page = fare_pages + seat_pages
const pages = first_scratch_page + nodes * scratch_pages_each

const searches_per_phase = 200_000

// Each phase begins with an event, and then runs the same searches.
table Phase | title: Str {
  loaded    | "loaded by node 0"
  settled   | "settled"
  shuffled  | "threads change nodes"
  repriced  | "half the fares change"
  recovered | "settled again"
}

fn search(edit machine: Machine, edit rng: random.Rng, thread: Int, node: Int) {
  scratch = first_scratch_page + thread * scratch_pages_each
  for _ in 0..4 {
    fare = min(machine.read(node, rng.below(fare_pages)), machine.read(node, rng.below(fare_pages)))
    machine.write(node, scratch + rng.below(scratch_pages_each), fare)
  }

  if rng.chance(0.25) {
    flight = fare_pages + rng.below(seat_pages)
    sold = machine.read(node, flight)
    machine.write(node, flight, sold + 1)
  }
}

// Returns a report for each phase.
fn run(policy: Policy) -> List<Report> {
  var machine = Machine.new(List.filled(nodes, pages), pages, policy)
  var rng = random.new(1), shift = 0, reports = List<Report>()
  for phase in Phase.all {
    start = machine.report
    match phase {
      :loaded => for page in 0..pages { machine.write(0, page, 199) }
      :shuffled => shift = 1
      :repriced => for page in 0..fare_pages / 2 { machine.write(0, page, 179) }
      :settled | :recovered => {}
    }

    for turn in 0..searches_per_phase {
      thread = turn % nodes
      search(edit machine, edit rng, thread, (thread + shift) % nodes)
    }

    reports.push(machine.report.since(start))
  }

  reports
}

fn ms(nanoseconds: i128) -> Text { "{(F64(nanoseconds) / 1e6).to_fixed(1)} ms" }

fn print_run(title: Str, reports: [Report]) {
  var rows: List<List<Text>> = [
    [title, "remote", "moves", "replicas", "remote cost", "copying", "sampling"],
  ]

  for phase in Phase.all {
    report = reports[Int(phase)]
    costs = report.costs()
    rows.push([
      "  {phase.title}",
      "{(100.0 * F64(report.remote_accesses) / F64(report.accesses)).to_fixed(1)}%",
      "{report.moves}",
      "{report.replications}",
      ms(costs.remote),
      ms(costs.copying),
      ms(costs.sampling),
    ])
  }

  var lost: i128 = 0
  for report in reports { lost += report.costs().total() }
  lines = unicode.format_table(rows, [:left, :right, :right, :right, :right, :right, :right])
  Console.print("{lines}  {ms(lost)} lost in all\n")
}

fn main() {
  print_run("First touch only", run(Policy { scan_interval: none }))
  print_run("Moving", run(Policy { reads_to_replicate: none }))
  print_run("Moving and replicating", run(Policy {}))
}
