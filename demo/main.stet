// An airline's fare search on four sockets, run under three policies, and then on a crowded
// machine.
//
// Node 0 loads everything, as a program's main thread does. Then a search thread on each node reads
// the fare tables, works in its own scratch pages, and now and then updates the seat counts.
import numa { Machine, Policy, Report }
import random
import unicode

const nodes = 4

// The pages are laid out in this order.
const fare_pages = 256
const seat_pages = 16
const scratch_pages_each = 60
const first_scratch_page = fare_pages + seat_pages
const pages = first_scratch_page + nodes * scratch_pages_each

const searches_per_phase = 200_000

// Each phase begins with an event, and then runs the same searches.
table Phase | title: Str {
  loaded    | "loaded by node 0"
  settled   | "settled"
  shuffled  | "threads change nodes"
  repriced  | "half the fares change"
  recovered | "settled again"
}

fn search(edit machine: Machine, edit rng: random.Rng, thread: Int, node: Int) {
  scratch = first_scratch_page + thread * scratch_pages_each
  for _ in 0..4 {
    fare = min(machine.read(node, rng.below(fare_pages)), machine.read(node, rng.below(fare_pages)))
    machine.write(node, scratch + rng.below(scratch_pages_each), fare)
  }

  if rng.chance(0.25) {
    flight = fare_pages + rng.below(seat_pages)
    sold = machine.read(node, flight)
    machine.write(node, flight, sold + 1)
  }
}

// Returns a report for each phase.
fn run(policy: Policy) -> List<Report> {
  var machine = Machine.new(List.filled(nodes, pages), pages, policy)
  var rng = random.new(1), shift = 0, reports = List<Report>()
  for phase in Phase.all {
    start = machine.report
    match phase {
      :loaded => for page in 0..pages { machine.write(0, page, 199) }
      :shuffled => shift = 1
      :repriced => for page in 0..fare_pages / 2 { machine.write(0, page, 179) }
      :settled | :recovered => {}
    }

    for turn in 0..searches_per_phase {
      thread = turn % nodes
      search(edit machine, edit rng, thread, (thread + shift) % nodes)
    }

    reports.push(machine.report.since(start))
  }

  reports
}

// A crowded node has room for its share of the fares, and for replicas of just the popular ones.
const crowded_fare_pages = 512
const popular_pages = 32
const crowded_frames = crowded_fare_pages / nodes + popular_pages

const stretches: List<Text> = ["first million reads", "second million", "third million"]

// Nine reads in ten are of the popular fares. Returns a report for each stretch.
fn run_crowded(policy: Policy) -> List<Report> {
  var machine = Machine.new(List.filled(nodes, crowded_frames), crowded_fare_pages, policy)
  for page in 0..crowded_fare_pages { machine.write(page % nodes, page, 199) }

  var rng = random.new(1), reports = List<Report>()
  for _ in stretches {
    start = machine.report
    for turn in 0..1_000_000 {
      choices = if rng.chance(0.9) { popular_pages } else { crowded_fare_pages }
      _ = machine.read(turn % nodes, crowded_fare_pages - 1 - rng.below(choices))
    }

    reports.push(machine.report.since(start))
  }

  reports
}

fn ms(nanoseconds: i128) -> Text { "{(F64(nanoseconds) / 1e6).to_fixed(1)} ms" }

fn print_run(title: Str, labels: [Text], reports: [Report]) {
  var rows: List<List<Text>> = [
    [title, "remote", "moves", "replicas", "remote cost", "copying", "sampling"],
  ]

  for at, report in reports {
    costs = report.costs()
    rows.push([
      "  {labels[at]}",
      "{(100.0 * F64(report.remote_accesses) / F64(report.accesses)).to_fixed(1)}%",
      "{report.moves}",
      "{report.replications}",
      ms(costs.remote),
      ms(costs.copying),
      ms(costs.sampling),
    ])
  }

  var lost: i128 = 0
  for report in reports { lost += report.costs().total() }
  lines = unicode.format_table(rows, [:left, :right, :right, :right, :right, :right, :right])
  Console.print("{lines}  {ms(lost)} lost in all\n")
}

fn main() {
  phases = Phase.all.map(phase => "{phase.title}")
  print_run("First touch only", phases, run(Policy { scan_interval: none }))
  print_run("Moving", phases, run(Policy { reads_to_replicate: none }))
  print_run("Moving and replicating", phases, run(Policy {}))
  print_run("Crowded, no displacing", stretches, run_crowded(Policy {}))
  print_run("Crowded, a ratio of 32", stretches, run_crowded(Policy { displace_ratio: 32 }))
}
