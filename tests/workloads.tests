// Machines and runs of steps for the other tests here. They're small and crowded, so that nodes
// often meet on a page and often run out of frames.
import numa { Machine, Policy, Ratio }
import random

pub data Setup { frames: List<Int>, pages: Int, policy: Policy }

pub fn Setup.machine(self) -> Machine { Machine.new(@frames, @pages, @policy) }

pub fn Setup.with_ratio(self, displace_ratio: Ratio?) -> Setup {
  Setup { ..self, policy: Policy { ..@policy, displace_ratio } }
}

pub const ratios: List<Ratio?> = [none, 2, 3, 8]
pub const off_and_on: List<Ratio?> = [none, 2]

pub type Step =
  | load(node: Int, page: Int)
  | store(node: Int, page: Int)
  | release(page: Int)
  | set_frames(node: Int, count: Int)

pub type Small = Int where 0 <= it <= 3

// A setup and steps in a form that can be generated and shrunk.
pub data Sketch {
  frames: [Small; 3],
  last_page: Small,
  scan_interval: Small,
  cooling_sweeps: Small,
  reads_to_replicate: numa.ReadCount?,
  steps: List<(Action, Small, Small)>,
}

pub type Action = load | load_twice | store | release | set_frames

pub fn Sketch.expand(self) -> (Setup, List<Step>) {
  policy = Policy {
    scan_interval: numa.Interval.of(@scan_interval),
    cooling_sweeps: @cooling_sweeps,
    reads_to_replicate: @reads_to_replicate,
  }

  var steps = List<Step>()
  for (action, any_node, any_page) in @steps {
    (node, page) = (any_node % 3, any_page % (@last_page + 1))
    match action {
      :load => steps.push(:load(node, page))
      :load_twice => steps.grow_by(2, :load(node, page))
      :store => steps.push(:store(node, page))
      :release => steps.push(:release(page))
      :set_frames => steps.push(:set_frames(node, any_page))
    }
  }

  (Setup { frames: @frames.map(count => Int(count)), pages: @last_page + 1, policy }, steps)
}

// A longer run than generated lists give. Each page has a favorite node and a share of writes, and
// those change now and then.
pub fn long_run(seed: Int) -> (Setup, List<Step>) {
  var rng = random.new(seed)
  nodes = [1, 2, 3, 4, 5, numa.max_nodes][seed % 6]
  pages = 1 + rng.below(10)
  most_frames = 1 + 3 * pages / nodes
  var frames = List<Int>()
  for _ in 0..nodes { frames.push(rng.below(most_frames + 1)) }
  policy = Policy {
    scan_interval: 1 + rng.below(3),
    cooling_sweeps: rng.below(4),
    reads_to_replicate: numa.ReadCount.of(1 + rng.below(7)),
    seed,
  }

  var steps = List<Step>(), habits = List.filled(pages, (0, 0.0, 0.0))
  for _ in 0..1000 {
    page = rng.below(pages)
    if rng.chance(0.03) {
      habits[page] = (rng.below(nodes), 0.9 * F64(rng.below(2)), [0.0, 0.03, 0.5][rng.below(3)])
    }

    (favorite, loyalty, write_share) = habits[page]
    node = if rng.chance(loyalty) { favorite } else { rng.below(nodes) }
    if rng.chance(0.01) {
      steps.push(:release(page))
    } else if rng.chance(write_share) {
      steps.push(:store(node, page))
    } else {
      steps.push(:load(node, page))
    }
  }

  (Setup { frames, pages, policy }, steps)
}

// A long run in which nodes lend frames now and then, and often get them all back. Some of the
// counts are out of range.
pub fn lending_run(seed: Int) -> (Setup, List<Step>) {
  (crowded, plain_steps) = long_run(seed)
  var rng = random.stream(seed, 1), steps = List<Step>()

  // A node needs some frames to spare, if one loan is to evict several replicas.
  spare = rng.below(5)
  setup = Setup { ..crowded, frames: crowded.frames.map(count => count + spare) }
  for step in plain_steps {
    steps.push(step)
    if step is :load(node, _) and rng.chance(0.05) {
      most = setup.frames[node]
      steps.push(:set_frames(node, if rng.chance(0.5) { most } else { rng.below(most + 3) - 1 }))
    }
  }

  (setup, steps)
}

// Returns what the step read or wrote, or none if it was refused for lack of frames or for its
// count.
pub fn perform(edit machine: Machine, step: Step, value: u64) -> u64? {
  {
    match step {
      :load(node, page) => return machine.read(node, page)
      :store(node, page) => machine.write(node, page, value)
      :release(page) => machine.release(page)
      :set_frames(node, count) => machine.set_frames(node, count) catch numa.FrameCountError(_) {
        return none
      }
    }
  } catch :out_of_frames {
    return none
  }

  value
}
