// Runs short scripts of accesses, for the other tests here.
import numa { Access, Machine, Policy, Ratio, ReadCount }

// On frames [2, 2], node 1 gets page 0 and then page 1.
pub const two_replicas = "0w0 0w1 0r0 0r1 1r0 1r1"

// "1r0" means that node 1 reads page 0, and "0w2" that node 0 writes page 2.
fn parse(word: Str) -> Access {
  Access { node: word[0] - '0', page: word[2] - '0', is_write: word[1] == 'w' }
}

// Runs a script on three pages. The scanner reaches page 0 after accesses 1, 4, 7 and so on.
pub fn run(frames: [Int], script: Str, displace_ratio: Ratio? = none) -> Machine {
  policy = Policy { scan_interval: 1, cooling_sweeps: 0, reads_to_replicate: 2, displace_ratio }
  run_on(Machine.new(frames, 3, policy), script)
}

// Runs a script on one page, which the scanner reaches after every access.
pub fn run_one_page(
  frames: [Int],
  script: Str,
  reads_to_replicate: ReadCount? = 3,
  cooling_sweeps: Size = 0,
) -> Machine {
  policy = Policy { scan_interval: 1, cooling_sweeps, reads_to_replicate }
  run_on(Machine.new(frames, 1, policy), script)
}

// Runs a script by calls and by a replay, which have to agree.
pub fn run_on(start: Machine, script: Str) -> Machine {
  var called = copy start, replayed = copy start
  trace = script.words().map(word => parse(word))
  for access in trace {
    if access.is_write {
      called.write(access.node, access.page, 0)
    } else {
      _ = called.read(access.node, access.page)
    }
  }

  replayed.replay(trace)
  expect replayed == called
  called
}

pub fn all_holders(machine: Machine) -> List<List<Int>> {
  [machine.holders(0), machine.holders(1), machine.holders(2)]
}
