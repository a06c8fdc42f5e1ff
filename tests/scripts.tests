// Runs short scripts of accesses, for the other tests. Each word of a script is one access:
//
//   1r0      node 1 reads page 0
//   1r0=42   and expects it to hold 42
//   0w2      node 0 writes page 2, which holds 0 before and after
//   0w2=42   node 0 writes 42 to it
//   1w0@1    after this access, the page's home is expected to be node 1
import numa { Access, Machine, Policy, Ratio, ReadCount }

// On frames [2, 2], node 1 gets page 0 and then page 1.
pub const two_replicas = "0w0 0w1 0r0 0r1 1r0 1r1"

data Word { access: Access, value: u64?, home: Int? }

fn parse(word: Str) -> Word {
  (call, home) = word.cut('@')
  (access, value) = call.cut('=')
  Word {
    access: Access { node: access[0] - '0', page: access[2] - '0', is_write: access[1] == 'w' },
    value: value.map(digits => digits.to_u64() else panic("a value is a number")),
    home: home.map(digits => digits.to_int() else panic("a home is a number")),
  }
}

// Runs a script on three pages. The scanner reaches page 0 after accesses 1, 4, 7 and so on.
pub fn run(frames: [Int], script: Str, displace_ratio: Ratio? = none) -> Machine {
  policy = Policy { scan_interval: 1, cooling_sweeps: 0, reads_to_replicate: 2, displace_ratio }
  run_on(Machine.new(frames, 3, policy), script)
}

// Runs a script on one page, which the scanner reaches after every access.
pub fn run_one_page(
  frames: [Int],
  script: Str,
  reads_to_replicate: ReadCount? = 3,
  cooling_sweeps: Size = 0,
) -> Machine {
  policy = Policy { scan_interval: 1, cooling_sweeps, reads_to_replicate }
  run_on(Machine.new(frames, 1, policy), script)
}

// Runs a script on a copy of the machine.
pub fn run_on(start: Machine, script: Str) -> Machine {
  var machine = copy start
  play(edit machine, script)
  machine
}

// Makes a script's accesses by calls, and expects a replay of them to end in the same state.
pub fn play(edit machine: Machine, script: Str) {
  var replayed = copy machine, pending = List<Access>()
  for word in script.words() {
    Word { access, value, home } = parse(word)
    if access.is_write {
      machine.write(access.node, access.page, value else 0)
    } else {
      found = machine.read(access.node, access.page)
      if value is not none { expect found == value }
    }

    if home is not none { expect machine.home(access.page) == home }

    // A replay carries no values, so it stops for a write that has one.
    if access.is_write and value is some(written) {
      replayed.replay(pending)
      pending.clear()
      replayed.write(access.node, access.page, written)
    } else {
      pending.push(access)
    }
  }

  replayed.replay(pending)
  expect replayed == machine
}

pub fn all_holders(machine: Machine) -> List<List<Int>> {
  [machine.holders(0), machine.holders(1), machine.holders(2)]
}
