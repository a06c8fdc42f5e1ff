const rules = Rules { cooling_off: 10, reads_to_replicate: 3 }

fn remote(node: Node, time: Time = 1) -> Sample {
  Sample { node, is_remote: true, is_write: true, time }
}

fn local(node: Node) -> Sample { Sample { ..remote(node), is_remote: false } }

fn reading(node: Node) -> Sample { Sample { ..remote(node), is_write: false } }

// Returns the decision on the last sample.
fn decision(start: History, samples: [Sample]) -> Decision {
  var word = start
  for sample in samples[..samples.size - 1] { word = word.after_sample(sample) }
  word.decide(samples[samples.size - 1], rules)
}

test "the second sample in a row from a remote node moves a page" {
  node = Node(each(0, 1, 63))
  expect decision(blank, [remote(node)]) == :leave
  expect decision(blank, [remote(node), remote(node)]) == :move
  expect decision(blank, [remote(node), remote(2), remote(node)]) == :leave
  expect decision(blank, [remote(node), local(2), remote(node)]) == :leave
  expect decision(blank, [local(node), remote(node)]) == :leave
}

test "a cooling-off period ends on time, however late it began" {
  start = Time(each(1, 1 << 32, (1 << 53) - 12))
  cooling = blank.cooling_from(start)
  expect decision(cooling, [remote(1, start + 1), remote(1, start + 10)]) == :leave
  expect decision(cooling, [remote(1, start + 1), remote(1, start + 11)]) == :move
}

test "three reads from more than one node replicate a page" {
  expect decision(blank, [reading(1), reading(2)]) == :leave
  expect decision(blank, [reading(1), reading(2), reading(3)]) == :replicate
  expect decision(blank, [reading(1), reading(2), reading(2)]) == :replicate
  expect decision(blank, [reading(1)] + List.filled(each(2..20), reading(2))) == :replicate
}

test "a page with one reader moves once it's read-only, and isn't replicated" {
  expect decision(blank, [reading(1), reading(1)]) == :leave
  expect decision(blank, List.filled(each(3..20), reading(1))) == :move
}

test "a write starts the count of reads again, whether or not it's sampled" {
  expect decision(blank, [reading(1), reading(2), remote(3)]) == :leave
  expect decision(blank, [reading(1), remote(2), reading(3), reading(1)]) == :leave

  written = blank.after_sample(reading(1)).after_sample(reading(2)).after_write()
  expect decision(written, [reading(3), reading(1)]) == :leave
}
