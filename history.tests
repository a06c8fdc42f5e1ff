const rules = Rules { cooling_off: 10 }

fn remote(node: Node, time: Time = 1) -> Sample { Sample { node, is_remote: true, time } }

fn local(node: Node) -> Sample { Sample { ..remote(node), is_remote: false } }

// Returns the decision on the last sample.
fn decision(start: History, samples: [Sample]) -> Decision {
  var word = start
  for sample in samples[..samples.size - 1] { word = word.after_sample(sample) }
  word.decide(samples[samples.size - 1], rules)
}

test "the second sample in a row from a remote node moves a page" {
  node = Node(each(0, 1, 63))
  expect decision(blank, [remote(node)]) == :leave
  expect decision(blank, [remote(node), remote(node)]) == :move
  expect decision(blank, [remote(node), remote(2), remote(node)]) == :leave
  expect decision(blank, [remote(node), local(2), remote(node)]) == :leave
  expect decision(blank, [local(node), remote(node)]) == :leave
}

test "a cooling-off period ends on time, however late it began" {
  start = Time(each(1, 1 << 32, (1 << 53) - 12))
  cooling = cooling_from(start)
  expect decision(cooling, [remote(1, start + 1), remote(1, start + 10)]) == :leave
  expect decision(cooling, [remote(1, start + 1), remote(1, start + 11)]) == :move
}
