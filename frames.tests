test "each node hands out its own frames, and no more" {
  var frames = Frames.new([2, 0, 1])
  expect frames.allocate(0, 10) == 0 and frames.allocate(0, 11) == 1
  expect frames.allocate(0, 12) is none and frames.allocate(1, 12) is none
  expect frames.allocate(2, 13) == 2
  expect [frames.used(0), frames.used(1), frames.used(2)] == [2, 0, 1]
  expect [frames.load(0), frames.load(1), frames.load(2)] == [10, 11, 13]
}

test "a frame that's used again keeps nothing of its last page" {
  var frames = Frames.new([1])
  expect frames.allocate(0, 0) == 0
  frames.store(0, 7)
  frames.free(0, 0)
  expect frames.used(0) == 0
  expect frames.allocate(0, 0) == 0 and frames.load(0) == 0
}
