test "each node hands out its own frames, and no more" {
  var frames = Frames.new([2, 0, 1])
  expect frames.allocate(0, 10) == 0 and frames.allocate(0, 11) == 1
  expect frames.allocate(0, 12) is none and frames.allocate(1, 12) is none
  expect frames.allocate(2, 13) == 2
  expect [frames.used(0), frames.used(1), frames.used(2)] == [2, 0, 1]
  expect [frames.load(0), frames.load(1), frames.load(2)] == [10, 11, 13]
}

test "a frame that's used again keeps nothing of its last page" {
  var frames = Frames.new([1])
  expect frames.allocate(0, 0) == 0
  frames.store(0, 7)
  frames.free(0, 0)
  expect frames.used(0) == 0
  expect frames.allocate(0, 0) == 0 and frames.load(0) == 0
}

test "a lent frame isn't handed out until it comes back" {
  var frames = Frames.new([3, 1])
  expect frames.allocate(0, 10) == 0
  frames.set_count(0, 1)
  expect frames.count(0) == 1 and frames.max_count(0) == 3 and frames.used(0) == 1
  expect frames.is_full(0) and frames.allocate(0, 11) is none
  expect frames.count(1) == 1 and not frames.is_full(1)

  frames.free(0, 0)
  expect frames.allocate(0, 11) == 0 and frames.allocate(0, 12) is none

  frames.set_count(0, 3)
  expect frames.allocate(0, 12) == 1 and frames.allocate(0, 13) == 2 and frames.is_full(0)
}

test "each node's replicas of equal waits are offered oldest first, whichever ones leave" {
  var frames = Frames.new([3, 1])
  for node in [0, 0, 0, 1] {
    frame = frames.allocate(Size(node), 0) else panic("there's room")
    frames.mark_replica(Size(node), frame, page: 10 + frame, wait: waits.shortest)
  }

  expect frames.slowest_replica(0) == 10
  frames.unmark_replica(0, 1)
  frames.free(0, 1)
  frames.free(0, 0)
  expect frames.slowest_replica(0) == 12
  frames.unmark_replica(0, 2)
  expect frames.slowest_replica(0) is none and frames.slowest_replica(1) == 13
}
