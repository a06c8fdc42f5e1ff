test "a page is placed where it's first touched, and every node sees what's written" {
  var machine = Machine.new([2, 2], 4)
  expect machine.home(3) is none
  expect machine.read(1, 3) == 0
  machine.write(0, 3, 42)
  expect machine.home(3) == 1 and machine.read(0, 3) == 42 and machine.read(1, 3) == 42
}

test "new pages spill to the next node with room, until there's none" {
  var machine = Machine.new([1, 1, 0, 1], 4)
  for page in 0..3 { machine.write(1, page, 1) }
  expect [machine.home(0), machine.home(1), machine.home(2)] == [1, 3, 0]

  before = machine
  expect machine.write(1, 3, 1) fails AccessError.out_of_frames
  expect machine.read(1, 3) fails AccessError.out_of_frames
  expect machine == before
}

test "a released page gives back its frame, and starts again from 0" {
  var machine = Machine.new([1], 2)
  machine.write(0, 0, 9)
  machine.release(0)
  machine.release(0)
  expect machine.home(0) is none and machine.frames_used(0) == 0
  expect machine.read(0, 0) == 0 and machine.frames_used(0) == 1
}

test "nodes and pages that don't exist are refused" {
  var machine = Machine.new([1, 1], 2)
  bad = each(-1, 2, Int.min_value(), Int.max_value())
  expect machine.read(bad, 0) fails AccessError.no_such_node(_)
  expect machine.write(bad, 0, 1) fails AccessError.no_such_node(_)
  expect machine.frames_used(bad) fails AccessError.no_such_node(_)
  expect machine.read(0, bad) fails AccessError.no_such_page(_)
  expect machine.write(0, bad, 1) fails AccessError.no_such_page(_)
  expect machine.release(bad) fails AccessError.no_such_page(_)
  expect machine.home(bad) fails AccessError.no_such_page(_)
}

test "a machine that can't be built is refused" {
  expect Machine.new([], 1) fails SetupError.node_count(0)
  expect Machine.new(List.filled(65, 1), 1) fails SetupError.node_count(65)
  expect Machine.new([1], 0) fails SetupError.page_count(0)
  expect Machine.new([1], max_pages + 1) fails SetupError.page_count(_)
  expect Machine.new([2, -1], 1) fails SetupError.frame_count
  expect Machine.new([max_frames, 1], 1) fails SetupError.frame_count
  expect Machine.new([Int.max_value(), Int.max_value()], 1) fails SetupError.frame_count
}
