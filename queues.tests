test "each queue's frames come out oldest first, whichever ones leave or come back" {
  var queues = Queues.new(4, 2)
  for frame in 0..3 { queues.push(0, u32(frame)) }
  queues.push(1, 3)
  expect queues.oldest(0) == 0
  queues.remove(1)
  queues.remove(1)
  queues.remove(0)
  queues.push(0, 0)
  expect queues.oldest(0) == 2
  queues.remove(2)
  expect queues.oldest(0) == 0
  queues.remove(0)
  expect queues.oldest(0) is none and queues.oldest(1) == 3
}
