expect [1, 2, 3, 4, 7, 8].map(accesses => Wait.new(accesses).length()) == [1, 2, 2, 4, 4, 8]
expect Wait.new((1 << 53) - 1).length() == 1 << 52

test "each node's frames come out slowest first, and in a tie oldest first" {
  var ranking = Ranking.new(5, 2)
  for frame, accesses in [4, 1, 1 << 52, 7] { ranking.push(0, u32(frame), Wait.new(accesses)) }
  ranking.push(1, 4, shortest)
  for frame in [2, 0, 3, 1] {
    expect ranking.slowest(0) == u32(frame)
    ranking.remove(0, u32(frame))
  }

  expect ranking.slowest(0) is none and ranking.slowest(1) == 4
}

test "taking out a frame that isn't ranked changes nothing" {
  var ranking = Ranking.new(2, 1)
  ranking.push(0, 0, Wait.new(8))
  before = ranking
  ranking.remove(0, 1)
  expect ranking == before
}
