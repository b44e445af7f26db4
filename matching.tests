test "a role takes its first candidates, up to its limit" {
  var matching = Matching.new(3, 1)
  expect matching.fill([[0, 1, 2]], [2]) == [false]
  expect matching.holders == [some(0), some(0), none]
}

test "earlier items move along a chain to make room" {
  var matching = Matching.new(3, 3)
  expect matching.fill([[0, 1], [1, 2], [0]], [1, 1, 1]) == [false, false, false]
  expect matching.holders == [some(2), some(0), some(1)]
}

test "the search backs out of a dead end" {
  var matching = Matching.new(3, 3)
  expect matching.fill([[0], [1, 2], [0, 1]], [1, 1, 1]) == [false, false, false]
  expect matching.holders == [some(0), some(2), some(1)]
}

test "the starved roles are those with room, and those that hold what they need" {
  var matching = Matching.new(3, 3)
  expect matching.fill([[0], [1, 2], [0]], [1, 1, 1]) == [true, false, true]
}

test "higher limits leave every role with as many items as it had" {
  candidates: List<List<Size>> = [[0, 1, 2], [0]]
  var matching = Matching.new(3, 2)
  _ = matching.fill(candidates, [0, 1])
  _ = matching.fill(candidates, [3, 1])
  expect matching.holders == [some(1), some(0), some(0)] and matching.loads == [2, 1]
}

test "the crowded roles are those that a free item could get into by a chain" {
  candidates: List<List<Size>> = [[0, 3], [0, 1], [2]]
  var matching = Matching.new(4, 3)
  _ = matching.fill(candidates, [1, 1, 1])
  expect matching.crowded(candidates) == [true, true, false]
}

test "dealing starts with the role that has the least choice, and moves nothing" {
  var matching = Matching.new(3, 4)
  matching.deal([[0, 1, 2], [0, 1], [0], [0]], [1, 1, 1, 1])
  expect matching.holders == [some(2), some(1), some(0)] and matching.loads == [1, 1, 1, 0]
}
