test "a role takes its first candidates, up to its limit" {
  var matching = Matching.new(3, 1)
  expect matching.fill([[0, 1, 2]], [2]) == [false]
  expect matching.holders == [some(0), some(0), none]
}

test "earlier items move along a chain to make room" {
  var matching = Matching.new(3, 3)
  expect matching.fill([[0, 1], [1, 2], [0]], [1, 1, 1]) == [false, false, false]
  expect matching.holders == [some(2), some(0), some(1)]
}

test "the search backs out of a dead end" {
  var matching = Matching.new(3, 3)
  expect matching.fill([[0], [1, 2], [0, 1]], [1, 1, 1]) == [false, false, false]
  expect matching.holders == [some(0), some(2), some(1)]
}

test "the starved roles are those with room, and those that hold what they need" {
  var matching = Matching.new(3, 3)
  expect matching.fill([[0], [1, 2], [0]], [1, 1, 1]) == [true, false, true]
}

test "higher limits leave every role with as many items as it had" {
  candidates: List<List<Size>> = [[0, 1, 2], [0]]
  var matching = Matching.new(3, 2)
  _ = matching.fill(candidates, [0, 1])
  _ = matching.fill(candidates, [3, 1])
  expect matching.holders == [some(1), some(0), some(0)] and matching.loads == [2, 1]
}

test "the crowded roles are those that a free item could get into by a chain" {
  candidates: List<List<Size>> = [[0, 3], [0, 1], [2]]
  var matching = Matching.new(4, 3)
  _ = matching.fill(candidates, [1, 1, 1])
  expect matching.crowded(candidates) == [true, true, false]
}

test "dealing starts with the role that has the least choice, and moves nothing" {
  var matching = Matching.new(3, 4)
  matching.deal_free_items([[0, 1, 2], [0, 1], [0], [0]], [1, 1, 1, 1])
  expect matching.holders == [some(2), some(1), some(0)] and matching.loads == [1, 1, 1, 0]
}

test "a fresh deal goes by what each role has left to spare, and by what the others can use" {
  // Role 1 goes first. That leaves role 3 nothing to spare, and item 2 is no use to any but role 0.
  candidates: List<List<Size>> = [[0, 2, 4], [3], [0, 1, 4], [3, 4]]
  fresh = Matching.new(5, 4).dealt_afresh(candidates, [1, 1, 2, 1])
  expect fresh.holders == [some(2), some(2), some(0), some(1), some(3)]
}

test "starting over takes a deal that places more" {
  candidates: List<List<Size>> = [[0, 1], [0]]
  var matching = Matching.new(2, 2)
  start = copy matching
  _ = matching.fill(candidates, [1, 0])
  matching.start_over(start, candidates, [1, 1])
  expect matching.holders == [some(1), some(0)]
}

test "starting over leaves each role as many items as it had at the start" {
  // A fresh deal would give both of their items to role 0, and role 1 would lose one.
  candidates: List<List<Size>> = [[0, 1], [0, 1], [2]]
  var matching = Matching.new(3, 3)
  _ = matching.fill(candidates, [1, 1, 0])
  start = copy matching
  matching.start_over(start, candidates, [2, 1, 1])
  expect matching.holders == start.holders
}

test "a matching of some holders leaves out those that don't qualify or don't fit" {
  matching = Matching.of([0, 0, 1, 1, none], [[0, 1], [3, 4]], [1, 5])
  expect matching.holders == [some(0), none, none, some(1), none] and matching.loads == [1, 1]
}
