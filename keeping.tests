fn holders(
  candidates: [List<Size>],
  minimums: [Size],
  maximums: [Size],
  homes: [Size?],
) -> List<Size?> {
  closest(candidates, minimums, maximums, homes).holders
}

test "items stay at home, and the others fill the places that are left" {
  expect holders([[0, 1, 2], [0, 1, 2]], [1, 0], [1, 2], [1, none, 1])
    == [some(1), some(0), some(1)]
}

test "an item leaves a spare place for a required one that nothing else can fill" {
  expect holders([[0, 1], [1]], [0, 1], [2, 1], [0, 0]) == [some(0), some(1)]
}

test "an item moves if that makes room for one that would stay out" {
  expect holders([[0, 1], [0]], [0, 0], [1, 1], [0, none]) == [some(1), some(0)]
}

test "a long chain that moves one item from home beats a short one that moves two" {
  // Role 0 is empty. It can get the free item 5 by way of roles 1 and 2, or of roles 3, 4 and 5.
  candidates: List<List<Size>> = [[0, 2], [0, 1], [1, 5], [2, 3], [3, 4], [4, 5]]
  ones = List<Size>.filled(6, 1)
  expect holders(candidates, ones, ones, [1, 2, 3, none, none, none])
    == [some(1), some(2), some(0), some(3), some(4), some(5)]
}

test "with no items or no roles, nothing is placed" {
  expect holders([[]], [1], [1], []).is_empty()
  expect holders([], [], [], [none]) == [none]
}
