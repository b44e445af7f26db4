test "each item's choices are the roles that it's a candidate for" {
  expect choices_of([[0, 2], [], [2]], 4) == [[0], [], [0, 2], []]
}
