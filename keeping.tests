import random

fn holders(
  candidates: [List<Size>],
  minimums: [Size],
  maximums: [Size],
  homes: [Size?],
) -> List<Size?> {
  closest(candidates, minimums, maximums, homes).holders
}

test "items stay at home, and the others fill the places that are left" {
  expect holders([[0, 1, 2], [0, 1, 2]], [1, 0], [1, 2], [1, none, 1])
    == [some(1), some(0), some(1)]
}

test "an item leaves a spare place for a required one that nothing else can fill" {
  expect holders([[0, 1], [1]], [0, 1], [2, 1], [0, 0]) == [some(0), some(1)]
}

test "an item moves if that makes room for one that would stay out" {
  expect holders([[0, 1], [0]], [0, 0], [1, 1], [0, none]) == [some(1), some(0)]
}

test "a long chain that moves one item from home beats a short one that moves two" {
  // Role 0 is empty. It can get the free item 5 by way of roles 1 and 2, or of roles 3, 4 and 5.
  candidates: List<List<Size>> = [[0, 2], [0, 1], [1, 5], [2, 3], [3, 4], [4, 5]]
  ones = List<Size>.filled(6, 1)
  expect holders(candidates, ones, ones, [1, 2, 3, none, none, none])
    == [some(1), some(2), some(0), some(3), some(4), some(5)]
}

test "with no items or no roles, nothing is placed" {
  expect holders([[]], [1], [1], []).is_empty()
  expect holders([], [], [], [none]) == [none]
}

// How many items are left out, how many required places are empty, and how many items have moved.
fn rank(matching: Matching, minimums: [Size], homes: [Size?]) -> (Int, Int, Int) {
  (
    matching.holders.count(holder => holder is none),
    List.filled_by(minimums.size, role => max(minimums[role] - matching.loads[role], 0)).sum(),
    List
      .filled_by(
        homes.size,
        item => homes[item] is not none and matching.holders[item] != homes[item],
      )
      .count(has_moved => has_moved),
  )
}

// A shortcut that failed its check would only make `closest` slow, so no proof would notice.
test "the routes pass their check, and lead to as good a draft as the rounds do" (seed: u64) {
  var rng = random.new(seed)
  role_count = 1 + rng.below(8)
  var candidates = List.filled(role_count, List<Size>()), homes = List<Size?>()
  for item in 0..100 {
    (first, last) = (rng.below(role_count), rng.below(3))
    roles = List.filled_by(last + 1, step => Size((first + step) % role_count))
    for role in Set.of(roles) { candidates[role].push(item) }
    homes.push(if rng.below(5) == 0 { none } else { rng.choice(roles) })
  }

  minimums = List.filled_by(role_count, _ => Size(rng.below(200 / role_count)))
  maximums = minimums.map(least => Size(least + rng.below(2) * rng.below(10)))
  var matching = Matching.new(homes.size, role_count)
  var prices = Prices { of_roles: List.filled(role_count, 0), of_staying_out: -1 }

  // On so small a list, the routes often hand back to the rounds, and have to be followed again.
  for _ in 0..=200 {
    (raised, holders) = follow_routes(prices, matching, candidates, minimums, maximums, homes)
    (prices, matching) = (raised, Matching.of(holders, candidates, maximums))
    expect matching.holders == holders
    expect prices.suit_all(matching, candidates, minimums, maximums, homes)
    if prices.of_staying_out == 2 * spare_price { break }
  }

  expect prices.of_staying_out == 2 * spare_price
  expect rank(matching, minimums, homes)
    == rank(closest(candidates, minimums, maximums, homes), minimums, homes)
}
