// Lists with enough roles, and long enough chains of moves, for the shortcuts to come into play.
import kinds { Role, assign, report }
import random

import ../test/helpers/spans { Span, covers, joined, moved, ranked }

fn roles() -> List<Role<Span>> {
  List.filled_by(40, role => Role.exactly(40, "{role}", covers(_, role)))
}

fn shuffled(take items: List<Span>, seed: u64) -> List<Span> {
  var rng = random.new(seed)
  rng.shuffle(edit items)
  items
}

test "each item gets the role of its rank, if no other assignment is legal" (seed: u64) {
  items = shuffled(ranked(40, 40, down: 10), seed)
  expect assign(items, roles(), :refused) is :assigned(assignment)
    and assignment.role_of == items.map(item => item.home)
}

test "without an item of one rank, the roles from there up are short" (seed: u64) {
  var items = ranked(40, 40, down: 10)
  items.remove(20 * 40)
  [shortage] = report(shuffled(items, seed), roles(), :refused).shortages
    else panic("there's just one shortage")

  expect shortage.roles == List.filled_by(20, at => Size(20 + at))
  expect shortage.needed == 800 and shortage.candidates.size == 799
}

fn expect_741_to_move(items: [Span]) {
  earlier = items.map(item => item.home)
  found = report(items, roles(), :refused, earlier)
  expect found.is_acceptable()
  expect assign(items, roles(), :refused, earlier) == :assigned(found.draft)
  expect moved(earlier, found.draft.role_of) == 741
}

test "new items at one end move as few of the others as they can" {
  items = joined(40, 40, down: 1, up: 1)
  expect_741_to_move(each(items, items.reversed()))
}

test "they move as few when the items are shuffled" (seed: u64) {
  expect_741_to_move(shuffled(joined(40, 40, down: 1, up: 1), seed))
}
