// Lists with enough roles, and long enough chains of moves, for the shortcuts to come into play.
import kinds { Role, assign, report }
import random

// An item that qualifies for the roles from `first` to `last`, and belongs in `home` if it has one.
data Item { first: Int, last: Int, home: Size? }

fn qualifies(item: Item, role: Int) -> Bool { item.first <= role <= item.last }

fn roles() -> List<Role<Item>> {
  List.filled_by(40, role => Role.exactly(40, "{role}", qualifies(_, role)))
}

fn shuffled(take items: List<Item>, seed: u64) -> List<Item> {
  var rng = random.new(seed)
  rng.shuffle(edit items)
  items
}

fn ranked() -> List<Item> {
  List.filled_by(1_600, item => {
    rank = Size(item / 40)
    Item { first: rank - 10, last: rank, home: rank }
  })
}

test "each item gets the role of its rank, if no other assignment is legal" (seed: u64) {
  items = shuffled(ranked(), seed)
  expect assign(items, roles(), :refused) is :assigned(assignment)
    and assignment.role_of == items.map(item => item.home)
}

test "without an item of one rank, the roles from there up are short" (seed: u64) {
  var items = ranked()
  items.remove(20 * 40)
  [shortage] = report(shuffled(items, seed), roles(), :refused).shortages
    else panic("there's just one shortage")

  expect shortage.roles == List.filled_by(20, at => Size(20 + at))
  expect shortage.needed == 800 and shortage.candidates.size == 799
}

// One item has left each role, and as many have joined at the low end.
fn joined() -> List<Item> {
  var items = List.filled(40, Item { first: 0, last: 1, home: none })
  for role in 0..40 {
    items.grow_by(39, Item { first: role - 1, last: role + 1, home: role })
  }

  items
}

fn expect_741_to_move(items: [Item]) {
  earlier = items.map(item => item.home)
  found = report(items, roles(), :refused, earlier)
  expect found.is_acceptable()
  expect assign(items, roles(), :refused, earlier) == :assigned(found.draft)

  var moved = 0
  for item, entry in earlier {
    moved += Int(entry is not none and found.draft.role_of[item] != entry)
  }

  expect moved == 741
}

test "new items at one end move as few of the others as they can" {
  expect_741_to_move(each(joined(), joined().reversed()))
}

test "they move as few when the items are shuffled" (seed: u64) {
  expect_741_to_move(shuffled(joined(), seed))
}
