// Small lists with something odd about them. An item is a number.
import kinds { Role, assign, report }

fn is_even(number: Int) -> Bool { number % 2 == 0 }
fn is_among(number: Int, numbers: List<Int>) -> Bool { numbers.has(number) }

test "a position that has no role has no items" {
  :assigned(assignment) =
    assign([2, 3], [Role.exactly(1, "even", is_even)], :allowed) else panic("the list is legal")

  expect assignment.items_in(0) == [0] and assignment.extras() == [1]
  expect assignment.items_in(each(1, 99)).is_empty()
}

test "two roles with the same name each get their own line of a report" {
  roles = [Role.exactly(1, "proof", is_even), Role.exactly(2, "proof", is_even)]
  expect "{report([3], roles, :refused)}" == """
    too few items for proof: 1 needed, 0 found
    too few items for proof: 2 needed, 0 found
    no role for 1 item
    to fix: add 3 items, remove 1 item
    """
}

test "an item whose earlier role has no places doesn't push another out of its own" {
  roles = [Role.at_most(0, "a", is_among(_, [0])), Role.at_most(1, "b", is_among(_, [0, 1]))]
  earlier: List<Size?> = [0, 1]
  expect assign([0, 1], roles, :allowed, earlier) is :assigned(assignment)
    and assignment.role_of == [none, some(1)]

  found = report([0, 1], roles, :refused, earlier)
  expect found.draft.role_of == [none, some(1)]
  expect "{found}" == "too few places for 2 items: 1 in a, b\nto fix: remove 1 item"
}

test "an item leaves a role with no maximum for one that only it can fill" {
  roles = [Role.at_least(1, "a", is_among(_, [0, 1, 2])), Role.exactly(1, "b", is_among(_, [1]))]
  earlier: List<Size?> = [0, 0, 0]
  expect assign([0, 1, 2], roles, :refused, earlier) is :assigned(assignment)
    and assignment.role_of == [some(0), some(1), some(0)]
}

test "an acceptable report keeps an earlier role, and still lists the unusable items" {
  earlier: List<Size?> = [none, none, 0]
  found = report([0, 1, 2], [Role.exactly(1, "even", is_even)], :allowed, earlier)
  expect found.is_acceptable() and found.draft.role_of == earlier and found.unusable == [1]
  expect "{found}" == "nothing to fix"
}
