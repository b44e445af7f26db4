// In these tests an item is a word, and it qualifies for the roles whose letters it has.
import sim
import tasks

import ./tests/helpers { has_letter, role }

fn counts(role: Role<Str>) -> (Size, Size?) { (role.min, role.max) }

test "each way to make a role sets its counts" {
  expect counts(Role.exactly(2, "a", has_letter(_, "a"))) == (2, some(2))
  expect counts(Role.at_least(2, "a", has_letter(_, "a"))) == (2, none)
  expect counts(Role.at_most(2, "a", has_letter(_, "a"))) == (0, some(2))
  expect counts(Role.between(2, 3, "a", has_letter(_, "a"))) == (2, some(3))
}

test "a role's minimum can't be above its maximum" {
  sim.allow_panics(1)
  (min, max) = each((3, 2), (1, 0))
  expect tasks.isolated(() => Role.between(min, max, "a", has_letter(_, "a")).min) fails _
}

test "a role's candidates are the items that meet its condition" {
  role = Role.exactly(1, "a", has_letter(_, "a"))
  expect role.candidates("ab b a".words().list()).items == [0, 2]
}

fn check(words: Str, roles: [Role<Str>], extras: Extras = :allowed) -> Outcome {
  assign(words.words().list(), roles, extras)
}

fn assigned(take role_of: List<Size?>) -> Outcome { :assigned(Assignment { role_of }) }

test "an item that qualifies for two roles goes where it's needed" {
  roles = [role("a", 1, 1), role("b", 2, 2)]
  expect check("ab a b", roles) == assigned([1, 0, 1])
  expect check("b a ab", roles) == assigned([1, 0, 1])
}

test "a role with room to spare leaves another its minimum" {
  expect check("ab ab ab", [role("a", 0, none), role("b", 1, 3)]) == assigned([1, 0, 0])
}

test "an assignment lists each role's items, and the extras" {
  :assigned(assignment) = check("a x a a b", [role("a", 1, 2), role("b", 0, 1), role("c", 0, 1)])
    else panic("the list is legal")

  expect assignment.items_in(0) == [0, 2] and assignment.items_in(1) == [4]
  expect assignment.items_in(2).is_empty()
  expect assignment.extras() == [1, 3]
}

test "a shortage names the roles that compete, and not those that are well supplied" {
  expect check("c ab b c", [role("a", 1, 1), role("c", 1, 1), role("b", 2, 2)])
    == :too_few_candidates(Shortage {
      roles: [0, 2],
      role_names: ["a", "b"],
      needed: 3,
      candidates: [1, 2],
    })
}

test "two roles with the same name are still two roles, and a refusal names both" {
  roles = [role("a", 1, 1), role("a", 1, 1)]
  expect check("a a", roles) == assigned([0, 1])
  expect check("a", roles) is :too_few_candidates(shortage) and shortage.role_names == ["a", "a"]
  expect check("a a a", roles, :refused) is :too_few_places(surplus)
    and surplus.role_names == ["a", "a"]
}

test "an empty list fills only roles that need nothing" {
  expect check("", []) == assigned([])
  expect check("", [role("a", 0, 2)]) == assigned([])
  expect check("", [role("a", 1, 2)])
    == :too_few_candidates(Shortage { roles: [0], role_names: ["a"], needed: 1, candidates: [] })
}

test "huge minimums are added up exactly" {
  roles = List.filled(200, role("a", 1 << 56, none))
  :too_few_candidates(shortage) = check("a", roles) else panic("the list is too short")
  expect shortage.needed == i128(200) << 56
}

test "an item that qualifies for nothing is refused unless extras are allowed" {
  roles = [role("a", 1, none)]
  expect check("a x", roles, :allowed) == assigned([0, none])
  expect check("a x", roles, :refused)
    == :too_few_places(Surplus { items: [1], unusable: [1], roles: [], role_names: [], places: 0 })
}

test "items move to make room before one is called extra" {
  expect check("ab a", [role("a", 1, 1), role("b", 0, 1)], :refused) == assigned([1, 0])
}

test "a surplus names the items that compete, and not those in another full role" {
  roles = [role("a", 0, 1), role("c", 1, 1), role("b", 0, 1)]
  expect check("ab c b a", roles, :refused) == :too_few_places(Surplus {
    items: [0, 2, 3],
    unusable: [],
    roles: [0, 2],
    role_names: ["a", "b"],
    places: 2,
  })
}

test "a role with a maximum of 0 has no places" {
  expect check("a", [role("a", 0, 0)], :refused) == :too_few_places(Surplus {
    items: [0],
    unusable: [],
    roles: [0],
    role_names: ["a"],
    places: 0,
  })
}

test "a shortage is reported ahead of a surplus" {
  expect check("x", [role("a", 1, 1)], :refused) is :too_few_candidates(_)
}

fn message(words: Str) -> Text {
  match check(words, [role("a", 1, 1), role("b", 2, 2)], :refused) {
    :assigned(_) => "accepted"
    :too_few_candidates(shortage) => "{shortage}"
    :too_few_places(surplus) => "{surplus}"
  }
}

test message {
  "b b"        => "too few items for a: 1 needed, 0 found"
  "ab b"       => "too few items for a, b: 3 needed, 2 found"
  "a b b x"    => "no role for 1 item"
  "a a b b"    => "too few places for 2 items: 1 in a"
  "a ab b b x" => "no role for 1 item; too few places for 4 items: 3 in a, b"
}

fn billing() -> Role<Str> { Role.exactly(1, "billing", has_letter(_, "b")) }

fn surplus_of(words: Str, roles: [Role<Str>]) -> Surplus {
  :too_few_places(surplus) = check(words, roles, :refused) else panic("the list has a surplus")
  surplus
}

test "unusable items don't compete for places" {
  (words, unusable) = each(("b b x x x", [2, 3, 4]), ("x b x b x", [0, 2, 4]))
  surplus = surplus_of(words, [billing()])
  expect surplus.items == [0, 1, 2, 3, 4] and surplus.unusable == unusable and surplus.places == 1
  expect "{surplus}" == "no role for 3 items; too few places for 2 items: 1 in billing"
}

test "a surplus of only unusable items names no role" {
  surplus = surplus_of("b x", [billing()])
  expect surplus.items == [1] and surplus.unusable == [1] and surplus.roles.is_empty()
  expect "{surplus}" == "no role for 1 item"
}

test "a surplus of only competing items lists none as unusable" {
  surplus = surplus_of("b b", [billing()])
  expect surplus.items == [0, 1] and surplus.unusable.is_empty()
  expect "{surplus}" == "too few places for 2 items: 1 in billing"
}

test "an unusable item is told apart from those that compete for several roles" {
  contact = Role.between(1, 2, "contact", has_letter(_, "c"))
  surplus = surplus_of("b bc c c x", [billing(), contact])
  expect surplus.items == [0, 1, 2, 3, 4] and surplus.unusable == [4] and surplus.places == 3
  expect "{surplus}" == "no role for 1 item; too few places for 4 items: 3 in billing, contact"
}

test "an item whose only role has no places isn't unusable" {
  surplus = surplus_of("b e x", [billing(), Role.at_most(0, "expired", has_letter(_, "e"))])
  expect surplus.items == [1, 2] and surplus.unusable == [2] and surplus.places == 0
  expect "{surplus}" == "no role for 1 item; too few places for 1 item: 0 in expired"
}

test "a shortage doesn't mention unusable items" {
  expect check("x x", [billing()], :refused) is :too_few_candidates(shortage)
    and "{shortage}" == "too few items for billing: 1 needed, 0 found"
}

test "unusable items and those with no place are all extras, if those are allowed" {
  expect check("b b x x x", [billing()], :allowed) == assigned([0, none, none, none, none])
}
