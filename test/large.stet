// Runs large lists whose shapes would make a simpler search quadratic, or overflow its stack.
import kinds { Outcome, Report, Role }
import random

import ./helpers/spans { Span, covers, moved }

fn roles_of(role_count: Size, min: Size, max: Size) -> List<Role<Span>> {
  List.filled_by(role_count, role => Role.between(min, max, "{role}", covers(_, role)))
}

fn run(name: Str, items: [Span], role_count: Size, min: Size, max: Size) -> Outcome {
  roles = roles_of(role_count, min, max)
  start = Clock.monotonic()
  outcome = kinds.assign(items, roles, extras: :refused)
  Console.print("{name}: {items.size} items, {role_count} roles, {Clock.monotonic() - start}")
  outcome
}

fn report(name: Str, items: [Span], role_count: Size, min: Size, max: Size) -> Report {
  roles = roles_of(role_count, min, max)
  start = Clock.monotonic()
  found = kinds.report(items, roles, extras: :refused)
  lines = "{found}".count("\n") + 1
  Console.print("report on {name}: {lines.with_noun("line")}, {Clock.monotonic() - start}")
  found
}

// Returns how many items leave their earlier roles, or none if the list is refused.
fn moves(name: Str, items: [Span], roles: [Role<Span>], earlier: [Size?]) -> Int? {
  start = Clock.monotonic()
  outcome = kinds.assign(items, roles, :refused, earlier)
  Console.print("earlier roles, {name}: {Clock.monotonic() - start}")
  :assigned(assignment) = outcome else return none
  moved(earlier, assignment.role_of)
}

// Each item that has a choice takes its first role, which another item needs.
fn first_choices(items: [Span]) -> List<Size?> {
  items.map(item => if item.first < item.last { Size(item.first) } else { none })
}

// The numbers of shortages, surpluses and unusable items, and of items to add and to remove.
fn counts(found: Report) -> List<i128> {
  [found.shortages.size, found.surpluses.size, found.unusable.size, found.to_add, found.to_remove]
}

// Each role's first choice is the item that the next one needs, so all of them have to move.
fn staircase(first_role: Int, role_count: Size, width: Size) -> List<Span> {
  List.filled_by(role_count * width, item => {
    role = first_role + (item / width + 1) % role_count
    Span { first: max(role - 1, first_role), last: role }
  })
}

fn main() -> u8 {
  wide = staircase(0, 20, 50_000)
  half_unusable = staircase(0, 20, 25_000) + staircase(20, 20, 25_000)
  triangle = List.filled_by(3_000, item => Span { first: 0, last: 2_999 - item })

  // A round only applies the shortest chains, so this takes a round for each length.
  var every_length = List<Span>()
  for length in 1..=100 { every_length.append(staircase(every_length.size, length, 1)) }

  // Roles that take two items each get one and three by turns.
  var by_turns = List<Span>()
  for role in 0..10_000 {
    by_turns.grow_by(1 + 2 * (role % 2), Span { first: role, last: role })
  }

  // A shortage ends `assign` before these optional roles, whose order of items is slow to
  // rearrange.
  var ranked = List.filled_by(10_000, item => Span { first: 0, last: item }), rng = random.new(1)
  rng.shuffle(edit ranked)
  one_unmet = roles_of(10_000, 0, 1) + [Role.exactly(1, "unmet", covers(_, -1))]

  // Any item can have any role, and each had another than it would get by itself.
  flexible = List.filled(1_000_000, Span { first: 0, last: 19 })
  rotating = List<Size?>.filled_by(1_000_000, item => Size(item % 20))

  // Each item had the role below its own, so one chain has to move them all.
  one_below: List<Size?> = triangle.map(item => Size.of(item.last - 1))

  results = [
    run("many chains", wide, 20, 50_000, 50_000) is :assigned(_),
    run("one long chain", staircase(0, 10_000, 1), 10_000, 1, 1) is :assigned(_),
    run("chains of every length", every_length, every_length.size, 1, 1) is :assigned(_),
    run("one legal assignment among many choices", triangle, 3_000, 1, 1) is :assigned(_),
    run("one item short", wide[1..], 20, 50_000, 50_000) is :too_few_candidates(shortage)
      and shortage.needed == shortage.candidates.size + 1,
    run("one place short in each role", wide, 20, 0, 49_999) is :too_few_places(surplus)
      and surplus.items.size == surplus.places + 20,
    run("half unusable", half_unusable, 20, 0, 24_999) is :too_few_places(surplus)
      and surplus.unusable == surplus.items[500_000..]
      and "{surplus}".starts_with("no role for 500,000 items; too few places for 500,000 items: "),
    counts(report("many chains", wide, 20, 50_000, 50_000)) == [0, 0, 0, 0, 0],
    counts(report("one item short", wide[1..], 20, 50_000, 50_000)) == [1, 0, 0, 1, 0],
    counts(report("half unusable", half_unusable, 20, 0, 24_999)) == [0, 1, 500_000, 0, 500_020],
    counts(report("one long chain", staircase(0, 10_000, 1), 10_000, 2, 2)) == [1, 0, 0, 10_000, 0],
    counts(report("troubles by turns", by_turns, 10_000, 2, 2)) == [5_000, 5_000, 0, 5_000, 5_000],
    counts(report("no items", [], 1_000_000, 1, 1)) == [1_000_000, 0, 0, 1_000_000, 0],
    counts(report("one item for every role", [Span { first: 0, last: 999_999 }], 1_000_000, 1, 1))
      == [1, 0, 0, 999_999, 0],
    counts(kinds.report(ranked, one_unmet, extras: :refused)) == [1, 0, 0, 1, 0],
    moves("all stay", flexible, roles_of(20, 50_000, 50_000), rotating) == 0,
    moves("spare items move", flexible, roles_of(20, 25_000, 1_000_000), List.filled(1_000_000, 0))
      == 475_000,
    moves("many chains", wide, roles_of(20, 50_000, 50_000), first_choices(wide)) == 950_000,
    moves("one long chain", triangle, roles_of(3_000, 1, 1), one_below) == 2_999,
    moves("every length", every_length, roles_of(5_050, 1, 1), first_choices(every_length))
      == 4_950,
    moved(
      rotating,
      kinds.report(flexible, roles_of(20, 60_000, 60_000), :refused, rotating).draft.role_of,
    ) == 0,
  ]

  wrong = results.find(false) else return 0
  Log.line("case {wrong + 1} got the wrong answer")
  1
}
