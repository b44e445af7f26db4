// The general facts about counts and sums that the other proofs share. They're about positions, and
// know nothing of items, conditions or searches. It's a module of its own so that both kinds.stet
// and proved.stet can use it, while the package's users can't.

import ../kinds { are_apart, is_group, placed_by }
import ../matching { held_by }

// Terms for groups of positions.

pub spec fn is_in(holder: Size?, group: [Size]) -> Bool { holder is some(role) and group.has(role) }

pub spec fn is_among(position: Int, group: [Size]) -> Bool {
  any member in group { member == position }
}

pub spec fn is_in_any(position: Int, groups: [List<Size>]) -> Bool {
  any group in groups { is_among(position, group) }
}

pub spec fn is_flagged(group: [Size], flags: [Bool]) -> Bool {
  is_group(group, flags.size) and every position, flag in flags { group.has(position) == flag }
}

pub spec fn group_of(flags: [Bool]) -> [Size] {
  require flags.size <= 1 << 56
  claim is_flagged(result, flags) and result.size <= flags.size

  last = flags.last() else return []
  rest = group_of(flags[..flags.size - 1])
  if last { rest + [Size(flags.size - 1)] } else { rest }
}

pub spec fn flagged_outside(flags: [Bool], group: [Size]) -> List<Size> {
  require flags.size <= 1 << 56
  claim result.size <= flags.size
  claim every role, flag in flags { result.has(role) == (flag and not group.has(role)) }

  group_of(flags).filter(role => not group.has(role))
}

// The group without `top`, if that's its last member. An induction over positions steps down by it.
pub spec fn below(group: [Size], top: Int) -> [Size] {
  if group.last() is some(last) and last == top { group[..group.size - 1] } else { group }
}

// Counts.

// Some of the positions that match are as many as the matches only if they're all of them.
pub proof fn part_is_counted<T: Exact>(part: [Size], values: [T], matches: fn(T) -> Bool) {
  require is_group(part, values.size) and every at in part { matches(values[at]) }
  claim part.size <= values.count(matches)
  claim (part.size == values.count(matches))
    == every at, value in values { part.has(at) == matches(value) }

  if values.is_empty() { return }
  last = values.size - 1
  part_is_counted(below(part, last), values[..last], matches)
}

// If one list matches wherever the other does, it has more matches, or just the same ones.
pub proof fn compare_counts<A: Exact, B: Exact>(
  few: [A],
  is_few: fn(A) -> Bool,
  many: [B],
  is_many: fn(B) -> Bool,
) {
  require few.size == many.size and every at, value in few {
    if is_few(value) { is_many(many[at]) }
  }

  claim few.count(is_few) <= many.count(is_many)
  claim (few.count(is_few) == many.count(is_many)) == every at, value in many {
    if is_many(value) { is_few(few[at]) }
  }

  if few.is_empty() { return }
  compare_counts(few[..few.size - 1], is_few, many[..many.size - 1], is_many)
}

// A group's items can be counted one role at a time.
pub proof fn count_by_role(holders: [Size?], group: [Size], role_count: Int) {
  require is_group(group, role_count)
  claim holders.count(holder => is_in(holder, group)) == group.sum(role => held_by(holders, role))

  last = group.last() else return
  rest = group[..group.size - 1]
  count_by_role(holders, rest, role_count)
  prove every holder in holders {
    is_in(holder, group) == (is_in(holder, rest) or holder == last)
  }

  count_one_more_role(holders, rest, last)
}

proof fn count_one_more_role(holders: [Size?], group: [Size], role: Size) {
  require not group.has(role)
  claim holders.count(holder => is_in(holder, group) or holder == role)
    == holders.count(holder => is_in(holder, group)) + held_by(holders, role)
}

pub proof fn count_with_free(holders: [Size?], group: [Size]) {
  claim holders.count(holder => holder is none or is_in(holder, group))
    == holders.count(holder => holder is none) + holders.count(holder => is_in(holder, group))
}

pub proof fn count_placed_and_free(role_of: [Size?]) {
  claim placed_by(role_of) + role_of.count(filled => filled is none) == role_of.size
}

pub proof fn held_are_counted(group: [Size], holders: [Size?], roles: [Size]) {
  require is_group(group, holders.size)
  require every item, holder in holders {
    is_in(holder, roles) == (group.has(item) and holder is not none)
  }

  claim group.count(item => holders.get(item) is some(some(_)))
    == holders.count(holder => is_in(holder, roles))

  if holders.is_empty() { return }
  last = holders.size - 1
  held_are_counted(below(group, last), holders[..last], roles)
}

pub proof fn places_more_outside(fewer: [Size?], more: [Size?], group: [Size]) {
  require fewer.size == more.size
  require every item, holder in fewer {
    if holder is not none and not is_in(holder, group) {
      more[item] is not none and not is_in(more[item], group)
    }
  }

  claim placed_by(fewer) - fewer.count(holder => is_in(holder, group))
    <= placed_by(more) - more.count(holder => is_in(holder, group))

  if fewer.is_empty() { return }
  places_more_outside(fewer[..fewer.size - 1], more[..more.size - 1], group)
}

// Sums.

pub proof fn sum_is_less(group: [Size], low: fn(Size) -> Int, high: fn(Size) -> Int) {
  require every role in group { low(role) <= high(role) }
  require any role in group { low(role) < high(role) }
  claim group.sum(low) < group.sum(high)
}

pub proof fn sum_of_two<T: Exact>(
  values: [T],
  both: fn(T) -> Int,
  one: fn(T) -> Int,
  other: fn(T) -> Int,
) {
  require every value in values { both(value) == one(value) + other(value) }
  claim values.sum(both) == values.sum(one) + values.sum(other)
}

// A group that has every role of some weight outweighs any other, unless that has them all too.
pub proof fn compare_sums(group: [Size], whole: [Size], size: Int, weight: fn(Size) -> Int) {
  decreases group.size + whole.size
  require is_group(group, size) and is_group(whole, size)
  require every role in whole { weight(role) >= 0 }
  require every role in group { whole.has(role) or weight(role) == 0 }
  claim group.sum(weight) <= whole.sum(weight)
  claim if group.sum(weight) == whole.sum(weight) {
    every role in whole { group.has(role) or weight(role) == 0 }
  }

  if group.is_empty() and whole.is_empty() { return }
  top = max(Int(group.last() else 0), Int(whole.last() else 0))
  compare_sums(below(group, top), below(whole, top), size, weight)
}

pub proof fn sum_by_position<T: Exact>(
  values: [T],
  value_of: fn(T) -> Int,
  weight: fn(Int) -> Int,
) {
  require every at, value in values { weight(at) == value_of(value) }
  claim values.sum(value_of) == range_list(0, values.size).sum(weight)

  if values.is_empty() { return }
  sum_by_position(values[..values.size - 1], value_of, weight)
}

// `weight` spreads a group's values over all of the positions, with 0 between them.
pub proof fn sum_over_group(
  group: [Size],
  size: Int,
  value_of: fn(Size) -> Int,
  weight: fn(Int) -> Int,
) {
  decreases size
  require size >= 0 and is_group(group, size)
  require every member in group { weight(member) == value_of(member) }
  require every at in 0..size { is_among(at, group) or weight(at) == 0 }
  claim group.sum(value_of) == range_list(0, size).sum(weight)

  if size == 0 { return }
  sum_over_group(below(group, size - 1), size - 1, value_of, weight)
}

// If each position of some weight is in just one of the parts, the parts weigh as much as the
// whole.
pub proof fn parts_add_up<T: Exact>(
  parts: [T],
  groups: [List<Size>],
  size: Int,
  total_of: fn(T) -> Int,
  weight: fn(Int) -> Int,
) {
  require size >= 0 and groups.size == parts.size
  require every at, group in groups {
    is_group(group, size) and total_of(parts[at]) == group.sum(member => weight(member))
  }

  require every i in 0..groups.size {
    every j in 0..i { are_apart(groups[j], groups[i]) }
  }

  claim parts.sum(total_of)
    == range_list(0, size).sum(at => if is_in_any(at, groups) { weight(at) } else { 0 })

  last = groups.last() else return
  rest = groups[..groups.size - 1]
  parts_add_up(parts[..parts.size - 1], rest, size, total_of, weight)
  sum_over_group(
    last,
    size,
    member => weight(member),
    at => if is_among(at, last) { weight(at) } else { 0 },
  )
  sum_of_two(
    range_list(0, size),
    at => if is_in_any(at, groups) { weight(at) } else { 0 },
    at => if is_in_any(at, rest) { weight(at) } else { 0 },
    at => if is_among(at, last) { weight(at) } else { 0 },
  )
}
