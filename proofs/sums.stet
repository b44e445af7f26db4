// Ways to regroup a sum over positions.
part of kinds

spec fn is_among(position: Int, group: [Size]) -> Bool {
  any member in group { member == position }
}

proof fn sum_by_position<T: Exact>(values: [T], value_of: fn(T) -> Int, weight: fn(Int) -> Int) {
  require every at, value in values { weight(at) == value_of(value) }
  claim values.sum(value_of) == range_list(0, values.size).sum(weight)

  if values.is_empty() { return }
  sum_by_position(values[..values.size - 1], value_of, weight)
}

// `weight` spreads a group's values over all of the positions, with 0 between them.
proof fn sum_over_group(
  group: [Size],
  size: Int,
  value_of: fn(Size) -> Int,
  weight: fn(Int) -> Int,
) {
  decreases size
  require size >= 0 and is_group(group, size)
  require every member in group { weight(member) == value_of(member) }
  require every at in 0..size { is_among(at, group) or weight(at) == 0 }
  claim group.sum(value_of) == range_list(0, size).sum(weight)

  if size == 0 { return }
  sum_over_group(below(group, size - 1), size - 1, value_of, weight)
}

// If each position of some weight is in just one of the parts, the parts weigh as much as the
// whole.
proof fn parts_add_up<T: Exact>(
  parts: [T],
  groups: [List<Size>],
  size: Int,
  total_of: fn(T) -> Int,
  weight: fn(Int) -> Int,
) {
  require size >= 0 and groups.size == parts.size
  require every at, group in groups {
    is_group(group, size) and total_of(parts[at]) == group.sum(member => weight(member))
  }

  require every i in 0..groups.size {
    every j in 0..i { are_apart(groups[j], groups[i]) }
  }

  claim parts.sum(total_of)
    == range_list(0, size).sum(at => if is_in_any(at, groups) { weight(at) } else { 0 })

  last = groups.last() else return
  rest = groups[..groups.size - 1]
  parts_add_up(parts[..parts.size - 1], rest, size, total_of, weight)
  sum_over_group(
    last,
    size,
    member => weight(member),
    at => if is_among(at, last) { weight(at) } else { 0 },
  )
  sum_of_two(
    range_list(0, size),
    at => if is_in_any(at, groups) { weight(at) } else { 0 },
    at => if is_in_any(at, rest) { weight(at) } else { 0 },
    at => if is_among(at, last) { weight(at) } else { 0 },
  )
}

spec fn is_in_any(position: Int, groups: [List<Size>]) -> Bool {
  any group in groups { is_among(position, group) }
}

proof fn sum_of_two<T: Exact>(
  values: [T],
  both: fn(T) -> Int,
  one: fn(T) -> Int,
  other: fn(T) -> Int,
) {
  require every value in values { both(value) == one(value) + other(value) }
  claim values.sum(both) == values.sum(one) + values.sum(other)
}
