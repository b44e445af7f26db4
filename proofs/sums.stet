// Ways to regroup a sum over positions.
part of kinds

spec fn is_among(position: Int, group: [Size]) -> Bool {
  any member in group { member == position }
}

proof fn sum_by_position<T: Exact>(values: [T], value_of: fn(T) -> Int, weight: fn(Int) -> Int) {
  require every at, value in values { weight(at) == value_of(value) }
  claim values.sum(value_of) == range_list(0, values.size).sum(weight)

  if values.is_empty() { return }
  sum_by_position(values[..values.size - 1], value_of, weight)
}

// `weight` spreads a group's values over all of the positions, with 0 between them.
proof fn sum_over_group(
  group: [Size],
  size: Int,
  value_of: fn(Size) -> Int,
  weight: fn(Int) -> Int,
) {
  decreases size
  require size >= 0 and is_group(group, size)
  require every member in group { weight(member) == value_of(member) }
  require every at in 0..size { is_among(at, group) or weight(at) == 0 }
  claim group.sum(value_of) == range_list(0, size).sum(weight)

  if size == 0 { return }
  sum_over_group(below(group, size - 1), size - 1, value_of, weight)
}
