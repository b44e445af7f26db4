// Why the items' order doesn't change a refusal: the gaps are counts, and only one group is the
// smallest of the worst.
part of proved

proof fn gaps_ignore_order<Item>(items: [Item], shuffled: [Item], roles: [Role<Item>]) {
  require is_permutation(items, shuffled)
  claim every group: List<Size> {
    shortfall(group, items, roles) == shortfall(group, shuffled, roles)
      and overflow(group, items, roles) == overflow(group, shuffled, roles)
  } by {
    permutation_filter(items, shuffled, item => is_candidate(item, group, roles))
    permutation_filter(items, shuffled, item => is_confined(item, group, roles))
  }
}

// Each is as short as the other, so each includes the other.
proof fn shortages_agree<Item>(
  one: Shortage,
  other: Shortage,
  items: [Item],
  shuffled: [Item],
  roles: [Role<Item>],
) {
  require is_permutation(items, shuffled)
  require one.is_real(items, roles) and one.is_worst(items, roles)
  require other.is_real(shuffled, roles) and other.is_worst(shuffled, roles)
  claim one.roles == other.roles
    and one.role_names == other.role_names
    and one.needed == other.needed
  claim is_permutation(picked(one.candidates, items), picked(other.candidates, shuffled))

  gaps_ignore_order(items, shuffled, roles)
  prove shortfall(one.roles, items, roles) == shortfall(other.roles, items, roles)
  same_members_sorted(one.roles, other.roles, (a, b) => a < b)
  picked_are_filtered(one.candidates, items, item => is_candidate(item, one.roles, roles))
  picked_are_filtered(other.candidates, shuffled, item => is_candidate(item, one.roles, roles))
  permutation_filter(items, shuffled, item => is_candidate(item, one.roles, roles))
}

proof fn surpluses_agree<Item>(
  one: Surplus,
  other: Surplus,
  items: [Item],
  shuffled: [Item],
  roles: [Role<Item>],
) {
  require is_permutation(items, shuffled)
  require one.is_real(items, roles) and one.is_worst(items, roles)
  require other.is_real(shuffled, roles) and other.is_worst(shuffled, roles)
  claim one.roles == other.roles
    and one.role_names == other.role_names
    and one.places == other.places
  claim is_permutation(picked(one.items, items), picked(other.items, shuffled))

  gaps_ignore_order(items, shuffled, roles)
  prove overflow(one.roles, items, roles) == overflow(other.roles, items, roles)
  same_members_sorted(one.roles, other.roles, (a, b) => a < b)
  picked_are_filtered(one.items, items, item => is_confined(item, one.roles, roles))
  picked_are_filtered(other.items, shuffled, item => is_confined(item, one.roles, roles))
  permutation_filter(items, shuffled, item => is_confined(item, one.roles, roles))
}

proof fn picked_are_filtered<T: Exact>(group: [Size], values: [T], matches: fn(T) -> Bool) {
  require is_group(group, values.size)
  require every at, value in values { group.has(at) == matches(value) }
  claim identical(picked(group, values), values.filter(matches))

  if values.is_empty() { return }
  last = values.size - 1
  rest = if group.last() is some(at) and at == last { group[..group.size - 1] } else { group }
  picked_are_filtered(rest, values[..last], matches)
  picked_from_start(rest, values, last)
}

proof fn picked_from_start<T: Exact>(group: [Size], values: [T], end: Int) {
  require 0 <= end <= values.size and every at in group { at < end }
  claim identical(picked(group, values[..end]), picked(group, values))

  if not group.is_empty() { picked_from_start(group[..group.size - 1], values, end) }
}
