// Why the items' order doesn't change a refusal: the gaps are counts, and only one group is the
// smallest of the worst.
part of proved

// Each is as short as the other, so each includes the other.
proof fn shortages_agree<Item>(
  one: Shortage,
  other: Shortage,
  items: [Item],
  shuffled: [Item],
  roles: [Role<Item>],
) {
  require is_permutation(items, shuffled)
  require one.is_real(items, roles) and one.is_worst(items, roles)
  require other.is_real(shuffled, roles) and other.is_worst(shuffled, roles)
  claim one.roles == other.roles
    and one.role_names == other.role_names
    and one.needed == other.needed
  claim is_permutation(picked(one.candidates, items), picked(other.candidates, shuffled))

  same_members_sorted(one.roles, other.roles, (a, b) => a < b)
  picked_are_filtered(one.candidates, items, item => is_candidate(item, one.roles, roles))
  picked_are_filtered(other.candidates, shuffled, item => is_candidate(item, one.roles, roles))
}

proof fn surpluses_agree<Item>(
  one: Surplus,
  other: Surplus,
  items: [Item],
  shuffled: [Item],
  roles: [Role<Item>],
) {
  require is_permutation(items, shuffled)
  require one.is_real(items, roles) and one.is_worst(items, roles)
  require other.is_real(shuffled, roles) and other.is_worst(shuffled, roles)
  claim one.roles == other.roles
    and one.role_names == other.role_names
    and one.places == other.places
  claim is_permutation(picked(one.items, items), picked(other.items, shuffled))
  claim is_permutation(picked(one.unusable, items), picked(other.unusable, shuffled))

  same_members_sorted(one.roles, other.roles, (a, b) => a < b)
  picked_are_filtered(one.items, items, item => is_confined(item, one.roles, roles))
  picked_are_filtered(other.items, shuffled, item => is_confined(item, one.roles, roles))
  picked_are_filtered(one.unusable, items, item => is_unusable(item, roles))
  picked_are_filtered(other.unusable, shuffled, item => is_unusable(item, roles))
}

proof fn picked_are_filtered<T: Exact>(group: [Size], values: [T], matches: fn(T) -> Bool) {
  require is_group(group, values.size)
  require every at, value in values { group.has(at) == matches(value) }
  claim identical(picked(group, values), values.filter(matches))

  if values.is_empty() { return }
  last = values.size - 1
  rest = below(group, last)
  picked_are_filtered(rest, values[..last], matches)
  prove identical(picked(rest, values), picked(rest, values[..last]))
}
