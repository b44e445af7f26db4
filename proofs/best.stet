// Why no other assignment places more items.
part of kinds

// The roles that aren't flagged are full, and the flagged ones hold all of their candidates. So no
// assignment gives more items to either kind.
proof fn none_places_more<Item>(
  role_of: [Size?],
  matching: Matching,
  is_open: [Bool],
  candidates: [List<Size>],
  items: [Item],
  roles: [Role<Item>],
  extras: Extras,
) {
  require are_candidates(candidates, items, roles) and matching.holders.size == items.size
  require matching.is_valid(candidates) and matching.is_closed(is_open, candidates)
  require every at, role in roles { is_open[at] or role.max == matching.loads[at] }
  require is_legal(role_of, items, roles, extras)
  claim placed_by(role_of) <= placed_by(matching.holders)

  full = group_of(is_open.map(flag => not flag))
  count_by_role(role_of, full, roles.size)
  count_by_role(matching.holders, full, roles.size)
  sum_le(full, role => held_by(role_of, role), role => held_by(matching.holders, role))
  places_more_outside(role_of, matching.holders, full)
}

proof fn places_more_outside(fewer: [Size?], more: [Size?], group: [Size]) {
  require fewer.size == more.size
  require every item, holder in fewer {
    if holder is not none and not is_in(holder, group) {
      more[item] is not none and not is_in(more[item], group)
    }
  }

  claim placed_by(fewer) - fewer.count(holder => is_in(holder, group))
    <= placed_by(more) - more.count(holder => is_in(holder, group))

  if fewer.is_empty() { return }
  places_more_outside(fewer[..fewer.size - 1], more[..more.size - 1], group)
}

spec fn group_of(flags: [Bool]) -> [Size] {
  require flags.size <= 1 << 56
  claim is_flagged(result, flags)

  last = flags.last() else return []
  rest = group_of(flags[..flags.size - 1])
  if last { rest + [Size(flags.size - 1)] } else { rest }
}
