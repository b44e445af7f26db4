// Why no other assignment places more items, and no other group makes a better refusal.
part of kinds

// No role lacks anything, and no draft places more items.
proof fn filled_roles_are_a_best_draft<Item>(
  matching: Matching,
  is_open: [Bool],
  problem: Problem,
  items: [Item],
  roles: [Role<Item>],
) {
  require problem.stands_for(items, roles) and matching.holders.size == items.size
  require matching.is_valid(problem.candidates) and problem.is_filled(matching, is_open)
  require problem.meets_quotas(matching)
  claim is_best_draft(matching.holders, items, roles)

  lacks_nothing(matching.holders, roles)
  prove every other: List<Size?> {
    if is_draft(other, items, roles) {
      total_lack(other, roles) >= 0 and placed_by(other) <= placed_by(matching.holders)
    }
  } by {
    none_places_more(other, matching, is_open, problem.candidates, items, roles)
  }
}

// Once every item has a role, none is free for a group to overflow by.
proof fn no_group_overflows<Item>(
  matching: Matching,
  problem: Problem,
  items: [Item],
  roles: [Role<Item>],
) {
  require problem.stands_for(items, roles) and matching.holders.size == items.size
  require matching.is_valid(problem.candidates) and problem.meets_maximums(matching)
  claim every group: List<Size> {
    if not matching.holders.has(none) and is_limited(group, roles) {
      overflow(group, items, roles) <= 0
    }
  } by {
    overflow_is_within_extras(group, matching, problem.candidates, items, roles)
  }
}

// The roles that aren't flagged are full, and the flagged ones hold all of their candidates. So no
// assignment gives more items to either kind.
proof fn none_places_more<Item>(
  role_of: [Size?],
  matching: Matching,
  is_open: [Bool],
  candidates: [List<Size>],
  items: [Item],
  roles: [Role<Item>],
) {
  require are_candidates(candidates, items, roles) and matching.holders.size == items.size
  require matching.is_valid(candidates) and matching.is_closed(is_open, candidates)
  require every at, role in roles { is_open[at] or role.max == matching.loads[at] }
  require is_draft(role_of, items, roles)
  claim placed_by(role_of) <= placed_by(matching.holders)

  full = group_of(is_open.map(flag => not flag))
  count_by_role(role_of, full, roles.size)
  count_by_role(matching.holders, full, roles.size)
  sum_le(full, role => held_by(role_of, role), role => held_by(matching.holders, role))
  places_more_outside(role_of, matching.holders, full)
}

// How many more items a role needs than it holds.
spec fn room_in<Item>(role: Size, matching: Matching, roles: [Role<Item>]) -> Int {
  (roles.get(role)?.min else 0) - held_by(matching.holders, role)
}

// A group's candidates include all that it holds. So it's short by no more than its room, and by
// that much just if it holds them all.
proof fn shortfall_is_within_room<Item>(
  group: [Size],
  matching: Matching,
  candidates: [List<Size>],
  items: [Item],
  roles: [Role<Item>],
) {
  require are_candidates(candidates, items, roles) and matching.holders.size == items.size
  require matching.is_valid(candidates) and is_group(group, roles.size)

  spec room = group.sum(role => room_in(role, matching, roles))
  claim shortfall(group, items, roles) <= room
  claim (shortfall(group, items, roles) == room) == every at, item in items {
    if is_candidate(item, group, roles) { is_in(matching.holders[at], group) }
  }

  count_by_role(matching.holders, group, roles.size)
  prove room == needed_by(group, roles) - group.sum(role => held_by(matching.holders, role))
  compare_counts(
    matching.holders,
    holder => is_in(holder, group),
    items,
    item => is_candidate(item, group, roles),
  )
}

// Once every role has its minimum, none has any room.
proof fn no_group_is_short<Item>(
  matching: Matching,
  problem: Problem,
  items: [Item],
  roles: [Role<Item>],
) {
  require problem.stands_for(items, roles) and matching.holders.size == items.size
  require matching.is_valid(problem.candidates) and problem.meets_quotas(matching)
  claim every group: List<Size> {
    if is_group(group, roles.size) { shortfall(group, items, roles) <= 0 }
  } by {
    shortfall_is_within_room(group, matching, problem.candidates, items, roles)
  }
}

proof fn starved_roles_are_worst<Item>(
  found: Shortage,
  matching: Matching,
  is_starved: [Bool],
  problem: Problem,
  items: [Item],
  roles: [Role<Item>],
) {
  require problem.stands_for(items, roles) and matching.holders.size == items.size
  require matching.is_valid(problem.candidates) and problem.is_starved(matching, is_starved)
  require is_flagged(found.roles, is_starved) and found.is_real(items, roles)
  claim found.is_worst(items, roles)

  part_is_counted(found.candidates, items, item => is_candidate(item, found.roles, roles))
  starved_roles_are_shortest(found.roles, matching, is_starved, problem, items, roles)
}

// The starved roles have all of the room, and hold all of their candidates. A group that's as short
// has to do the same, and so it includes them.
proof fn starved_roles_are_shortest<Item>(
  starved: [Size],
  matching: Matching,
  is_starved: [Bool],
  problem: Problem,
  items: [Item],
  roles: [Role<Item>],
) {
  require problem.stands_for(items, roles) and matching.holders.size == items.size
  require matching.is_valid(problem.candidates) and problem.is_starved(matching, is_starved)
  require is_flagged(starved, is_starved)

  spec gap = shortfall(starved, items, roles)
  claim gap == starved.sum(role => room_in(role, matching, roles))
  claim is_shortest(starved, items, roles)

  candidates = problem.candidates
  shortfall_is_within_room(starved, matching, candidates, items, roles)
  prove gap == starved.sum(role => room_in(role, matching, roles))
  prove every group: List<Size> {
    if is_group(group, roles.size) {
      shortfall(group, items, roles) <= gap
        and if shortfall(group, items, roles) == gap { includes(group, starved) }
    }
  } by {
    shortfall_is_within_room(group, matching, candidates, items, roles)
    compare_sums(group, starved, roles.size, role => room_in(role, matching, roles))
    prove if shortfall(group, items, roles) == gap {
      matching.covers_starved(group, candidates, problem.minimums())
    }
  }
}

// An item that's confined to a group is free or held by it, and the group holds no more than its
// places. So it overflows by no more than the free items, and by that much only if those and its
// own are all confined.
proof fn overflow_is_within_extras<Item>(
  group: [Size],
  matching: Matching,
  candidates: [List<Size>],
  items: [Item],
  roles: [Role<Item>],
) {
  require are_candidates(candidates, items, roles) and matching.holders.size == items.size
  require matching.is_valid(candidates) and is_limited(group, roles)
  require every at, role in roles { role.max is not some(max) or matching.loads[at] <= max }

  spec free = matching.holders.count(holder => holder is none)
  claim overflow(group, items, roles) <= free
  claim if overflow(group, items, roles) == free { matching.covers_crowded(group, candidates) }

  count_by_role(matching.holders, group, roles.size)
  sum_le(group, role => held_by(matching.holders, role), role => roles.get(role)?.max else 0)
  compare_counts(
    items,
    item => is_confined(item, group, roles),
    matching.holders,
    holder => holder is none or is_in(holder, group),
  )
}

proof fn crowded_roles_are_worst<Item>(
  found: Surplus,
  matching: Matching,
  is_crowded: [Bool],
  problem: Problem,
  items: [Item],
  roles: [Role<Item>],
) {
  require problem.stands_for(items, roles) and matching.holders.size == items.size
  require matching.is_valid(problem.candidates) and problem.is_crowded(matching, is_crowded)
  require problem.lists_crowded(found, matching, is_crowded) and found.is_real(items, roles)
  claim found.is_worst(items, roles)

  crowded_roles_overflow_most(found.roles, matching, is_crowded, problem, items, roles)
}

// The crowded roles overflow by all of the free items, and any group that does includes them.
proof fn crowded_roles_overflow_most<Item>(
  crowded: [Size],
  matching: Matching,
  is_crowded: [Bool],
  problem: Problem,
  items: [Item],
  roles: [Role<Item>],
) {
  require problem.stands_for(items, roles) and matching.holders.size == items.size
  require matching.is_valid(problem.candidates) and problem.is_crowded(matching, is_crowded)
  require is_flagged(crowded, is_crowded)

  spec gap = matching.holders.count(holder => holder is none)
  claim is_limited(crowded, roles) and overflow(crowded, items, roles) == gap
  claim is_most_crowded(crowded, items, roles)

  count_with_free(matching.holders, crowded)
  count_by_role(matching.holders, crowded, roles.size)
  sum_same(crowded, role => held_by(matching.holders, role), role => roles.get(role)?.max else 0)
  compare_counts(
    items,
    item => is_confined(item, crowded, roles),
    matching.holders,
    holder => holder is none or is_in(holder, crowded),
  )
  prove every group: List<Size> {
    if is_limited(group, roles) {
      overflow(group, items, roles) <= gap
        and if overflow(group, items, roles) == gap { includes(group, crowded) }
    }
  } by {
    overflow_is_within_extras(group, matching, problem.candidates, items, roles)
  }
}
