// Why a stuck matching gives a real shortage or surplus, and why no assignment is then legal.
part of kinds

// An item qualifies for the role that holds it.
proof fn holder_accepts_item<Item>(
  item: Int,
  group: [Size],
  matching: Matching,
  candidates: [List<Size>],
  items: [Item],
  roles: [Role<Item>],
) {
  require are_candidates(candidates, items, roles) and matching.holders.size == items.size
  require matching.is_valid(candidates) and 0 <= item < items.size

  spec holder = matching.holders[item]
  claim if is_in(holder, group) { is_candidate(items[item], group, roles) }
  claim if is_confined(items[item], group, roles) { holder is none or is_in(holder, group) }

  // Kept for importers (see AGENTS.md).
  prove every at, role in roles { role.accepts(items[item]) == candidates[at].has(item) }

  // Kept for importers (see AGENTS.md).
  prove holder is not some(role) or roles[role].accepts(items[item])
}

proof fn starved_roles_are_short<Item>(
  found: Shortage,
  matching: Matching,
  is_starved: [Bool],
  problem: Problem,
  items: [Item],
  roles: [Role<Item>],
) {
  require problem.stands_for(items, roles) and matching.holders.size == items.size
  require matching.is_valid(problem.candidates) and problem.is_starved(matching, is_starved)
  require any role, quota in problem.quotas { matching.loads[role] < quota.min }
  require problem.lists_starved(found, matching, is_starved)
  claim found.is_real(items, roles)

  // Kept for importers (see AGENTS.md).
  prove every at, item in items {
    found.candidates.has(at) == is_candidate(item, found.roles, roles)
  } by {
    // Kept for importers (see AGENTS.md).
    holder_accepts_item(at, found.roles, matching, problem.candidates, items, roles)

    // Kept for importers (see AGENTS.md).
    prove if is_candidate(item, found.roles, roles) { is_in(matching.holders[at], found.roles) }
  }

  count_by_role(matching.holders, found.roles, roles.size)

  // The problem has the roles' minimums.
  sum_same(
    found.roles,
    role => problem.quotas.get(role)?.min else 0,
    role => roles.get(role)?.min else 0,
  )

  // The roles hold all of their candidates, and that's less than their minimums.
  sum_is_less(
    found.roles,
    role => held_by(matching.holders, role),
    role => roles.get(role)?.min else 0,
  )
}

proof fn crowded_roles_overflow<Item>(
  found: Surplus,
  matching: Matching,
  is_crowded: [Bool],
  problem: Problem,
  items: [Item],
  roles: [Role<Item>],
) {
  require problem.stands_for(items, roles) and matching.holders.size == items.size
  require matching.is_valid(problem.candidates) and problem.is_crowded(matching, is_crowded)
  require matching.holders.has(none) and problem.lists_crowded(found, matching, is_crowded)
  claim found.is_real(items, roles)

  // Kept for importers (see AGENTS.md).
  prove every at, item in items {
    found.items.has(at) == is_confined(item, found.roles, roles)
  } by {
    // Kept for importers (see AGENTS.md).
    holder_accepts_item(at, found.roles, matching, problem.candidates, items, roles)

    // Kept for importers (see AGENTS.md).
    prove if matching.is_competing(at, is_crowded) { is_confined(item, found.roles, roles) }
  }

  // Kept for importers (see AGENTS.md).
  prove every role in found.roles {
    any item in found.items { roles[role].accepts(items[item]) }
  } by {
    // Kept for importers (see AGENTS.md).
    prove matching.is_wanted(role, is_crowded, problem.candidates)
  }

  count_by_role(matching.holders, found.roles, roles.size)
  sum_same(
    found.roles,
    role => held_by(matching.holders, role),
    role => roles.get(role)?.max else 0,
  )
}

// A legal assignment would give the short roles more items than qualify for them.
proof fn shortage_is_fatal<Item>(
  found: Shortage,
  role_of: [Size?],
  items: [Item],
  roles: [Role<Item>],
  extras: Extras,
) {
  require found.is_real(items, roles)
  claim not is_legal(role_of, items, roles, extras)

  if not is_legal(role_of, items, roles, extras) { return }
  count_by_role(role_of, found.roles, roles.size)

  // The roles hold at least their minimums, and only hold candidates.
  sum_le(found.roles, role => roles.get(role)?.min else 0, role => held_by(role_of, role))
  part_is_counted(found.candidates, items, item => is_candidate(item, found.roles, roles))
  compare_counts(
    role_of,
    holder => is_in(holder, found.roles),
    items,
    item => is_candidate(item, found.roles, roles),
  )
}

// A legal assignment would put more items in the crowded roles than they have places.
proof fn surplus_is_fatal<Item>(
  found: Surplus,
  role_of: [Size?],
  items: [Item],
  roles: [Role<Item>],
) {
  require found.is_real(items, roles)
  claim not is_legal(role_of, items, roles, :refused)

  if not is_legal(role_of, items, roles, :refused) { return }
  count_by_role(role_of, found.roles, roles.size)

  // The roles hold at most their maximums, and hold every item of the surplus.
  sum_le(found.roles, role => held_by(role_of, role), role => roles.get(role)?.max else 0)
  part_is_counted(found.items, role_of, holder => is_in(holder, found.roles))
}
