// Why the draft with the least penalty is as good as any, and moves the fewest items.
part of kinds

proof fn penalties_agree(
  problem: Problem,
  minimums: [Size],
  maximums: [Size],
  homes: [Size?],
  earlier: [Size?],
) {
  require problem.are_homes(homes, earlier)
  require minimums.size == problem.quotas.size and maximums.size == problem.quotas.size
  require every role, quota in problem.quotas {
    minimums[role] == quota.min
      and if quota.max is some(max) { maximums[role] == max } else { maximums[role] > homes.size }
  }

  claim every role_of: List<Size?> {
    problem.is_draft(role_of) == keeping.is_possible(role_of, problem.candidates, maximums, homes)
  }

  claim every role_of: List<Size?> {
    if role_of.size == homes.size {
      problem.penalty(role_of, earlier) == keeping.penalty(role_of, minimums, homes)
    }
  } by {
    prove problem.moved_by(role_of, earlier) == keeping.moves_in(role_of, homes)
    sum_same(
      range_list(0, minimums.size),
      role => problem.lack_of(role, role_of),
      role => keeping.empty_in(role, role_of, minimums),
    )
  }
}

// The problem's terms mean the same as those for the items and roles.
proof fn terms_agree<Item>(
  role_of: [Size?],
  earlier: [Size?],
  problem: Problem,
  items: [Item],
  roles: [Role<Item>],
) {
  require problem.stands_for(items, roles)

  spec moved = moved_by(role_of, earlier, items, roles)
  claim problem.is_draft(role_of) == is_draft(role_of, items, roles)
  claim problem.moved_by(role_of, earlier) == moved and 0 <= moved <= items.size
  claim problem.penalty(role_of, earlier)
    == keeping.spare_price * (items.size - placed_by(role_of) + total_lack(role_of, roles)) + moved

  prove every item in 0..items.size {
    problem.has_earlier_role(item, earlier) == has_earlier_role(item, earlier, items, roles)
  } by {
    if earlier.get(item) is some(some(role)) {
      count_same(
        range_list(0, item),
        other => problem.could_stay(other, role, earlier),
        other => could_stay(other, role, earlier, items, roles),
      )
    }
  }

  sum_same(
    range_list(0, roles.size),
    role => problem.lack_of(role, role_of),
    role => lack_of(role, role_of, roles),
  )
}

// One draft is the best by both measures, so a draft that's worse by either has a higher penalty.
proof fn closest_is_as_good<Item>(
  closest: List<Size?>,
  best: List<Size?>,
  earlier: [Size?],
  problem: Problem,
  items: [Item],
  roles: [Role<Item>],
) {
  require problem.stands_for(items, roles) and is_best_draft(best, items, roles)
  require problem.is_closest(closest, earlier)
    or (closest == best and problem.moved_by(best, earlier) == 0)
  claim placed_by(closest) == placed_by(best)
    and total_lack(closest, roles) == total_lack(best, roles)
  claim is_best_draft(closest, items, roles) and moves_fewest(closest, earlier, items, roles)

  terms_agree(closest, earlier, problem, items, roles)
  terms_agree(best, earlier, problem, items, roles)

  // The best draft has no lower a penalty.
  if closest != best { penalty_is_least(closest, best, earlier, problem) }

  // And all of the moves together weigh less than one place.
  prove placed_by(closest) == placed_by(best)
    and total_lack(closest, roles) == total_lack(best, roles)
  prove every other: List<Size?> {
    if is_draft(other, items, roles)
        and total_lack(other, roles) <= total_lack(closest, roles)
        and placed_by(other) >= placed_by(closest) {
      moved_by(closest, earlier, items, roles) <= moved_by(other, earlier, items, roles)
    }
  } by {
    terms_agree(other, earlier, problem, items, roles)
  }
}

// In a lemma of its own, this takes no long search.
proof fn penalty_is_least(
  closest: [Size?],
  other: List<Size?>,
  earlier: [Size?],
  problem: Problem,
) {
  require problem.is_closest(closest, earlier) and problem.is_draft(other)
  claim problem.penalty(closest, earlier) <= problem.penalty(other, earlier)
}

proof fn filled_roles_are_a_best_draft<Item>(
  matching: Matching,
  is_open: [Bool],
  problem: Problem,
  items: [Item],
  roles: [Role<Item>],
) {
  require problem.stands_for(items, roles) and matching.holders.size == items.size
  require matching.is_valid(problem.candidates) and problem.is_filled(matching, is_open)
  require problem.meets_quotas(matching)
  claim is_best_draft(matching.holders, items, roles)

  lacks_nothing(matching.holders, roles)
  prove every other: List<Size?> {
    if is_draft(other, items, roles) {
      total_lack(other, roles) >= 0 and placed_by(other) <= placed_by(matching.holders)
    }
  } by {
    none_places_more(other, matching, is_open, problem.candidates, items, roles)
  }
}

pub proof fn lacks_nothing<Item>(role_of: [Size?], roles: [Role<Item>]) {
  claim total_lack(role_of, roles) >= 0
  claim (total_lack(role_of, roles) == 0)
    == every at, role in roles { role.min <= held_by(role_of, at) }
}

proof fn as_good_is_legal<Item>(
  draft: [Size?],
  legal: [Size?],
  items: [Item],
  roles: [Role<Item>],
  extras: Extras,
) {
  require is_draft(draft, items, roles) and is_legal(legal, items, roles, extras)
  require placed_by(draft) == placed_by(legal)
    and total_lack(draft, roles) == total_lack(legal, roles)
  claim is_legal(draft, items, roles, extras)

  lacks_nothing(draft, roles)
  lacks_nothing(legal, roles)
}

proof fn redraft_is_as_good<Item>(
  found: Report,
  plain: Report,
  earlier: [Size?],
  problem: Problem,
  items: [Item],
  roles: [Role<Item>],
  extras: Extras,
) {
  require problem.stands_for(items, roles) and problem.is_redraft(found, plain, earlier)
  require plain.counts_its_draft(items, roles, extras)
    and is_best_draft(plain.draft.role_of, items, roles)
  claim found.counts_its_draft(items, roles, extras)
    and is_best_draft(found.draft.role_of, items, roles)
  claim moves_fewest(found.draft.role_of, earlier, items, roles)

  closest_is_as_good(found.draft.role_of, plain.draft.role_of, earlier, problem, items, roles)
}
