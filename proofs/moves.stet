// Why the draft with the least penalty is as good as any, and moves the fewest items.
part of kinds

// Each term about positions means the same as its namesake in rules.stet.
proof fn terms_agree<Item>(
  role_of: [Size?],
  earlier: [Size?],
  problem: Problem,
  items: [Item],
  roles: [Role<Item>],
) {
  require problem.stands_for(items, roles) and role_of.size == items.size

  spec homes = problem.homes_from(earlier)
  claim if items.size < 1 << 56 {
    keeping.is_draft(role_of, problem.candidates, problem.maximums(), homes)
      == is_draft(role_of, items, roles)
  }

  claim keeping.total_lack(role_of, problem.minimums()) == total_lack(role_of, roles)
  claim keeping.moved_by(role_of, homes) == moved_by(role_of, earlier, items, roles)

  prove every item in 0..items.size {
    problem.has_earlier_role(item, earlier) == has_earlier_role(item, earlier, items, roles)
  } by {
    if earlier.get(item) is some(some(role)) {
      count_same(
        range_list(0, item),
        other => problem.could_stay(other, role, earlier),
        other => could_stay(other, role, earlier, items, roles),
      )
    }
  }

  sum_same(
    range_list(0, roles.size),
    role => keeping.lack_of(role, role_of, problem.minimums()),
    role => lack_of(role, role_of, roles),
  )
}

// The closest draft is worse than another only if it makes up for that by moving fewer items.
proof fn penalty_is_least<Item>(
  closest: List<Size?>,
  other: List<Size?>,
  earlier: [Size?],
  problem: Problem,
  items: [Item],
  roles: [Role<Item>],
) {
  require problem.stands_for(items, roles) and problem.is_closest(closest, earlier)
  require is_draft(other, items, roles)

  spec worse_by =
    placed_by(other) - placed_by(closest) + total_lack(closest, roles) - total_lack(other, roles)
  claim is_draft(closest, items, roles)
  claim keeping.spare_price * worse_by
    <= moved_by(other, earlier, items, roles) - moved_by(closest, earlier, items, roles)

  terms_agree(closest, earlier, problem, items, roles)
  terms_agree(other, earlier, problem, items, roles)
  (minimums, homes) = (problem.minimums(), problem.homes_from(earlier))
  prove keeping.penalty(closest, minimums, homes) <= keeping.penalty(other, minimums, homes)
  count_placed_and_free(closest)

  // Kept for importers (see AGENTS.md).
  count_placed_and_free(other)
}

// One draft is the best by both measures, so a draft that's worse by either has a higher penalty.
proof fn closest_is_as_good<Item>(
  closest: List<Size?>,
  best: List<Size?>,
  earlier: [Size?],
  problem: Problem,
  items: [Item],
  roles: [Role<Item>],
) {
  require problem.stands_for(items, roles) and is_best_draft(best, items, roles)
  require problem.is_closest(closest, earlier)
    or (closest == best and problem.keeps_all(best, earlier))
  claim placed_by(closest) == placed_by(best)
    and total_lack(closest, roles) == total_lack(best, roles)
  claim is_best_draft(closest, items, roles) and moves_fewest(closest, earlier, items, roles)

  if not problem.is_closest(closest, earlier) {
    terms_agree(best, earlier, problem, items, roles)
    return
  }

  penalty_is_least(closest, best, earlier, problem, items, roles)

  // All of the moves together weigh less than one place.
  prove moved_by(best, earlier, items, roles) - moved_by(closest, earlier, items, roles)
    <= items.size

  // So the closest draft can't be worse by even one.
  prove placed_by(closest) == placed_by(best)
    and total_lack(closest, roles) == total_lack(best, roles)
  prove every other: List<Size?> {
    if is_draft(other, items, roles)
        and total_lack(other, roles) <= total_lack(closest, roles)
        and placed_by(other) >= placed_by(closest) {
      moved_by(closest, earlier, items, roles) <= moved_by(other, earlier, items, roles)
    }
  } by {
    penalty_is_least(closest, other, earlier, problem, items, roles)
  }
}

proof fn as_good_is_legal<Item>(
  draft: [Size?],
  legal: [Size?],
  items: [Item],
  roles: [Role<Item>],
  extras: Extras,
) {
  require is_draft(draft, items, roles) and is_legal(legal, items, roles, extras)
  require placed_by(draft) == placed_by(legal)
    and total_lack(draft, roles) == total_lack(legal, roles)
  claim is_legal(draft, items, roles, extras)

  lacks_nothing(draft, roles)
  lacks_nothing(legal, roles)
}

proof fn redraft_is_as_good<Item>(
  found: Report,
  plain: Report,
  earlier: [Size?],
  problem: Problem,
  items: [Item],
  roles: [Role<Item>],
  extras: Extras,
) {
  require problem.stands_for(items, roles) and problem.is_redraft(found, plain, earlier)
  require plain.counts_its_draft(items, roles, extras)
    and is_best_draft(plain.draft.role_of, items, roles)
  claim found.counts_its_draft(items, roles, extras)
    and is_best_draft(found.draft.role_of, items, roles)
  claim moves_fewest(found.draft.role_of, earlier, items, roles)

  closest_is_as_good(found.draft.role_of, plain.draft.role_of, earlier, problem, items, roles)
}
