// Why no draft is better than a report's.
part of kinds

proof fn draft_is_best<Item>(
  findings: Findings,
  problem: Problem,
  items: [Item],
  roles: [Role<Item>],
  extras: Extras,
) {
  require problem.stands_for(items, roles) and problem.has_filled(findings)
  require problem.lists_draft(findings.report, findings.at_maximums, extras)

  spec found = findings.report
  spec starved = group_of(findings.is_starved)
  claim found.counts_its_draft(items, roles, extras)
  claim found.to_add == shortfall(starved, items, roles)
  claim is_best_draft(found.draft.role_of, items, roles)

  draft = findings.at_maximums.holders
  sum_by_position(found.lacking, count => Int(count), role => lack_of(role, draft, roles))
  only_starved_roles_lack(starved, findings, problem, items, roles)
  prove every other: List<Size?> {
    if is_draft(other, items, roles) {
      total_lack(other, roles) >= shortfall(starved, items, roles)
        and placed_by(other) <= placed_by(draft)
    }
  } by {
    // Any draft lacks at least what the starved roles are short by.
    shortfall_is_lacking(starved, other, items, roles)
    none_places_more(
      other, findings.at_maximums, findings.is_open, problem.candidates, items, roles,
    )
  }

  shortfall_is_lacking(starved, draft, items, roles)
}

// A draft can only give a group its candidates.
proof fn shortfall_is_lacking<Item>(
  group: [Size],
  role_of: [Size?],
  items: [Item],
  roles: [Role<Item>],
) {
  require is_group(group, roles.size) and is_draft(role_of, items, roles)
  claim shortfall(group, items, roles) <= total_lack(role_of, roles)

  count_by_role(role_of, group, roles.size)
  compare_counts(
    role_of,
    holder => is_in(holder, group),
    items,
    item => is_candidate(item, group, roles),
  )
  prove needed_by(group, roles) - group.sum(role => held_by(role_of, role))
    <= group.sum(role => lack_of(role, role_of, roles))
  sum_over_group(
    group,
    roles.size,
    role => lack_of(role, role_of, roles),
    role => if is_among(role, group) { lack_of(role, role_of, roles) } else { 0 },
  )
}

// At the minimums, the starved roles lack their shortfall and the others lack nothing. No role
// loses an item after that.
proof fn only_starved_roles_lack<Item>(
  starved: [Size],
  findings: Findings,
  problem: Problem,
  items: [Item],
  roles: [Role<Item>],
) {
  require problem.stands_for(items, roles) and problem.has_filled(findings)
  require is_flagged(starved, findings.is_starved)

  spec before = findings.at_minimums.holders
  spec after = findings.at_maximums.holders
  claim total_lack(before, roles) == shortfall(starved, items, roles)
  claim total_lack(after, roles) <= shortfall(starved, items, roles)

  starved_roles_are_shortest(
    starved, findings.at_minimums, findings.is_starved, problem, items, roles,
  )
  sum_over_group(
    starved,
    roles.size,
    role => room_in(role, findings.at_minimums, roles),
    role => lack_of(role, before, roles),
  )
}

// The package's users can call this one, so it has to keep its name and its claims.
pub proof fn lacks_nothing<Item>(role_of: [Size?], roles: [Role<Item>]) {
  claim total_lack(role_of, roles) >= 0
  claim (total_lack(role_of, roles) == 0)
    == every at, role in roles { role.min <= held_by(role_of, at) }
}
