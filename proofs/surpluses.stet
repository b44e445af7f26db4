// Why each of a report's surpluses is real by itself, and why they add up.
part of kinds

proof fn surpluses_are_real<Item>(
  findings: Findings,
  problem: Problem,
  items: [Item],
  roles: [Role<Item>],
) {
  spec matching = findings.at_maximums
  spec is_crowded = findings.is_crowded

  require problem.stands_for(items, roles) and matching.holders.size == items.size
  require matching.is_valid(problem.candidates) and problem.is_crowded(matching, is_crowded)
  require problem.lists_surpluses(findings.report.surpluses, matching, is_crowded)
  require problem.lists_unusable(findings.report.unusable)
  require findings.report.to_remove == matching.holders.count(holder => holder is none)

  claim findings.report.has_real_surpluses(items, roles)
  claim findings.report.splits_surplus(group_of(is_crowded), items, roles)
  claim every found in findings.report.surpluses {
    every role in found.roles { is_crowded[role] }
  }

  surpluses = findings.report.surpluses
  is_link = competing_flags(matching, is_crowded)
  clusters = surpluses.map(found => found.cluster())
  prove every at, found in surpluses {
    clusters[at].roles == found.roles and clusters[at].items == found.items
  }

  prove every found in surpluses {
    found.cluster().is_whole(problem.candidates, is_crowded, is_link)
  }

  prove every found in surpluses {
    found.is_real_part(items, roles)
      and is_linked(found.roles, found.items, items, roles)
      and found.items.size - found.places == found.items.sum(item => free_weight(item, matching))
  } by {
    crowded_cluster_overflows(found, matching, is_crowded, is_link, problem, items, roles)
    cluster_is_linked(found.cluster(), problem.candidates, is_crowded, is_link, items, roles)
  }

  clusters_are_apart(clusters, problem.candidates, is_crowded, is_link)
  crowded_roles_overflow_most(group_of(is_crowded), matching, is_crowded, problem, items, roles)
  prove every role in 0..roles.size {
    is_crowded[role] == any found in surpluses { found.roles.has(role) }
  }

  groups = surpluses.map(found => found.items)
  parts_add_up(
    surpluses,
    groups,
    items.size,
    found => found.items.size - found.places,
    item => free_weight(item, matching),
  )
  free_are_unusable_or_clustered(
    findings.report.unusable, clusters, groups, matching, is_crowded, is_link, problem,
  )
}

spec fn free_weight(item: Int, matching: Matching) -> Int {
  Int(matching.holders.get(item) is some(none))
}

spec fn are_competing(is_link: [Bool], matching: Matching, is_crowded: [Bool]) -> Bool {
  is_link.size == matching.holders.size
    and every item, links in is_link { links == matching.is_competing(item, is_crowded) }
}

// A cluster is full, and holds all of its items but the free ones.
proof fn crowded_cluster_overflows<Item>(
  found: Surplus,
  matching: Matching,
  is_crowded: [Bool],
  is_link: [Bool],
  problem: Problem,
  items: [Item],
  roles: [Role<Item>],
) {
  require problem.stands_for(items, roles) and matching.holders.size == items.size
  require matching.is_valid(problem.candidates) and problem.is_crowded(matching, is_crowded)
  require are_competing(is_link, matching, is_crowded)
  require found.cluster().is_whole(problem.candidates, is_crowded, is_link)
  require problem.lists_names(found.roles, found.role_names) and found.unusable.is_empty()
  require found.places == found.items.count(item => matching.holders.get(item) is some(some(_)))
  claim found.is_real_part(items, roles)
  claim found.items.size - found.places == found.items.sum(item => free_weight(item, matching))

  cluster_items_compete(found.cluster(), matching, is_crowded, is_link, problem, items, roles)

  held_are_counted(found.items, matching.holders, found.roles)
  count_by_role(matching.holders, found.roles, roles.size)
  sum_same(
    found.roles,
    role => held_by(matching.holders, role),
    role => roles.get(role)?.max else 0,
  )
  crowded_cluster_has_free_item(found.cluster(), matching, is_crowded, is_link, problem)
}

proof fn cluster_items_compete<Item>(
  cluster: Cluster,
  matching: Matching,
  is_crowded: [Bool],
  is_link: [Bool],
  problem: Problem,
  items: [Item],
  roles: [Role<Item>],
) {
  require problem.stands_for(items, roles) and matching.holders.size == items.size
  require matching.is_valid(problem.candidates) and problem.is_crowded(matching, is_crowded)
  require are_competing(is_link, matching, is_crowded)
  require cluster.is_whole(problem.candidates, is_crowded, is_link)
  claim every at, item in items {
    cluster.items.has(at) == competes_for(item, cluster.roles, roles)
  } by {
    // Kept for importers (see AGENTS.md).
    prove if cluster.items.has(at) { is_candidate(item, cluster.roles, roles) }

    // Kept for importers (see AGENTS.md).
    prove if cluster.items.has(at) { is_confined(item, cluster.roles, roles) }

    // Kept for importers (see AGENTS.md).
    holder_accepts_item(at, cluster.roles, matching, problem.candidates, items, roles)
  }

  claim every role in cluster.roles {
    any item in cluster.items { roles[role].accepts(items[item]) }
  } by {
    prove matching.is_wanted(role, is_crowded, problem.candidates)
  }
}

// Otherwise the rest of the crowded roles would do without it.
proof fn crowded_cluster_has_free_item(
  cluster: Cluster,
  matching: Matching,
  is_crowded: [Bool],
  is_link: [Bool],
  problem: Problem,
) {
  require matching.is_valid(problem.candidates) and problem.is_crowded(matching, is_crowded)
  require are_competing(is_link, matching, is_crowded)
  require cluster.is_whole(problem.candidates, is_crowded, is_link)
  claim any item in cluster.items { matching.holders[item] is none }

  if cluster.items.any(item => matching.holders[item] is none) { return }
  rest = flagged_outside(is_crowded, cluster.roles)
  prove every role, items in problem.candidates {
    every item in items {
      if not rest.has(role) {
        matching.holders[item] is some(holder) and not rest.has(holder)
      }
    }
  }

  prove matching.covers_crowded(rest, problem.candidates)
  prove has_flagged(rest, is_crowded)
  prove is_crowded[cluster.roles[0]] and not rest.has(cluster.roles[0])
}

// A free item that qualifies for a role makes it crowded, and so is in its cluster.
proof fn free_are_unusable_or_clustered(
  unusable: [Size],
  clusters: [Cluster],
  groups: [List<Size>],
  matching: Matching,
  is_crowded: [Bool],
  is_link: [Bool],
  problem: Problem,
) {
  spec size = matching.holders.size

  require matching.is_valid(problem.candidates) and problem.is_crowded(matching, is_crowded)
  require size == problem.item_count and problem.lists_unusable(unusable)
  require are_competing(is_link, matching, is_crowded)
  require is_split(clusters, problem.candidates, is_crowded, is_link)
  require groups.size == clusters.size
    and every at, cluster in clusters { groups[at] == cluster.items }

  claim matching.holders.count(holder => holder is none)
    == unusable.size + range_list(0, size)
      .sum(item => if is_in_any(item, groups) { free_weight(item, matching) } else { 0 })

  prove every item, holder in matching.holders {
    if unusable.has(item) { holder is none and not is_in_any(item, groups) }
  }

  prove every role, items in problem.candidates {
    every item in items {
      if matching.holders[item] is none { is_in_any(item, groups) }
    }
  } by {
    prove any cluster in clusters { cluster.roles.has(role) and cluster.items.has(item) }
  }

  sum_over_group(unusable, size, _ => 1, item => Int(is_among(item, unusable)))
  sum_of_two(
    range_list(0, size),
    item => free_weight(item, matching),
    item => Int(is_among(item, unusable)),
    item => if is_in_any(item, groups) { free_weight(item, matching) } else { 0 },
  )
}

// The starved roles can gain nothing on the way to the maximums, so they still hold all of their
// candidates, and no free item could get into one.
proof fn starved_roles_stay_closed<Item>(
  findings: Findings,
  problem: Problem,
  items: [Item],
  roles: [Role<Item>],
) {
  require problem.stands_for(items, roles) and problem.has_filled(findings)
  claim findings.at_maximums.is_closed(findings.is_starved, problem.candidates)

  starved = group_of(findings.is_starved)
  starved_roles_are_shortest(
    starved, findings.at_minimums, findings.is_starved, problem, items, roles,
  )
  shortfall_is_within_room(starved, findings.at_maximums, problem.candidates, items, roles)
  sum_le(
    starved,
    role => room_in(role, findings.at_maximums, roles),
    role => room_in(role, findings.at_minimums, roles),
  )
  prove every at, item in items {
    if is_candidate(item, starved, roles) { is_in(findings.at_maximums.holders[at], starved) }
  }
}

// An item that was in both would qualify for a role of the shortage, which the surplus would have.
proof fn troubles_share_no_item<Item>(found: Report, items: [Item], roles: [Role<Item>]) {
  require every shortage in found.shortages { shortage.is_real(items, roles) }
  require every surplus in found.surpluses { surplus.is_real_part(items, roles) }
  require every shortage in found.shortages {
    every surplus in found.surpluses { are_apart(shortage.roles, surplus.roles) }
  }

  claim every shortage in found.shortages {
    every surplus in found.surpluses { are_apart(shortage.candidates, surplus.items) }
  }
}
