// Why each of a report's shortages is real by itself, and why they add up.
part of kinds

proof fn shortages_are_real<Item>(
  findings: Findings,
  problem: Problem,
  items: [Item],
  roles: [Role<Item>],
) {
  require problem.stands_for(items, roles) and problem.has_filled(findings)
  require problem.lists_shortages(findings.report.shortages, findings.is_starved)
  require findings.report.to_add == shortfall(group_of(findings.is_starved), items, roles)
  claim findings.report.has_real_shortages(items, roles)
  claim every found in findings.report.shortages {
    every role in found.roles { findings.is_starved[role] }
  }

  claim findings.report.splits_shortage(group_of(findings.is_starved), items, roles)

  shortages = findings.report.shortages
  matching = findings.at_minimums
  is_starved = findings.is_starved
  starved = group_of(is_starved)
  is_link = List.filled(problem.item_count, true)
  clusters = shortages.map(found => found.cluster())
  prove every at, found in shortages {
    clusters[at].roles == found.roles and clusters[at].items == found.candidates
  }

  prove every found in shortages {
    found.cluster().is_whole(problem.candidates, is_starved, is_link)
  }

  prove every found in shortages {
    found.is_real(items, roles)
      and is_linked(found.roles, found.candidates, items, roles)
      and found.needed - found.candidates.size
        == found.roles.sum(role => lack_of(role, matching.holders, roles))
  } by {
    starved_cluster_is_short(found, matching, is_starved, is_link, problem, items, roles)
    cluster_is_linked(found.cluster(), problem.candidates, is_starved, is_link, items, roles)
  }

  clusters_are_apart(clusters, problem.candidates, is_starved, is_link)
  starved_roles_are_shortest(starved, matching, is_starved, problem, items, roles)
  only_starved_roles_lack(starved, findings, problem, items, roles)
  groups = shortages.map(found => found.roles)
  parts_add_up(
    shortages,
    groups,
    roles.size,
    found => found.needed - found.candidates.size,
    role => lack_of(role, matching.holders, roles),
  )
  prove every role in 0..roles.size {
    is_starved[role] == any found in shortages { found.roles.has(role) }
  }

  prove every role in 0..roles.size {
    is_in_any(role, groups) or lack_of(role, matching.holders, roles) == 0
  }

  sum_same(
    range_list(0, roles.size),
    role => if is_in_any(role, groups) { lack_of(role, matching.holders, roles) } else { 0 },
    role => lack_of(role, matching.holders, roles),
  )
}

// A cluster holds all of its candidates. One of its roles has room, or it wouldn't be starved.
proof fn starved_cluster_is_short<Item>(
  found: Shortage,
  matching: Matching,
  is_starved: [Bool],
  is_link: [Bool],
  problem: Problem,
  items: [Item],
  roles: [Role<Item>],
) {
  require problem.stands_for(items, roles) and matching.holders.size == items.size
  require matching.is_valid(problem.candidates) and problem.is_starved(matching, is_starved)
  require is_link.size == items.size and every links in is_link { links }
  require found.cluster().is_whole(problem.candidates, is_starved, is_link)
  require problem.lists_names(found.roles, found.role_names)
  require found.needed == found.roles.sum(role => problem.quotas.get(role)?.min else 0)
  claim found.is_real(items, roles)
  claim found.needed - found.candidates.size
    == found.roles.sum(role => lack_of(role, matching.holders, roles))

  // Kept for importers (see AGENTS.md).
  cluster_has_its_candidates(found.cluster(), problem.candidates, is_starved, is_link, items, roles)

  prove every at, item in items {
    if is_candidate(item, found.roles, roles) { is_in(matching.holders[at], found.roles) }
  }

  part_is_counted(found.candidates, items, item => is_candidate(item, found.roles, roles))
  shortfall_is_within_room(found.roles, matching, problem.candidates, items, roles)
  sum_same(
    found.roles,
    role => room_in(role, matching, roles),
    role => lack_of(role, matching.holders, roles),
  )

  starved_cluster_has_room(found.cluster(), matching, is_starved, is_link, problem)
  sum_is_less(found.roles, _ => 0, role => lack_of(role, matching.holders, roles))
}

proof fn cluster_has_its_candidates<Item>(
  cluster: Cluster,
  candidates: [List<Size>],
  is_member: [Bool],
  is_link: [Bool],
  items: [Item],
  roles: [Role<Item>],
) {
  require are_candidates(candidates, items, roles)
  require is_link.size == items.size and every links in is_link { links }
  require cluster.is_whole(candidates, is_member, is_link)
  claim every at, item in items {
    cluster.items.has(at) == is_candidate(item, cluster.roles, roles)
  }
}

// Otherwise the rest of the starved roles would do without it.
proof fn starved_cluster_has_room(
  cluster: Cluster,
  matching: Matching,
  is_starved: [Bool],
  is_link: [Bool],
  problem: Problem,
) {
  require matching.is_valid(problem.candidates) and problem.is_starved(matching, is_starved)
  require is_link.size == matching.holders.size and every links in is_link { links }
  require cluster.is_whole(problem.candidates, is_starved, is_link)
  claim any role in cluster.roles { matching.loads[role] < problem.quotas[role].min }

  if cluster.roles.any(role => matching.loads[role] < problem.quotas[role].min) { return }
  rest = flagged_outside(is_starved, cluster.roles)
  prove every role, items in problem.candidates {
    if rest.has(role) {
      every item in items { matching.holders[item] is some(holder) and rest.has(holder) }
    }
  }

  prove matching.covers_starved(rest, problem.candidates, problem.minimums())
  prove is_starved[cluster.roles[0]] and not rest.has(cluster.roles[0])
}

// A side that no link leaves would cut the cluster in two.
proof fn cluster_is_linked<Item>(
  cluster: Cluster,
  candidates: [List<Size>],
  is_member: [Bool],
  is_link: [Bool],
  items: [Item],
  roles: [Role<Item>],
) {
  require are_candidates(candidates, items, roles) and is_link.size == items.size
  require cluster.is_whole(candidates, is_member, is_link)
  claim is_linked(cluster.roles, cluster.items, items, roles)

  prove every side: List<Size> {
    if includes(cluster.roles, side) and side.size > 0 and not includes(side, cluster.roles) {
      any link in cluster.items { crosses(items[link], side, cluster.roles, roles) }
    }
  } by {
    prove cluster.roles.has(side[0])
    prove not cuts_no_link(side, candidates, is_member, is_link)
    side_is_crossed(side, cluster, candidates, is_member, is_link, items, roles)
  }
}

proof fn side_is_crossed<Item>(
  side: List<Size>,
  cluster: Cluster,
  candidates: [List<Size>],
  is_member: [Bool],
  is_link: [Bool],
  items: [Item],
  roles: [Role<Item>],
) {
  require are_candidates(candidates, items, roles) and is_link.size == items.size
  require cluster.is_whole(candidates, is_member, is_link) and includes(cluster.roles, side)
  require not cuts_no_link(side, candidates, is_member, is_link)
  claim any link in cluster.items { crosses(items[link], side, cluster.roles, roles) }

  prove every one in 0..candidates.size {
    every other in 0..candidates.size {
      every item, links in is_link {
        if links
            and is_member[other]
            and candidates[one].has(item)
            and candidates[other].has(item)
            and side.has(one)
            and not side.has(other) {
          cluster.items.has(item) and crosses(items[item], side, cluster.roles, roles)
        }
      }
    }
  } by {
    prove cluster.roles.has(one) and cluster.items.has(item)
    prove cluster.roles.has(other)
    shared_item_crosses(item, one, other, side, cluster.roles, candidates, items, roles)
  }
}

proof fn shared_item_crosses<Item>(
  item: Size,
  one: Size,
  other: Size,
  side: [Size],
  group: [Size],
  candidates: [List<Size>],
  items: [Item],
  roles: [Role<Item>],
) {
  require are_candidates(candidates, items, roles)
  require item < items.size and one < roles.size and other < roles.size
  require side.has(one) and candidates[one].has(item)
  require group.has(other) and not side.has(other) and candidates[other].has(item)
  claim crosses(items[item], side, group, roles)
}

// An item that two clusters shared would put a role of one in the other.
proof fn clusters_are_apart(
  clusters: [Cluster],
  candidates: [List<Size>],
  is_member: [Bool],
  is_link: [Bool],
) {
  require is_split(clusters, candidates, is_member, is_link)
  claim every i in 0..clusters.size {
    every j in 0..i {
      comes_before(clusters[j].roles, clusters[i].roles)
        and are_apart(clusters[j].items, clusters[i].items)
    }
  }
}
