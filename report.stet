// Finds a report, once the conditions have been called. As in search.stet, nothing here is generic.
part of kinds

// A report, with the matchings and the flagged roles that it was read from.
data Findings {
  report: Report,
  at_minimums: ProofOnly<Matching>,
  is_starved: ProofOnly<List<Bool>>,
  at_maximums: ProofOnly<Matching>,
  is_open: ProofOnly<List<Bool>>,
}

// Fills the roles as `solve` does, but carries on past a shortage. No role loses an item on the way
// from the minimums to the maximums, so the draft is the best by both measures.
fn Problem.findings(self, extras: Extras) -> Findings {
  claim @has_filled(result) and @lists_draft(result.report, result.at_maximums, extras)
  claim @lists_unusable(result.report.unusable)
  claim @lists_shortages(result.report.shortages, result.is_starved)

  var matching = Matching.new(@item_count, @quotas.size)
  is_starved = matching.fill(@candidates, @minimums())
  spec at_minimums = matching
  is_open = matching.fill(@candidates, @maximums())
  spec at_maximums = matching

  lacking = @lacking(matching)
  to_remove = if extras is :refused { matching.holders.count(holder => holder is none) } else { 0 }
  found = Report {
    shortages: @shortages(is_starved),
    surpluses: if to_remove == 0 { [] } else { @surpluses(matching) },
    unusable: @unusable(),
    to_add: lacking.sum(count => i128(count)),
    to_remove,
    lacking,
    draft: Assignment { role_of: matching.holders },
  }

  Findings {
    report: found,
    at_minimums: proof_only(at_minimums),
    is_starved: proof_only(is_starved),
    at_maximums: proof_only(at_maximums),
    is_open: proof_only(is_open),
  }
}

// Any item links the starved roles that it qualifies for.
fn Problem.shortages(self, is_starved: [Bool]) -> List<Shortage> {
  proved require is_starved.size == @quotas.size
  claim @lists_shortages(result, is_starved)

  split(@candidates, is_starved, List.filled(@item_count, true)).map(cluster => Shortage {
    roles: cluster.roles,
    role_names: cluster.roles.map(role => @quotas[role].name),
    needed: cluster.roles.sum(role => i128(@quotas[role].min)),
    candidates: cluster.items,
  })
}

// Only the competing items link the crowded roles. Those roles are the same in any matching that
// places as many items as possible, so the minimums have no say in them.
fn Problem.surpluses(self, matching: Matching) -> List<Surplus> {
  proved require matching.is_valid(@candidates) and matching.holders.size == @item_count

  is_crowded = matching.crowded(@candidates)
  is_competing = matching.holders.map(holder => holder is not some(role) or is_crowded[role])
  split(@candidates, is_crowded, is_competing).map(cluster => Surplus {
    items: cluster.items,
    unusable: [],
    roles: cluster.roles,
    role_names: cluster.roles.map(role => @quotas[role].name),
    places: cluster.items.count(item => matching.holders[item] is not none),
  })
}

// Returns how far each role is below its minimum.
fn Problem.lacking(self, matching: Matching) -> List<Size> {
  proved require matching.loads.size == @quotas.size

  List.filled_by(@quotas.size, role => Size(max(@quotas[role].min - matching.loads[role], 0)))
}

// The claims above are written in these terms.

// The roles were filled as far as their minimums allow, and from there as far as their maximums do.
spec fn Problem.has_filled(self, findings: Findings) -> Bool {
  findings.at_minimums.is_valid(@candidates)
    and findings.at_minimums.holders.size == @item_count
    and @is_starved(findings.at_minimums, findings.is_starved)
    and findings.at_maximums.is_valid(@candidates)
    and findings.at_maximums.grew_from(findings.at_minimums)
    and @is_filled(findings.at_maximums, findings.is_open)
}

spec fn Problem.lists_draft(self, found: Report, matching: Matching, extras: Extras) -> Bool {
  free = matching.holders.count(holder => holder is none)
  found.draft.role_of == matching.holders
    and found.lacking.size == @quotas.size
    and matching.loads.size == @quotas.size
    and (every role, count in found.lacking {
      count == max(@quotas[role].min - matching.loads[role], 0)
    })
    and found.to_add == found.lacking.sum(count => Int(count))
    and found.to_remove == if extras is :refused { free } else { 0 }
}

// The shortages are the clusters of the starved roles.
spec fn Problem.lists_shortages(self, shortages: [Shortage], is_starved: [Bool]) -> Bool {
  is_split(
    shortages.map(found => found.cluster()),
    @candidates,
    is_starved,
    List.filled(@item_count, true),
  )
    and every found in shortages {
      @lists_names(found.roles, found.role_names)
        and found.needed == found.roles.sum(role => @quotas.get(role)?.min else 0)
    }
}

spec fn Shortage.cluster(self) -> Cluster { Cluster { roles: @roles, items: @candidates } }

spec fn Problem.lists_names(self, group: [Size], names: [Text]) -> Bool {
  names.size == group.size
    and every at, role in group { role < @quotas.size and names[at] == @quotas[role].name }
}
