// Finds a report, once the conditions have been called. As in search.stet, nothing here is generic.
part of kinds

// A report, with the matchings and the flagged roles that it was read from.
data Findings {
  report: Report,
  at_minimums: ProofOnly<Matching>,
  is_starved: ProofOnly<List<Bool>>,
  at_maximums: ProofOnly<Matching>,
  is_open: ProofOnly<List<Bool>>,
  is_crowded: ProofOnly<List<Bool>>,
}

// Fills the roles as `solve` does, but carries on past a shortage. No role loses an item on the way
// from the minimums to the maximums, so the draft is the best by both measures.
fn Problem.findings(self, extras: Extras) -> Findings {
  claim @has_filled(result) and @lists_draft(result.report, result.at_maximums, extras)
  claim @lists_unusable(result.report.unusable)
  claim @lists_shortages(result.report.shortages, result.is_starved)
  claim @lists_surpluses(result.report.surpluses, result.at_maximums, result.is_crowded)
  claim extras is :refused or result.report.surpluses.is_empty()
  claim extras is :allowed or @is_crowded(result.at_maximums, result.is_crowded)
  claim if result.at_maximums.is_closed(result.is_starved, @candidates) {
    every role, is_crowded in result.is_crowded { not (is_crowded and result.is_starved[role]) }
  }

  var matching = Matching.new(@item_count, @quotas.size)
  is_starved = matching.fill(@candidates, @minimums())
  spec at_minimums = matching
  if is_starved.has(true) { @fill_unstarved(edit matching, is_starved, @maximums()) }
  is_open = matching.fill(@candidates, @maximums())
  spec at_maximums = matching

  lacking = @lacking(matching)
  to_remove = if extras is :refused { matching.holders.count(holder => holder is none) } else { 0 }

  // The crowded roles are the same in any matching that places as many items as possible, so the
  // minimums have no say in them.
  is_crowded = if to_remove > 0 {
    matching.crowded(@candidates)
  } else {
    List.filled(@quotas.size, false)
  }

  found = Report {
    shortages: @shortages(is_starved),
    surpluses: @surpluses(matching, is_crowded),
    unusable: @unusable(),
    to_add: lacking.sum(count => i128(count)),
    to_remove,
    lacking,
    draft: Assignment { role_of: matching.holders },
  }

  Findings {
    report: found,
    at_minimums: proof_only(at_minimums),
    is_starved: proof_only(is_starved),
    at_maximums: proof_only(at_maximums),
    is_open: proof_only(is_open),
    is_crowded: proof_only(is_crowded),
  }
}

// Any item links the starved roles that it qualifies for.
fn Problem.shortages(self, is_starved: [Bool]) -> List<Shortage> {
  proved require is_starved.size == @quotas.size
  claim @lists_shortages(result, is_starved)

  split(@candidates, is_starved, List.filled(@item_count, true)).map(cluster => Shortage {
    roles: cluster.roles,
    role_names: cluster.roles.map(role => @quotas[role].name),
    needed: cluster.roles.sum(role => i128(@quotas[role].min)),
    candidates: cluster.items,
  })
}

// Only the competing items link the crowded roles.
fn Problem.surpluses(self, matching: Matching, is_crowded: [Bool]) -> List<Surplus> {
  proved require is_crowded.size == @quotas.size and matching.holders.size == @item_count
  proved require holds_only(matching.holders, @quotas.size)
  claim @lists_surpluses(result, matching, is_crowded)
  claim is_crowded.has(true) or result.is_empty()

  is_competing = matching.holders.map(holder => holder is not some(role) or is_crowded[role])
  split(@candidates, is_crowded, is_competing).map(cluster => Surplus {
    items: cluster.items,
    unusable: [],
    roles: cluster.roles,
    role_names: cluster.roles.map(role => @quotas[role].name),
    places: cluster.items.count(item => matching.holders[item] is not none),
  })
}

// Returns how far each role is below its minimum.
fn Problem.lacking(self, matching: Matching) -> List<Size> {
  proved require matching.loads.size == @quotas.size

  List.filled_by(@quotas.size, role => Size(max(@quotas[role].min - matching.loads[role], 0)))
}

// The claims above are written in these terms.

// The roles were filled as far as their minimums allow, and from there as far as their maximums do.
spec fn Problem.has_filled(self, findings: Findings) -> Bool {
  findings.at_minimums.is_valid(@candidates)
    and findings.at_minimums.holders.size == @item_count
    and @is_starved(findings.at_minimums, findings.is_starved)
    and findings.at_maximums.is_valid(@candidates)
    and findings.at_maximums.grew_from(findings.at_minimums)
    and @is_filled(findings.at_maximums, findings.is_open)
}

spec fn Problem.lists_draft(self, found: Report, matching: Matching, extras: Extras) -> Bool {
  free = matching.holders.count(holder => holder is none)
  found.draft.role_of == matching.holders
    and found.lacking.size == @quotas.size
    and matching.loads.size == @quotas.size
    and (every role, count in found.lacking {
      count == max(@quotas[role].min - matching.loads[role], 0)
    })
    and found.to_add == found.lacking.sum(count => Int(count))
    and found.to_remove == if extras is :refused { free } else { 0 }
}

// The shortages are the clusters of the starved roles.
spec fn Problem.lists_shortages(self, shortages: [Shortage], is_starved: [Bool]) -> Bool {
  is_split(
    shortages.map(found => found.cluster()),
    @candidates,
    is_starved,
    List.filled(@item_count, true),
  )
    and every found in shortages {
      @lists_names(found.roles, found.role_names)
        and found.needed == found.roles.sum(role => @quotas.get(role)?.min else 0)
    }
}

spec fn Shortage.cluster(self) -> Cluster { Cluster { roles: @roles, items: @candidates } }

// The surpluses are the clusters of the crowded roles, with a place for each item that they hold.
spec fn Problem.lists_surpluses(
  self,
  surpluses: [Surplus],
  matching: Matching,
  is_crowded: [Bool],
) -> Bool {
  is_split(
    surpluses.map(found => found.cluster()),
    @candidates,
    is_crowded,
    competing_flags(matching, is_crowded),
  )
    and every found in surpluses {
      @lists_names(found.roles, found.role_names)
        and found.unusable.is_empty()
        and found.places == found.items.count(item => matching.holders.get(item) is some(some(_)))
    }
}

spec fn Surplus.cluster(self) -> Cluster { Cluster { roles: @roles, items: @items } }

spec fn competing_flags(matching: Matching, is_crowded: [Bool]) -> List<Bool> {
  matching.holders.map(holder => holder is not some(role) or is_crowded.get(role) == true)
}
