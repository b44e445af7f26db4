// Finds a report, once the conditions have been called. As in search.stet, nothing here is generic.
part of kinds

// Fills the roles as `solve` does, but carries on past a shortage. No role loses an item on the way
// from the minimums to the maximums, so the draft is the best by both measures.
fn Problem.report(self, extras: Extras) -> Report {
  var matching = Matching.new(@item_count, @quotas.size)
  is_starved = matching.fill(@candidates, @minimums())
  _ = matching.fill(@candidates, @maximums())

  lacking = @lacking(matching)
  to_remove = if extras is :refused { matching.holders.count(holder => holder is none) } else { 0 }
  Report {
    shortages: @shortages(is_starved),
    surpluses: if to_remove == 0 { [] } else { @surpluses(matching) },
    unusable: @unusable(),
    to_add: lacking.sum(count => i128(count)),
    to_remove,
    lacking,
    draft: Assignment { role_of: matching.holders },
  }
}

// Any item links the starved roles that it qualifies for.
fn Problem.shortages(self, is_starved: [Bool]) -> List<Shortage> {
  proved require is_starved.size == @quotas.size

  split(@candidates, is_starved, List.filled(@item_count, true)).map(cluster => Shortage {
    roles: cluster.roles,
    role_names: cluster.roles.map(role => @quotas[role].name),
    needed: cluster.roles.sum(role => i128(@quotas[role].min)),
    candidates: cluster.items,
  })
}

// Only the competing items link the crowded roles. Those roles are the same in any matching that
// places as many items as possible, so the minimums have no say in them.
fn Problem.surpluses(self, matching: Matching) -> List<Surplus> {
  proved require matching.is_valid(@candidates) and matching.holders.size == @item_count

  is_crowded = matching.crowded(@candidates)
  is_competing = matching.holders.map(holder => holder is not some(role) or is_crowded[role])
  split(@candidates, is_crowded, is_competing).map(cluster => Surplus {
    items: cluster.items,
    unusable: [],
    roles: cluster.roles,
    role_names: cluster.roles.map(role => @quotas[role].name),
    places: cluster.items.count(item => matching.holders[item] is not none),
  })
}

// Returns how far each role is below its minimum.
fn Problem.lacking(self, matching: Matching) -> List<Size> {
  proved require matching.loads.size == @quotas.size

  List.filled_by(@quotas.size, role => Size(max(@quotas[role].min - matching.loads[role], 0)))
}
