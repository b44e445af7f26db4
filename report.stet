// Finds a report, once the conditions have been called. As in search.stet, nothing here is generic.
part of kinds

// Fills the roles as `solve` does, but carries on past a shortage. No role loses an item on the way
// from the minimums to the maximums, so the draft is the best by both measures.
fn Problem.report(self, extras: Extras) -> Report {
  var matching = Matching.new(@item_count, @quotas.size)
  _ = matching.fill(@candidates, @minimums())
  _ = matching.fill(@candidates, @maximums())

  lacking = @lacking(matching)
  Report {
    unusable: @unusable(),
    to_add: lacking.sum(count => i128(count)),
    to_remove: if extras is :refused {
      matching.holders.count(holder => holder is none)
    } else {
      0
    },
    lacking,
    draft: Assignment { role_of: matching.holders },
  }
}

// Returns how far each role is below its minimum.
fn Problem.lacking(self, matching: Matching) -> List<Size> {
  proved require matching.loads.size == @quotas.size

  List.filled_by(@quotas.size, role => Size(max(@quotas[role].min - matching.loads[role], 0)))
}
