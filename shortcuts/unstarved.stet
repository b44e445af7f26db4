// A shortcut for a report that has found a shortage. `assign` stops there, so a report has to be
// quick from there to keep up with it, and any best draft will do.
//
// No rule depends on how far it gets, since `findings` fills all of the roles after it.
part of kinds

// Fills the roles that aren't starved up to their maximums, beginning with a quick deal. The
// starved ones can gain nothing, so this saves searching from them in every round.
//
// The parameter `maximums` looks needless, but saves these claims from calling `Problem.maximums`.
// Kept for importers (see AGENTS.md).
fn Problem.fill_unstarved(self, edit matching: Matching, is_starved: [Bool], maximums: [Size]) {
  proved require matching.is_valid(@candidates) and matching.is_within(maximums)
  proved require is_starved.size == @quotas.size
  claim matching.is_valid(@candidates) and matching.is_within(maximums)
  claim matching.grew_from(old matching)

  limits = List.filled_by(@quotas.size, role => if is_starved[role] {
    matching.loads[role]
  } else {
    maximums[role]
  })

  matching.deal_free_items(@candidates, limits)
  _ = matching.fill(@candidates, limits)
}
