// Keeps items in their earlier roles. That only ever swaps an assignment or a draft for one that's
// as good, so it has no say in a refusal. As in search.stet, nothing here is generic.
part of kinds

// There's an entry for each item, and each names a role or none.
fn are_entries(earlier: [Size?], item_count: Size, role_count: Size) -> Bool {
  earlier.size == item_count and earlier.all(entry => entry is not some(role) or role < role_count)
}

// All of the best drafts lack as many items and leave as many out, so the fix keeps its size.
fn Problem.redrafted(self, take found: Report, earlier: [Size?]) -> Report {
  closest = @rearranged(found.draft.role_of, earlier) else return found
  Report { ..found, lacking: @lacking(closest), draft: Assignment { role_of: closest.holders } }
}

// Returns the best draft that keeps the most earlier roles, or none if `role_of` keeps them all.
fn Problem.rearranged(self, role_of: [Size?], earlier: [Size?]) -> Matching? {
  require role_of.size == @item_count and earlier.size == @item_count

  homes = @homes(earlier)
  for item, home in homes {
    if home is not none and role_of[item] != home {
      return keeping.closest(@candidates, @minimums(), @maximums(), homes)
    }
  }

  none
}

// Returns the entries, with none for each that doesn't count.
fn Problem.homes(self, earlier: [Size?]) -> List<Size?> {
  var homes = List<Size?>.filled(@item_count, none)
  for role, items in @candidates {
    for item in items {
      if earlier[item] == role { homes[item] = role }
    }
  }

  var room = @maximums()
  for edit home in homes {
    role = home else continue
    if room[role] == 0 { home = none } else { room[role] -= 1 }
  }

  homes
}
