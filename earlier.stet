// Keeps items in their earlier roles. That only ever swaps an assignment or a draft for one that's
// as good, so it has no say in a refusal. As in search.stet, nothing here is generic.
part of kinds

// There's an entry for each item, and each names a role or none.
fn are_entries(earlier: [Size?], item_count: Size, role_count: Size) -> Bool {
  earlier.size == item_count and earlier.all(entry => entry is not some(role) or role < role_count)
}

// All of the best drafts lack as many items and leave as many out, so the fix keeps its size.
fn Problem.redrafted(self, take found: Report, earlier: [Size?]) -> Report {
  require earlier.size == @item_count
  claim @is_redraft(result, old found, earlier)

  closest = @rearranged(found.draft.role_of, earlier) else return found
  Report { ..found, lacking: @lacking(closest), draft: Assignment { role_of: closest.holders } }
}

// Returns the best draft that keeps the most earlier roles, or none if `role_of` keeps them all.
fn Problem.rearranged(self, role_of: [Size?], earlier: [Size?]) -> Matching? {
  require earlier.size == @item_count
  claim @is_rearranged(result, role_of, earlier)

  homes = @homes(earlier)
  for item, home in homes {
    if home is not none and role_of.get(item) != some(home) {
      return keeping.closest(@candidates, @minimums(), @maximums(), homes)
    }
  }

  none
}

// Returns the entries, with none for each that doesn't count.
fn Problem.homes(self, earlier: [Size?]) -> List<Size?> {
  proved require earlier.size == @item_count
  claim result == @homes_from(earlier)

  // The candidates say who still qualifies, so no condition is called again.
  var qualifies = List.filled(@item_count, false)
  for role, items in @candidates {
    // Kept for importers (see AGENTS.md).
    invariant qualifies.size == @item_count
    invariant every item, flag in qualifies {
      flag == (earlier[item] is some(done) and done < role and @could_stay(item, done, earlier))
    }

    spec before = qualifies
    for at, item in items {
      // Kept for importers (see AGENTS.md).
      invariant qualifies.size == @item_count
      invariant every other, flag in qualifies {
        flag == (before[other] or (earlier[other] == role and items[..at].has(other)))
      }

      if earlier[item] == role { qualifies[item] = true }
    }
  }

  var homes = List<Size?>(), room = @maximums()
  spec maximums = room
  for item, entry in earlier {
    invariant homes.size == item and room.size == maximums.size
    invariant every role, left in room {
      left == max(maximums[role] - @staying_before(item, Size(role), earlier), 0)
    }

    invariant every done, home in homes {
      home == if @has_earlier_role(done, earlier) { earlier[done] } else { none }
    }

    if entry is some(role) and qualifies[item] and room[role] > 0 {
      room[role] -= 1
      homes.push(role)
    } else {
      homes.push(none)
    }
  }

  homes
}

// The claims above are written in these terms and in those of keeping.stet. `could_stay` and
// `has_earlier_role` mean the same as their namesakes in rules.stet, as `terms_agree` proves.

spec fn Problem.could_stay(self, item: Int, role: Size, earlier: [Size?]) -> Bool {
  0 <= item < min(earlier.size, @item_count)
    and earlier[item] == role
    and role < @candidates.size
    and @candidates[role].has(item)
}

spec fn Problem.staying_before(self, item: Int, role: Size, earlier: [Size?]) -> Int {
  range_list(0, item).count(other => @could_stay(other, role, earlier))
}

spec fn Problem.has_earlier_role(self, item: Int, earlier: [Size?]) -> Bool {
  earlier.get(item) is some(some(role))
    and @could_stay(item, role, earlier)
    and (@quotas[role].max is not some(max) or @staying_before(item, role, earlier) < max)
}

spec fn Problem.homes_from(self, earlier: [Size?]) -> List<Size?> {
  range_list(0, @item_count)
    .map(item => if @has_earlier_role(item, earlier) { earlier[item] } else { none })
}

// The bound is for `maximums`, and any list that fits in memory is within it.
spec fn Problem.is_closest(self, role_of: [Size?], earlier: [Size?]) -> Bool {
  @item_count < 1 << 56
    and keeping.is_closest(role_of, @candidates, @minimums(), @maximums(), @homes_from(earlier))
}

spec fn Problem.keeps_all(self, role_of: [Size?], earlier: [Size?]) -> Bool {
  keeping.moved_by(role_of, @homes_from(earlier)) == 0
}

spec fn Problem.is_rearranged(self, found: Matching?, role_of: [Size?], earlier: [Size?]) -> Bool {
  closest = found else return @keeps_all(role_of, earlier)
  closest.is_valid(@candidates) and @is_closest(closest.holders, earlier)
}

// Only the draft may differ, and with it what each role lacks.
spec fn Problem.is_redraft(self, found: Report, plain: Report, earlier: [Size?]) -> Bool {
  role_of = found.draft.role_of
  identical(found, Report { ..plain, draft: found.draft, lacking: found.lacking })
    and ((identical(found, plain) and @keeps_all(role_of, earlier))
      or (@is_closest(role_of, earlier)
        and found.lacking.size == @quotas.size
        and every role, count in found.lacking {
          count == keeping.lack_of(role, role_of, @minimums())
        }))
}
