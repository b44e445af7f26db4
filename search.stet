// Finds the outcome, once the conditions have been called.
//
// Nothing here is generic, and that matters. If generic code has a guard that only a claim rules
// out, or meets a `proved require`, each importer's release has to prove it for its own conditions.
// That's slow, and fails if one of them could panic.
part of kinds

// A role without its condition.
data Quota { name: Text, min: Size, max: Size? } where min <= (max else min)

// Positions in a list of items. They're added one at a time, so that generic code can see that each
// is in range without a claim.
type Candidates { item_count: Size, items: List<Size> }
  claim every item in @items { item < @item_count }

// Each role has a quota, and a list of the items that qualify for it.
type Problem { item_count: Size, quotas: List<Quota>, candidates: List<List<Size>> }
  claim @candidates.size == @quotas.size
  claim every items in @candidates {
    every item in items { item < @item_count }
  }

// An outcome, with the matching and the flagged roles that it was read from.
data Solution { outcome: Outcome, matching: ProofOnly<Matching>, flags: ProofOnly<List<Bool>> }

fn Candidates.new(item_count: Size) -> Candidates { Candidates { item_count, items: [] } }

fn Candidates.add(edit self, item: Size) {
  require item < @item_count

  @items.push(item)
}

fn Problem.new(item_count: Size) -> Problem { Problem { item_count, quotas: [], candidates: [] } }

fn Problem.add_role(edit self, take quota: Quota, take candidates: Candidates) {
  require candidates.item_count == @item_count

  @quotas.push(quota)
  @candidates.push(candidates.items)
}

fn Problem.solve(self, extras: Extras) -> Solution {
  claim result.matching.is_valid(@candidates) and result.matching.holders.size == @item_count
  claim match result.outcome {
    :too_few_candidates(found) => @is_starved(result.matching, result.flags)
      and (any role, quota in @quotas { result.matching.loads[role] < quota.min })
      and @lists_starved(found, result.matching, result.flags)
    :too_few_places(found) => extras is :refused
      and @meets_quotas(result.matching)
      and result.matching.holders.has(none)
      and @is_crowded(result.matching, result.flags)
      and @lists_crowded(found, result.matching, result.flags)
    :assigned(assignment) => @meets_quotas(result.matching)
      and @is_filled(result.matching, result.flags)
      and assignment.role_of == result.matching.holders
      and (extras is :allowed or not assignment.role_of.has(none))
  }

  var matching = Matching.new(@item_count, @quotas.size)

  // The minimums come first, so that no role takes a spare item that another one needs.
  is_starved = matching.fill(@candidates, @minimums())
  if is_starved.has(true) {
    outcome = Outcome.too_few_candidates(@shortage(matching, is_starved))
    return Solution { outcome, matching: proof_only(matching), flags: proof_only(is_starved) }
  }

  is_open = matching.fill(@candidates, @maximums())
  if extras is :refused and matching.holders.has(none) {
    is_crowded = matching.crowded(@candidates)
    outcome = Outcome.too_few_places(@surplus(matching, is_crowded))
    return Solution { outcome, matching: proof_only(matching), flags: proof_only(is_crowded) }
  }

  spec filled = matching
  outcome = Outcome.assigned(Assignment { role_of: matching.holders })
  Solution { outcome, matching: proof_only(filled), flags: proof_only(is_open) }
}

fn Problem.minimums(self) -> List<Size> { @quotas.map(quota => quota.min) }

// A role with no maximum has room even if it holds every item.
fn Problem.maximums(self) -> List<Size> {
  proved require @item_count < 1 << 56

  unlimited = Size(@item_count + 1)
  @quotas.map(quota => quota.max else unlimited)
}

// The starved roles hold all of their candidates, and at least one of them still has room.
fn Problem.shortage(self, matching: Matching, is_starved: [Bool]) -> Shortage {
  proved require is_starved.size == @quotas.size and holds_only(matching.holders, @quotas.size)
  claim @lists_starved(result, matching, is_starved)

  group = positions(is_starved, starved => starved)
  Shortage {
    roles: group,
    role_names: group.map(role => @quotas[role].name),
    needed: group.sum(role => i128(@quotas[role].min)),
    candidates: positions(matching.holders, holder => holder is some(role) and is_starved[role]),
  }
}

// The crowded roles are full, so they have a place for each item that they hold. Neither those
// items nor the free ones qualify for any other role.
fn Problem.surplus(self, matching: Matching, is_crowded: [Bool]) -> Surplus {
  proved require is_crowded.size == @quotas.size and holds_only(matching.holders, @quotas.size)
  claim @lists_crowded(result, matching, is_crowded)

  group = positions(is_crowded, crowded => crowded)
  Surplus {
    items: positions(matching.holders, holder => holder is not some(role) or is_crowded[role]),
    unusable: @unusable(),
    roles: group,
    role_names: group.map(role => @quotas[role].name),
    places: matching.holders.count(holder => holder is some(role) and is_crowded[role]),
  }
}

// Returns the items that aren't a candidate for any role.
fn Problem.unusable(self) -> List<Size> {
  claim @lists_unusable(result)

  var is_usable = List.filled(@item_count, false)
  for role, items in @candidates {
    invariant is_usable.size == @item_count
    invariant every item, usable in is_usable {
      usable == any done in 0..role { @candidates[done].has(item) }
    }

    for item in items { is_usable[item] = true }
  }

  positions(is_usable, usable => not usable)
}

// The claims above are written in these terms.

// The flagged roles are the fewest that include each role that's below its minimum, and that hold
// all of their own candidates.
spec fn Problem.is_starved(self, matching: Matching, flags: [Bool]) -> Bool {
  matching.is_closed(flags, @candidates)
    and matching.is_within(@minimums())
    and (every role, quota in @quotas { flags[role] or matching.loads[role] == quota.min })
    and every group: List<Size> {
      if matching.covers_starved(group, @candidates, @minimums()) { has_flagged(group, flags) }
    }
}

// The flagged roles are just those that a free item could get into by a chain. They are all full.
spec fn Problem.is_crowded(self, matching: Matching, flags: [Bool]) -> Bool {
  @meets_maximums(matching)
    and flags.size == @quotas.size
    and (every role, items in @candidates {
      every item in items {
        if matching.is_competing(item, flags) { flags[role] }
      }
    })
    and (every role, quota in @quotas {
      if flags[role] {
        quota.max == matching.loads[role] and matching.is_wanted(role, flags, @candidates)
      }
    })
    and every group: List<Size> {
      if matching.covers_crowded(group, @candidates) { has_flagged(group, flags) }
    }
}

// The flagged roles hold all of their candidates, and the others are full.
spec fn Problem.is_filled(self, matching: Matching, flags: [Bool]) -> Bool {
  @meets_maximums(matching)
    and matching.is_closed(flags, @candidates)
    and every role, quota in @quotas { flags[role] or quota.max == matching.loads[role] }
}

spec fn Problem.meets_quotas(self, matching: Matching) -> Bool {
  @meets_maximums(matching) and every role, quota in @quotas { quota.min <= matching.loads[role] }
}

spec fn Problem.meets_maximums(self, matching: Matching) -> Bool {
  matching.loads.size == @quotas.size
    and every role, quota in @quotas { quota.max is not some(max) or matching.loads[role] <= max }
}

// The shortage has the flagged roles, and the items that they hold.
spec fn Problem.lists_starved(self, found: Shortage, matching: Matching, flags: [Bool]) -> Bool {
  is_flagged(found.roles, flags)
    and @lists_names(found.roles, found.role_names)
    and found.needed == found.roles.sum(role => @quotas.get(role)?.min else 0)
    and is_group(found.candidates, matching.holders.size)
    and found.candidates.size == matching.holders.count(holder => is_in(holder, found.roles))
    and every item, holder in matching.holders {
      found.candidates.has(item) == is_in(holder, found.roles)
    }
}

// The surplus has the flagged roles, the items that they hold and the free ones.
spec fn Problem.lists_crowded(self, found: Surplus, matching: Matching, flags: [Bool]) -> Bool {
  is_flagged(found.roles, flags)
    and @lists_names(found.roles, found.role_names)
    and @lists_unusable(found.unusable)
    and found.places == matching.holders.count(holder => is_in(holder, found.roles))
    and is_group(found.items, matching.holders.size)
    and found.items.size
      == matching.holders.count(holder => holder is none or is_in(holder, found.roles))
    and every item, holder in matching.holders {
      found.items.has(item) == (holder is none or is_in(holder, found.roles))
    }
}

spec fn Problem.lists_unusable(self, unusable: [Size]) -> Bool {
  is_group(unusable, @item_count) and every item in 0..@item_count {
    unusable.has(item) == every items in @candidates { not items.has(item) }
  }
}

spec fn Problem.lists_names(self, group: [Size], names: [Text]) -> Bool {
  names.size == group.size
    and every at, role in group { role < @quotas.size and names[at] == @quotas[role].name }
}

spec fn holds_only(holders: [Size?], role_count: Int) -> Bool {
  every holder in holders { holder is not some(role) or role < role_count }
}
