// Three ways to deal, which is to hand out free items without moving any. A deal needn't place as
// many as could be placed, since `fill` carries on from it, but a good one leaves `fill` much less
// to rearrange.
part of matching

// The quick deal, which adds to what the roles hold, starting with those that have the least
// choice. `closest` makes one in each round, and a report makes one after a shortage.
pub fn Matching.deal_free_items(edit self, candidates: [List<Size>], limits: [Size]) {
  proved require @is_valid(candidates) and @is_within(limits)
  claim @is_valid(candidates) and @is_within(limits) and @grew_from(old self)

  by_choice = List.filled_by(candidates.size, role => (candidates[role].size, Size(role))).sorted()
  for (_, role) in by_choice {
    // Kept for importers (see AGENTS.md).
    invariant @is_valid(candidates) and @is_within(limits) and @grew_from(old self)

    // Kept for importers (see AGENTS.md).
    prove role < candidates.size
    @deal_to(role, candidates[role], candidates, limits)
  }
}

// The careful deal, for starting over. The role with the fewest candidates to spare goes next, and
// takes those that the fewest other roles are still waiting for.
fn Matching.dealt_afresh(self, candidates: [List<Size>], limits: [Size]) -> Matching {
  proved require limits.size == candidates.size and every items in candidates {
    every item in items { item < @holders.size }
  }

  claim result.is_valid(candidates) and result.is_within(limits)
  claim result.holders.size == @holders.size

  choices = choices_of(candidates, @holders.size)
  var fresh = Matching.new(@holders.size, limits.size)
  var chances = choices.map(roles => roles.size)
  var spare = List.filled_by(limits.size, role => max(candidates[role].size - limits[role], 0))
  var waiting = List.filled_by(limits.size, role => Size(role))
  while waiting.find_min_by(role => spare[role]) is some(next) {
    decreases waiting.size

    // Kept for importers (see AGENTS.md).
    invariant fresh.is_valid(candidates) and fresh.is_within(limits)

    // Kept for importers (see AGENTS.md).
    invariant fresh.holders.size == @holders.size and chances.size == @holders.size

    // Kept for importers (see AGENTS.md).
    invariant spare.size == limits.size and every other in waiting { other < limits.size }

    role = waiting.remove(next)
    free = candidates[role].filter(item => fresh.holders[item] is none)
    for item in free { count_down(edit chances[item]) }

    // Of two that are as urgent, the one that had a role mustn't be the one that's left out.
    // (`sort_by` would make the proofs rest on a claim that std only assumes.)
    ranked = free.map(item => (chances[item], @holders[item] is none, item)).sorted()
    taken = ranked.first_items(limits[role]).map(((_, _, item)) => item)
    fresh.deal_to(role, taken, candidates, limits)
    for item in taken {
      for other in choices[item] { count_down(edit spare[other]) }
    }
  }

  fresh
}

fn count_down(edit count: Int) {
  if count > 0 { count -= 1 }
}

// The deal that someone else has chosen, as the routes do. It gives the items these holders, as far
// as they qualify and the limits allow.
pub fn Matching.of(holders: [Size?], candidates: [List<Size>], limits: [Size]) -> Matching {
  proved require limits.size == candidates.size and every items in candidates {
    every item in items { item < holders.size }
  }

  claim result.is_valid(candidates) and result.is_within(limits)
  claim result.holders.size == holders.size

  var matching = Matching.new(holders.size, candidates.size)
  for role, items in candidates {
    // Kept for importers (see AGENTS.md).
    invariant matching.is_valid(candidates) and matching.is_within(limits)

    // Kept for importers (see AGENTS.md).
    invariant matching.holders.size == holders.size

    // Kept for importers (see AGENTS.md).
    prove every item in items { item < holders.size }
    matching.deal_to(role, items.filter(item => holders[item] == role), candidates, limits)
  }

  matching
}

// Gives the role the first of these items that are free, up to its limit.
fn Matching.deal_to(
  edit self,
  role: Size,
  items: [Size],
  candidates: [List<Size>],
  limits: [Size],
) {
  proved require @is_valid(candidates) and @is_within(limits) and role < candidates.size
  proved require every item in items { candidates[role].has(item) }
  claim @is_valid(candidates) and @is_within(limits) and @grew_from(old self)

  for item in items {
    if @loads[role] == limits[role] { break }
    if @holders[item] is none { @apply([Move { role, item }]) }
  }
}
