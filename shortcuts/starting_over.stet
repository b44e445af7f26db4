// A shortcut for a list on which `fill` is making little headway. That's one whose roles overlap
// their neighbors and have few places to spare, so a careless first choice takes long chains to
// undo. A careful deal leaves few of those or none, in any order of items and roles.
//
// No rule depends on how good that deal is, since `fill` carries on from it.
part of matching

// Returns about how many rounds a deal costs, as measured. A round looks at each pair of an item
// and a role. A deal also makes a list for each item, and looks at every role to choose the next.
fn deal_cost(candidates: [List<Size>], item_count: Size) -> i128 {
  pairs = candidates.sum(items => i128(items.size))
  8 + (120 * i128(item_count) + i128(candidates.size) * candidates.size / 8) / (pairs + 1)
}

// Returns how many more rounds it would take if each placed as many items as the last. They tend to
// place fewer and fewer, so this is a low guess.
fn Matching.rounds_left(self, placed_before: Total, limits: [Size]) -> i128 {
  placed = total(@loads)
  (min(total(limits), @holders.size) - placed) / max(placed - placed_before, 1)
}

// Takes a fresh deal if it places more items, and gives up nothing that `start` had.
fn Matching.start_over(edit self, start: Matching, candidates: [List<Size>], limits: [Size]) {
  proved require @is_valid(candidates) and @is_within(limits) and @grew_from(start)
  claim @is_valid(candidates) and @is_within(limits) and @grew_from(start)
  claim free_count(@holders) <= free_count(old @holders)

  fresh = start.dealt_afresh(candidates, limits)
  is_better = fresh.holders.count(it => it is none) < @holders.count(it => it is none)
  if is_better and not fresh.gives_up_any_of(start) { self = fresh }
}

// Whether a role has fewer items than it had, or an item that had a role has none.
fn Matching.gives_up_any_of(self, before: Matching) -> Bool {
  proved require @holders.size == before.holders.size and @loads.size == before.loads.size
  claim result == not @grew_from(before)

  for role, load in @loads {
    if load < before.loads[role] { return true }
  }

  for item, holder in @holders {
    if holder is none and before.holders[item] is not none { return true }
  }

  false
}
