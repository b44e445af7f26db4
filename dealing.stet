// Deals all of the items afresh, for a list on which `fill` is making little headway. That's one
// whose roles overlap their neighbors and have few places to spare, so a careless first choice
// takes long chains to undo. A careful deal leaves few of those or none, in any order of items and
// roles.
//
// Only the time depends on how good a deal is, since `fill` carries on from it.
part of matching

// There are no more rounds than roles, so with this few a deal would seldom pay.
pub const few_roles = 32

// Returns about how many rounds a deal costs, as measured. A round looks at each pair of an item
// and a role. A deal also makes a list for each item, and looks at every role to choose the next.
fn deal_cost(candidates: [List<Size>], item_count: Size) -> i128 {
  pairs = candidates.sum(items => i128(items.size))
  8 + (120 * i128(item_count) + i128(candidates.size) * candidates.size / 8) / (pairs + 1)
}

// Returns how many more rounds it would take if each placed as many items as the last. They tend to
// place fewer and fewer, so this is a low guess.
fn Matching.rounds_left(self, placed_before: Total, limits: [Size]) -> i128 {
  placed = total(@loads)
  (min(total(limits), @holders.size) - placed) / max(placed - placed_before, 1)
}

pub type Total = i128 where 0 <= it <= 1 << 112

pub fn total(counts: [Size]) -> Total { counts.sum(count => i128(count)) }

// Takes a fresh deal if it places more items, and gives up nothing that `start` had.
fn Matching.start_over(edit self, start: Matching, candidates: [List<Size>], limits: [Size]) {
  proved require @is_valid(candidates) and @is_within(limits) and @grew_from(start)
  claim @is_valid(candidates) and @is_within(limits) and @grew_from(start)
  claim free_count(@holders) <= free_count(old @holders)

  fresh = start.dealt_afresh(candidates, limits)
  is_better = fresh.holders.count(it => it is none) < @holders.count(it => it is none)
  if is_better and not fresh.gives_up_any_of(start) { self = fresh }
}

// Whether a role has fewer items than it had, or an item that had a role has none.
fn Matching.gives_up_any_of(self, before: Matching) -> Bool {
  proved require @holders.size == before.holders.size and @loads.size == before.loads.size
  claim result == not @grew_from(before)

  for role, load in @loads {
    if load < before.loads[role] { return true }
  }

  for item, holder in @holders {
    if holder is none and before.holders[item] is not none { return true }
  }

  false
}

// The role with the fewest candidates to spare goes next, and takes those that the fewest other
// roles are still waiting for.
fn Matching.dealt_afresh(self, candidates: [List<Size>], limits: [Size]) -> Matching {
  proved require limits.size == candidates.size and every items in candidates {
    every item in items { item < @holders.size }
  }

  claim result.is_valid(candidates) and result.is_within(limits)
  claim result.holders.size == @holders.size

  choices = choices_of(candidates, @holders.size)
  var fresh = Matching.new(@holders.size, limits.size)
  var chances = choices.map(roles => roles.size)
  var spare = List.filled_by(limits.size, role => max(candidates[role].size - limits[role], 0))
  var waiting = List.filled_by(limits.size, role => Size(role))
  while waiting.find_min_by(role => spare[role]) is some(next) {
    decreases waiting.size

    // These spare an importer's release a long search.
    invariant fresh.is_valid(candidates) and fresh.is_within(limits)
    invariant fresh.holders.size == @holders.size and chances.size == @holders.size
    invariant spare.size == limits.size and every other in waiting { other < limits.size }

    role = waiting.remove(next)
    free = candidates[role].filter(item => fresh.holders[item] is none)
    for item in free { count_down(edit chances[item]) }

    // Of two that are as urgent, the one that had a role mustn't be the one that's left out.
    // (`sort_by` would make the proofs rest on a claim that std only assumes.)
    ranked = free.map(item => (chances[item], @holders[item] is none, item)).sorted()
    taken = ranked.first_items(limits[role]).map(((_, _, item)) => item)
    fresh.deal_to(role, taken, candidates, limits)
    for item in taken {
      for other in choices[item] { count_down(edit spare[other]) }
    }
  }

  fresh
}

fn count_down(edit count: Int) {
  if count > 0 { count -= 1 }
}

// Returns the roles that each item qualifies for, in rising order.
pub fn choices_of(candidates: [List<Size>], item_count: Size) -> List<List<Size>> {
  proved require every items in candidates {
    every item in items { item < item_count }
  }

  claim result.size == item_count and every roles in result {
    every role in roles { role < candidates.size }
  }

  var choices = List.filled(item_count, List<Size>())
  for role, items in candidates {
    for item in items { choices[item].push(role) }
  }

  choices
}
