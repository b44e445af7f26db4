// A shortcut for a list on which `fill` is making little headway. That's one whose roles overlap
// their neighbors and have few places to spare, so a careless first choice takes long chains to
// undo. A careful deal leaves few of those or none, in any order of items and roles.
//
// No rule depends on how good that deal is, since `fill` carries on from it.
part of matching

// What the careful deal costs, as measured, where a round takes one step for each pair of an item
// and a role. The deal makes several passes over the pairs and a list for each item, and looks at
// every role each time that it chooses the next.
const steps_per_pair = 8
const steps_per_item = 120
const looks_per_step = 8

// Watches the rounds of one `fill`.
type StartingOver {
  // What `fill` began with, or none if it isn't to start over.
  start: Matching? = none,
  // In rounds, half of what starting over costs, and how much of that half is still to be spent.
  half_cost: i128 = 0,
  patience: i128 = 0,
  // How many items had a role after the last round.
  placed: Total = 0,
}

fn StartingOver.new(matching: Matching, candidates: [List<Size>]) -> StartingOver {
  claim result.start is not some(start) or identical(start, matching)

  if matching.loads.size <= few_roles { return StartingOver {} }
  half_cost = deal_cost(candidates, matching.holders.size) / 2
  StartingOver { start: matching, half_cost, patience: half_cost, placed: total(matching.loads) }
}

// Is called after each round. It starts over at most once, when the rounds have spent half of what
// that costs, and more than that is still to come.
fn StartingOver.take_if_due(
  edit self,
  edit matching: Matching,
  candidates: [List<Size>],
  limits: [Size],
) {
  proved require matching.is_valid(candidates) and matching.is_within(limits)
  proved require @start is not some(start) or matching.grew_from(start)
  claim matching.is_valid(candidates) and matching.is_within(limits)
  claim free_count(matching.holders) <= free_count(old matching.holders)
  claim if old @start is some(start) {
    matching.grew_from(start)
  } else {
    identical(matching, old matching)
  }

  claim @start is none or identical(@start, old @start)

  start = @start else return
  placed_before = replace(edit @placed, total(matching.loads))
  if @patience > 0 {
    @patience -= 1
  } else if rounds_left(placed_before, @placed, limits, matching.holders.size) > @half_cost {
    matching.start_over(start, candidates, limits)
    @start = none
  }
}

// Returns about how many rounds the careful deal costs.
fn deal_cost(candidates: [List<Size>], item_count: Size) -> i128 {
  pairs = candidates.sum(items => i128(items.size))
  looks = i128(candidates.size) * candidates.size
  steps_per_pair + (steps_per_item * i128(item_count) + looks / looks_per_step) / (pairs + 1)
}

// Returns how many more rounds it would take if each placed as many items as the last. They tend to
// place fewer and fewer, so this is a low guess.
fn rounds_left(placed_before: Total, placed: Total, limits: [Size], item_count: Size) -> i128 {
  (min(total(limits), item_count) - placed) / max(placed - placed_before, 1)
}

// Takes a fresh deal if it places more items, and gives up nothing that `start` had.
fn Matching.start_over(edit self, start: Matching, candidates: [List<Size>], limits: [Size]) {
  proved require @is_valid(candidates) and @is_within(limits) and @grew_from(start)
  claim @is_valid(candidates) and @is_within(limits) and @grew_from(start)
  claim free_count(@holders) <= free_count(old @holders)

  fresh = start.dealt_afresh(candidates, limits)
  is_better = fresh.holders.count(it => it is none) < @holders.count(it => it is none)
  if is_better and not fresh.gives_up_any_of(start) { self = fresh }
}

// Whether a role has fewer items than it had, or an item that had a role has none.
fn Matching.gives_up_any_of(self, before: Matching) -> Bool {
  proved require @holders.size == before.holders.size and @loads.size == before.loads.size
  claim result == not @grew_from(before)

  for role, load in @loads {
    if load < before.loads[role] { return true }
  }

  for item, holder in @holders {
    if holder is none and before.holders[item] is not none { return true }
  }

  false
}
