// Finds the best draft that leaves the most items in their homes, which are their earlier roles. As
// in matching.stet, items and roles are just positions.
//
// This is the Hungarian method. Each role has a price, and so does staying out. An item always has
// the cheapest of its choices, and its home costs it 1 less. Staying out gets dearer round by
// round, so the roles fill up, and a role's price only rises when it has no cheaper place left.
// Each round applies all of the chains that cost the least, so the rounds are few unless the chains
// have many different costs. shortcuts/routes.stet is for those lists.

part shortcuts/routes
part proofs/prices

import ./matching { Matching, held_by }
import ./shortcuts/common { choices_of, few_roles, total }

// The price of a place above a role's minimum, where a required one is free. Staying out ends up
// at twice this. It's more than any list has items, so no number of homes outweighs one place.
pub const spare_price = 1 << 57

type Prices { of_roles: List<Int>, of_staying_out: Int }

// Returns a draft with the least `penalty`. graph.Network.min_cost_flow would limit the number of
// pairs, and claims too little for our proofs.
pub fn closest(
  candidates: [List<Size>],
  minimums: [Size],
  maximums: [Size],
  homes: [Size?],
) -> Matching {
  proved require is_well_posed(candidates, minimums, maximums, homes)
  claim result.is_valid(candidates) and result.holders.size == homes.size
  claim result.is_within(maximums)
  claim is_closest(result.holders, candidates, minimums, maximums, homes)

  var matching = Matching.new(homes.size, candidates.size)
  var prices = Prices { of_roles: List.filled(candidates.size, 0), of_staying_out: -1 }
  var shortcut = RoutesSchedule {}
  while prices.of_staying_out < 2 * spare_price {
    decreases 2 * spare_price - prices.of_staying_out

    // At these prices, no item would rather be elsewhere.
    invariant matching.is_valid(candidates) and prices.suit_items(matching, candidates, homes)

    // Nor would a role rather hold fewer items or more.
    invariant prices.suit_roles(matching, minimums, maximums)

    willing = prices.willing(matching, candidates, homes)
    limits = prices.limits(matching, minimums, maximums)
    spec before = matching
    matching.deal_free_items(willing, limits)
    is_starved = matching.fill(willing, limits)
    proof items_stay_content(prices, before, matching, willing, candidates, homes)

    ceilings = prices.ceilings(matching, minimums, maximums)
    last_price = prices.of_staying_out
    prices.raise(matching, candidates, homes, ceilings, proof_only(is_starved))
    if shortcut.is_due(prices.of_staying_out - last_price, candidates.size, homes.size) {
      prices.take_routes(edit matching, candidates, minimums, maximums, homes)
    }

    // This shows that the loop ends, and is proved never to panic.
    // Kept for importers (see AGENTS.md).
    if prices.of_staying_out <= last_price { panic("each round raises the price of staying out") }
  }

  proof nothing_is_cheaper(prices, matching, candidates, minimums, maximums, homes)
  matching
}

// What an item pays to be held by a role, or by none.
fn Prices.cost(self, holder: Size?, home: Size?) -> Int {
  proved require @are_in_range() and (holder is not some(role) or role < @of_roles.size)
  claim result == @paid(holder, home)

  role = holder else return @of_staying_out
  @of_roles[role] - Int(home == role)
}

// How much more an item would pay in a role than it does now.
fn Prices.markup(self, role: Size, holder: Size?, home: Size?) -> Int {
  proved require @are_in_range() and role < @of_roles.size
  proved require holder is not some(other) or other < @of_roles.size
  claim result == @paid(role, home) - @paid(holder, home)

  @cost(role, home) - @cost(holder, home)
}

// Returns each role's candidates that would pay no more there than they do now.
fn Prices.willing(
  self,
  matching: Matching,
  candidates: [List<Size>],
  homes: [Size?],
) -> List<List<Size>> {
  proved require matching.is_valid(candidates) and @suit_items(matching, candidates, homes)
  claim @are_willing(result, matching, candidates, homes) and matching.is_valid(result)

  List.filled_by(candidates.size, role => @willing_among(candidates[role], role, matching, homes))
}

fn Prices.willing_among(
  self,
  items: [Size],
  role: Size,
  matching: Matching,
  homes: [Size?],
) -> List<Size> {
  proved require @are_in_range() and role < @of_roles.size and matching.holders.size == homes.size
  proved require every item in items { item < homes.size }
  proved require every holder in matching.holders {
    holder is not some(other) or other < @of_roles.size
  }

  claim every item in result { item < homes.size and items.has(item) }
  claim every item, holder in matching.holders {
    result.has(item) == (items.has(item) and @paid(role, homes[item]) == @paid(holder, homes[item]))
  }

  items.filter(item => @markup(role, matching.holders[item], homes[item]) == 0)
}

// Returns how many items each role may hold at its price.
fn Prices.limits(self, matching: Matching, minimums: [Size], maximums: [Size]) -> List<Size> {
  proved require @suit_roles(matching, minimums, maximums)
  claim @are_limits(result, matching, minimums, maximums) and matching.is_within(result)

  List.filled_by(@of_roles.size, role => {
    price = @of_roles[role]
    if price == 0 {
      minimums[role]
    } else if price == spare_price {
      maximums[role]
    } else {
      matching.loads[role]
    }
  })
}

// Returns the most that each role may cost.
fn Prices.ceilings(self, matching: Matching, minimums: [Size], maximums: [Size]) -> List<Int> {
  proved require @suit_roles(matching, minimums, maximums)

  List.filled_by(
    @of_roles.size,
    role => ceiling(matching.loads[role], minimums[role], maximums[role]),
  )
}

// Returns the price of a role's next place. A full role gets more than any price can reach.
fn ceiling(load: Size, minimum: Size, maximum: Size) -> Int {
  if load < minimum { 0 } else if load < maximum { spare_price } else { 3 * spare_price }
}

// Raises the prices as far as they can go before an item would rather be somewhere else. This is
// Dijkstra's search, from the roles that are held back by their ceilings.
fn Prices.raise(
  edit self,
  matching: Matching,
  candidates: [List<Size>],
  homes: [Size?],
  ceilings: [Int],
  is_starved: ProofOnly<List<Bool>>,
) {
  proved require matching.is_valid(candidates) and @suit_items(matching, candidates, homes)
  proved require @of_staying_out < 2 * spare_price
  proved require @are_stuck(is_starved, matching, candidates, homes, ceilings)
  claim @suit_items(matching, candidates, homes) and @of_staying_out > old @of_staying_out
  claim every role, price in @of_roles { (old @of_roles)[role] <= price <= ceilings[role] }

  var most = 2 * spare_price - @of_staying_out
  var rises = List.filled_by(ceilings.size, role => ceilings[role] - @of_roles[role])
  var pending = Heap.of(List.filled_by(rises.size, role => (rises[role], Size(role))), is_lower)
  while pending.pop(is_lower) is some((rise, role)) {
    decreases (rises.sum(), pending.size)
    invariant 0 < most <= 2 * spare_price - @of_staying_out
    invariant @are_rises(rises, is_starved, ceilings)
    invariant every entry in pending.items() { entry.1 < rises.size }
    invariant every other, items in candidates {
      rises[other] >= most
        or pending.items().has((rises[other], other))
        or @are_content(other, items, rises, most, matching, homes)
    }

    if rise >= most or rise != rises[role] { continue }
    spec rises_before = rises
    spec pending_before = pending
    for at, item in candidates[role] {
      invariant 0 < most <= 2 * spare_price - @of_staying_out
      invariant @are_rises(rises, is_starved, ceilings) and rises[role] == rise
      invariant every entry in pending.items() { entry.1 < rises.size }
      invariant rises.sum() + pending.size <= rises_before.sum() + pending_before.size
      invariant pending.size >= pending_before.size
      invariant @are_content(role, candidates[role][..at], rises, most, matching, homes)
      invariant every other, items in candidates {
        other == role
          or rises[other] >= most
          or pending.items().has((rises[other], other))
          or @are_content(other, items, rises, most, matching, homes)
      }

      limit = rise + @markup(role, matching.holders[item], homes[item])
      match matching.holders[item] {
        some(holder) => if limit < rises[holder] {
          rises[holder] = limit
          pending.push((limit, holder), is_lower)
        }
        none => most = min(most, limit)
      }
    }
  }

  @of_roles = List.filled_by(rises.size, role => @of_roles[role] + min(rises[role], most))
  @of_staying_out += most
}

fn is_lower(one: (Int, Size), other: (Int, Size)) -> Bool { one.0 < other.0 }

// The claims above are written in these terms.

// The lists are about the same items and roles, and no minimum is above its maximum. A role with no
// maximum may have a minimum that's higher than the number that stands in for it.
pub spec fn is_well_posed(
  candidates: [List<Size>],
  minimums: [Size],
  maximums: [Size],
  homes: [Size?],
) -> Bool {
  minimums.size == candidates.size
    and maximums.size == candidates.size
    and (every role, most in maximums { minimums[role] <= most or homes.size < most })
    and every items in candidates {
      every item in items { item < homes.size }
    }
}

// No draft has a lower penalty.
pub spec fn is_closest(
  holders: [Size?],
  candidates: [List<Size>],
  minimums: [Size],
  maximums: [Size],
  homes: [Size?],
) -> Bool {
  is_draft(holders, candidates, maximums, homes) and every other: List<Size?> {
    if is_draft(other, candidates, maximums, homes) {
      penalty(holders, minimums, homes) <= penalty(other, minimums, homes)
    }
  }
}

// An item that's left out, or a required place that's empty, outweighs any number of moves.
pub spec fn penalty(holders: [Size?], minimums: [Size], homes: [Size?]) -> Int {
  left_out = holders.count(holder => holder is none)
  spare_price * (left_out + total_lack(holders, minimums)) + moved_by(holders, homes)
}

// The next four mean the same as their namesakes in rules.stet, as `terms_agree` proves. They're
// said again here because those take the items and roles themselves, and not their positions.

pub spec fn is_draft(
  holders: [Size?],
  candidates: [List<Size>],
  maximums: [Size],
  homes: [Size?],
) -> Bool {
  holders.size == homes.size
    and (every item, holder in holders {
      if holder is some(role) { role < candidates.size and candidates[role].has(item) }
    })
    and every role, most in maximums { held_by(holders, role) <= most }
}

pub spec fn lack_of(role: Int, holders: [Size?], minimums: [Size]) -> Int {
  max((minimums.get(role) else 0) - held_by(holders, role), 0)
}

pub spec fn total_lack(holders: [Size?], minimums: [Size]) -> Int {
  range_list(0, minimums.size).sum(role => lack_of(role, holders, minimums))
}

pub spec fn moved_by(holders: [Size?], homes: [Size?]) -> Int {
  range_list(0, homes.size).count(item => is_away(item, holders, homes))
}

pub spec fn is_away(item: Int, holders: [Size?], homes: [Size?]) -> Bool {
  0 <= item < min(holders.size, homes.size)
    and homes[item] is not none
    and holders[item] != homes[item]
}
