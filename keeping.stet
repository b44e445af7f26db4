// Finds the best draft that leaves the most items in their homes, which are their earlier roles. As
// in matching.stet, items and roles are just positions.
//
// This is the Hungarian method. Each role has a price, and so does staying out. An item always has
// the cheapest of its choices, and its home costs it 1 less. Staying out gets dearer round by
// round, so the roles fill up, and a role's price only rises when it has no cheaper place left.
// Each round applies all of the chains that cost the least, so the rounds are few.

import ./matching { Matching }

// The price of a place above a role's minimum, where a required one is free. Staying out ends up
// at twice this. It's more than any list has items, so no number of homes outweighs one place.
const spare_price = 1 << 57

type Prices { of_roles: List<Int>, of_staying_out: Int }

// graph.Network.min_cost_flow would limit the number of pairs, and claims too little for our
// proofs.
pub fn closest(
  candidates: [List<Size>],
  minimums: [Size],
  maximums: [Size],
  homes: [Size?],
) -> Matching {
  var matching = Matching.new(homes.size, candidates.size)
  var prices = Prices { of_roles: List.filled(candidates.size, 0), of_staying_out: -1 }
  while prices.of_staying_out < 2 * spare_price {
    willing = prices.willing(matching, candidates, homes)
    limits = prices.limits(matching, minimums, maximums)
    matching.deal(willing, limits)
    _ = matching.fill(willing, limits)
    prices.raise(matching, candidates, homes, prices.ceilings(matching, minimums, maximums))
  }

  matching
}

// What an item pays to be held by a role, or by none.
fn Prices.cost(self, holder: Size?, home: Size?) -> Int {
  role = holder else return @of_staying_out
  @of_roles[role] - Int(home == role)
}

// How much more an item would pay in a role than it does now.
fn Prices.markup(self, role: Size, holder: Size?, home: Size?) -> Int {
  @cost(role, home) - @cost(holder, home)
}

// Returns each role's candidates that would pay no more there than they do now.
fn Prices.willing(
  self,
  matching: Matching,
  candidates: [List<Size>],
  homes: [Size?],
) -> List<List<Size>> {
  List.filled_by(candidates.size, role => candidates[role].filter(item => {
    @markup(role, matching.holders[item], homes[item]) == 0
  }))
}

// Returns how many items each role may hold at its price.
fn Prices.limits(self, matching: Matching, minimums: [Size], maximums: [Size]) -> List<Size> {
  List.filled_by(@of_roles.size, role => {
    price = @of_roles[role]
    if price == 0 {
      minimums[role]
    } else if price == spare_price {
      maximums[role]
    } else {
      matching.loads[role]
    }
  })
}

// Returns the most that each role may cost, which is the price of its next place if it has one.
fn Prices.ceilings(self, matching: Matching, minimums: [Size], maximums: [Size]) -> List<Int> {
  List.filled_by(@of_roles.size, role => {
    load = matching.loads[role]
    if load < minimums[role] {
      0
    } else if load < maximums[role] {
      spare_price
    } else {
      3 * spare_price
    }
  })
}

// Raises the prices as far as they can go before an item would rather be somewhere else. This is
// Dijkstra's search, from the roles that are held back by their ceilings.
fn Prices.raise(
  edit self,
  matching: Matching,
  candidates: [List<Size>],
  homes: [Size?],
  ceilings: [Int],
) {
  var most = 2 * spare_price - @of_staying_out
  var rises = List.filled_by(ceilings.size, role => ceilings[role] - @of_roles[role])
  var pending = Heap.of(List.filled_by(rises.size, role => (rises[role], Size(role))), is_lower)
  while pending.pop(is_lower) is some((rise, role)) {
    if rise >= most or rise != rises[role] { continue }
    for item in candidates[role] {
      limit = rise + @markup(role, matching.holders[item], homes[item])
      match matching.holders[item] {
        some(holder) => if limit < rises[holder] {
          rises[holder] = limit
          pending.push((limit, holder), is_lower)
        }
        none => most = min(most, limit)
      }
    }
  }

  @of_roles = List.filled_by(rises.size, role => @of_roles[role] + min(rises[role], most))
  @of_staying_out += most
}

fn is_lower(one: (Int, Size), other: (Int, Size)) -> Bool { one.0 < other.0 }
