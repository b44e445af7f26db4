// A shortcut for a list on which `closest` needs round after round. That's one whose new items only
// get in by long chains, each dearer than the last. A round looks at every pair of an item and a
// role to find a few of them. This finds the same chains by looking only at pairs of roles.
//
// No rule depends on its being right, since `take_routes` checks what it comes up with.
part of keeping

// Most lists need only a few rounds for each kind of place, and setting up the routes costs as much
// as several. They also gain little if the roles have only a few items each.
const rounds_before_routes = 4
const rounds_between_routes = 32
const few_items_each = 16

// As measured, a round costs this many steps of the routes' search for each pair.
const effort_per_pair = 8

// Watches the rounds of one `closest`. `patience` is how many more go by before the routes are due.
type RoutesSchedule { patience: Size = rounds_before_routes }

// Is called after each round, with how far that raised the price of staying out.
fn RoutesSchedule.is_due(edit self, rise: Int, role_count: Size, item_count: Size) -> Bool {
  claim if result { role_count < item_count }

  // A rise that no chain's moves could account for goes on to the next kind of place.
  if rise > item_count {
    @patience = rounds_before_routes
  } else if @patience > 0 {
    @patience -= 1
  } else if few_roles < role_count < item_count / few_items_each {
    @patience = rounds_between_routes
    return true
  }

  false
}

// Goes on to where the routes lead, if the prices there suit every item and every role.
fn Prices.take_routes(
  edit self,
  edit matching: Matching,
  candidates: [List<Size>],
  minimums: [Size],
  maximums: [Size],
  homes: [Size?],
) {
  proved require matching.is_valid(candidates) and @suit_items(matching, candidates, homes)
  proved require @suit_roles(matching, minimums, maximums)
  proved require is_well_posed(candidates, minimums, maximums, homes)
    and candidates.size < homes.size
  claim matching.is_valid(candidates) and @suit_items(matching, candidates, homes)
  claim @suit_roles(matching, minimums, maximums) and @of_staying_out >= old @of_staying_out

  (prices, holders) = follow_routes(self, matching, candidates, minimums, maximums, homes)
  found = Matching.of(holders, candidates, maximums)
  if prices.suit_all(found, candidates, minimums, maximums, homes) {
    self = prices
    matching = found
  }
}

// Checks that no item would rather be elsewhere, and that no role would rather hold fewer or more.
fn Prices.suit_all(
  self,
  matching: Matching,
  candidates: [List<Size>],
  minimums: [Size],
  maximums: [Size],
  homes: [Size?],
) -> Bool {
  proved require @are_in_range() and @of_roles.size == candidates.size
  proved require matching.is_valid(candidates) and matching.holders.size == homes.size
  proved require matching.is_within(maximums) and minimums.size == maximums.size
  claim result
    == (@suit_items(matching, candidates, homes) and @suit_roles(matching, minimums, maximums))

  for item, holder in matching.holders {
    if @cost(holder, homes[item]) > @of_staying_out { return false }
  }

  for role, items in candidates {
    (price, load) = (@of_roles[role], matching.loads[role])
    if price > ceiling(load, minimums[role], maximums[role]) { return false }
    if load > minimums[role] and price < spare_price { return false }
    if items.any(item => @markup(role, matching.holders[item], homes[item]) < 0) { return false }
  }

  true
}

// How many more items are away from home after a move.
type Toll = Int where -1 <= it <= 1

type Effort = i128 where 0 <= it <= 1 << 115

// Staying out counts as one more role here, after the others. `members` has the items in each role,
// and `choices` has the roles that each item qualifies for.
//
// `tolls[from]` has each role that one of those members could move to, with the lowest toll. It's
// not updated when a member leaves, so a toll may be too low until a chain has tried it.
type Routes {
  prices: Prices,
  choices: List<List<Size>>,
  members: List<Deque<Size>>,
  tolls: List<Map<Size, Toll>>,
  effort_left: Effort,
}
  claim @prices.are_in_range()
  claim @members.size == @prices.of_roles.size + 1 and @tolls.size == @members.size
  claim every items in @members {
    every item in items { item < @choices.size }
  }

  claim every roles in @choices {
    every role in roles { role < @members.size }
  }

  claim every tolls in @tolls {
    every role, _ in tolls { role < @members.size }
  }

// One link of a chain, along which an item moves.
data Step { from: Size, to: Size }

// Carries on from a round of `closest`, for as long as each price takes less effort than a round
// would. Returns the prices and the holders that it got to.
fn follow_routes(
  prices: Prices,
  matching: Matching,
  candidates: [List<Size>],
  minimums: [Size],
  maximums: [Size],
  homes: [Size?],
) -> (Prices, List<Size?>) {
  proved require is_well_posed(candidates, minimums, maximums, homes)
    and matching.is_valid(candidates)
  proved require matching.holders.size == homes.size and candidates.size < homes.size
  proved require prices.are_in_range() and prices.of_roles.size == candidates.size
  claim result.0.are_in_range() and result.0.of_staying_out >= prices.of_staying_out
  claim result.0.of_roles.size == candidates.size and result.1.size == homes.size

  effort_per_round = effort_per_pair * total(candidates.map(items => items.size))
  var routes = Routes {
    prices,
    choices: choices_of(candidates, homes.size),
    members: List.filled(candidates.size + 1, Deque<Size>()),
    tolls: List.filled(candidates.size + 1, Map<Size, Toll>()),
    effort_left: 0,
  }

  for item, holder in matching.holders {
    invariant routes.is_for(minimums, homes) and identical(routes.prices, prices)

    routes.add(item, holder else candidates.size, homes)
  }

  routes.effort_left = effort_per_round
  while routes.effort_left > 0 {
    decreases (2 * spare_price - routes.prices.of_staying_out, routes.effort_left)
    invariant routes.is_for(minimums, homes)
    invariant routes.prices.of_staying_out >= prices.of_staying_out

    before = routes.prices.of_staying_out
    chain = routes.open_cheapest_chain(minimums, maximums)
    end = (chain.first() else break).to
    if routes.prices.of_staying_out > before { routes.effort_left = effort_per_round }
    spec opened = routes
    while routes.effort_left > 0 and routes.markup_of_next_place(end, minimums, maximums) == 0 {
      decreases routes.effort_left
      invariant routes.follows(opened)

      if not routes.move_along(chain, homes) { break }
    }
  }

  var holders = List<Size?>.filled(homes.size, none)
  for role in 0..candidates.size {
    for item in routes.members[role] { holders[item] = role }
  }

  (routes.prices, holders)
}

// Raises the prices just enough for one more item to get in, and returns its chain, from the role
// with room back to staying out. It's empty if no chain costs less than staying out ever will.
//
// This is Dijkstra's search. Ties go to the role that was found first, which keeps chains short.
fn Routes.open_cheapest_chain(edit self, minimums: [Size], maximums: [Size]) -> List<Step> {
  proved require minimums.size == @prices.of_roles.size and maximums.size == minimums.size
  claim @members.size == old @members.size and @choices.size == old @choices.size
  claim @prices.of_staying_out >= old @prices.of_staying_out
  claim @effort_left < max(old @effort_left, 1)
  claim every step in result { step.from < @members.size and step.to < minimums.size }

  out = @prices.of_roles.size
  var rise = 2 * spare_price - @prices.of_staying_out, end = out
  var distances = List.filled(out + 1, rise), parents = List.filled(out + 1, out)
  var reached = List<Size>(), pending = Heap.of([(0, Size(0), out)], is_sooner)
  distances[out] = 0
  while pending.pop(is_sooner) is some((distance, _, role)) and distance < rise {
    decreases (distances.sum(), pending.size)
    invariant distances.size == out + 1 and every other in distances { other >= 0 }
    invariant parents.size == out + 1 and every other in parents { other <= out }
    invariant every entry in pending.items() { entry.2 <= out }
    invariant every other in reached { other <= out }
    invariant 0 <= rise <= 2 * spare_price - @prices.of_staying_out

    if distance != distances[role] { continue }
    reached.push(role)
    if role != out {
      needed = distance + @markup_of_next_place(role, minimums, maximums)
      if 0 <= needed < rise { (rise, end) = (needed, role) }
    }

    spec distances_before = distances
    spec pending_before = pending
    for next, toll in @tolls[role] {
      invariant distances.size == out + 1 and every other in distances { other >= 0 }
      invariant parents.size == out + 1 and every other in parents { other <= out }
      invariant every entry in pending.items() { entry.2 <= out }
      invariant distances.sum() + pending.size <= distances_before.sum() + pending_before.size
      invariant pending.size >= pending_before.size

      further = distance + @price_of(next) + toll - @price_of(role)
      if 0 <= further < distances[next] {
        distances[next] = further
        parents[next] = role
        pending.push((further, reached.size, next), is_sooner)
      }
    }
  }

  @spend(total(reached.map(role => @tolls[role].size)) + out + 1)
  @prices = Prices {
    of_roles: List.filled_by(out, role => @price_of(role) + max(rise - distances[role], 0)),
    of_staying_out: @prices.of_staying_out + rise,
  }

  var chain = List<Step>()
  for role in reverse reached {
    if role == end and role != out {
      chain.push(Step { from: parents[role], to: role })
      end = parents[role]
    }
  }

  chain
}

fn is_sooner(one: (Int, Size, Size), other: (Int, Size, Size)) -> Bool {
  (one.0, one.1) < (other.0, other.1)
}

fn Routes.price_of(self, role: Size) -> Int {
  @prices.of_roles.get(role) else @prices.of_staying_out
}

// How far the role's price has to rise before it takes another item.
fn Routes.markup_of_next_place(self, role: Size, minimums: [Size], maximums: [Size]) -> Int {
  proved require role < minimums.size and role < maximums.size and role < @members.size

  ceiling(@members[role].size, minimums[role], maximums[role]) - @price_of(role)
}

// Moves an item along each step, or moves none and returns false if a toll was out of date.
fn Routes.move_along(edit self, chain: [Step], homes: [Size?]) -> Bool {
  proved require homes.size == @choices.size
  proved require every step in chain { step.from < @members.size and step.to < @members.size }
  claim @follows(old self) and @effort_left < max(old @effort_left, 1)

  var is_open = true
  for step in chain {
    // Kept for importers (see AGENTS.md).
    invariant @follows(old self)

    if not @bring_forward(step, homes) { is_open = false }
  }

  @spend(1)
  if not is_open { return false }
  spec opened = self
  for step in chain {
    // Kept for importers (see AGENTS.md).
    invariant @follows(opened)

    if @members[step.from].pop_front() is some(item) { @add(item, step.to, homes) }
  }

  true
}

// Turns a role's members round until the first can take the step at its toll. If none can, it
// corrects the toll and returns false.
fn Routes.bring_forward(edit self, step: Step, homes: [Size?]) -> Bool {
  proved require homes.size == @choices.size
  proved require step.from < @members.size and step.to < @members.size
  claim @follows(old self)

  expected = @tolls[step.from].get(step.to)
  var lowest: Toll? = none
  for _ in 0..@members[step.from].size {
    // Kept for importers (see AGENTS.md).
    invariant @follows(old self)

    @spend(1)
    item = @members[step.from].pop_front() else break
    roles = @choices[item]
    if roles.get(roles.partition_point(role => role < step.to)) == step.to {
      toll = toll_of(step, homes[item])
      if toll == expected {
        @members[step.from].push_front(item)
        return true
      }

      lowest = min(lowest else toll, toll)
    }

    @members[step.from].push_back(item)
  }

  match lowest {
    some(toll) => @tolls[step.from][step.to] = toll
    none => @tolls[step.from].swap_remove(step.to)
  }

  false
}

fn Routes.add(edit self, item: Size, role: Size, homes: [Size?]) {
  proved require homes.size == @choices.size and item < homes.size and role < @members.size
  claim @follows(old self)

  @spend(@choices[item].size)
  @members[role].push_back(item)
  edit tolls = @tolls[role]
  for other in @choices[item] {
    toll = toll_of(Step { from: role, to: other }, homes[item])
    edit lowest = tolls.get_or_insert(other, toll)
    lowest = min(lowest, toll)
  }
}

fn toll_of(step: Step, home: Size?) -> Toll { Int(home == step.from) - Int(home == step.to) }

fn Routes.spend(edit self, effort: i128) {
  proved require effort >= 0

  @effort_left = max(@effort_left - effort, 0)
}

// The claims above are written in these terms.

spec fn Routes.is_for(self, minimums: [Size], homes: [Size?]) -> Bool {
  @prices.of_roles.size == minimums.size and @choices.size == homes.size
}

// Items may have moved, but the prices and the sizes are the same.
spec fn Routes.follows(self, before: Routes) -> Bool {
  identical(@prices, before.prices)
    and @choices.size == before.choices.size
    and @effort_left <= before.effort_left
}
