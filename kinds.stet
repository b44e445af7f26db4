// Checks that an unordered list can fill counted roles, such as one billing address and two
// contacts, when an item might qualify for several.

pub module

must not panic
must terminate

part rules, proofs/counting, proofs/best

import ./matching { Matching, has_flagged, held_by }

// A part for items to play. It takes from `min` to `max` of the items for which `accepts` is true,
// or any number from `min` up if `max` is none. The name is only for messages.
pub data Role<Item> { name: Text, accepts: fn(Item) -> Bool, min: Size, max: Size? }
  where min <= (max else min)

pub fn Role.exactly(count: Size, take name: Text, take accepts: fn(Item) -> Bool) -> Role<Item> {
  claim result.min == count and result.max == count
  claim result.name == name and identical(result.accepts, accepts)

  Role { name, accepts, min: count, max: count }
}

pub fn Role.at_least(min: Size, take name: Text, take accepts: fn(Item) -> Bool) -> Role<Item> {
  claim result.min == min and result.max is none
  claim result.name == name and identical(result.accepts, accepts)

  Role { name, accepts, min, max: none }
}

pub fn Role.at_most(max: Size, take name: Text, take accepts: fn(Item) -> Bool) -> Role<Item> {
  claim result.min == 0 and result.max == max
  claim result.name == name and identical(result.accepts, accepts)

  Role { name, accepts, min: 0, max }
}

pub fn Role.between(
  min: Size,
  max: Size,
  take name: Text,
  take accepts: fn(Item) -> Bool,
) -> Role<Item> {
  require min <= max
  claim result.min == min and result.max == max
  claim result.name == name and identical(result.accepts, accepts)

  Role { name, accepts, min, max }
}

// Whether a list may have items that fill no role, because they qualify for none or because their
// roles are full.
pub type Extras = allowed | refused

// An answer refers to items and roles by their positions in the lists that were given to `assign`,
// and lists them in that order.
pub type Outcome = assigned(Assignment) | too_few_candidates(Shortage) | too_few_places(Surplus)

// `role_of` has an entry for each item: the role that it fills, or none if it's an extra.
pub data Assignment { role_of: List<Size?> }

// A group of roles that need more items than qualify for them. `needed` is their combined minimum,
// which could overflow an Int, and `candidates` has every item that qualifies for any of them.
pub data Shortage {
  roles: List<Size>,
  role_names: List<Text>,
  needed: i128,
  candidates: List<Size>,
}

Shortage is Shown {
  fn text(self) -> Text {
    "too few items for {@role_names.join(", ")}: {@needed} needed, {@candidates.size} found"
  }
}

// A group of items that outnumber their places. `roles` has every role that any of them qualifies
// for, and `places` is the combined maximum of those roles.
pub data Surplus { items: List<Size>, roles: List<Size>, role_names: List<Text>, places: Size }

Surplus is Shown {
  fn text(self) -> Text {
    items = @items.size.with_noun("item", "items")
    if @roles.is_empty() { return "no role for {items}" }
    "too few places for {items}: {@places} in {@role_names.join(", ")}"
  }
}

// Gives each item at most one role, so that every role has from its minimum to its maximum, or says
// why that can't be done. It places as many items as possible.
pub fn assign<Item>(items: [Item], roles: [Role<Item>], extras: Extras) -> Outcome {
  claim if result is :assigned(assignment) { is_legal(assignment.role_of, items, roles, extras) }
  claim if result is :too_few_candidates(found) { found.is_real(items, roles) }
  claim if result is :too_few_places(found) { extras is :refused and found.is_real(items, roles) }

  // A list that could be accepted is never refused.
  claim every role_of: List<Size?> {
    if is_legal(role_of, items, roles, extras) { result is :assigned(_) }
  } by {
    if result is :too_few_candidates(found) {
      shortage_is_fatal(found, role_of, items, roles, extras)
    }

    if result is :too_few_places(found) { surplus_is_fatal(found, role_of, items, roles) }
  }

  // No legal assignment places more items.
  claim if result is :assigned(assignment) {
    every role_of: List<Size?> {
      if is_legal(role_of, items, roles, extras) {
        placed_by(role_of) <= placed_by(assignment.role_of)
      }
    }
  }

  // If any group of roles is short, that's what is reported, and by the smallest of the worst.
  claim if result is :too_few_candidates(found) { found.is_worst(items, roles) }
  claim result is :too_few_candidates(_) or every group: List<Size> {
    if is_group(group, roles.size) { shortfall(group, items, roles) <= 0 }
  }

  // The same goes for a group that overflows, if extras are refused and no group is short.
  claim if result is :too_few_places(found) { found.is_worst(items, roles) }
  claim if result is :assigned(_) and extras is :refused {
    every group: List<Size> {
      if is_limited(group, roles) { overflow(group, items, roles) <= 0 }
    }
  }

  candidates = roles.map(role => role.candidates(items))
  var matching = Matching.new(items.size, roles.size)

  // The minimums come first, so that no role takes a spare item that another one needs.
  minimums = roles.map(role => role.min)
  is_starved = matching.fill(candidates, minimums)
  if is_starved.has(true) {
    found = shortage(matching, roles, is_starved)
    proof starved_roles_are_short(found, matching, is_starved, candidates, items, roles)
    proof starved_roles_are_worst(found, matching, is_starved, candidates, minimums, items, roles)
    return :too_few_candidates(found)
  }

  prove every group: List<Size> {
    if is_group(group, roles.size) { shortfall(group, items, roles) <= 0 }
  } by {
    shortfall_is_within_room(group, matching, candidates, items, roles)
    sum_le(group, role => room_in(role, matching, roles), _ => 0)
  }

  // A role with no maximum has room even if it holds every item.
  is_open = matching.fill(candidates, roles.map(role => role.max else Size(items.size + 1)))
  if extras is :refused and matching.holders.has(none) {
    is_crowded = matching.crowded(candidates)
    found = surplus(matching, roles, is_crowded)
    proof crowded_roles_overflow(found, matching, is_crowded, candidates, items, roles)
    proof crowded_roles_are_worst(found, matching, is_crowded, candidates, items, roles)
    return :too_few_places(found)
  }

  prove every group: List<Size> {
    if extras is :refused and is_limited(group, roles) { overflow(group, items, roles) <= 0 }
  } by {
    overflow_is_within_extras(group, matching, candidates, items, roles)
  }

  prove every role_of: List<Size?> {
    if is_legal(role_of, items, roles, extras) { placed_by(role_of) <= placed_by(matching.holders) }
  } by {
    none_places_more(role_of, matching, is_open, candidates, items, roles, extras)
  }

  :assigned(Assignment { role_of: matching.holders })
}

// Returns the items that fill a role.
pub fn Assignment.items_in(self, role: Size) -> List<Size> {
  claim is_group(result, @role_of.size)
  claim every item, filled in @role_of { result.has(item) == (filled == role) }

  positions(@role_of, filled => filled == role)
}

// Returns the items that fill no role.
pub fn Assignment.extras(self) -> List<Size> {
  claim is_group(result, @role_of.size)
  claim every item, filled in @role_of { result.has(item) == (filled is none) }

  positions(@role_of, filled => filled is none)
}

// The starved roles hold all of their candidates, and at least one of them still has room.
fn shortage<Item>(matching: Matching, roles: [Role<Item>], is_starved: [Bool]) -> Shortage {
  proved require is_starved.size == roles.size and holds_only(matching.holders, roles.size)
  claim is_flagged(result.roles, is_starved) and are_names(result.role_names, result.roles, roles)
  claim result.needed == needed_by(result.roles, roles)
  claim is_group(result.candidates, matching.holders.size)
  claim every item, holder in matching.holders {
    result.candidates.has(item) == is_in(holder, result.roles)
  }

  claim result.candidates.size == matching.holders.count(holder => is_in(holder, result.roles))

  group = positions(is_starved, starved => starved)
  Shortage {
    roles: group,
    role_names: group.map(role => roles[role].name),
    needed: group.sum(role => i128(roles[role].min)),
    candidates: positions(matching.holders, holder => holder is some(role) and is_starved[role]),
  }
}

// The crowded roles are full, and neither their items nor the free ones qualify for any other.
fn surplus<Item>(matching: Matching, roles: [Role<Item>], is_crowded: [Bool]) -> Surplus {
  proved require is_crowded.size == roles.size and holds_only(matching.holders, roles.size)
  proved require every at, role in roles {
    if is_crowded[at] { role.max == held_by(matching.holders, at) }
  }

  claim is_flagged(result.roles, is_crowded) and are_names(result.role_names, result.roles, roles)
  claim result.places == places_in(result.roles, roles)
  claim is_group(result.items, matching.holders.size)
  claim every item, holder in matching.holders {
    result.items.has(item) == (holder is none or is_in(holder, result.roles))
  }

  claim result.items.size
    == matching.holders.count(holder => holder is none or is_in(holder, result.roles))

  group = positions(is_crowded, crowded => crowded)
  proof count_by_role(matching.holders, group, roles.size)
  proof sum_same(
    group,
    role => held_by(matching.holders, role),
    role => roles.get(role)?.max else 0,
  )
  prove places_in(group, roles) <= matching.holders.size
  Surplus {
    items: positions(matching.holders, holder => holder is not some(role) or is_crowded[role]),
    roles: group,
    role_names: group.map(role => roles[role].name),
    places: group.sum(role => roles[role].max else panic("a full role has a maximum")),
  }
}

// Returns the positions of the items that qualify for the role.
fn Role.candidates(self, items: [Item]) -> List<Size> { positions(items, item => @accepts(item)) }

fn positions<T>(values: [T], matches: fn(T) -> Bool) -> List<Size> {
  claim is_group(result, values.size) and result.size == values.count(matches)
  claim every position, value in values { result.has(position) == matches(value) }

  var found = List<Size>()
  for position, value in values {
    if matches(value) { found.push(position) }
  }

  found
}
