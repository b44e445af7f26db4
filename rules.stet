// What it means for an answer to be right. The claims are written in these terms.
part of kinds

// `role_of` gives each item one role at most, so no item can count twice.
pub spec fn is_legal<Item>(
  role_of: [Size?],
  items: [Item],
  roles: [Role<Item>],
  extras: Extras,
) -> Bool {
  role_of.size == items.size
    and (every item, filled in role_of {
      match filled {
        some(role) => role < roles.size and roles[role].accepts(items[item])
        none => extras is :allowed
      }
    })
    and every position, role in roles {
      role.min <= held_by(role_of, position)
        and (role.max is not some(max) or held_by(role_of, position) <= max)
    }
}

pub spec fn placed_by(role_of: [Size?]) -> Int { role_of.count(filled => filled is not none) }

// A draft is like a legal assignment, but may leave roles below their minimums and items over.
pub spec fn is_draft<Item>(role_of: [Size?], items: [Item], roles: [Role<Item>]) -> Bool {
  role_of.size == items.size
    and (every item, filled in role_of {
      if filled is some(role) { role < roles.size and roles[role].accepts(items[item]) }
    })
    and every position, role in roles {
      role.max is not some(max) or held_by(role_of, position) <= max
    }
}

// How far a draft leaves a role below its minimum.
pub spec fn lack_of<Item>(role: Int, role_of: [Size?], roles: [Role<Item>]) -> Int {
  max((roles.get(role)?.min else 0) - held_by(role_of, role), 0)
}

// How many of the places that the minimums require a draft leaves empty.
pub spec fn total_lack<Item>(role_of: [Size?], roles: [Role<Item>]) -> Int {
  range_list(0, roles.size).sum(role => lack_of(role, role_of, roles))
}

// The item's entry names this role, and the item still qualifies for it.
pub spec fn could_stay<Item>(
  item: Int,
  role: Size,
  earlier: [Size?],
  items: [Item],
  roles: [Role<Item>],
) -> Bool {
  0 <= item < min(earlier.size, items.size)
    and earlier[item] == role
    and role < roles.size
    and roles[role].accepts(items[item])
}

// Of the items that could stay in a role, only the first have it as their earlier one, up to its
// maximum.
pub spec fn has_earlier_role<Item>(
  item: Int,
  earlier: [Size?],
  items: [Item],
  roles: [Role<Item>],
) -> Bool {
  earlier.get(item) is some(some(role))
    and could_stay(item, role, earlier, items, roles)
    and (roles[role].max is not some(max)
      or range_list(0, item).count(other => could_stay(other, role, earlier, items, roles)) < max)
}

// How many items a draft takes out of their earlier roles.
pub spec fn moved_by<Item>(
  role_of: [Size?],
  earlier: [Size?],
  items: [Item],
  roles: [Role<Item>],
) -> Int {
  range_list(0, items.size).count(
    item => has_earlier_role(item, earlier, items, roles) and role_of.get(item) != earlier.get(item)
  )
}

// No draft that's as good as this one moves fewer items. So if one moves none, neither does this.
pub spec fn moves_fewest<Item>(
  role_of: [Size?],
  earlier: [Size?],
  items: [Item],
  roles: [Role<Item>],
) -> Bool {
  every other: List<Size?> {
    if is_draft(other, items, roles)
        and total_lack(other, roles) <= total_lack(role_of, roles)
        and placed_by(other) >= placed_by(role_of) {
      moved_by(role_of, earlier, items, roles) <= moved_by(other, earlier, items, roles)
    }
  }
}

// No draft fills more of the required places, or places more items.
pub spec fn is_best_draft<Item>(role_of: [Size?], items: [Item], roles: [Role<Item>]) -> Bool {
  is_draft(role_of, items, roles) and every other: List<Size?> {
    if is_draft(other, items, roles) {
      total_lack(role_of, roles) <= total_lack(other, roles)
        and placed_by(other) <= placed_by(role_of)
    }
  }
}

// The report has a draft, and its counts are those of that draft.
pub spec fn Report.counts_its_draft<Item>(
  self,
  items: [Item],
  roles: [Role<Item>],
  extras: Extras,
) -> Bool {
  role_of = @draft.role_of
  is_draft(role_of, items, roles)
    and @lacking.size == roles.size
    and (every role, count in @lacking { count == lack_of(role, role_of, roles) })
    and @to_add == total_lack(role_of, roles)
    and @to_remove == if extras is :refused { items.size - placed_by(role_of) } else { 0 }
}

// The candidates are just the items that qualify for one of the roles, and the roles' combined
// minimum is more than that.
pub spec fn Shortage.is_real<Item>(self, items: [Item], roles: [Role<Item>]) -> Bool {
  is_group(@roles, roles.size)
    and are_names(@role_names, @roles, roles)
    and is_group(@candidates, items.size)
    and (every position, item in items {
      @candidates.has(position) == any role in @roles { roles[role].accepts(item) }
    })
    and @needed == needed_by(@roles, roles)
    and @needed > @candidates.size
}

pub spec fn Shortage.is_worst<Item>(self, items: [Item], roles: [Role<Item>]) -> Bool {
  shortfall(@roles, items, roles) == @needed - @candidates.size
    and is_shortest(@roles, items, roles)
}

// No group of roles is short by more, and any that's short by as much includes all of these roles.
pub spec fn is_shortest<Item>(worst: [Size], items: [Item], roles: [Role<Item>]) -> Bool {
  gap = shortfall(worst, items, roles)
  every group: List<Size> {
    if is_group(group, roles.size) {
      shortfall(group, items, roles) <= gap
        and if shortfall(group, items, roles) == gap { includes(group, worst) }
    }
  }
}

// Each shortage is real by itself and can't be split further. They're in order, no two share a role
// or an item, and their gaps add up to the number to add.
pub spec fn Report.has_real_shortages<Item>(self, items: [Item], roles: [Role<Item>]) -> Bool {
  (every found in @shortages {
    found.is_real(items, roles) and is_linked(found.roles, found.candidates, items, roles)
  })
    and (every i in 0..@shortages.size {
      every j in 0..i {
        comes_before(@shortages[j].roles, @shortages[i].roles)
          and are_apart(@shortages[j].candidates, @shortages[i].candidates)
      }
    })
    and @shortages.sum(found => found.needed - found.candidates.size) == @to_add
}

// The report's shortages have the roles of this group, which is the one that `assign` would name,
// or is empty if it would name none.
pub spec fn Report.splits_shortage<Item>(
  self,
  whole: [Size],
  items: [Item],
  roles: [Role<Item>],
) -> Bool {
  is_group(whole, roles.size)
    and is_shortest(whole, items, roles)
    and shortfall(whole, items, roles) == @to_add
    and every role in 0..roles.size {
      whole.has(role) == any found in @shortages { found.roles.has(role) }
    }
}

// The same for the surpluses, whose gaps and the unusable items add up to the number to remove.
pub spec fn Report.has_real_surpluses<Item>(self, items: [Item], roles: [Role<Item>]) -> Bool {
  (every found in @surpluses {
    found.is_real_part(items, roles) and is_linked(found.roles, found.items, items, roles)
  })
    and (every i in 0..@surpluses.size {
      every j in 0..i {
        comes_before(@surpluses[j].roles, @surpluses[i].roles)
          and are_apart(@surpluses[j].items, @surpluses[i].items)
      }
    })
    and @surpluses.sum(found => found.items.size - found.places) + @unusable.size == @to_remove
}

// As `is_real`, but without the unusable items.
pub spec fn Surplus.is_real_part<Item>(self, items: [Item], roles: [Role<Item>]) -> Bool {
  is_group(@items, items.size)
    and is_limited(@roles, roles)
    and are_names(@role_names, @roles, roles)
    and (every position, item in items {
      @items.has(position) == competes_for(item, @roles, roles)
    })
    and (every role in @roles {
      any item in @items { roles[role].accepts(items[item]) }
    })
    and @places == places_in(@roles, roles)
    and @places < @items.size
    and @unusable.is_empty()
}

// The report's surpluses have the roles of this group, which the minimums have no say in. It's the
// one that `assign` would name if nothing were short, or is empty if it would name none.
pub spec fn Report.splits_surplus<Item>(
  self,
  whole: [Size],
  items: [Item],
  roles: [Role<Item>],
) -> Bool {
  is_limited(whole, roles)
    and is_most_crowded(whole, items, roles)
    and overflow(whole, items, roles) == @to_remove
    and every role in 0..roles.size {
      whole.has(role) == any found in @surpluses { found.roles.has(role) }
    }
}

// However the group is cut in two, one of the links qualifies for a role on each side.
pub spec fn is_linked<Item>(
  group: [Size],
  links: [Size],
  items: [Item],
  roles: [Role<Item>],
) -> Bool {
  every side: List<Size> {
    if includes(group, side) and side.size > 0 and not includes(side, group) {
      any link in links {
        link < items.size and crosses(items[link], side, group, roles)
      }
    }
  }
}

// The item qualifies for a role on this side, and for one in the rest of the group.
pub spec fn crosses<Item>(item: Item, side: [Size], group: [Size], roles: [Role<Item>]) -> Bool {
  is_candidate(item, side, roles) and any role in group {
    not side.has(role) and role < roles.size and roles[role].accepts(item)
  }
}

// The first group of roles starts earlier than the second, and they share none.
pub spec fn comes_before(first: [Size], second: [Size]) -> Bool {
  first.size > 0 and second.size > 0 and first[0] < second[0] and are_apart(first, second)
}

pub spec fn are_apart(one: [Size], other: [Size]) -> Bool {
  every member in one { not other.has(member) }
}

// How many more items a group of roles needs than qualify for any of them.
pub spec fn shortfall<Item>(group: [Size], items: [Item], roles: [Role<Item>]) -> Int {
  needed_by(group, roles) - items.count(item => is_candidate(item, group, roles))
}

// The roles are just those that one of the items qualifies for, the items are just those that
// qualify for no other role, and the roles' combined maximum is too small for them. The unusable
// items are just those that qualify for no role at all.
pub spec fn Surplus.is_real<Item>(self, items: [Item], roles: [Role<Item>]) -> Bool {
  is_group(@items, items.size)
    and is_limited(@roles, roles)
    and are_names(@role_names, @roles, roles)
    and (every position, item in items { @items.has(position) == is_confined(item, @roles, roles) })
    and (every role in @roles {
      any item in @items { roles[role].accepts(items[item]) }
    })
    and @places == places_in(@roles, roles)
    and @places < @items.size
    and is_group(@unusable, items.size)
    and every position, item in items { @unusable.has(position) == is_unusable(item, roles) }
}

pub spec fn Surplus.is_worst<Item>(self, items: [Item], roles: [Role<Item>]) -> Bool {
  overflow(@roles, items, roles) == @items.size - @places and is_most_crowded(@roles, items, roles)
}

// No group of roles overflows by more, and any that overflows by as much includes all of these.
pub spec fn is_most_crowded<Item>(worst: [Size], items: [Item], roles: [Role<Item>]) -> Bool {
  gap = overflow(worst, items, roles)
  every group: List<Size> {
    if is_limited(group, roles) {
      overflow(group, items, roles) <= gap
        and if overflow(group, items, roles) == gap { includes(group, worst) }
    }
  }
}

// How many more items have nowhere else to go than a group of roles has places.
pub spec fn overflow<Item>(group: [Size], items: [Item], roles: [Role<Item>]) -> Int {
  items.count(item => is_confined(item, group, roles)) - places_in(group, roles)
}

// A group of roles that each have a maximum.
pub spec fn is_limited<Item>(group: [Size], roles: [Role<Item>]) -> Bool {
  is_group(group, roles.size) and every role in group { roles[role].max is not none }
}

// Positions in a list of this size, in rising order, so that none is counted twice.
pub spec fn is_group(group: [Size], size: Int) -> Bool {
  (every member in group { member < size }) and every i in 0..group.size {
    every j in 0..i { group[j] < group[i] }
  }
}

pub spec fn includes(group: [Size], part: [Size]) -> Bool {
  every member in part { group.has(member) }
}

// The item qualifies for some role of the group.
pub spec fn is_candidate<Item>(item: Item, group: [Size], roles: [Role<Item>]) -> Bool {
  any role in group { role < roles.size and roles[role].accepts(item) }
}

// The item qualifies for no role at all.
pub spec fn is_unusable<Item>(item: Item, roles: [Role<Item>]) -> Bool {
  every role in roles { not role.accepts(item) }
}

// The item qualifies for some role of the group, and for none outside it.
pub spec fn competes_for<Item>(item: Item, group: [Size], roles: [Role<Item>]) -> Bool {
  is_candidate(item, group, roles) and is_confined(item, group, roles)
}

// The item qualifies for no role outside the group.
pub spec fn is_confined<Item>(item: Item, group: [Size], roles: [Role<Item>]) -> Bool {
  every position, role in roles {
    if role.accepts(item) { group.has(position) }
  }
}

// There's a name for each role of the group, in the same order.
pub spec fn are_names<Item>(names: [Text], group: [Size], roles: [Role<Item>]) -> Bool {
  names.size == group.size
    and every at, role in group { role < roles.size and names[at] == roles[role].name }
}

pub spec fn needed_by<Item>(group: [Size], roles: [Role<Item>]) -> Int {
  group.sum(role => roles.get(role)?.min else 0)
}

pub spec fn places_in<Item>(group: [Size], roles: [Role<Item>]) -> Int {
  group.sum(role => roles.get(role)?.max else 0)
}
