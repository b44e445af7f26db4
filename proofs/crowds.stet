// Why the laws about a surplus hold: that no group of items is worse, that its message is true, and
// that a report's surpluses have the same roles.
part of proved

// The crowd is at most the items that are confined to the group.
proof fn crowd_is_within<Item>(
  found: Surplus,
  crowd: [Size],
  group: List<Size>,
  items: [Item],
  roles: [Role<Item>],
) {
  require found.is_real(items, roles) and found.is_worst(items, roles)
  require is_group(crowd, items.size) and is_limited(group, roles)
  require every item in crowd { is_confined(items[item], group, roles) }

  spec gap = crowd.size - places_in(group, roles)
  claim gap <= found.items.size - found.places
  claim if gap == found.items.size - found.places { includes(crowd, found.items) }

  part_is_counted(crowd, items, item => is_confined(item, group, roles))
}

// The unusable items are those that overflow the empty group. A surplus that names any role is
// worse than that, or it wouldn't be the smallest of the worst.
proof fn both_kinds_are_counted<Item>(found: Surplus, items: [Item], roles: [Role<Item>]) {
  require found.is_real(items, roles) and found.is_worst(items, roles)

  spec competing = items.count(item => competes_for(item, found.roles, roles))
  claim found.unusable.size == items.count(item => is_unusable(item, roles))
  claim found.items.size == found.unusable.size + competing
  claim if found.roles.is_empty() { competing == 0 } else { competing > found.places }

  part_is_counted(found.unusable, items, item => is_unusable(item, roles))
  confined_are_of_two_kinds(found.roles, items, roles)
  confined_are_of_two_kinds([], items, roles)
  prove overflow([], items, roles) == found.unusable.size
}

proof fn confined_are_of_two_kinds<Item>(group: [Size], items: [Item], roles: [Role<Item>]) {
  claim items.count(item => is_confined(item, group, roles))
    == items.count(item => is_unusable(item, roles))
      + items.count(item => competes_for(item, group, roles))
}

// Without minimums no group is short, and each overflows by as much as it did.
proof fn minimums_have_no_say<Item>(items: [Item], roles: [Role<Item>], optional: [Role<Item>]) {
  require optional.size == roles.size and every at, role in optional {
    role.min == 0 and role.max == roles[at].max and identical(role.accepts, roles[at].accepts)
  }

  claim every group: List<Size> {
    needed_by(group, optional) == 0
      and is_limited(group, optional) == is_limited(group, roles)
      and overflow(group, items, optional) == overflow(group, items, roles)
  }
}

// Each group overflows as much as the other, so each includes the other.
proof fn surplus_roles_agree<Item>(
  found: Report,
  outcome: Outcome,
  items: [Item],
  roles: [Role<Item>],
  optional: [Role<Item>],
) {
  require optional.size == roles.size and every at, role in optional {
    role.min == 0 and role.max == roles[at].max and identical(role.accepts, roles[at].accepts)
  }

  require any whole: List<Size> { found.splits_surplus(whole, items, roles) }
  require match outcome {
    :too_few_candidates(whole) => whole.is_real(items, optional)
    :too_few_places(whole) => whole.is_real(items, optional) and whole.is_worst(items, optional)
    :assigned(_) => every group: List<Size> {
      if is_limited(group, optional) { overflow(group, items, optional) <= 0 }
    }
  }

  claim every role in 0..roles.size {
    (any part in found.surpluses { part.roles.has(role) })
      == (outcome is :too_few_places(whole) and whole.roles.has(role))
  }

  minimums_have_no_say(items, roles, optional)
  named: List<Size> = if outcome is :too_few_places(whole) { whole.roles } else { [] }
  prove is_limited(named, roles) and is_most_crowded(named, items, roles)
}
