// Why a report's fix works, and why none is smaller.
part of proved

// The items that are kept have their roles in the draft, and the new ones those they were added
// for.
spec fn fixed_draft(role_of: [Size?], added_for: [Size], extras: Extras) -> List<Size?> {
  kept(role_of, role_of, extras) + added_for.map(role => some(role))
}

proof fn fixed_draft_is_legal<Item>(
  found: Report,
  items: [Item],
  added: [Item],
  added_for: [Size],
  roles: [Role<Item>],
  extras: Extras,
) {
  require found.counts_its_draft(items, roles, extras) and added_for.size == added.size
  require every at, role in added_for { role < roles.size and roles[role].accepts(added[at]) }
  require every role, count in found.lacking { added_for.count(it => it == role) == count }

  spec draft = found.draft.role_of
  spec role_of = fixed_draft(draft, added_for, extras)
  claim is_legal(role_of, kept(items, draft, extras) + added, roles, extras)

  kept_items_qualify(items, draft, roles, extras)
  prove every role in 0..roles.size {
    held_by(role_of, role) == held_by(draft, role) + found.lacking[role]
  } by {
    roles_keep_their_items(draft, extras, role)
  }
}

proof fn kept_items_qualify<Item>(
  items: [Item],
  draft: [Size?],
  roles: [Role<Item>],
  extras: Extras,
) {
  require draft.size == items.size and every item, filled in draft {
    if filled is some(role) { role < roles.size and roles[role].accepts(items[item]) }
  }

  spec left = kept(items, draft, extras)
  claim kept(draft, draft, extras).size == left.size
  claim every item, filled in kept(draft, draft, extras) {
    match filled {
      some(role) => role < roles.size and roles[role].accepts(left[item])
      none => extras is :allowed
    }
  }

  if items.is_empty() { return }
  kept_items_qualify(items[..items.size - 1], draft[..items.size - 1], roles, extras)
}

proof fn roles_keep_their_items(draft: [Size?], extras: Extras, role: Int) {
  claim held_by(kept(draft, draft, extras), role) == held_by(draft, role)

  if not draft.is_empty() {
    roles_keep_their_items(draft[..draft.size - 1], extras, role)
  }
}

// Each item that's added takes at most 1 off a group's shortfall, and each that's removed takes at
// most 1 off its overflow.
proof fn gaps_close_slowly<Item>(
  items: [Item],
  added: [Item],
  removed: [Item],
  changed: [Item],
  roles: [Role<Item>],
) {
  require is_permutation(items + added, changed + removed)
  claim every group: List<Size> {
    shortfall(group, items, roles) <= shortfall(group, changed, roles) + added.size
      and overflow(group, items, roles) <= overflow(group, changed, roles) + removed.size
  }
}
