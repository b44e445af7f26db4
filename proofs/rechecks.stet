// Why nothing moves when a list is checked again, as it was or after a fix.
part of proved

// The best draft keeps all of the entries, so one that moves the fewest does too.
proof fn part_of_the_best_stays<Item>(
  entries: [Size?],
  best: List<Size?>,
  found: List<Size?>,
  items: [Item],
  roles: [Role<Item>],
) {
  require are_kept(entries, best) and is_best_draft(best, items, roles)
  require is_draft(found, items, roles) and moves_fewest(found, entries, items, roles)
  claim are_kept(entries, found)

  prove moved_by(best, entries, items, roles) == 0
  prove moved_by(found, entries, items, roles) == 0
  prove every item, entry in entries {
    if entry is not none { found[item] == entry }
  } by {
    if entry is some(role) { stayers_are_held(entries, best, item, role, items, roles) }
    prove has_earlier_role(item, entries, items, roles)
    prove range_list(0, items.size)[item] == item
  }
}

proof fn stayers_are_held<Item>(
  entries: [Size?],
  best: [Size?],
  item: Int,
  role: Size,
  items: [Item],
  roles: [Role<Item>],
) {
  require are_kept(entries, best) and 0 <= item < entries.size and entries[item] == role
  claim range_list(0, item).count(other => could_stay(other, role, entries, items, roles))
    < held_by(best, role)

  prove range_list(0, item).count(other => could_stay(other, role, entries, items, roles))
    <= held_by(best[..item], role)
}

spec fn in_order(role_of: [Size?], order: [Size]) -> List<Size?> {
  order.map(from => if from < role_of.size { role_of[from] } else { none })
}

// Puts shuffled roles back where they came from.
spec fn put_back(role_of: [Size?], order: [Size]) -> List<Size?> {
  range_list(0, order.size)
    .map(from => if order.find_where(it => it == from) is some(at) and at < role_of.size {
      role_of[at]
    } else {
      none
    })
}

proof fn shuffle_keeps_counts(
  shuffled: [Size?],
  role_of: [Size?],
  order: [Size],
  matches: fn(Size?) -> Bool,
) {
  require is_shuffle(shuffled, role_of, order)
  claim shuffled.count(matches) == role_of.count(matches)

  froms = order.map(from => Int(from))
  prove shuffled.count(matches)
    == froms.count(from => 0 <= from < role_of.size and matches(role_of[from]))
}

proof fn shuffle_keeps_loads(shuffled: [Size?], role_of: [Size?], order: [Size]) {
  require is_shuffle(shuffled, role_of, order)
  claim placed_by(shuffled) == placed_by(role_of)
  claim every role: Int { held_by(shuffled, role) == held_by(role_of, role) } by {
    shuffle_keeps_counts(shuffled, role_of, order, holder => holder is some(it) and it == role)
  }

  shuffle_keeps_counts(shuffled, role_of, order, filled => filled is not none)
}

proof fn order_is_undone(role_of: [Size?], order: [Size]) {
  require is_permutation(order.map(from => Int(from)), range_list(0, role_of.size))
  claim is_shuffle(role_of, put_back(role_of, order), order)
  claim every from in 0..order.size {
    any it in order { it == from }
  }

  froms = order.map(from => Int(from))
  prove every i in 0..froms.size {
    every j in 0..i { froms[i] != froms[j] }
  }
}

// A better draft of the shuffled items could be put back in the first order.
proof fn shuffle_is_as_good<Item>(
  entries: List<Size?>,
  shuffled: [Item],
  role_of: List<Size?>,
  items: [Item],
  order: [Size],
  roles: [Role<Item>],
  extras: Extras,
) {
  require is_shuffle(shuffled, items, order) and is_shuffle(entries, role_of, order)
  require is_legal(role_of, items, roles, extras) and is_best_draft(role_of, items, roles)
  claim is_legal(entries, shuffled, roles, extras) and is_best_draft(entries, shuffled, roles)

  shuffle_keeps_loads(entries, role_of, order)
  lacks_nothing(entries, roles)
  prove every other: List<Size?> {
    if is_draft(other, shuffled, roles) {
      total_lack(other, roles) >= 0 and placed_by(other) <= placed_by(entries)
    }
  } by {
    order_is_undone(other, order)

    // Putting it back leaves each role with as many items.
    shuffle_keeps_loads(other, put_back(other, order), order)
    prove is_draft(put_back(other, order), items, roles)
  }
}

// Every item is placed if extras are refused. Otherwise no draft places more of the old items.
proof fn fixed_draft_is_best<Item>(
  draft: List<Size?>,
  items: [Item],
  added: [Item],
  added_for: [Size],
  roles: [Role<Item>],
  extras: Extras,
) {
  spec role_of = fixed_draft(draft, added_for, extras)
  spec fixed = kept(items, draft, extras) + added

  require is_best_draft(draft, items, roles) and added_for.size == added.size
  require is_legal(role_of, fixed, roles, extras)

  claim is_best_draft(role_of, fixed, roles)

  if extras is :refused { return }

  all_are_kept(items, draft)
  all_are_kept(draft, draft)
  prove placed_by(role_of) == placed_by(draft) + added.size
  prove every other: List<Size?> {
    if is_draft(other, fixed, roles) {
      total_lack(other, roles) >= 0 and placed_by(other) <= placed_by(role_of)
    }
  } by {
    prove is_draft(other[..items.size], items, roles)
    prove placed_by(other) <= placed_by(other[..items.size]) + added.size
  }
}

proof fn all_are_kept<T: Exact>(values: [T], role_of: [Size?]) {
  require role_of.size == values.size
  claim identical(kept(values, role_of, :allowed), values)

  if not values.is_empty() {
    all_are_kept(values[..values.size - 1], role_of[..values.size - 1])
  }
}
