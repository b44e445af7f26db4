// Laws about `assign` and `report` that can't be put as claims of their own. This file is only here
// for its proofs, and the package's users can't import it.

part proofs/order, proofs/crowds, proofs/fixes, proofs/rechecks

import ./kinds { Extras, Outcome, Report, Role, Shortage, Surplus, assign, report }
import ./matching { held_by }
import ./proofs/counts_and_sums { below, part_is_counted }
import ./kinds {
  competes_for, includes, is_candidate, is_confined, is_group, is_legal, is_limited,
  is_most_crowded, is_draft, is_best_draft, moves_fewest, moved_by, has_earlier_role, could_stay,
  placed_by, total_lack, lacks_nothing, is_unusable, needed_by, overflow, places_in, shortfall,
}

// Shuffling the items doesn't change the kind of outcome, or anything in a refusal but the items'
// positions.
pub proof fn order_is_ignored<Item>(
  items: [Item],
  shuffled: [Item],
  roles: [Role<Item>],
  extras: Extras,
) {
  require is_permutation(items, shuffled)
  claim if assign(items, roles, extras) returns first {
    if assign(shuffled, roles, extras) returns second {
      say_the_same(first, items, second, shuffled)
    }
  }

  if assign(items, roles, extras) returns first and assign(shuffled, roles, extras) returns second {
    if first is :too_few_candidates(one) and second is :too_few_candidates(other) {
      shortages_agree(one, other, items, shuffled, roles)
    }

    if first is :too_few_places(one) and second is :too_few_places(other) {
      surpluses_agree(one, other, items, shuffled, roles)
    }
  }
}

spec fn say_the_same<Item>(
  first: Outcome,
  items: [Item],
  second: Outcome,
  shuffled: [Item],
) -> Bool {
  match first {
    :assigned(_) => second is :assigned(_)
    :too_few_candidates(one) => second is :too_few_candidates(other)
      and (one.roles, one.role_names, one.needed) == (other.roles, other.role_names, other.needed)
      and is_permutation(picked(one.candidates, items), picked(other.candidates, shuffled))
    :too_few_places(one) => second is :too_few_places(other)
      and (one.roles, one.role_names, one.places) == (other.roles, other.role_names, other.places)
      and is_permutation(picked(one.items, items), picked(other.items, shuffled))
      and is_permutation(picked(one.unusable, items), picked(other.unusable, shuffled))
  }
}

// The values at these positions.
spec fn picked<T: Exact>(positions: [Size], values: [T]) -> [T] {
  last = positions.last() else return []
  picked(positions[..positions.size - 1], values)
    + if last < values.size { [values[last]] } else { [] }
}

// Take any items, and roles that include all that they qualify for. They outnumber their places by
// no more than a surplus does, and if it's by as much, they include all of its items.
pub proof fn no_crowd_is_worse<Item>(
  crowd: [Size],
  group: List<Size>,
  items: [Item],
  roles: [Role<Item>],
  extras: Extras,
) {
  require is_group(crowd, items.size) and is_limited(group, roles)
  require every item in crowd { is_confined(items[item], group, roles) }

  spec gap = crowd.size - places_in(group, roles)
  claim if assign(items, roles, extras) returns :too_few_places(found) {
    gap <= found.items.size - found.places
      and if gap == found.items.size - found.places { includes(crowd, found.items) }
  }

  if assign(items, roles, extras) returns :too_few_places(found) {
    // In a lemma, the proof can't wander into the code of `assign`, so an edit there won't lose it.
    crowd_is_within(found, crowd, group, items, roles)
  }
}

// A surplus's message says "no role" of just the unusable items. It says "too few places" of just
// those that compete for the roles that it names, and only if they alone outnumber the places.
pub proof fn surplus_message_is_true<Item>(items: [Item], roles: [Role<Item>], extras: Extras) {
  claim if assign(items, roles, extras) returns :too_few_places(found) {
    unusable = items.count(item => is_unusable(item, roles))
    competing = items.count(item => competes_for(item, found.roles, roles))
    places = places_in(found.roles, roles)
    no_role = "no role for {unusable.with_noun("item")}"
    too_few = "too few places for {competing.with_noun("item")}: {places.with_commas()} in "
      + found.role_names.join(", ")

    if competing == 0 {
      unusable > 0 and found.text() == no_role
    } else {
      competing > places
        and found.text() == if unusable == 0 { too_few } else { no_role + "; " + too_few }
    }
  }

  if assign(items, roles, extras) returns :too_few_places(found) {
    both_kinds_are_counted(found, items, roles)
  }
}

// A report calls a list acceptable just when `assign` accepts it, and has the same assignment.
pub proof fn report_agrees_with_assign<Item>(
  items: [Item],
  roles: [Role<Item>],
  extras: Extras,
  earlier: [Size?]?,
) {
  require earlier is not some(entries) or are_entries(entries, items.size, roles.size)
  claim if report(items, roles, extras, earlier) returns found
      and assign(items, roles, extras, earlier) returns outcome {
    found.is_acceptable() == (outcome is :assigned(_))
  }

  claim if report(items, roles, extras, earlier) returns found
      and assign(items, roles, extras, earlier) returns :assigned(assignment) {
    found.draft.role_of == assignment.role_of
  }
}

// There's an entry for each item, and each names a role or none. `assign` and `report` check this
// at run time, with code of their own.
spec fn are_entries(entries: [Size?], item_count: Int, role_count: Int) -> Bool {
  entries.size == item_count
    and every entry in entries { entry is not some(role) or role < role_count }
}

// Earlier roles change no refusal, and nothing in a report but its draft and what each role lacks.
// So what the other laws say of those holds with earlier roles too.
pub proof fn earlier_roles_change_no_trouble<Item>(
  items: [Item],
  roles: [Role<Item>],
  extras: Extras,
  earlier: [Size?],
) {
  require are_entries(earlier, items.size, roles.size)
  claim if assign(items, roles, extras) returns plain
      and assign(items, roles, extras, earlier) returns outcome {
    if plain is :assigned(_) { outcome is :assigned(_) } else { identical(outcome, plain) }
  }

  claim if report(items, roles, extras) returns plain
      and report(items, roles, extras, earlier) returns found {
    identical(found, Report { ..plain, draft: found.draft, lacking: found.lacking })
  }
}

// A report's shortages have just the roles of the one that `assign` gives, if it gives one.
pub proof fn shortage_is_split<Item>(items: [Item], roles: [Role<Item>], extras: Extras) {
  claim if report(items, roles, extras) returns found
      and assign(items, roles, extras) returns outcome {
    every role in 0..roles.size {
      (any part in found.shortages { part.roles.has(role) })
        == (outcome is :too_few_candidates(whole) and whole.roles.has(role))
    }
  }
}

// Its surpluses have just the roles of the one that `assign` would give if every minimum were 0.
pub proof fn surplus_is_split<Item>(
  items: [Item],
  roles: [Role<Item>],
  optional: [Role<Item>],
  extras: Extras,
) {
  require optional.size == roles.size and every at, role in optional {
    role.min == 0 and role.max == roles[at].max and identical(role.accepts, roles[at].accepts)
  }

  claim if report(items, roles, extras) returns found
      and assign(items, optional, extras) returns outcome {
    every role in 0..roles.size {
      (any part in found.surpluses { part.roles.has(role) })
        == (outcome is :too_few_places(whole) and whole.roles.has(role))
    }
  }

  if report(items, roles, extras) returns found
      and assign(items, optional, extras) returns outcome {
    // In a lemma, the proof can't wander into the code of the two calls.
    if extras is :refused { surplus_roles_agree(found, outcome, items, roles, optional) }
  }
}

// Add as many items for each role as it lacks, whatever else they qualify for. If extras are
// refused, remove those that the draft leaves out. The list is then accepted.
pub proof fn fix_works<Item>(
  items: [Item],
  added: [Item],
  added_for: [Size],
  fixed: [Item],
  roles: [Role<Item>],
  extras: Extras,
  earlier: [Size?]?,
) {
  require earlier is not some(entries) or are_entries(entries, items.size, roles.size)
  require added_for.size == added.size
  require every at, role in added_for { role < roles.size and roles[role].accepts(added[at]) }
  claim if report(items, roles, extras, earlier) returns found {
    if (every role, count in found.lacking { added_for.count(it => it == role) == count })
        and identical(fixed, kept(items, found.draft.role_of, extras) + added) {
      if assign(fixed, roles, extras) returns outcome { outcome is :assigned(_) }
    }
  }

  if report(items, roles, extras, earlier) returns found
      and assign(fixed, roles, extras) returns _ {
    if (every role, count in found.lacking { added_for.count(it => it == role) == count })
        and identical(fixed, kept(items, found.draft.role_of, extras) + added) {
      fixed_draft_is_legal(found, items, added, added_for, roles, extras)
    }
  }
}

// The values, without those that a draft leaves out if extras are refused.
spec fn kept<T: Exact>(values: [T], role_of: [Size?], extras: Extras) -> [T] {
  if values.is_empty() or role_of.size != values.size { return [] }
  last = values.size - 1
  kept(values[..last], role_of[..last], extras)
    + if extras is :allowed or role_of[last] is not none { [values[last]] } else { [] }
}

// Take any change that gets the list accepted, in any order. It adds at least as many items as the
// report says, and removes at least as many.
pub proof fn no_fix_is_smaller<Item>(
  items: [Item],
  added: [Item],
  removed: [Item],
  changed: [Item],
  roles: [Role<Item>],
  extras: Extras,
) {
  require is_permutation(items + added, changed + removed)
  claim if report(items, roles, extras) returns found {
    if assign(changed, roles, extras) returns :assigned(_) {
      added.size >= found.to_add and removed.size >= found.to_remove
    }
  }

  if report(items, roles, extras) returns _
      and assign(changed, roles, extras) returns :assigned(_) {
    gaps_close_slowly(items, added, removed, changed, roles)
  }
}

// Check an accepted list again, in any order, with its assignment as the earlier roles. Every item
// comes back as it was.
pub proof fn recheck_changes_nothing<Item>(
  items: [Item],
  earlier: [Size?]?,
  order: [Size],
  shuffled: [Item],
  entries: List<Size?>,
  roles: [Role<Item>],
  extras: Extras,
) {
  require earlier is not some(first) or are_entries(first, items.size, roles.size)
  require is_shuffle(shuffled, items, order) and are_entries(entries, items.size, roles.size)
  claim if assign(items, roles, extras, earlier) returns :assigned(before)
      and is_shuffle(entries, before.role_of, order) {
    if assign(shuffled, roles, extras, entries) returns outcome {
      outcome is :assigned(after) and after.role_of == entries
    }
  }

  if assign(items, roles, extras, earlier) returns :assigned(before)
      and is_shuffle(entries, before.role_of, order) {
    shuffle_is_as_good(entries, shuffled, before.role_of, items, order, roles, extras)
    if assign(shuffled, roles, extras, entries) returns :assigned(after) {
      part_of_the_best_stays(entries, entries, after.role_of, shuffled, roles)
    }
  }
}

// `order` says where each of the shuffled values came from.
spec fn is_shuffle<T: Exact>(shuffled: [T], values: [T], order: [Size]) -> Bool {
  is_permutation(order.map(from => Int(from)), range_list(0, values.size))
    and order.size == values.size
    and shuffled.size == values.size
    and every at, from in order { from < values.size and identical(shuffled[at], values[from]) }
}

// Carry out a report's fix as in `fix_works`, and put the items in any order. Give them the draft's
// roles, or none if they're new. Every item that the draft placed stays in its role.
pub proof fn fix_moves_nothing<Item>(
  items: [Item],
  earlier: [Size?]?,
  added: [Item],
  added_for: [Size],
  order: [Size],
  fixed: [Item],
  entries: List<Size?>,
  roles: [Role<Item>],
  extras: Extras,
) {
  require earlier is not some(first) or are_entries(first, items.size, roles.size)
  require added_for.size == added.size and are_entries(entries, fixed.size, roles.size)
  require every at, role in added_for { role < roles.size and roles[role].accepts(added[at]) }
  claim if report(items, roles, extras, earlier) returns found
      and (every role, count in found.lacking { added_for.count(it => it == role) == count })
      and is_shuffle(fixed, kept(items, found.draft.role_of, extras) + added, order)
      and is_shuffle(entries, carried_over(found.draft.role_of, added_for, extras), order) {
    if assign(fixed, roles, extras, entries) returns outcome {
      outcome is :assigned(after) and are_kept(entries, after.role_of)
    }
  }

  if report(items, roles, extras, earlier) returns found
      and (every role, count in found.lacking { added_for.count(it => it == role) == count })
      and is_shuffle(fixed, kept(items, found.draft.role_of, extras) + added, order)
      and is_shuffle(entries, carried_over(found.draft.role_of, added_for, extras), order) {
    whole = kept(items, found.draft.role_of, extras) + added
    role_of = fixed_draft(found.draft.role_of, added_for, extras)
    fixed_draft_is_legal(found, items, added, added_for, roles, extras)
    fixed_draft_is_best(found.draft.role_of, items, added, added_for, roles, extras)
    best = in_order(role_of, order)
    shuffle_is_as_good(best, fixed, role_of, whole, order, roles, extras)
    if assign(fixed, roles, extras, entries) returns :assigned(after) {
      part_of_the_best_stays(entries, best, after.role_of, fixed, roles)
    }
  }
}

// The roles of the items that a fix keeps, and none for each that it adds.
spec fn carried_over(role_of: [Size?], added_for: [Size], extras: Extras) -> List<Size?> {
  kept(role_of, role_of, extras) + List<Size?>.filled(added_for.size, none)
}

// Each item that has an entry is in that role.
spec fn are_kept(entries: [Size?], role_of: [Size?]) -> Bool {
  role_of.size == entries.size
    and every item, entry in entries { entry is none or role_of[item] == entry }
}

// An item that lists the roles that it qualifies for, so it can stand for any other.
pub data Probe { id: Int, roles: List<Int> }

fn qualifies(item: Probe, role: Int) -> Bool { item.roles.has(role) }

// Each condition is called once for each item: no pair is left out, and there are only as many
// calls as pairs. A claim can't name the calls of `accepts`, so this gives every role a condition
// that it can name, which shows them wherever in `assign` they're made.
pub fn assign_and_count_calls(
  items: [Probe],
  roles: [Role<Probe>],
  extras: Extras,
  earlier: [Size?]?,
) -> Outcome {
  proved require earlier is not some(entries) or are_entries(entries, items.size, roles.size)
  claim if succeeds { qualifies.calls.size == items.size * roles.size }
  claim if succeeds {
    every role in 0..roles.size {
      every item in items { qualifies(item, role) called }
    }
  }

  watched = List.filled_by(roles.size, at => Role { ..roles[at], accepts: qualifies(_, at) })
  assign(items, watched, extras, earlier)
}

// The same goes for a report.
pub fn report_and_count_calls(
  items: [Probe],
  roles: [Role<Probe>],
  extras: Extras,
  earlier: [Size?]?,
) -> Report {
  proved require earlier is not some(entries) or are_entries(entries, items.size, roles.size)
  claim if succeeds { qualifies.calls.size == items.size * roles.size }
  claim if succeeds {
    every role in 0..roles.size {
      every item in items { qualifies(item, role) called }
    }
  }

  watched = List.filled_by(roles.size, at => Role { ..roles[at], accepts: qualifies(_, at) })
  report(items, watched, extras, earlier)
}
