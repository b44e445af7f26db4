// Checks that an unordered list can fill counted roles, such as one billing address and two
// contacts, when an item might qualify for several.

pub module

must not panic
must terminate

part rules
part search
part report
part earlier
part shortcuts/unstarved
part proofs/refusals, proofs/best
part proofs/drafts, proofs/shortages, proofs/surpluses
part proofs/moves

import ./clusters { Cluster, cuts_no_link, is_split, split }
import ./keeping
import ./matching { Matching, has_flagged, held_by }
import ./proofs/counts_and_sums {
  compare_counts, compare_sums, count_by_role, count_placed_and_free, count_with_free,
  flagged_outside, group_of, held_are_counted, is_among, is_flagged, is_in, is_in_any,
  part_is_counted, parts_add_up, places_more_outside, sum_by_position, sum_is_less, sum_of_two,
  sum_over_group,
}

// A part for items to play. It takes from `min` to `max` of the items for which `accepts` is true,
// or any number from `min` up if `max` is none. The name is only for messages.
pub data Role<Item> { name: Text, accepts: fn(Item) -> Bool, min: Size, max: Size? }
  where min <= (max else min)

pub fn Role.exactly(count: Size, take name: Text, take accepts: fn(Item) -> Bool) -> Role<Item> {
  claim result.min == count and result.max == count
  claim result.name == name and identical(result.accepts, accepts)

  Role { name, accepts, min: count, max: count }
}

pub fn Role.at_least(min: Size, take name: Text, take accepts: fn(Item) -> Bool) -> Role<Item> {
  claim result.min == min and result.max is none
  claim result.name == name and identical(result.accepts, accepts)

  Role { name, accepts, min, max: none }
}

pub fn Role.at_most(max: Size, take name: Text, take accepts: fn(Item) -> Bool) -> Role<Item> {
  claim result.min == 0 and result.max == max
  claim result.name == name and identical(result.accepts, accepts)

  Role { name, accepts, min: 0, max }
}

pub fn Role.between(
  min: Size,
  max: Size,
  take name: Text,
  take accepts: fn(Item) -> Bool,
) -> Role<Item> {
  require min <= max
  claim result.min == min and result.max == max
  claim result.name == name and identical(result.accepts, accepts)

  Role { name, accepts, min, max }
}

// Whether a list may have items that fill no role, because they qualify for none or because their
// roles are full.
pub type Extras = allowed | refused

// An answer refers to items and roles by their positions in the lists that were given to `assign`,
// and lists them in that order.
pub type Outcome = assigned(Assignment) | too_few_candidates(Shortage) | too_few_places(Surplus)

// `role_of` has an entry for each item: the role that it fills, or none if it's an extra.
pub data Assignment { role_of: List<Size?> }

// A group of roles that need more items than qualify for them. `needed` is their combined minimum,
// which could overflow an Int, and `candidates` has every item that qualifies for any of them.
pub data Shortage {
  roles: List<Size>,
  role_names: List<Text>,
  needed: i128,
  candidates: List<Size>,
}

Shortage is Shown {
  fn text(self) -> Text {
    (needed, found) = (@needed.text().with_commas(), @candidates.size.with_commas())
    "too few items for {@role_names.join(", ")}: {needed} needed, {found} found"
  }
}

// A group of items that outnumber their places. `roles` has every role that any of them qualifies
// for, and `places` is the combined maximum of those roles. `unusable` has those of the items that
// qualify for no role at all, and only the others compete for the places.
pub data Surplus {
  items: List<Size>,
  unusable: List<Size>,
  roles: List<Size>,
  role_names: List<Text>,
  places: Size,
}

Surplus is Shown {
  fn text(self) -> Text {
    no_role = no_role_for(@unusable.size)
    if @roles.is_empty() { return no_role }

    competing = (@items.size - @unusable.size).with_noun("item")
    too_few = "too few places for {competing}: {@places.with_commas()} in {@role_names.join(", ")}"
    if @unusable.is_empty() { too_few } else { "{no_role}; {too_few}" }
  }
}

fn no_role_for(count: Size) -> Text { "no role for {count.with_noun("item")}" }

// All that's wrong with a list, and the smallest change that would get it accepted.
pub data Report {
  // The separate troubles, in the order of their first roles. No role or item is in two of them.
  // There are only surpluses if extras are refused, and they leave out the unusable items.
  shortages: List<Shortage>,
  surpluses: List<Surplus>,
  // The items that qualify for no role, even if extras are allowed.
  unusable: List<Size>,
  // The best partial assignment. A role may be below its minimum, but not above its maximum.
  draft: Assignment,
  // How far the draft leaves each role below its minimum, or 0.
  lacking: List<Size>,
  // The sum of what the roles lack, which could overflow an Int.
  to_add: i128,
  // How many items the draft leaves out, or 0 if extras are allowed.
  to_remove: Size,
}

// Whether `assign` accepts the list. If so, the draft is the assignment that it gives for the same
// earlier roles.
pub fn Report.is_acceptable(self) -> Bool { @to_add == 0 and @to_remove == 0 }

Report is Shown {
  fn text(self) -> Text {
    if @is_acceptable() { return "nothing to fix" }

    // Unusable items are only a trouble if they have to go.
    var lines = @shortages.map(shortage => shortage.text())
    if @to_remove > 0 and not @unusable.is_empty() { lines.push(no_role_for(@unusable.size)) }
    for surplus in @surpluses { lines.push(surplus.text()) }

    var changes = List<Text>()
    if @to_add > 0 { changes.push("add {counted_items(@to_add)}") }
    if @to_remove > 0 { changes.push("remove {counted_items(@to_remove)}") }
    lines.push("to fix: {changes.join(", ")}")
    lines.join("\n")
  }
}

// Words a count as `with_noun` does, which an i128 doesn't have.
fn counted_items(count: i128) -> Text {
  if count == 1 { "1 item" } else { "{count.text().with_commas()} items" }
}

// Gives each item at most one role, so that every role has from its minimum to its maximum, or says
// why that can't be done. It places as many items as possible.
//
// `earlier` has an entry for each item, like an assignment's `role_of`. Items stay in those roles,
// unless that would get the list refused or leave more items out. Then as few as possible move.
pub fn assign<Item>(
  items: [Item],
  roles: [Role<Item>],
  extras: Extras,
  earlier: [Size?]? = none,
) -> Outcome {
  require earlier is not some(entries) or are_entries(entries, items.size, roles.size)
  claim if result is :assigned(assignment) { is_legal(assignment.role_of, items, roles, extras) }
  claim if result is :too_few_candidates(found) { found.is_real(items, roles) }
  claim if result is :too_few_places(found) { extras is :refused and found.is_real(items, roles) }

  // A list that could be accepted is never refused.
  claim every role_of: List<Size?> {
    if is_legal(role_of, items, roles, extras) { result is :assigned(_) }
  } by {
    if result is :too_few_candidates(found) {
      shortage_is_fatal(found, role_of, items, roles, extras)
    }

    if result is :too_few_places(found) { surplus_is_fatal(found, role_of, items, roles) }
  }

  // No legal assignment places more items.
  claim if result is :assigned(assignment) {
    every role_of: List<Size?> {
      if is_legal(role_of, items, roles, extras) {
        placed_by(role_of) <= placed_by(assignment.role_of)
      }
    }
  }

  // Nor does any draft, and none that's as good moves fewer items from their earlier roles.
  claim if result is :assigned(assignment) {
    is_best_draft(assignment.role_of, items, roles)
      and (earlier is not some(entries) or moves_fewest(assignment.role_of, entries, items, roles))
  }

  // If any group of roles is short, that's what is reported, and by the smallest of the worst.
  claim if result is :too_few_candidates(found) { found.is_worst(items, roles) }
  claim result is :too_few_candidates(_) or every group: List<Size> {
    if is_group(group, roles.size) { shortfall(group, items, roles) <= 0 }
  }

  // The same goes for a group that overflows, if extras are refused and no group is short.
  claim if result is :too_few_places(found) { found.is_worst(items, roles) }
  claim if result is :assigned(_) and extras is :refused {
    every group: List<Size> {
      if is_limited(group, roles) { overflow(group, items, roles) <= 0 }
    }
  }

  problem = problem_of(items, roles)
  solution = problem.solve(extras)

  // What's known of the positions holds of the items and roles too.
  spec matching = solution.matching
  spec flags = solution.flags
  match solution.outcome {
    :too_few_candidates(found) => {
      proof starved_roles_are_short(found, matching, flags, problem, items, roles)
      proof starved_roles_are_worst(found, matching, flags, problem, items, roles)
    }
    :too_few_places(found) => {
      proof no_group_is_short(matching, problem, items, roles)
      proof crowded_roles_overflow(found, matching, flags, problem, items, roles)
      proof crowded_roles_are_worst(found, matching, flags, problem, items, roles)
    }
    :assigned(_) => {
      proof no_group_is_short(matching, problem, items, roles)
      proof no_group_overflows(matching, problem, items, roles)
      proof filled_roles_are_a_best_draft(matching, flags, problem, items, roles)
    }
  }

  if earlier is some(entries) and solution.outcome is :assigned(assignment) {
    rearranged = problem.rearranged(assignment.role_of, entries)
    spec role_of = rearranged?.holders else assignment.role_of
    proof closest_is_as_good(role_of, assignment.role_of, entries, problem, items, roles)
    proof as_good_is_legal(role_of, assignment.role_of, items, roles, extras)
    if rearranged is some(closest) { return :assigned(Assignment { role_of: closest.holders }) }
  }

  solution.outcome
}

// Takes the same inputs as `assign`, but doesn't stop at the first trouble.
//
// Items stay in their earlier roles, unless the draft would then fill fewer of the required places
// or place fewer items. Then as few as possible move.
pub fn report<Item>(
  items: [Item],
  roles: [Role<Item>],
  extras: Extras,
  earlier: [Size?]? = none,
) -> Report {
  require earlier is not some(entries) or are_entries(entries, items.size, roles.size)
  claim result.counts_its_draft(items, roles, extras)
  claim is_group(result.unusable, items.size)
  claim every position, item in items { result.unusable.has(position) == is_unusable(item, roles) }

  // No draft is better, and none that's as good moves fewer items from their earlier roles.
  claim is_best_draft(result.draft.role_of, items, roles)
  claim earlier is not some(entries) or moves_fewest(result.draft.role_of, entries, items, roles)

  claim result.has_real_shortages(items, roles)
  claim any whole: List<Size> { result.splits_shortage(whole, items, roles) }
  claim extras is :refused or result.surpluses.is_empty()
  claim extras is :allowed or result.has_real_surpluses(items, roles)
  claim extras is :allowed or any whole: List<Size> { result.splits_surplus(whole, items, roles) }
  claim every shortage in result.shortages {
    every surplus in result.surpluses {
      are_apart(shortage.roles, surplus.roles) and are_apart(shortage.candidates, surplus.items)
    }
  }

  problem = problem_of(items, roles)
  findings = problem.findings(extras)
  proof draft_is_best(findings, problem, items, roles, extras)
  proof shortages_are_real(findings, problem, items, roles)
  if extras is :refused {
    proof surpluses_are_real(findings, problem, items, roles)
    proof starved_roles_stay_closed(findings, problem, items, roles)
    proof troubles_share_no_item(findings.report, items, roles)
  }

  entries = earlier else return findings.report
  spec plain = findings.report
  found = problem.redrafted(findings.report, entries)
  proof redraft_is_as_good(found, plain, entries, problem, items, roles, extras)
  found
}

// Returns the items that fill a role.
pub fn Assignment.items_in(self, role: Size) -> List<Size> {
  claim is_group(result, @role_of.size)
  claim every item, filled in @role_of { result.has(item) == (filled == role) }

  positions(@role_of, filled => filled == role)
}

// Returns the items that fill no role.
pub fn Assignment.extras(self) -> List<Size> {
  claim is_group(result, @role_of.size)
  claim every item, filled in @role_of { result.has(item) == (filled is none) }

  positions(@role_of, filled => filled is none)
}

// Calls each condition on each item.
fn problem_of<Item>(items: [Item], roles: [Role<Item>]) -> Problem {
  // The first claim is short, so it can be used without proving the second.
  // Kept for importers (see AGENTS.md).
  claim result.item_count == items.size
  claim result.stands_for(items, roles)

  var problem = Problem.new(items.size)
  for at, role in roles {
    invariant problem.stands_for(items, roles[..at])

    quota = Quota { name: role.name, min: role.min, max: role.max }
    problem.add_role(quota, role.candidates(items))
  }

  problem
}

// Returns the positions of the items that qualify for the role.
fn Role.candidates(self, items: [Item]) -> Candidates {
  claim result.item_count == items.size
  claim every position, item in items { result.items.has(position) == @accepts(item) }

  var found = Candidates.new(items.size)
  for position, item in items {
    if @accepts(item) { found.add(position) }
  }

  found
}

fn positions<T>(values: [T], matches: fn(T) -> Bool) -> List<Size> {
  claim is_group(result, values.size) and result.size == values.count(matches)
  claim every position, value in values { result.has(position) == matches(value) }

  var found = List<Size>()
  for position, value in values {
    if matches(value) { found.push(position) }
  }

  found
}

// The claim of `problem_of` is written in these terms.

// The problem has these roles' names and counts, and the items that qualify for each.
spec fn Problem.stands_for<Item>(self, items: [Item], roles: [Role<Item>]) -> Bool {
  @item_count == items.size
    and @quotas.size == roles.size
    and are_candidates(@candidates, items, roles)
    and every at, role in roles {
      @quotas[at].name == role.name and @quotas[at].min == role.min and @quotas[at].max == role.max
    }
}

spec fn are_candidates<Item>(candidates: [List<Size>], items: [Item], roles: [Role<Item>]) -> Bool {
  candidates.size == roles.size and every at, role in roles {
    (every item in candidates[at] { item < items.size })
      and every position, item in items { candidates[at].has(position) == role.accepts(item) }
  }
}
