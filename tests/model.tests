// Compares `assign` and `report` with the spec's words, by trying every assignment and every group.
// An item is a set of bits, with one for each role that it qualifies for.
import kinds { Extras, Outcome, Report, Role, Shortage, Surplus, assign, report }
import random

data Case { items: List<Int>, counts: List<(Size, Size?)>, extras: Extras }

fn has_bit(bits: Int, bit: Int) -> Bool { (bits >> bit) % 2 == 1 }

fn indexes(size: Size) -> List<Size> { List.filled_by(size, index => Size(index)) }

// The names sort the other way from the positions, so that one order can't pass for the other.
fn name_of(role: Size) -> Text { "role {99 - role}" }

fn Case.roles(self) -> List<Role<Int>> {
  indexes(@counts.size).map(role => {
    (min, max) = @counts[role]
    Role<Int> { name: name_of(role), accepts: has_bit(_, role), min, max }
  })
}

fn Case.outcome(self) -> Outcome { assign(@items, @roles(), @extras) }
fn Case.report(self) -> Report { report(@items, @roles(), @extras) }

fn Case.is_legal(self, role_of: [Size?]) -> Bool {
  if role_of.size != @items.size { return false }
  for item, filled in role_of {
    is_allowed = match filled {
      some(role) => role < @counts.size and has_bit(@items[item], role)
      none => @extras is :allowed
    }

    if not is_allowed { return false }
  }

  for role, (min, max) in @counts {
    count = role_of.count(filled => filled == role)
    if count < min or (max is some(most) and count > most) { return false }
  }

  true
}

// Returns every legal assignment with this start.
fn Case.assignments(self, start: List<Size?> = []) -> List<List<Size?>> {
  if start.size == @items.size {
    return if @is_legal(start) { [start] } else { [] }
  }

  var choices: List<Size?> = [none]
  for role in @roles_for([start.size]) { choices.push(role) }
  choices.flat_map(choice => @assignments(start + [choice]))
}

// Returns none if there's nothing to choose from.
fn most_placed(answers: [List<Size?>]) -> Int? {
  answers.map(role_of => role_of.count(filled => filled is not none)).max()
}

fn Case.candidates_for(self, roles: [Size]) -> List<Size> {
  indexes(@items.size).filter(item => roles.any(role => has_bit(@items[item], role)))
}

fn Case.roles_for(self, items: [Size]) -> List<Size> {
  indexes(@counts.size).filter(role => items.any(item => has_bit(@items[item], role)))
}

fn Case.needed(self, roles: [Size]) -> Int { roles.sum(role => @counts[role].0) }

// Returns none if there's no limit.
fn Case.places(self, roles: [Size]) -> Int? {
  var total = 0
  for role in roles { total += try @counts[role].1 }
  total
}

// Returns the smallest of the groups whose gap is the widest.
fn worst_group(size: Size, gap: fn([Size]) -> Int) -> List<Size> {
  groups = indexes(1 << size).map(bits => indexes(size).filter(member => has_bit(bits, member)))
  groups.min_by(group => (-gap(group), group.size)) else panic("there's always the empty group")
}

fn Case.unusable(self) -> List<Size> {
  indexes(@items.size).filter(item => @roles_for([item]).is_empty())
}

// A surplus's message has a part for each kind of item that there is.
fn Case.expect_true_message(self, surplus: Surplus) {
  unusable = @unusable()
  competing = surplus.items.filter(item => not unusable.has(item))
  var parts = List<Text>()
  if not unusable.is_empty() { parts.push("no role for {unusable.size.with_noun("item")}") }
  if not competing.is_empty() {
    roles = @roles_for(competing)
    places = @places(roles) else panic("a role with no maximum has a place for every item")
    expect places < competing.size
    names = roles.map(name_of).join(", ")
    counted = competing.size.with_noun("item")
    parts.push("too few places for {counted}: {places.with_commas()} in {names}")
  }

  expect "{surplus}" == parts.join("; ")
}

// Checks the evidence in an answer, which is quick at any size.
fn Case.expect_true(self, outcome: Outcome) {
  match outcome {
    :assigned(assignment) => expect @is_legal(assignment.role_of)
    :too_few_candidates(shortage) => {
      expect shortage.roles == indexes(@counts.size).filter(role => shortage.roles.has(role))
      expect shortage.role_names == shortage.roles.map(name_of)
      expect shortage.candidates == @candidates_for(shortage.roles)
      expect shortage.needed == @needed(shortage.roles)
      expect shortage.needed > shortage.candidates.size
    }
    :too_few_places(surplus) => {
      expect @extras is :refused
      expect surplus.items == indexes(@items.size).filter(item => surplus.items.has(item))
      expect surplus.unusable == @unusable()
      expect surplus.roles == @roles_for(surplus.items)
      expect surplus.role_names == surplus.roles.map(name_of)
      expect @places(surplus.roles) == surplus.places
      expect surplus.places < surplus.items.size
      @expect_true_message(surplus)
    }
  }
}

fn Case.expect_as_model(self) {
  outcome = @outcome()
  @expect_true(outcome)
  legal = @assignments()
  expect (outcome is :assigned(_)) == not legal.is_empty()

  short_roles = worst_group(@counts.size, roles => @needed(roles) - @candidates_for(roles).size)
  expect (outcome is :too_few_candidates(_)) == not short_roles.is_empty()
  match outcome {
    :assigned(assignment) => expect most_placed(legal) == @items.size - assignment.extras().size
    :too_few_candidates(shortage) => expect shortage.roles == short_roles
    :too_few_places(surplus) => {
      expect surplus.items == worst_group(@items.size, items => {
        if @places(@roles_for(items)) is some(places) { items.size - places } else { 0 }
      })
    }
  }
}

// Splits roles into groups, by growing each from its first role until these items link no more.
fn Case.split(self, roles: [Size], items: [Size]) -> List<List<Size>> {
  var groups = List<List<Size>>()
  for first in roles {
    if groups.any(group => group.has(first)) { continue }
    var group: List<Size> = [first]
    loop {
      linked = @roles_for(@candidates_for(group).filter(item => items.has(item)))
      grown = roles.filter(role => group.has(role) or linked.has(role))
      if grown == group { break }
      group = grown
    }

    groups.push(group)
  }

  groups
}

fn Case.shortages(self) -> List<Shortage> {
  :too_few_candidates(whole) = @outcome() else return []
  @split(whole.roles, indexes(@items.size)).map(roles => Shortage {
    roles,
    role_names: roles.map(name_of),
    needed: @needed(roles),
    candidates: @candidates_for(roles),
  })
}

fn Case.without_minimums(self) -> Case {
  Case { ..self, counts: @counts.map(((_, max)) => (Size(0), max)) }
}

fn Case.surpluses(self) -> List<Surplus> {
  :too_few_places(whole) = @without_minimums().outcome() else return []
  @split(whole.roles, whole.items).map(roles => Surplus {
    items: @candidates_for(roles).filter(item => whole.items.has(item)),
    unusable: [],
    roles,
    role_names: roles.map(name_of),
    places: Size(@places(roles) else panic("a role with no maximum has a place for every item")),
  })
}

// A draft is legal but for the minimums and the extras.
fn Case.for_drafts(self) -> Case { Case { ..@without_minimums(), extras: :allowed } }

fn Case.drafts(self) -> List<List<Size?>> { @for_drafts().assignments() }

fn Case.lacking(self, role_of: [Size?]) -> List<Size> {
  indexes(@counts.size).map(role => {
    Size(max(@counts[role].0 - role_of.count(filled => filled == role), 0))
  })
}

// Each item that's added qualifies for its own role and no other.
fn Case.fixed(self, found: Report) -> Case {
  removed = if @extras is :refused { found.draft.extras() } else { [] }
  var items = indexes(@items.size).filter(item => not removed.has(item)).map(item => @items[item])
  for role, count in found.lacking { items.grow_by(count, 1 << role) }
  Case { ..self, items }
}

fn Case.expect_true_text(self, found: Report) {
  var lines = found.shortages.map(shortage => "{shortage}")
  if @extras is :refused and not found.unusable.is_empty() {
    lines.push("no role for {found.unusable.size.with_noun("item")}")
  }

  lines += found.surpluses.map(surplus => "{surplus}")
  add = "add {Int(found.to_add).with_noun("item")}"
  remove = "remove {found.to_remove.with_noun("item")}"
  lines.push(match (found.to_add > 0, found.to_remove > 0) {
    (false, false) => "nothing to fix"
    (true, false) => "to fix: {add}"
    (false, true) => "to fix: {remove}"
    (true, true) => "to fix: {add}, {remove}"
  })

  expect "{found}" == lines.join("\n")
}

// Checks a report against what `assign` says, which is quick at any size.
fn Case.expect_true_report(self, found: Report) {
  expect found.shortages == @shortages() and found.surpluses == @surpluses()
  expect found.unusable == @unusable()
  expect @for_drafts().is_legal(found.draft.role_of)
  expect found.lacking == @lacking(found.draft.role_of)
  expect found.to_add == found.lacking.sum(count => Int(count))
  expect found.to_remove == if @extras is :refused { found.draft.extras().size } else { 0 }
  match @outcome() {
    :assigned(assignment) => expect found.is_acceptable() and found.draft == assignment
    else => expect not found.is_acceptable()
  }

  expect @fixed(found).outcome() is :assigned(_)
  @expect_true_text(found)

  // Each trouble is real and separate, and together they account for the fix.
  short_by = found.shortages.map(shortage => Int(shortage.needed) - shortage.candidates.size)
  over_by = found.surpluses.map(surplus => surplus.items.size - surplus.places)
  expect (short_by + over_by).all(gap => gap > 0) and short_by.sum() == found.to_add
  expect @extras is :allowed or over_by.sum() + found.unusable.size == found.to_remove

  roles = found.shortages.flat_map(it => it.roles) + found.surpluses.flat_map(it => it.roles)
  items = found.shortages.flat_map(it => it.candidates) + found.surpluses.flat_map(it => it.items)
  expect Set.of(roles).size == roles.size and Set.of(items).size == items.size
}

fn Case.expect_report_as_model(self) {
  found = @report()
  @expect_true_report(found)
  drafts = @drafts()
  expect most_placed(drafts) == @items.size - found.draft.extras().size
  expect drafts.map(draft => @lacking(draft).sum(count => Int(count))).min() == Int(found.to_add)
}

// The counts are sized so that all three outcomes are common. Some lists have unusable items.
fn random_case(edit rng: random.Rng, most_items: Size, most_roles: Size) -> Case {
  item_count = rng.below(most_items + 1)
  role_count = 1 + rng.below(most_roles)
  share = item_count / role_count
  counts = List.filled_by(role_count, _ => {
    min = Size(rng.below(share + 2))
    (min, if rng.below(8) == 0 { none } else { some(Size(min + rng.below(share + 2))) })
  })

  has_unusable = rng.below(3) == 0
  items = List.filled_by(item_count, _ => {
    if has_unusable and rng.below(5) == 0 { return 0 }
    var bits = 0
    for _ in 0..=rng.below(3) { bits |= 1 << rng.below(role_count) }
    bits
  })

  Case { items, counts, extras: if rng.below(3) == 0 { :allowed } else { :refused } }
}

test "every list of up to four items, for two roles, agrees with the model" {
  counts: List<(Size, Size?)> = [(0, 0), (0, 1), (1, 1), (1, 2), (2, 2), (0, none), (2, none)]
  extras = each(Extras.all)
  size = each(0..5)
  for digits in 0..(1 << (2 * size)) {
    items = List.filled_by(size, item => (digits >> (2 * item)) % 4)
    for first in counts {
      for second in counts {
        case = Case { items, counts: [first, second], extras }
        case.expect_as_model()
        case.expect_report_as_model()
      }
    }
  }
}

test "random small lists agree with the model" (seed: u64) {
  var rng = random.new(seed)
  for _ in 0..10 { random_case(edit rng, 7, 5).expect_as_model() }
}

test "reports on random small lists agree with the model" (seed: u64) {
  var rng = random.new(seed)
  for _ in 0..10 { random_case(edit rng, 7, 5).expect_report_as_model() }
}

// What an answer says, with the items themselves in place of their positions.
fn Case.summary(self, outcome: Outcome) -> Text {
  match outcome {
    :assigned(assignment) => "{assignment.extras().size} extras"
    :too_few_candidates(shortage) => "roles {shortage.roles}"
    :too_few_places(surplus) => "items {surplus.items.map(item => @items[item]).sorted()}"
  }
}

test "a longer list gets a true answer, and the same one when it's shuffled" (seed: u64) {
  var rng = random.new(seed)
  for _ in 0..5 {
    case = random_case(edit rng, 150, 30)
    var shuffled = copy case
    rng.shuffle(edit shuffled.items)
    case.expect_true(case.outcome())
    shuffled.expect_true(shuffled.outcome())
    expect case.summary(case.outcome()) == shuffled.summary(shuffled.outcome())
  }
}

// The same for a report, leaving out what the items' order may decide.
fn Case.report_summary(self, found: Report) -> Text {
  groups = found.shortages.map(it => it.candidates) + found.surpluses.map(it => it.items)
  items = (groups + [found.unusable]).map(group => group.map(item => @items[item]).sorted())
  "{found}; items {items}; {found.draft.extras().size} extras"
}

// With few items for each role, a list has many separate troubles.
test "a longer list gets a true report, and the same one when it's shuffled" (seed: u64) {
  var rng = random.new(seed)
  for most_items in [15, 30, 60, 150] {
    case = random_case(edit rng, most_items, 30)
    var shuffled = copy case
    rng.shuffle(edit shuffled.items)
    case.expect_true_report(case.report())
    shuffled.expect_true_report(shuffled.report())
    expect case.report_summary(case.report()) == shuffled.report_summary(shuffled.report())
  }
}

// Returns the entries that count: those whose items qualify, and the first of them up to a maximum.
fn Case.counted(self, earlier: [Size?]) -> List<Size?> {
  var counted = List<Size?>()
  for item, entry in earlier {
    does_count = entry is some(role)
      and has_bit(@items[item], role)
      and counted.count(other => other == role) != @counts[role].1
    counted.push(if does_count { entry } else { none })
  }

  counted
}

// The standing rules come first: how much the roles lack, and how many items are left out. Then
// comes the number of items that left their earlier roles. Less is better.
fn Case.rank(self, role_of: [Size?], counted: [Size?]) -> (Int, Int, Int) {
  (
    @lacking(role_of).sum(count => Int(count)),
    role_of.count(filled => filled is none),
    indexes(@items.size)
      .count(item => counted[item] is not none and role_of[item] != counted[item]),
  )
}

// Earlier roles change nothing but the draft or the assignment, which stays as good as it was.
fn Case.checked_draft(self, earlier: [Size?]) -> List<Size?> {
  plain = @report()
  found = report(@items, @roles(), @extras, earlier)
  draft = found.draft.role_of
  expect found == Report { ..plain, draft: found.draft, lacking: @lacking(draft) }
  expect @for_drafts().is_legal(draft) and found.lacking.sum(count => Int(count)) == plain.to_add
  expect found.draft.extras().size == plain.draft.extras().size
  expect assign(@items, @roles(), @extras, earlier)
    == if plain.is_acceptable() { :assigned(found.draft) } else { @outcome() }

  if @rank(plain.draft.role_of, @counted(earlier)).2 == 0 { expect found == plain }
  draft
}

fn Case.expect_fewest_moves(self, earlier: [Size?]) {
  counted = @counted(earlier)
  best = @drafts().map(draft => @rank(draft, counted)).min()
  expect best == @rank(@checked_draft(earlier), counted)
}

// Most entries name a role that their item qualifies for, whether or not it has room.
fn Case.random_entries(self, edit rng: random.Rng) -> List<Size?> {
  indexes(@items.size).map(item => match rng.below(6) {
    0 => none
    1 => some(Size(rng.below(@counts.size)))
    else => rng.choice(@roles_for([item]))
  })
}

test "every list of up to three items, with any earlier roles, agrees with the model" {
  counts: List<(Size, Size?)> = [(0, 0), (0, 1), (1, 1), (1, 2), (2, none)]
  entries: List<Size?> = [none, 0, 1]
  (first, second, size) = (each(counts), each(counts), each(0..4))
  for digits in 0..12.pow(size) {
    choices = List.filled_by(size, item => digits / 12.pow(item) % 12)
    case = Case { items: choices.map(it => it % 4), counts: [first, second], extras: :allowed }
    case.expect_fewest_moves(choices.map(it => entries[it / 4]))
  }
}

test "random small lists with earlier roles agree with the model" (seed: u64) {
  var rng = random.new(seed)
  for _ in 0..10 {
    case = random_case(edit rng, 7, 5)
    case.expect_fewest_moves(case.random_entries(edit rng))
  }
}

fn Case.expect_same_when_shuffled(self, role_of: [Size?], edit rng: random.Rng) {
  var order = indexes(@items.size)
  rng.shuffle(edit order)
  earlier = order.map(item => role_of[item])
  expect Case { ..self, items: order.map(item => @items[item]) }.checked_draft(earlier) == earlier
}

test "a longer list comes back as it was, even when it's shuffled" (seed: u64) {
  var rng = random.new(seed)
  for most_items in [15, 60, 150] {
    case = random_case(edit rng, most_items, 30)
    case.expect_same_when_shuffled(case.checked_draft(case.random_entries(edit rng)), edit rng)

    accepted = case.fixed(case.report())
    role_of = accepted.checked_draft(accepted.random_entries(edit rng))
    expect accepted.is_legal(role_of)
    accepted.expect_same_when_shuffled(role_of, edit rng)
  }
}

// The new items come first and qualify for other roles too, so they could take an old item's place.
test "a fix moves no item that the draft placed" (seed: u64) {
  var rng = random.new(seed)
  for most_items in [7, 15, 60, 150] {
    case = random_case(edit rng, most_items, 30)
    found = report(case.items, case.roles(), case.extras, case.random_entries(edit rng))
    var items = List<Int>(), earlier = List<Size?>()
    for role, count in found.lacking {
      for _ in 0..count {
        items.push((1 << role) | rng.below(1 << case.counts.size))
        earlier.push(none)
      }
    }

    for item, filled in found.draft.role_of {
      if filled is none and case.extras is :refused { continue }
      items.push(case.items[item])
      earlier.push(filled)
    }

    outcome = assign(items, case.roles(), case.extras, earlier)
    expect outcome is :assigned(assignment)
      and indexes(items.size)
        .all(at => earlier[at] is none or assignment.role_of[at] == earlier[at])
  }
}
