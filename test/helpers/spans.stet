// The items of the large lists, and the shapes of list that several tests use.

// An item that qualifies for a run of neighboring roles, and that may have had one before.
pub data Span { first: Int, last: Int, home: Size? = none }

pub fn covers(span: Span, role: Int) -> Bool { span.first <= role <= span.last }

// There are `count` items of each rank, which qualify for that role and for `down` below it. If
// each role takes `count`, the only legal assignment gives each item the role of its rank.
pub fn ranked(role_count: Size, count: Size, down: Int) -> List<Span> {
  List.filled_by(role_count * count, item => {
    rank = Size(item / count)
    Span { first: rank - down, last: rank, home: rank }
  })
}

// Each role had `count` items. One has left each, and as many new ones have joined at the low end.
pub fn joined(role_count: Size, count: Size, down: Int, up: Int) -> List<Span> {
  var items = List.filled(role_count, Span { first: 0, last: up })
  for role in 0..role_count {
    items.grow_by(max(count - 1, 0), Span { first: role - down, last: role + up, home: role })
  }

  items
}

// Returns how many items aren't in their earlier roles.
pub fn moved(earlier: [Size?], role_of: [Size?]) -> Int {
  var count = 0
  for item, entry in earlier { count += Int(entry is not none and role_of[item] != entry) }
  count
}
