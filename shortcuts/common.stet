// What starting_over.stet and routes.stet both need.

// A search among this few roles takes few rounds, so neither shortcut would often pay for itself.
pub const few_roles = 32

pub type Total = i128 where 0 <= it <= 1 << 112

pub fn total(counts: [Size]) -> Total { counts.sum(count => i128(count)) }

// Returns the roles that each item qualifies for, in rising order.
pub fn choices_of(candidates: [List<Size>], item_count: Size) -> List<List<Size>> {
  proved require every items in candidates {
    every item in items { item < item_count }
  }

  claim result.size == item_count and every roles in result {
    every role in roles { role < candidates.size }
  }

  var choices = List.filled(item_count, List<Size>())
  for role, items in candidates {
    for item in items { choices[item].push(role) }
  }

  choices
}
