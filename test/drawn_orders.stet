// Draws lists in which each item qualifies for its own role and some neighbors, with few places to
// spare. Each has to be quick, in whatever order its items and its roles come.
import random

import ./helpers/spans { Span }
import ./helpers/timed { Case }

const role_count = 1_000

// Returns a list that its homes show to be acceptable.
fn drawn(edit rng: random.Rng, name: Str) -> Case {
  (down, up) = (1 + rng.below(100), rng.below(2))
  (is_mirrored, is_ragged, is_even) = (rng.below(2) == 0, rng.below(2) == 0, rng.below(2) == 0)
  has_low_minimums = rng.below(3) == 0
  var items = List<Span>(), counts = List<(Size, Size)>()
  for role in 0..role_count {
    count = Size(if is_even { 100 } else { 50 + rng.below(100) })
    counts.push((if has_low_minimums { count / 10 } else { count }, count))
    for _ in 0..count {
      reach = if is_ragged { rng.below(down + 1) } else { down }
      (below, above) = if is_mirrored { (up, reach) } else { (reach, up) }
      items.push(Span { first: role - below, last: role + above, home: role })
    }
  }

  var case = Case.new(name, items, counts).shuffled(edit rng)
  if rng.below(2) == 0 { rng.shuffle(edit case.order) }
  case
}

fn main() {
  var rng = random.new(1)
  for draw in 0..12 {
    var case = drawn(edit rng, "draw {draw}")
    if case.moved(:assign, has_earlier: false) is none { panic("a legal list was refused") }

    // With some of the items missing or doubled, a report has to place as many as it can.
    for _ in 0..50 {
      item = rng.below(case.items.size)
      if draw % 2 == 0 {
        _ = case.items.swap_remove(item)
      } else {
        case.items.push(case.items[item])
      }
    }

    _ = case.moved(:report, has_earlier: false)
  }
}
