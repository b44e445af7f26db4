// Draws lists from which some items have left, while others have joined near one end and only get
// in by long chains of moves. Earlier roles mustn't make any of them slow.
import random

import ./helpers/spans { Span }
import ./helpers/timed { Case }

const role_count = 400
const role_size = 500
const leaver_count = 400

fn one_of(edit rng: random.Rng, sizes: [Int]) -> Int { sizes[rng.below(sizes.size)] }

// Each item can move a role up, a few can move two, and they differ in how far down they can go.
fn drawn(edit rng: random.Rng, name: Str, joiner_count: Int) -> Case {
  (down, long_jumpers) = (one_of(edit rng, [1, 10, 30]), one_of(edit rng, [0, 10, 50]))
  var items = List<Span>()
  for role in 0..role_count {
    for _ in 0..role_size {
      up = 1 + Int(rng.below(role_size) < long_jumpers)
      items.push(Span { first: role - rng.below(down + 1), last: role + up, home: role })
    }
  }

  // The leavers come from this many of the highest roles, and the joiners from the lowest.
  (high, low) = (one_of(edit rng, [2, 200, 400]), one_of(edit rng, [2, 20, 200]))
  for _ in 0..leaver_count {
    items.remove(items.size - 1 - rng.below(high * (role_size - 1)))
  }

  for _ in 0..joiner_count { items.push(Span { first: 0, last: rng.below(low) }) }

  min = Size(role_size - one_of(edit rng, [0, 0, 10]))
  var case = Case.new(name, items, List.filled(role_count, (min, Size(role_size))))
  if rng.below(2) == 0 { rng.shuffle(edit case.order) }
  case.shuffled(edit rng)
}

fn main() {
  var rng = random.new(1)
  for draw in 0..12 {
    // The list is short, just right and too long by turns.
    case = drawn(edit rng, "draw {draw}", leaver_count + 20 * (draw % 3 - 1))
    _ = case.moved(:report, has_earlier: true)
  }
}
