// One item has left each role of a large list, and as many new ones join at the low end. Earlier
// roles mustn't make that slow, though about half of the items have to move.
import random

import ./helpers/spans { joined }
import ./helpers/timed { Call, Case }

fn case_of(count: Size, down: Int, up: Int) -> Case {
  items = joined(1_000, count, down, up)
  Case.new("{count} in each, {down} down, {up} up", items, List.filled(1_000, (count, count)))
}

fn main() -> u8 {
  var rng = random.new(1)

  // The last list has a fifth of the others' calls of conditions, but far more pairs that qualify.
  cases = [
    (case_of(1_000, down: 30, up: 1), 498_501, 15),
    (case_of(1_000, down: 1, up: 1).shuffled(edit rng), 498_501, 15),
    (case_of(200, down: 1_000, up: 5), 99_301, 75),
  ]

  for (case, fewest, most_times_as_long) in cases {
    for call in Call.all {
      if case.moved(call, has_earlier: true, most_times_as_long: most_times_as_long) != fewest {
        Log.line("{case.name}: {call} didn't move {fewest} items")
        return 1
      }
    }
  }

  0
}
