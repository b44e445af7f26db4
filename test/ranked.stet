// A large list with only one legal assignment is quick in any order.
import random

import ./helpers/spans { ranked }
import ./helpers/timed { Case }

fn main() -> u8 {
  items = ranked(1_000, 1_000, down: 100)
  var rng = random.new(1)
  rising = Case.new("ranked", items, List.filled(1_000, (Size(1_000), Size(1_000))))
  falling = Case { ..rising, name: "ranked, falling", items: rising.items.reversed() }
  shuffled = rising.shuffled(edit rng)
  moved = [
    rising.moved(:assign, has_earlier: false),
    falling.moved(:report, has_earlier: true),
    shuffled.moved(:assign, has_earlier: false),
    shuffled.moved(:report, has_earlier: true),
  ]

  if moved.all(count => count == 0) { return 0 }
  Log.line("an item didn't get the role of its rank")
  1
}
