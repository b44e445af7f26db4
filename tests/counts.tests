// Every count in every message has its digits grouped by commas in threes, whatever the wording.
import kinds { Role, assign, report }
import random

// An item is the position of the one role that it qualifies for.
fn is_for(item: Int, role: Int) -> Bool { item == role }

// The names are full of digits, so that they show if a message rewrites them. None of them can be
// part of a grouped count.
const names: List<Text> = ["1040", "form 1234567", "1,2,3"]

fn is_grouped(number: Str) -> Bool {
  groups = number.trim_suffix(",").split(',').list()
  1 <= groups[0].size <= 3 and groups[1..].all(group => group.size == 3)
}

fn expect_grouped(message: Str, named: [Text]) {
  var rest = "{message}"
  for name in named {
    expect rest.contains(name)
    rest = rest.replace(name, "name")
  }

  for word in rest.words() {
    if word[0].is_digit() { expect is_grouped(word) }
  }
}

// Small and large counts are both common, and so are those around a thousand.
fn drawn_count(edit rng: random.Rng) -> Size {
  Size(match rng.below(3) {
    0 => rng.below(3)
    1 => 998 + rng.below(4)
    else => rng.below(3_000)
  })
}

test "every count in a refusal or a report is grouped, and no name is" (seed: u64) {
  var rng = random.new(seed)
  var items = List.filled(drawn_count(edit rng), -1), roles = List<Role<Int>>()
  for role, name in names {
    items.grow_by(drawn_count(edit rng), role)
    count = if rng.below(8) == 0 { Size(rng.below(1 << 56)) } else { drawn_count(edit rng) }
    roles.push(
      Role.between(if rng.below(2) == 0 { 0 } else { count }, count, name, is_for(_, role))
    )
  }

  match assign(items, roles, :refused) {
    :assigned(_) => {}
    :too_few_candidates(shortage) => expect_grouped("{shortage}", shortage.role_names)
    :too_few_places(surplus) => expect_grouped("{surplus}", surplus.role_names)
  }

  found = report(items, roles, :refused)
  named =
    found.shortages.flat_map(it => it.role_names) + found.surpluses.flat_map(it => it.role_names)
  expect_grouped("{found}", named)
}
