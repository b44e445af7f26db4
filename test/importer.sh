#!/bin/sh
# Releases a program that imports this package, as a user would. The program's conditions are its
# own business, so its release mustn't depend on what can be proved about them.
. test/helpers/setup.sh

cat > src/main.stet <<'END'
import acme/kinds { Role }

// Between them, these have each way in which a condition can't be proved to return.
fn looks_up(id: Int, kind_of: Map<Int, Text>) -> Bool { kind_of[id] == "passport" }
fn panics(id: Int) -> Bool { (Size.of(id) else panic("ids aren't negative")) == 8 }
fn overflows(id: Int) -> Bool { id * id == 64 }
fn recurses(id: Int) -> Bool { id == 0 or (id != 1 and recurses(id - 2)) }

fn requires(id: Int) -> Bool {
  require id > 0
  id == 8
}

fn loops(id: Int) -> Bool {
  var rest = id
  while rest != 0 and rest != 1 { rest -= 2 }
  rest == 0
}

// The package is checked again for each type of item, so these are unlike Int and each other.
data Scan { pages: List<F64> }
data Label { text: Str }
unique type Voucher { id: Int }

fn is_sharp(scan: Scan) -> Bool { scan.pages[0] > 7.5 }
fn is_eight(label: Label) -> Bool { label.text[0] == '8' }
fn is_unspent(voucher: Voucher) -> Bool { panics(voucher.id) }

// Tries each way to make a role. The second of two items qualifies.
fn report<Item>(items: [Item], take accepts: fn(Item) -> Bool) {
  roles = [
    Role.exactly(1, "a", accepts),
    Role.at_least(2, "b", accepts),
    Role.at_most(0, "c", accepts),
    Role.between(0, 1, "d", accepts),
  ]

  answers = roles.map(role => match kinds.assign(items, [role], extras: :allowed) {
    :assigned(assignment) => "{assignment.items_in(0)} {assignment.extras()}"
    :too_few_candidates(shortage) => "{shortage}"
    :too_few_places(surplus) => "{surplus}"
  })

  Console.print(answers.join("; "))
  Console.print("{kinds.report(items, roles[1..2], extras: :refused)}")

  // Nor does it have to prove that its earlier roles fit its list.
  earlier = List<Size?>.filled(Env.args().size, 1)
  optional = [roles[3], roles[3]]
  if kinds.assign(items, optional, :allowed, earlier) is :assigned(assignment) {
    draft = kinds.report(items, optional, :allowed, earlier).draft
    Console.print("{assignment.items_in(1)} {draft.items_in(1)}")
  }
}

fn main() {
  ids = Env.args().filter_map(arg => arg.to_int())
  kind_of = Map.of_pairs<Int, Text>([(7, "lease"), (8, "passport")])
  report(ids, looks_up(_, kind_of))
  report(ids, panics)
  report(ids, overflows)
  report(ids, recurses)
  report(ids, requires)
  report(ids, loops)

  texts = ids.map(id => "{id}")
  report(ids.map(id => Scan { pages: [F64(id)] }), is_sharp)
  report([Label { text: texts[0] }, Label { text: texts[1] }], is_eight)
  report(ids.map(id => Voucher { id }), is_unspent)
}
END

release

answer="[1] [0]; too few items for b: 2 needed, 1 found; [] [0, 1]; [1] [0]"
answer="$answer
too few items for b: 2 needed, 1 found
no role for 1 item
to fix: add 1 item, remove 1 item
[1] [1]"
yes "$answer" | head -n 45 > expected
out/main 7 8 | diff expected -
