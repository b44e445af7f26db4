#!/bin/sh
# Releases a program that imports this package, as a user would. The program's conditions are its
# own business, so its release mustn't depend on what can be proved about them.
set -eu

package=$PWD
project=$(mktemp -d)
trap 'rm -rf "$project"' EXIT
cd "$project"

stet new . tool empty > /dev/null
stet add "$package" acme/kinds

cat > src/main.stet <<'END'
import acme/kinds { Role }

// The lookup would panic on an unknown id, and nothing proves that there isn't one.
fn is_passport(id: Int, kind_of: Map<Int, Text>) -> Bool { kind_of[id] == "passport" }

fn main() {
  ids = Env.args().filter_map(arg => arg.to_int())
  kind_of = Map.of_pairs<Int, Text>([(7, "lease"), (8, "passport")])
  roles = [Role.exactly(1, "identity", is_passport(_, kind_of))]
  if kinds.assign(ids, roles, extras: :allowed) is :assigned(assignment) {
    Console.print("{assignment.items_in(0)}")
  }
}
END

stet release
test "$(out/main 7 8)" = "[1]"
