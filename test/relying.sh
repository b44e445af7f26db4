#!/bin/sh
# Releases programs that rely on the package's proved rules, with no proof steps of their own. Each
# release proves the package's lemmas again, without proofs/found/ and with only the claims that the
# program leads to. So a proof that the package's own gate finds may still be lost here.
. test/helpers/setup.sh

# Takes the extras, a claim about a report, and what the program should print.
release_claim() {
  cat > src/main.stet <<END
import acme/kinds { Report, Role }

fn is_eight(id: Int) -> Bool { id == 8 }

fn review(ids: [Int], roles: [Role<Int>]) -> Report {
  claim $2

  kinds.report(ids, roles, $1)
}

fn main() { Console.print("{review([7, 8], [Role.exactly(1, "a", is_eight)])}") }
END

  release
  test "$(out/main)" = "$3"
}

one_too_many="no role for 1 item
to fix: remove 1 item"
are_short="every found in result.shortages { found.needed > found.candidates.size }"
release_claim :refused "result.draft.role_of.size == ids.size" "$one_too_many"
release_claim :refused "result.has_real_surpluses(ids, roles)" "$one_too_many"
release_claim :refused "$are_short" "$one_too_many"
release_claim :allowed "$are_short" "nothing to fix"

# The package says this in other words, by `is_best_draft`.
no_draft_is_better="every role_of: List<Size?> {
    if kinds.is_draft(role_of, ids, roles) {
      kinds.total_lack(role_of, roles) >= result.to_add
        and kinds.placed_by(role_of) <= kinds.placed_by(result.draft.role_of)
    }
  }"
release_claim :refused "$no_draft_is_better" "$one_too_many"

# This program makes no claim, but needs the package's to show that its guards never fail.
cat > src/main.stet <<'END'
must only panic explicitly

import acme/kinds { Role }

fn is_eight(id: Int) -> Bool { id == 8 }

fn recheck(ids: [Int], roles: [Role<Int>]) -> Bool {
  draft = kinds.report(ids, roles, :refused).draft
  for at in 0..ids.size { Console.print("{draft.role_of[at] is none}") }
  kinds.assign(ids, roles, :refused, draft.role_of) is :assigned(_)
}

fn main() { Console.print("{recheck([7, 8], [Role.exactly(1, "a", is_eight)])}") }
END

release
test "$(out/main | tr "\n" " ")" = "true false false "

# Nor does this one, which needs them to show that each loop ends.
cat > src/main.stet <<'END'
must terminate

import acme/kinds { Role }

fn is_eight(id: Int) -> Bool { id == 8 }

fn main() {
  roles = [Role.exactly(1, "a", is_eight)]
  Console.print("{kinds.report([7, 8], roles, :refused, [none, some(0)])}")
  Console.print("{kinds.assign([7, 8], roles, :allowed) is :assigned(_)}")
}
END

release
test "$(out/main)" = "$one_too_many
true"

# A claim that a call ends is proved in another way, which also needs the package's guards.
release_claim :refused "terminates" "$one_too_many"

# A program can have proofs for an item type of its own: that nothing panics, and a rule.
cat > src/main.stet <<'END'
must not panic

import acme/kinds { Role }

data Document { id: Int }

fn is_passport(document: Document) -> Bool { document.id == 8 }

fn roles_of(documents: [Document], roles: [Role<Document>]) -> List<Size?>? {
  claim if result is some(role_of) { kinds.is_legal(role_of, documents, roles, :allowed) }

  :assigned(assignment) = kinds.assign(documents, roles, extras: :allowed) else return none
  assignment.role_of
}

fn draft_of(documents: [Document], roles: [Role<Document>]) -> List<Size?> {
  claim kinds.is_draft(result, documents, roles)

  kinds.report(documents, roles, extras: :refused).draft.role_of
}

// Roles that were read from a draft are known to fit its list.
fn redraft_of(documents: [Document], roles: [Role<Document>]) -> List<Size?> {
  claim kinds.is_draft(result, documents, roles)

  kinds.report(documents, roles, :refused, draft_of(documents, roles)).draft.role_of
}

fn main() -> u8 {
  documents = [Document { id: 7 }, Document { id: 8 }]
  role_of = roles_of(documents, [Role.exactly(1, "identity", is_passport)]) else return 1
  draft = draft_of(documents, [Role.exactly(2, "identity", is_passport)])
  redraft = redraft_of(documents, [Role.exactly(2, "identity", is_passport)])
  if role_of == [none, some(0)] and draft == role_of and redraft == draft { 0 } else { 1 }
}
END

release
out/main
