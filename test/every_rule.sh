#!/bin/sh
# Releases a program that claims every rule of `assign` and `report` for an item type of its own.
# Between them, the rules lead to every lemma that any importer could need, so a proof that's too
# frail to be found in someone else's release fails here first.
. test/helpers/setup.sh

# Prints a function's claims as kinds.stet has them, but without their proof steps. A rule that's
# added there is then tried here too.
claims_of() {
  sed -n "/^pub fn $1</,/^  problem = /p" "$package/kinds.stet" \
    | sed -e '1,/^  require /d' -e '$d' -e '/^  } by {$/,/^  }$/c\  }'
}

# Takes a name, the call, its result's type, what the function requires, and the call's arguments.
relying_function() {
  cat <<END

fn $1(items: [Document], roles: [Role<Document>], extras: Extras, earlier: [Size?]?) -> $3 {
  require $4
$(claims_of "$2")

  kinds.$2(items, roles, $5)
}
END
}

{
  cat <<'END'
must only panic explicitly
must terminate

import acme/kinds { Extras, Outcome, Report, Role }
import acme/kinds {
  are_apart, is_best_draft, is_draft, is_group, is_legal, is_limited, is_unusable, moves_fewest,
  overflow, placed_by, shortfall, total_lack,
}

data Document { id: Int }

fn is_passport(document: Document) -> Bool { document.id == 8 }

fn main() -> u8 {
  items = [Document { id: 7 }, Document { id: 8 }]
  roles = [Role.exactly(1, "identity", is_passport)]
  accepted = [
    assign_any(items, roles, :allowed, none) is :assigned(_),
    report_any(items, roles, :allowed, none).is_acceptable(),
    report_allowed(items, roles, :allowed, none).is_acceptable(),
    report_refused(items, roles, :refused, none).is_acceptable(),
  ]

  if accepted == [true, true, true, false] { 0 } else { 1 }
}
END

  entries_fit="earlier is not some(entries)
    or (entries.size == items.size and entries.all(it => it is not some(at) or at < roles.size))"
  relying_function assign_any assign Outcome "$entries_fit" "extras, earlier"
  relying_function report_any report Report "$entries_fit" "extras, earlier"
  for extras in allowed refused; do
    relying_function "report_$extras" report Report "extras is :$extras, earlier is none" ":$extras"
  done
} > src/main.stet

grep -q 'claim .*is_legal' src/main.stet
grep -q 'claim .*has_real_surpluses' src/main.stet
release
out/main
