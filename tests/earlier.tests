// Examples of earlier roles. Lists are written as words, with - for an item that has no role.
import kinds { Extras, Report, Role, assign, report }
import sim
import tasks

import ./helpers { application }

fn entries(names: Str) -> List<Size?> {
  names.words().map(name => application().find_where(role => role.name == name))
}

fn names(role_of: [Size?]) -> Text {
  roles = application()
  role_of.map(filled => if filled is some(role) { roles[role].name } else { "-" }).join(" ")
}

fn check(documents: Str, earlier: Str, extras: Extras = :refused) -> Text {
  match assign(documents.words().list(), application(), extras, entries(earlier)) {
    :assigned(assignment) => names(assignment.role_of)
    :too_few_candidates(shortage) => "{shortage}"
    :too_few_places(surplus) => "{surplus}"
  }
}

test "items stay, and new ones fill the places that are left" {
  expect check("license statement passport statement photo", "address address identity - -")
    == "address address identity income photo"
}

test "the earlier roles choose between two legal assignments" {
  earlier = each("address identity address income photo", "identity address address income photo")
  expect check("license license bill payslip photo", earlier) == earlier
}

test "an extra doesn't take the place of an item that had it" {
  earlier = "- address address identity income photo"
  expect check("photo license bill passport payslip photo", earlier, :allowed) == earlier
}

test "an entry counts as none if its item doesn't qualify" {
  expect check("bill license passport payslip photo", "identity address - income photo")
    == "address address identity income photo"
}

test "only the first entries count, up to a role's maximum" {
  documents = "passport bill bill payslip photo photo"
  expect check(documents, "identity address address income photo photo", :allowed)
    == "identity address address income photo -"
}

test "an entry whose item doesn't qualify uses up none of the maximum" {
  documents = "payslip passport bill bill photo photo"
  expect check(documents, "photo identity address address - photo", :allowed)
    == "income identity address address - photo"
}

test "the wrong number of entries, or a position that has no role, is a caller's mistake" {
  sim.allow_panics(1)
  mistakes: List<List<Size?>> = [[], [0], [0, 1, none], [0, 4]]
  earlier = each(mistakes)
  documents = "passport bill".words().list()
  if each(true, false) {
    expect tasks.isolated(() => assign(documents, application(), :refused, earlier)) fails _
  } else {
    expect tasks.isolated(() => report(documents, application(), :refused, earlier)) fails _
  }
}

test "an item moves if the list would otherwise be refused, and the others stay" {
  expect check("license bill payslip photo passport", "identity address income photo -")
    == "address address income photo identity"
  expect check("statement bill passport photo payslip", "income address identity photo income")
    == "address address identity photo income"
}

test "an item moves if another would otherwise be left out" {
  documents = "passport statement bill payslip photo bill"
  expect check(documents, "identity address address income photo -", each(Extras.all))
    == "identity income address income photo address"
}

test "earlier roles don't change a refusal" {
  expect check("statement license", "income address")
    == "too few items for identity, address, income, photo: 5 needed, 2 found"
  expect check(
    "photo license bill passport payslip photo",
    "- address address identity income photo",
  ) == "too few places for 2 items: 1 in photo"
}

fn report_on(documents: Str, earlier: Str) -> Report {
  report(documents.words().list(), application(), :refused, entries(earlier))
}

test "a draft leaves out the item that had no role" {
  earlier = "- address address identity income photo"
  found = report_on("photo license bill passport payslip photo", earlier)
  expect names(found.draft.role_of) == earlier and found.draft.extras() == [0]
  expect "{found}" == "too few places for 2 items: 1 in photo\nto fix: remove 1 item"
}

test "the earlier roles decide which of a shortage's roles lack items" {
  found = report_on("statement license", "income address")
  expect names(found.draft.role_of) == "income address" and found.lacking == [1, 1, 0, 1]
  expect "{found}" == """
    too few items for identity, address, income: 4 needed, 2 found
    too few items for photo: 1 needed, 0 found
    to fix: add 3 items
    """
}

test "an item moves in a draft if the fix would otherwise be larger" {
  found = report_on("payslip statement license", "income income address")
  expect names(found.draft.role_of) == "income address address"
  expect found.lacking == [1, 0, 0, 1] and found.to_add == 2
}
