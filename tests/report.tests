// Examples of `report`. An item is a document for the application, or else a word that qualifies
// for the roles whose letters it has.
import kinds { Extras, Report, Role, Shortage, Surplus, assign, report }

import ./helpers { application, has_letter, role }

fn report_on(words: Str, roles: [Role<Str>], extras: Extras = :refused) -> Report {
  report(words.words().list(), roles, extras)
}

// A line break after the last line would show as an empty line.
fn lines_of(found: Report) -> List<Text> { "{found}".split('\n').map(line => "{line}") }

fn short_of_proofs_and_income() -> List<Shortage> {
  [
    Shortage { roles: [0, 1], role_names: ["identity", "address"], needed: 3, candidates: [0, 1] },
    Shortage { roles: [2], role_names: ["income"], needed: 1, candidates: [] },
  ]
}

test "a report shows each trouble, what's covered, and what to add and remove" {
  found = report_on("license bill photo photo menu", application())
  expect found.shortages == short_of_proofs_and_income()
  expect found.surpluses
    == [Surplus { items: [2, 3], unusable: [], roles: [3], role_names: ["photo"], places: 1 }]

  expect found.unusable == [4] and not found.is_acceptable()
  expect found.draft.extras() == [2, 4] or found.draft.extras() == [3, 4]
  expect found.lacking == [1, 0, 1, 0] or found.lacking == [0, 1, 1, 0]
  expect found.to_add == 2 and found.to_remove == 2
  expect lines_of(found) == [
    "too few items for identity, address: 3 needed, 2 found",
    "too few items for income: 1 needed, 0 found",
    "no role for 1 item",
    "too few places for 2 items: 1 in photo",
    "to fix: add 2 items, remove 2 items",
  ]
}

test "if extras are allowed, there's nothing to remove, but unusable items are still listed" {
  found = report_on("license bill photo photo menu", application(), :allowed)
  expect found.shortages == short_of_proofs_and_income() and found.surpluses.is_empty()
  expect found.unusable == [4] and not found.is_acceptable()
  expect found.to_add == 2 and found.to_remove == 0
  expect lines_of(found) == [
    "too few items for identity, address: 3 needed, 2 found",
    "too few items for income: 1 needed, 0 found",
    "to fix: add 2 items",
  ]
}

test "an acceptable list's draft is its assignment" {
  documents = "license bill passport payslip photo"
  found = report_on(documents, application())
  expect found.is_acceptable() and found.lacking == [0, 0, 0, 0]
  expect found.shortages.is_empty() and found.surpluses.is_empty()
  expect found.draft.role_of == [some(1), some(1), some(0), some(2), some(3)]
  expect assign(documents.words().list(), application(), :refused) == :assigned(found.draft)
  expect "{found}" == "nothing to fix"
}

test "an empty list has a shortage for each role" {
  found = report_on("", application())
  expect found.shortages.map(shortage => shortage.roles) == [[0], [1], [2], [3]]
  expect found.lacking == [1, 2, 1, 1] and found.to_add == 5
  expect lines_of(found)[4..] == ["to fix: add 5 items"]
}

test "surpluses are in the order of their roles, and not of their items" {
  found = report_on("photo passport bill photo bill payslip passport photo", application())
  expect found.shortages.is_empty()
  expect found.surpluses.map(surplus => surplus.items) == [[1, 6], [0, 3, 7]]
  expect lines_of(found) == [
    "too few places for 2 items: 1 in identity",
    "too few places for 3 items: 1 in photo",
    "to fix: remove 3 items",
  ]
}

test "a draft fills the required places first, and then places what it can" {
  found = report_on("ab ab a", [role("a", 0, 2), role("b", 3, 3)])
  expect found.draft.role_of == [some(1), some(1), some(0)] and found.lacking == [0, 1]
  expect lines_of(found) == ["too few items for b: 3 needed, 2 found", "to fix: add 1 item"]
}

test "a chain of shared items keeps short roles together" {
  found = report_on("cd ac", ["a", "b", "c", "d"].map(letter => role(letter, 1, 1)))
  expect found.shortages.map(shortage => shortage.roles) == [[0, 2, 3], [1]]
  expect lines_of(found) == [
    "too few items for a, c, d: 3 needed, 2 found",
    "too few items for b: 1 needed, 0 found",
    "to fix: add 2 items",
  ]
}

test "an item that has a place elsewhere doesn't link two surpluses" {
  roles = [role("a", 0, 1), role("b", 0, 1), role("c", 0, 1), role("d", 0, 0)]
  found = report_on("b b a a abc d", roles)
  expect found.draft.role_of[4] == 2 and found.unusable.is_empty()
  expect found.surpluses.map(surplus => surplus.items) == [[2, 3], [0, 1], [5]]
  expect lines_of(found) == [
    "too few places for 2 items: 1 in a",
    "too few places for 2 items: 1 in b",
    "too few places for 1 item: 0 in d",
    "to fix: remove 3 items",
  ]
}

test "the number to add is exact, however large the minimums are" {
  found = report_on("a", List.filled(200, role("a", 1 << 56, none)))
  expect found.to_add == (i128(200) << 56) - 1
  expect lines_of(found)[0].ends_with(": 14,411,518,807,585,587,200 needed, 1 found")
  expect lines_of(found)[1..] == ["to fix: add 14,411,518,807,585,587,199 items"]
}

test "the last line's counts are worded as the unusable items' are" {
  (count, words) = each((1, "1 item"), (999, "999 items"), (1_000, "1,000 items"))
  found = report_on("x ".repeat(count), [role("a", count, none)])
  expect lines_of(found) == [
    "too few items for a: {words.cut(' ').0} needed, 0 found",
    "no role for {words}",
    "to fix: add {words}, remove {words}",
  ]
}

test "with no roles, every item is unusable, which is only a trouble if extras are refused" {
  expect "{report_on("", [])}" == "nothing to fix"
  expect "{report_on("x x", [], :allowed)}" == "nothing to fix"
  expect lines_of(report_on("x x", [])) == ["no role for 2 items", "to fix: remove 2 items"]
}

test "a shortage groups its counts' digits, and leaves its role's name alone" {
  roles = [Role.exactly(2_500, "form 1040", has_letter(_, "f"))]
  words = "f ".repeat(1_200)
  line = "too few items for form 1040: 2,500 needed, 1,200 found"
  expect assign(words.words().list(), roles, :refused) is :too_few_candidates(shortage)
    and "{shortage}" == line
  expect lines_of(report_on(words, roles)) == [line, "to fix: add 1,300 items"]
}

test "a surplus groups the digits of its places too" {
  roles = [Role.exactly(1_000, "billing", has_letter(_, "b"))]
  words = "b ".repeat(2_500) + "x ".repeat(999)
  expect assign(words.words().list(), roles, :refused) is :too_few_places(surplus)
    and "{surplus}" == "no role for 999 items; too few places for 2,500 items: 1,000 in billing"
  expect lines_of(report_on(words, roles)) == [
    "no role for 999 items",
    "too few places for 2,500 items: 1,000 in billing",
    "to fix: remove 2,499 items",
  ]
}
