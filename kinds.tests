import sim
import tasks

// In these tests an item is a word, and it qualifies for the roles whose letters it has.
fn has_letter(word: Str, letter: Str) -> Bool { word.contains(letter) }

fn counts(role: Role<Str>) -> (Size, Size?) { (role.min, role.max) }

test "each way to make a role sets its counts" {
  expect counts(Role.exactly(2, "a", has_letter(_, "a"))) == (2, some(2))
  expect counts(Role.at_least(2, "a", has_letter(_, "a"))) == (2, none)
  expect counts(Role.at_most(2, "a", has_letter(_, "a"))) == (0, some(2))
  expect counts(Role.between(2, 3, "a", has_letter(_, "a"))) == (2, some(3))
}

test "a role's minimum can't be above its maximum" {
  sim.allow_panics(1)
  (min, max) = each((3, 2), (1, 0))
  expect tasks.isolated(() => Role.between(min, max, "a", has_letter(_, "a")).min) fails _
}

test "a role's candidates are the items that meet its condition" {
  role = Role.exactly(1, "a", has_letter(_, "a"))
  expect role.candidates("ab b a".words().list()) == [0, 2]
}
