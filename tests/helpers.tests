// What the examples share. In all of them an item is a word.
import kinds { Role }

pub fn has_letter(word: Str, letter: Str) -> Bool { word.contains(letter) }

// A role that's named by a letter, and takes the words that have it.
pub fn role(letter: Str, min: Size, max: Size?) -> Role<Str> {
  Role { name: letter, accepts: has_letter(_, letter), min, max }
}

fn is_one_of(document: Str, documents: Str) -> Bool { documents.words().has(document) }

// The roles of a form whose items are the names of documents.
pub fn application() -> List<Role<Str>> {
  [
    Role.exactly(1, "identity", is_one_of(_, "passport license")),
    Role.exactly(2, "address", is_one_of(_, "license bill statement")),
    Role.between(1, 3, "income", is_one_of(_, "statement payslip")),
    Role.exactly(1, "photo", is_one_of(_, "photo")),
  ]
}
