// Checks applications that need one proof of identity and two proofs of address. A driving license
// proves either, but can only count once.
import kinds { Role }

table Document | proves_identity: Bool | proves_address: Bool {
  passport     | true                  | false
  license      | true                  | true
  utility_bill | false                 | true
  lease        | false                 | true
}

fn proves_identity(document: Document) -> Bool { document.proves_identity }
fn proves_address(document: Document) -> Bool { document.proves_address }

fn names(documents: [Document], positions: [Size]) -> Text {
  positions.map(position => documents[position].name).join(", ")
}

fn review(documents: [Document]) {
  roles = [Role.exactly(1, "identity", proves_identity), Role.exactly(2, "address", proves_address)]

  Console.print(documents.map(document => document.name).join(", "))
  match kinds.assign(documents, roles, extras: :refused) {
    :assigned(assignment) => for position, role in roles {
      Console.print("  {role.name}: {names(documents, assignment.items_in(position))}")
    }
    :too_few_candidates(shortage) => Console.print("  {shortage}")
    :too_few_places(surplus) => Console.print("  {surplus} ({names(documents, surplus.items)})")
  }
}

fn main() {
  review([:license, :utility_bill, :passport])
  review([:license, :utility_bill])
  review([:passport, :lease, :utility_bill, :lease])
}
