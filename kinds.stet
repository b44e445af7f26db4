// Checks that an unordered list can fill counted roles, such as one billing address and two
// contacts, when an item might qualify for several.

pub module

// A part for items to play. It takes from `min` to `max` of the items for which `accepts` is true,
// or any number from `min` up if `max` is none. The name is only for messages.
pub data Role<Item> { name: Text, accepts: fn(Item) -> Bool, min: Size, max: Size? }
  where min <= (max else min)

pub fn Role.exactly(count: Size, take name: Text, take accepts: fn(Item) -> Bool) -> Role<Item> {
  Role { name, accepts, min: count, max: count }
}

pub fn Role.at_least(min: Size, take name: Text, take accepts: fn(Item) -> Bool) -> Role<Item> {
  Role { name, accepts, min, max: none }
}

pub fn Role.at_most(max: Size, take name: Text, take accepts: fn(Item) -> Bool) -> Role<Item> {
  Role { name, accepts, min: 0, max }
}

pub fn Role.between(
  min: Size,
  max: Size,
  take name: Text,
  take accepts: fn(Item) -> Bool,
) -> Role<Item> {
  require min <= max

  Role { name, accepts, min, max }
}

// Returns the positions of the items that qualify for the role.
fn Role.candidates(self, items: [Item]) -> List<Size> {
  var found = List<Size>()
  for position, item in items {
    if @accepts(item) { found.push(position) }
  }

  found
}
