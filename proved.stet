// Laws that follow from the claims of `assign`. This file is only here for its proofs, and the
// package's users can't import it.
import ./kinds { Extras, Role, assign, includes, is_confined, is_group, is_limited, places_in }

// Take any items, and roles that include all that they qualify for. They outnumber their places by
// no more than a surplus does, and if it's by as much, they include all of its items.
pub proof fn no_crowd_is_worse<Item>(
  crowd: [Size],
  group: List<Size>,
  items: [Item],
  roles: [Role<Item>],
  extras: Extras,
) {
  require is_group(crowd, items.size) and is_limited(group, roles)
  require every item in crowd { is_confined(items[item], group, roles) }

  spec gap = crowd.size - places_in(group, roles)
  claim if assign(items, roles, extras) returns :too_few_places(found) {
    gap <= found.items.size - found.places
      and if gap == found.items.size - found.places { includes(crowd, found.items) }
  }

  part_is_counted(crowd, items, item => is_confined(item, group, roles))
}

proof fn part_is_counted<T: Exact>(part: [Size], values: [T], matches: fn(T) -> Bool) {
  require is_group(part, values.size) and every at in part { matches(values[at]) }
  claim part.size <= values.count(matches)
  claim if part.size == values.count(matches) {
    every at, value in values { part.has(at) == matches(value) }
  }

  if values.is_empty() { return }
  last = values.size - 1
  rest = if part.last() is some(at) and at == last { part[..part.size - 1] } else { part }
  part_is_counted(rest, values[..last], matches)
}
