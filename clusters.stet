// Splits some roles into the clusters that their items link. As in matching.stet, items and roles
// are just positions, and `candidates[role]` lists the items that qualify for a role.
//
// It takes one pass over the candidates however many clusters there are, and keeps nothing for each
// pair of an item and a role.

// Both lists are in rising order.
pub data Cluster { roles: List<Size>, items: List<Size> }

// A union-find over the roles. Each points to an earlier role of its cluster, or to itself if it's
// the first. graph.UnionFind would limit the number of roles.
type Forest { parents: List<Size> }

// Returns the clusters of the roles that `is_member` flags, in the order of their first roles. Each
// item that `is_link` flags joins all of those that it qualifies for, and is listed with them.
pub fn split(candidates: [List<Size>], is_member: [Bool], is_link: [Bool]) -> List<Cluster> {
  // An item's anchor is the first member that it qualifies for, which the others are joined to.
  var forest = Forest.new(candidates.size), anchors = List<Size?>.filled(is_link.size, none)
  for role, items in candidates {
    if not is_member[role] { continue }
    for item in items {
      if not is_link[item] { continue }
      match anchors[item] {
        some(anchor) => forest.join(anchor, role)
        none => anchors[item] = role
      }
    }
  }

  // Each cluster is gathered at the position of its first role.
  var clusters = List.filled(candidates.size, Cluster { roles: [], items: [] })
  for role, member in is_member {
    if member { clusters[forest.first_of(role)].roles.push(role) }
  }

  for item, anchor in anchors {
    if anchor is some(role) { clusters[forest.first_of(role)].items.push(item) }
  }

  clusters.retain(cluster => not cluster.roles.is_empty())
  clusters
}

fn Forest.new(size: Size) -> Forest { Forest { parents: List.filled_by(size, role => Size(role)) } }

// Returns the first role of a role's cluster, and halves the path to it.
fn Forest.first_of(edit self, role: Size) -> Size {
  var at = role
  while @parents[at] != at {
    @parents[at] = @parents[@parents[at]]
    at = @parents[at]
  }

  at
}

fn Forest.join(edit self, one: Size, other: Size) {
  a = @first_of(one)
  b = @first_of(other)
  @parents[max(a, b)] = min(a, b)
}
