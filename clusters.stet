// Splits some roles into the clusters that their items link. As in matching.stet, items and roles
// are just positions, and `candidates[role]` lists the items that qualify for a role.
//
// It takes one pass over the candidates however many clusters there are, and keeps nothing for each
// pair of an item and a role.

part proofs/gathering

import ./kinds { is_group }

// Both lists are in rising order.
pub data Cluster { roles: List<Size>, items: List<Size> }

// A union-find over the roles. Each points to an earlier role of its cluster, or to itself if it's
// the first. graph.UnionFind would limit the number of roles.
type Forest { parents: List<Size>, firsts: ProofOnly<List<Size>> }
  claim @firsts.size == @parents.size
  claim every role, first in @firsts { first <= role and @firsts[first] == first }
  claim every role, parent in @parents {
    parent <= role and @firsts[parent] == @firsts[role] and (parent < role or @firsts[role] == role)
  }

// Returns the clusters of the roles that `is_member` flags, in the order of their first roles. Each
// item that `is_link` flags joins all of those that it qualifies for, and is listed with them.
pub fn split(candidates: [List<Size>], is_member: [Bool], is_link: [Bool]) -> List<Cluster> {
  proved require has_flags_for_all(candidates, is_member, is_link)
  claim is_split(result, candidates, is_member, is_link)

  var forest = Forest.new(candidates.size)
  anchors = forest.link(candidates, is_member, is_link)
  var clusters = forest.gather(is_member, anchors)
  spec gathered = clusters
  clusters.retain(cluster => not cluster.roles.is_empty())
  proof gathered_are_split(gathered, forest.firsts, anchors, candidates, is_member, is_link)
  clusters
}

fn Forest.new(size: Size) -> Forest {
  claim result.firsts.size == size and every role, first in result.firsts { first == role }

  parents = List.filled_by(size, role => Size(role))
  Forest { firsts: proof_only(parents), parents }
}

// Joins the members that share a link. Returns each link's anchor, which is the first member that
// it qualifies for.
fn Forest.link(
  edit self,
  candidates: [List<Size>],
  is_member: [Bool],
  is_link: [Bool],
) -> List<Size?> {
  proved require has_flags_for_all(candidates, is_member, is_link)
    and @firsts.size == candidates.size
  proved require every role, first in @firsts { first == role }
  claim are_justified(@firsts, result, candidates, is_member, is_link)
  claim every role, items in candidates {
    if is_member[role] { are_joined(role, items, @firsts, result, is_link) }
  }

  var anchors = List<Size?>.filled(is_link.size, none)
  for role, items in candidates {
    invariant are_justified(@firsts, anchors, candidates, is_member, is_link)
    invariant every done in 0..role {
      if is_member[done] {
        are_joined(done, candidates[done], @firsts, anchors, is_link)
      }
    }

    if not is_member[role] { continue }
    for at, item in items {
      invariant are_justified(@firsts, anchors, candidates, is_member, is_link)
      invariant are_joined(role, items[..at], @firsts, anchors, is_link)
      invariant every done in 0..role {
        if is_member[done] {
          are_joined(done, candidates[done], @firsts, anchors, is_link)
        }
      }

      if not is_link[item] { continue }
      match anchors[item] {
        some(anchor) => @join(anchor, role)
        none => anchors[item] = role
      }
    }
  }

  anchors
}

// Returns each cluster at the position of its first role, with empty ones between them.
fn Forest.gather(edit self, is_member: [Bool], anchors: [Size?]) -> List<Cluster> {
  proved require is_member.size == @firsts.size
  proved require every anchor in anchors { anchor is not some(role) or role < @firsts.size }
  claim @firsts == old @firsts
  claim are_gathered(result, @firsts, is_member, anchors)

  var clusters = List.filled(is_member.size, Cluster { roles: [], items: [] })
  for role, member in is_member {
    invariant @firsts == old @firsts and are_gathered(clusters, @firsts, is_member[..role], [])

    if member { clusters[@first_of(role)].roles.push(role) }
  }

  for item, anchor in anchors {
    invariant @firsts == old @firsts and are_gathered(clusters, @firsts, is_member, anchors[..item])

    if anchor is some(role) { clusters[@first_of(role)].items.push(item) }
  }

  clusters
}

// Returns the first role of a role's cluster, and halves the path to it.
fn Forest.first_of(edit self, role: Size) -> Size {
  proved require role < @firsts.size
  claim @firsts == old @firsts and result == @firsts[role]

  var at = role
  while @parents[at] != at {
    decreases at

    @parents[at] = @parents[@parents[at]]
    at = @parents[at]
  }

  at
}

fn Forest.join(edit self, one: Size, other: Size) {
  proved require one < @firsts.size and other < @firsts.size
  claim @firsts.size == old @firsts.size
  claim every role, first in old @firsts {
    pair = ((old @firsts)[one], (old @firsts)[other])
    @firsts[role] == if first == max(pair.0, pair.1) { min(pair.0, pair.1) } else { first }
  }

  a = @first_of(one)
  b = @first_of(other)
  @parents[max(a, b)] = min(a, b)
  @firsts = proof_only(@firsts.map(first => if first == max(a, b) { min(a, b) } else { first }))
}

// The claims above are written in these terms.

// There's a flag for each role and each item.
pub spec fn has_flags_for_all(
  candidates: [List<Size>],
  is_member: [Bool],
  is_link: [Bool],
) -> Bool {
  is_member.size == candidates.size and every items in candidates {
    every item in items { item < is_link.size }
  }
}

// Each member is in just one cluster, and the clusters are in the order of their first roles.
pub spec fn is_split(
  clusters: [Cluster],
  candidates: [List<Size>],
  is_member: [Bool],
  is_link: [Bool],
) -> Bool {
  (every cluster in clusters { cluster.is_whole(candidates, is_member, is_link) })
    and (every role, member in is_member {
      if member {
        any cluster in clusters { cluster.roles.has(role) }
      }
    })
    and every i in 0..clusters.size {
      every j in 0..i { clusters[j].is_before(clusters[i]) }
    }
}

pub spec fn Cluster.is_before(self, later: Cluster) -> Bool {
  @roles.size > 0
    and later.roles.size > 0
    and @roles[0] < later.roles[0]
    and every role in @roles { not later.roles.has(role) }
}

// The cluster has some members and their links. No link leads out of it, and it can't be cut in two
// without cutting one.
pub spec fn Cluster.is_whole(
  self,
  candidates: [List<Size>],
  is_member: [Bool],
  is_link: [Bool],
) -> Bool {
  has_flags_for_all(candidates, is_member, is_link)
    and @roles.size > 0
    and is_group(@roles, is_member.size)
    and is_group(@items, is_link.size)
    and (every role in @roles { is_member[role] })
    and (every item in @items {
      is_link[item] and any role in @roles { candidates[role].has(item) }
    })
    and (every role, items in candidates {
      every item in items {
        if is_member[role] and is_link[item] { @items.has(item) == @roles.has(role) }
      }
    })
    and every group: List<Size> {
      if cuts_no_link(group, candidates, is_member, is_link) {
        every role in @roles { group.has(role) == group.has(@roles[0]) }
      }
    }
}

// Any two members that share a link are both in the group, or both outside it.
pub spec fn cuts_no_link(
  group: [Size],
  candidates: [List<Size>],
  is_member: [Bool],
  is_link: [Bool],
) -> Bool {
  is_member.size == candidates.size and every one in 0..candidates.size {
    every other in 0..candidates.size {
      every item, links in is_link {
        if links
            and is_member[one]
            and is_member[other]
            and candidates[one].has(item)
            and candidates[other].has(item) {
          group.has(one) == group.has(other)
        }
      }
    }
  }
}

// Each anchor is a member that its link qualifies for, and only links have joined any roles.
spec fn are_justified(
  firsts: [Size],
  anchors: [Size?],
  candidates: [List<Size>],
  is_member: [Bool],
  is_link: [Bool],
) -> Bool {
  firsts.size == candidates.size
    and is_member.size == candidates.size
    and anchors.size == is_link.size
    and (every item, anchor in anchors {
      if anchor is some(role) {
        role < candidates.size and is_member[role] and is_link[item] and candidates[role].has(item)
      }
    })
    and (every role, first in firsts {
      first < firsts.size and is_member[first] == is_member[role]
    })
    and every group: List<Size> {
      if cuts_no_link(group, candidates, is_member, is_link) {
        every role, first in firsts { group.has(first) == group.has(role) }
      }
    }
}

// Each link among the items has an anchor in the role's cluster.
spec fn are_joined(
  role: Int,
  items: [Size],
  firsts: [Size],
  anchors: [Size?],
  is_link: [Bool],
) -> Bool {
  0 <= role < firsts.size and anchors.size == is_link.size and every item in items {
    item < is_link.size
      and if is_link[item] {
        anchors[item] is some(anchor) and anchor < firsts.size and firsts[anchor] == firsts[role]
      }
  }
}

spec fn are_gathered(
  clusters: [Cluster],
  firsts: [Size],
  is_member: [Bool],
  anchors: [Size?],
) -> Bool {
  clusters.size == firsts.size
    and is_member.size <= firsts.size
    and every first, cluster in clusters {
      is_group(cluster.roles, is_member.size)
        and is_group(cluster.items, anchors.size)
        and (every role, member in is_member {
          cluster.roles.has(role) == (member and firsts[role] == first)
        })
        and every item, anchor in anchors {
          cluster.items.has(item)
            == (anchor is some(role) and role < firsts.size and firsts[role] == first)
        }
    }
}
