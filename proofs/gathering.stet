// Why the clusters that were gathered are the right ones, once the empty ones are dropped.
part of clusters

proof fn gathered_are_split(
  gathered: [Cluster],
  firsts: [Size],
  anchors: [Size?],
  candidates: [List<Size>],
  is_member: [Bool],
  is_link: [Bool],
) {
  // A lemma's lists may have any size, but the terms below look up positions as Ints.
  require candidates.size <= 1 << 56 and is_link.size <= 1 << 56
  require has_flags_for_all(candidates, is_member, is_link)
    and are_gathered(gathered, firsts, is_member, anchors)
  require are_justified(firsts, anchors, candidates, is_member, is_link)
  require every role, first in firsts { first <= role and firsts[first] == first }
  require every role, items in candidates {
    if is_member[role] { are_joined(role, items, firsts, anchors, is_link) }
  }

  spec kept = gathered.filter(cluster => not cluster.roles.is_empty())
  claim is_split(kept, candidates, is_member, is_link)

  prove every first, cluster in gathered {
    if cluster.roles.size > 0 { cluster.roles[0] == first }
  } by {
    prove cluster.roles.has(cluster.roles[0]) and firsts[cluster.roles[0]] == first
  }

  prove every cluster in gathered {
    if cluster.roles.size > 0 { cluster.is_whole(candidates, is_member, is_link) }
  }

  prove every role, member in is_member {
    if member { gathered[firsts[role]].roles.has(role) }
  }

  kept_are_in_order(gathered)
}

proof fn kept_are_in_order(gathered: [Cluster]) {
  require every i in 0..gathered.size {
    every j in 0..i {
      gathered[i].roles.is_empty()
        or gathered[j].roles.is_empty()
        or gathered[j].is_before(gathered[i])
    }
  }

  spec kept = gathered.filter(cluster => not cluster.roles.is_empty())
  claim every i in 0..kept.size {
    every j in 0..i { kept[j].is_before(kept[i]) }
  }

  if not gathered.is_empty() { kept_are_in_order(gathered[..gathered.size - 1]) }
}
