// Why `fill` flags no role that has nothing to do with a shortage.
part of matching

proof fn layers_are_covered(
  matching: Matching,
  candidates: [List<Size>],
  limits: [Size],
  depths: [Size?],
) {
  require matching.has_parents(depths, candidates)
  require depths.size == matching.loads.size and limits.size == depths.size
  require every role, depth in depths { (depth == 0) == (matching.loads[role] < limits[role]) }
  claim every group: List<Size> {
    if matching.covers_starved(group, candidates, limits) {
      every role, depth in depths { depth is none or group.has(role) }
    }
  } by {
    prove every role, depth in depths { depth is none or group.has(role) } by {
      layer_is_covered(matching, group, candidates, limits, depths, depth else 0)
    }
  }
}

// The top layer has room, and each later one holds candidates of the layer above.
proof fn layer_is_covered(
  matching: Matching,
  group: [Size],
  candidates: [List<Size>],
  limits: [Size],
  depths: [Size?],
  layer: Int,
) {
  require matching.has_parents(depths, candidates)
  require matching.covers_starved(group, candidates, limits) and depths.size == limits.size
  require every role, depth in depths { (depth == 0) == (matching.loads[role] < limits[role]) }
  claim every role, depth in depths {
    if depth == layer { group.has(role) }
  }

  if layer > 0 {
    layer_is_covered(matching, group, candidates, limits, depths, layer - 1)
  }
}
