// Why every round places at least one item, so that `fill` comes to an end.
part of matching

spec fn free_count(holders: [Size?]) -> Int { holders.count(holder => holder is none) }

// Each role below the top layer holds an item that a role in the layer above could use.
spec fn Matching.has_parents(self, depths: [Size?], candidates: [List<Size>]) -> Bool {
  every role, depth in depths {
    if depth is some(moves) and moves > 0 {
      any parent, above in depths { above == moves - 1 and @could_take(parent, role, candidates) }
    }
  }
}

spec fn Matching.gets_to_free_item(self, depths: [Size?], candidates: [List<Size>]) -> Bool {
  any role, depth in depths { depth is not none and @could_take(role, none, candidates) }
}

// No candidate that has been tried is free. If one's holder is in the next layer, that role has
// tried all of its own, or is still being searched.
spec fn Matching.led_nowhere(
  self,
  tried: [Size],
  candidates: [List<Size>],
  depths: [Size?],
  chain: [Move],
  current: Size?,
) -> Bool {
  tried.size == candidates.size
    and depths.size == candidates.size
    and every role, items in candidates {
      every at, item in items {
        if at < tried[role] {
          item < @holders.size
            and @holders[item] is some(holder)
            and holder < depths.size
            and if depths[role] is some(depth) and depths[holder] == depth + 1 {
              tried[holder] == candidates[holder].size
                or holder == current
                or (depth + 1 < chain.size and chain[depth + 1].role == holder)
            }
        }
      }
    }
}

// If the search had given up on the whole top layer, it would have tried the free item too.
proof fn some_chain_is_found(
  matching: Matching,
  tried: [Size],
  candidates: [List<Size>],
  depths: [Size?],
) {
  require matching.has_parents(depths, candidates)
    and matching.gets_to_free_item(depths, candidates)
  claim not matching.gave_up(tried, candidates, depths)

  if not matching.gave_up(tried, candidates, depths) { return }
  prove every role, depth in depths {
    if depth is not none { tried[role] == candidates[role].size }
  } by {
    layer_is_exhausted(matching, tried, candidates, depths, depth else 0)
  }
}

spec fn Matching.gave_up(self, tried: [Size], candidates: [List<Size>], depths: [Size?]) -> Bool {
  @led_nowhere(tried, candidates, depths, [], none) and every role, depth in depths {
    if depth == 0 { tried[role] == candidates[role].size }
  }
}

proof fn layer_is_exhausted(
  matching: Matching,
  tried: [Size],
  candidates: [List<Size>],
  depths: [Size?],
  layer: Int,
) {
  require matching.has_parents(depths, candidates) and matching.gave_up(tried, candidates, depths)
  claim every role, depth in depths {
    if depth == layer { tried[role] == candidates[role].size }
  }

  if layer > 0 {
    layer_is_exhausted(matching, tried, candidates, depths, layer - 1)
  }
}
