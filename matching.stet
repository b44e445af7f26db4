// Gives items to roles, and moves earlier ones when that makes room for more. Items and roles are
// just positions here: `candidates[role]` lists the items that qualify for a role, and
// `limits[role]` is how many it may hold.
//
// This is the Hopcroft-Karp algorithm, for roles that hold several items. A role with room takes an
// item from a second role, which replaces it from a third, and so on until one takes a free item.
// Each round applies as many of the shortest such chains as it can in one pass over the candidates.
// The chains get longer every round, so there are at most as many rounds as roles.

// `holders` has the role of each item, and `loads` has the number of items in each role.
pub type Matching { pub readonly holders: List<Size?>, loads: List<Size> }

// One link of a chain, in which a role takes an item.
data Move { role: Size, item: Size }

// What a breadth-first search from the roles with room found. A role's depth is the number of moves
// before its own in the shortest chain, and is none if the search didn't get to it.
data Layers { depths: List<Size?>, has_free_item: Bool }

pub fn Matching.new(item_count: Size, role_count: Size) -> Matching {
  Matching {
    holders: List<Size?>.filled(item_count, none),
    loads: List<Size>.filled(role_count, 0),
  }
}

// Places as many more items as the limits allow. No role ends up with fewer than it had.
//
// Returns a flag for each role, which is set if the role is starved: it still has room, or it holds
// an item that a starved role could use. Between them, these roles hold all of their candidates.
pub fn Matching.fill(edit self, candidates: [List<Size>], limits: [Size]) -> List<Bool> {
  loop {
    layers = @layers(candidates, limits)
    if not layers.has_free_item { return layers.depths.map(depth => depth is not none) }
    @run_round(candidates, limits, layers.depths)
  }
}

// Returns a flag for each role, which is set if the role is crowded: a free item qualifies for it,
// or an item of a crowded role does. After `fill`, these roles are all full.
pub fn Matching.crowded(self, candidates: [List<Size>]) -> List<Bool> {
  // A role's rivals are the roles that could use one of its items.
  var rivals = List.filled(@loads.size, List<Size>()), pending = List<Size>()
  for role, items in candidates {
    for item in items {
      match @holders[item] {
        some(holder) => rivals[holder].push(role)
        none => pending.push(role)
      }
    }
  }

  var is_crowded = List.filled(@loads.size, false)
  while pending.pop() is some(role) {
    if is_crowded[role] { continue }
    is_crowded[role] = true
    pending.extend(rivals[role])
  }

  is_crowded
}

// Stops at the first free item, since a round only uses the shortest chains.
fn Matching.layers(self, candidates: [List<Size>], limits: [Size]) -> Layers {
  var depths = List<Size?>.filled(@loads.size, none), queue = List<Size>()
  for role in 0..@loads.size {
    if @loads[role] < limits[role] {
      depths[role] = 0
      queue.push(role)
    }
  }

  var next = 0
  while next < queue.size {
    role = queue[next]
    depth = depths[role] else panic("a queued role has a depth")
    for item in candidates[role] {
      holder = @holders[item] else return Layers { depths, has_free_item: true }
      if depths[holder] is none {
        depths[holder] = depth + 1
        queue.push(holder)
      }
    }

    next += 1
  }

  Layers { depths, has_free_item: false }
}

fn Matching.run_round(edit self, candidates: [List<Size>], limits: [Size], depths: [Size?]) {
  var tried = List<Size>.filled(@loads.size, 0)
  for role in 0..@loads.size {
    while @loads[role] < limits[role] {
      chain = @find_chain(role, candidates, depths, edit tried) else break
      @apply(chain)
    }
  }
}

// Searches depth first for a chain that gives `start` one more item. `tried` counts the candidates
// that each role has looked at in this round. Those were taken or led nowhere, so they're skipped.
fn Matching.find_chain(
  self,
  start: Size,
  candidates: [List<Size>],
  depths: [Size?],
  edit tried: [Size],
) -> List<Move>? {
  var chain = List<Move>(), role = start
  loop {
    if tried[role] == candidates[role].size {
      role = (try chain.pop()).role
      continue
    }

    item = candidates[role][tried[role]]
    tried[role] += 1
    holder = @holders[item] else {
      chain.push(Move { role, item })
      return chain
    }

    if depths[holder] == chain.size + 1 {
      chain.push(Move { role, item })
      role = holder
    }
  }
}

// Every role but the first loses one item and gains another.
fn Matching.apply(edit self, chain: [Move]) {
  for move in chain { @holders[move.item] = move.role }
  @loads[chain[0].role] += 1
}
