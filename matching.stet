// Gives items to roles, and moves earlier ones when that makes room for more. Items and roles are
// just positions here: `candidates[role]` lists the items that qualify for a role, and
// `limits[role]` is how many it may hold.
//
// This is the Hopcroft-Karp algorithm, for roles that hold several items. A role with room takes an
// item from a second role, which replaces it from a third, and so on until one takes a free item.
// Each round applies as many of the shortest such chains as it can in one pass over the candidates.
// The chains get longer every round, so it can take as many rounds as there are roles. If a few
// aren't enough, shortcuts/starting_over.stet looks for a better start.

part shortcuts/dealing, shortcuts/starting_over
part proofs/rounds, proofs/starved

import ./shortcuts/common { Total, choices_of, few_roles, total }

// `holders` has the role of each item, and `loads` has the number of items in each role.
pub type Matching { pub readonly holders: List<Size?>, pub readonly loads: List<Size> }

// One link of a chain, in which a role takes an item.
data Move { role: Size, item: Size }

// What a breadth-first search from the roles with room found. A role's depth is the number of moves
// before its own in the shortest chain, and is none if the search didn't get to it.
data Layers { depths: List<Size?>, has_free_item: Bool }

pub fn Matching.new(item_count: Size, role_count: Size) -> Matching {
  claim result.holders.size == item_count and every holder in result.holders { holder is none }
  claim result.loads.size == role_count and every load in result.loads { load == 0 }

  Matching {
    holders: List<Size?>.filled(item_count, none),
    loads: List<Size>.filled(role_count, 0),
  }
}

// Places as many more items as the limits allow. No role ends up with fewer than it had, and no
// item that had a role ends up with none.
//
// Returns a flag for each role, which is set if the role is starved: it still has room, or it holds
// an item that a starved role could use. Between them, these roles hold all of their candidates.
pub fn Matching.fill(edit self, candidates: [List<Size>], limits: [Size]) -> List<Bool> {
  proved require @is_valid(candidates) and @is_within(limits)
  claim @is_valid(candidates) and @is_within(limits) and @grew_from(old self)
  claim @is_closed(result, candidates)
  claim every role, is_starved in result { is_starved or @loads[role] == limits[role] }
  claim if result.has(true) {
    any role, load in @loads { load < limits[role] }
  }

  // No more roles are starved than have to be.
  claim every group: List<Size> {
    if @covers_starved(group, candidates, limits) { has_flagged(group, result) }
  }

  var shortcut = StartingOver.new(self, candidates)
  loop {
    decreases free_count(@holders)
    invariant shortcut.start is not some(start) or identical(start, old self)

    // Kept for importers (see AGENTS.md).
    invariant @is_valid(candidates) and @is_within(limits) and @grew_from(old self)

    layers = @layers(candidates, limits)
    if not layers.has_free_item {
      proof layers_are_covered(self, candidates, limits, layers.depths)
      return layers.depths.map(depth => depth is not none)
    }

    @run_round(candidates, limits, layers.depths)
    shortcut.take_if_due(edit self, candidates, limits)
  }
}

// Returns a flag for each role, which is set if the role is crowded: a free item qualifies for it,
// or an item of a crowded role does. After `fill`, these roles are all full.
pub fn Matching.crowded(self, candidates: [List<Size>]) -> List<Bool> {
  proved require @is_valid(candidates)
  claim result.size == @loads.size
  claim every role, items in candidates {
    every item in items {
      if @is_competing(item, result) { result[role] }
    }
  }

  claim every role, is_crowded in result {
    if is_crowded { @is_wanted(role, result, candidates) }
  }

  claim every starved: List<Bool> {
    if @is_closed(starved, candidates) {
      every role, is_crowded in result { not (is_crowded and starved[role]) }
    }
  }

  // No more roles are crowded than have to be.
  claim every group: List<Size> {
    if @covers_crowded(group, candidates) { has_flagged(group, result) }
  }

  // A role's rivals are the roles that could use one of its items.
  var rivals = List.filled(@loads.size, List<Size>()), pending = List<Size>()
  for role, items in candidates {
    invariant @are_real(rivals, pending, candidates)
    invariant every done in 0..role { @are_noted(done, candidates[done], rivals, pending) }

    for item in items {
      match @holders[item] {
        some(holder) => rivals[holder].push(role)
        none => pending.push(role)
      }
    }
  }

  var is_crowded = List.filled(@loads.size, false)
  spec first = pending
  while pending.pop() is some(role) {
    decreases (is_crowded.count(flag => not flag), pending.size)
    invariant is_crowded.size == @loads.size and every other in pending { other < @loads.size }
    invariant every other in first { is_crowded[other] or pending.has(other) }
    invariant every holder, others in rivals {
      if is_crowded[holder] {
        every other in others { is_crowded[other] or pending.has(other) }
      }
    }

    invariant every other, flag in is_crowded {
      if flag or pending.has(other) { @is_wanted(other, is_crowded, candidates) }
    }

    invariant every starved: List<Bool> {
      if @is_closed(starved, candidates) {
        (every other in pending { not starved[other] })
          and every other, flag in is_crowded { not (flag and starved[other]) }
      }
    }

    invariant every group: List<Size> {
      if @covers_crowded(group, candidates) {
        has_flagged(group, is_crowded) and every other in pending { group.has(other) }
      }
    }

    if is_crowded[role] { continue }
    is_crowded[role] = true
    pending.extend(rivals[role])
  }

  is_crowded
}

// Stops at the first free item, since a round only uses the shortest chains.
fn Matching.layers(self, candidates: [List<Size>], limits: [Size]) -> Layers {
  proved require @is_valid(candidates) and @is_within(limits)
  claim result.depths.size == @loads.size and @has_parents(result.depths, candidates)
  claim if result.has_free_item { @gets_to_free_item(result.depths, candidates) }
  claim every role, depth in result.depths { (depth == 0) == (@loads[role] < limits[role]) }
  claim if result.depths.any(depth => depth is not none) {
    any role, load in @loads { load < limits[role] }
  }

  claim result.has_free_item or every role, depth in result.depths {
    depth is none or @is_scanned(candidates[role], result.depths)
  }

  var depths = List<Size?>.filled(@loads.size, none), queue = List<Size>()
  for role in 0..@loads.size {
    invariant depths.size == @loads.size and is_queued(queue, depths)
    invariant every other, depth in depths {
      if other < role and @loads[other] < limits[other] { depth == 0 } else { depth is none }
    }

    if @loads[role] < limits[role] {
      depths[role] = 0
      queue.push(role)
    }
  }

  var next = 0
  spec roots = depths
  while next < queue.size {
    decreases queue.size - next + depths.count(depth => depth is none)
    invariant @has_parents(depths, candidates)
    invariant every depth in depths { (depth else 0) <= queue.size }
    invariant 0 <= next <= queue.size and extends(depths, roots) and is_queued(queue, depths)
    invariant queue.is_empty() or any other, load in @loads { load < limits[other] }
    invariant every at in 0..next { @is_scanned(candidates[queue[at]], depths) }

    role = queue[next]
    depth = depths[role] else panic("a queued role has a depth")
    spec depths_before = depths
    spec queue_before = queue
    for at, item in candidates[role] {
      invariant extends(depths, depths_before) and is_queued(queue, depths)
      invariant every other in depths { (other else 0) <= queue.size }
      invariant queue_before.is_prefix_of(queue) and @has_parents(depths, candidates)
      invariant queue.size + depths.count(other => other is none)
        == queue_before.size + depths_before.count(other => other is none)
      invariant @is_scanned(candidates[role][..at], depths)

      holder = @holders[item] else return Layers { depths, has_free_item: true }
      if depths[holder] is none {
        depths[holder] = depth + 1
        queue.push(holder)
      }
    }

    next += 1
  }

  Layers { depths, has_free_item: false }
}

fn Matching.run_round(edit self, candidates: [List<Size>], limits: [Size], depths: [Size?]) {
  proved require @is_valid(candidates) and @is_within(limits) and depths.size == @loads.size
  proved require every role, depth in depths { (depth == 0) == (@loads[role] < limits[role]) }
  proved require @has_parents(depths, candidates) and @gets_to_free_item(depths, candidates)
  claim @is_valid(candidates) and @is_within(limits) and @grew_from(old self)
  claim free_count(@holders) < free_count(old @holders)

  var tried = List<Size>.filled(@loads.size, 0)
  for role in 0..@loads.size {
    // Until an item has been placed, nothing has changed and every search so far has led nowhere.
    invariant free_count(@holders) < free_count(old @holders)
      or (identical(self, old self)
        and @led_nowhere(tried, candidates, depths, [], none)
        and every root in 0..role {
          if depths[root] == 0 { tried[root] == candidates[root].size }
        })

    while @loads[role] < limits[role] {
      decreases limits[role] - @loads[role]
      invariant free_count(@holders) < free_count(old @holders)
        or (identical(self, old self)
          and @led_nowhere(tried, candidates, depths, [], none)
          and every root in 0..role {
            if depths[root] == 0 { tried[root] == candidates[root].size }
          })

      invariant @is_valid(candidates) and @is_within(limits) and @grew_from(old self)

      chain = @find_chain(role, candidates, depths, edit tried) else break
      @apply(chain)
    }
  }

  proof some_chain_is_found(old self, tried, candidates, depths)
}

// Searches depth first for a chain that gives `start` one more item. `tried` counts the candidates
// that each role has looked at in this round. Those were taken or led nowhere, so they're skipped.
fn Matching.find_chain(
  self,
  start: Size,
  candidates: [List<Size>],
  depths: [Size?],
  edit tried: [Size],
) -> List<Move>? {
  proved require @is_valid(candidates) and is_progress(tried, candidates)
  proved require depths.size == @loads.size and start < depths.size and depths[start] == 0
  claim is_progress(tried, candidates)
  claim every other, count in tried { count >= (old tried)[other] }
  claim if result is none { tried[start] == candidates[start].size }
  claim if result is none and @led_nowhere(old tried, candidates, depths, [], none) {
    @led_nowhere(tried, candidates, depths, [], none)
  }

  claim if result is some(moves) {
    moves.size > 0
      and moves[0].role == start
      and @is_chain(moves, none)
      and is_layered(moves, candidates, depths)
  }

  var chain = List<Move>(), role = start
  loop {
    invariant is_progress(tried, candidates) and role < depths.size and depths[role] == chain.size
    invariant @is_chain(chain, role) and is_layered(chain, candidates, depths)
    decreases (candidates.sum(items => items.size) - tried.sum(), chain.size)
    invariant if @led_nowhere(old tried, candidates, depths, [], none) {
      @led_nowhere(tried, candidates, depths, chain, role)
    }

    invariant start == if chain.is_empty() { role } else { chain[0].role }

    if tried[role] == candidates[role].size {
      role = (try chain.pop()).role
      continue
    }

    item = candidates[role][tried[role]]
    tried[role] += 1
    holder = @holders[item] else {
      chain.push(Move { role, item })
      return chain
    }

    if depths[holder] == chain.size + 1 {
      chain.push(Move { role, item })
      role = holder
    }
  }
}

// Every role but the first loses one item and gains another.
fn Matching.apply(edit self, chain: [Move]) {
  proved require chain.size > 0 and @is_chain(chain, none)
  proved require @loads[chain[0].role] <= @holders.size
  proved require every i in 0..chain.size {
    every j in 0..i { chain[i].item != chain[j].item }
  }

  claim @holders.size == old @holders.size
  claim free_count(@holders) == free_count(old @holders) - 1
  claim @loads == (old @loads).with_item_at(chain[0].role, (old @loads)[chain[0].role] + 1)
  claim every role in 0..@loads.size {
    held_by(@holders, role) == held_by(old @holders, role) + Int(role == chain[0].role)
  }

  claim every item, holder in @holders {
    holder == (old @holders)[item]
      or any move in chain { move.item == item and holder == move.role }
  }

  for at, move in chain {
    invariant free_count(@holders) == free_count(old @holders) - Int(at == chain.size)
    invariant every later in at..chain.size {
      @holders[chain[later].item] == (old @holders)[chain[later].item]
    }

    invariant every role in 0..@loads.size {
      held_by(@holders, role) + Int(at < chain.size and role == chain[at].role)
        == held_by(old @holders, role) + Int(role == chain[0].role)
    }

    @holders[move.item] = move.role
  }

  @loads[chain[0].role] += 1
}

// The claims above are written in these terms.

pub spec fn held_by(holders: [Size?], role: Int) -> Int {
  holders.count(holder => holder is some(it) and it == role)
}

// Every item qualifies for its role, and the loads are right.
pub spec fn Matching.is_valid(self, candidates: [List<Size>]) -> Bool {
  candidates.size == @loads.size
    and (every items in candidates {
      every item in items { item < @holders.size }
    })
    and (every item, holder in @holders {
      if holder is some(role) { role < candidates.size and candidates[role].has(item) }
    })
    and every role, load in @loads { load == held_by(@holders, role) }
}

pub spec fn Matching.is_within(self, limits: [Size]) -> Bool {
  limits.size == @loads.size and every role, load in @loads { load <= limits[role] }
}

pub spec fn Matching.grew_from(self, before: Matching) -> Bool {
  @holders.size == before.holders.size
    and @loads.size == before.loads.size
    and (every role, load in @loads { load >= before.loads[role] })
    and every item, holder in @holders { holder is not none or before.holders[item] is none }
}

// The flagged roles hold all of their candidates between them.
pub spec fn Matching.is_closed(self, flags: [Bool], candidates: [List<Size>]) -> Bool {
  flags.size == candidates.size and every role, items in candidates {
    if flags[role] {
      every item in items {
        @holders.get(item) is some(some(holder)) and flags.get(holder) == true
      }
    }
  }
}

// The group has each role with room, and each role that holds a candidate of one of its own.
pub spec fn Matching.covers_starved(
  self,
  group: [Size],
  candidates: [List<Size>],
  limits: [Size],
) -> Bool {
  candidates.size == @loads.size
    and limits.size == @loads.size
    and every role, items in candidates {
      if group.has(role) {
        every item in items {
          if @holders.get(item) is some(some(holder)) { group.has(holder) }
        }
      } else {
        @loads[role] >= limits[role]
      }
    }
}

// The group has each role that could use a free item, or an item that one of its own holds.
pub spec fn Matching.covers_crowded(self, group: [Size], candidates: [List<Size>]) -> Bool {
  every role, items in candidates {
    group.has(role) or every item in items {
      @holders.get(item) is some(some(holder)) and not group.has(holder)
    }
  }
}

pub spec fn has_flagged(group: [Size], flags: [Bool]) -> Bool {
  every role, flag in flags {
    if flag { group.has(role) }
  }
}

// Each of the items is held by a role that the search has got to.
spec fn Matching.is_scanned(self, items: [Size], depths: [Size?]) -> Bool {
  every item in items {
    @holders.get(item) is some(some(holder)) and depths.get(holder) is some(some(_))
  }
}

// The queue has just the roles that have a depth.
spec fn is_queued(queue: [Size], depths: [Size?]) -> Bool {
  (every role in queue { role < depths.size and depths[role] is not none })
    and every role, depth in depths { depth is none or queue.has(role) }
}

// No depth has changed, and no new one is 0.
spec fn extends(depths: [Size?], before: [Size?]) -> Bool {
  depths.size == before.size and every role, depth in depths {
    if before[role] is none { depth != 0 } else { depth == before[role] }
  }
}

spec fn is_progress(tried: [Size], candidates: [List<Size>]) -> Bool {
  tried.size == candidates.size and every role, count in tried { count <= candidates[role].size }
}

// Each move takes its item from the role of the next one, and the last takes it from `end`.
spec fn Matching.is_chain(self, chain: [Move], end: Size?) -> Bool {
  every at, move in chain {
    move.role < @loads.size
      and move.item < @holders.size
      and @holders[move.item] == if at + 1 < chain.size { some(chain[at + 1].role) } else { end }
  }
}

// Each move takes one of its role's candidates, and is one layer deeper than the last.
spec fn is_layered(chain: [Move], candidates: [List<Size>], depths: [Size?]) -> Bool {
  every at, move in chain {
    move.role < candidates.size
      and move.role < depths.size
      and candidates[move.role].has(move.item)
      and depths[move.role] == at
  }
}

// The item is free, or is held by a flagged role.
pub spec fn Matching.is_competing(self, item: Int, flags: [Bool]) -> Bool {
  @holders.get(item) is some(holder) and (holder is not some(role) or flags.get(role) == true)
}

// One of the role's candidates is competing.
pub spec fn Matching.is_wanted(self, role: Int, flags: [Bool], candidates: [List<Size>]) -> Bool {
  0 <= role < candidates.size and any item in candidates[role] { @is_competing(item, flags) }
}

// Each pending role could use a free item, and each rival of a role could use one of its items.
spec fn Matching.are_real(
  self,
  rivals: [List<Size>],
  pending: [Size],
  candidates: [List<Size>],
) -> Bool {
  rivals.size == candidates.size
    and (every role in pending { @could_take(role, none, candidates) })
    and every holder, roles in rivals {
      every role in roles { @could_take(role, holder, candidates) }
    }
}

spec fn Matching.could_take(self, role: Size, from: Int?, candidates: [List<Size>]) -> Bool {
  role < candidates.size
    and any item in candidates[role] { item < @holders.size and @holders[item] == from }
}

// The role is a rival of whichever holds each of the items, and is pending if one is free.
spec fn Matching.are_noted(
  self,
  role: Int,
  items: [Size],
  rivals: [List<Size>],
  pending: [Size],
) -> Bool {
  every item in items {
    item < @holders.size and match @holders[item] {
      some(holder) => holder < rivals.size and any rival in rivals[holder] { rival == role }
      none => any other in pending { other == role }
    }
  }
}
