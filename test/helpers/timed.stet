// Lists for the scripts that check how long a call takes. The limit is a multiple of the time that
// it takes just to call the conditions, so that it holds on a slower machine too.
import kinds { Role }
import random

import ./spans { Span, covers, moved }

pub type Call = assign | report

// `counts` has each role's minimum and maximum. `order` says in which order the roles are given.
pub data Case { name: Text, items: List<Span>, counts: List<(Size, Size)>, order: List<Size> }

pub fn Case.new(take name: Text, take items: List<Span>, take counts: List<(Size, Size)>) -> Case {
  Case { name, items, order: List.filled_by(counts.size, role => Size(role)), counts }
}

pub fn Case.shuffled(take self, edit rng: random.Rng) -> Case {
  var items = take @items
  rng.shuffle(edit items)
  Case { name: "{@name}, shuffled", items, counts: @counts, order: @order }
}

// Returns how many items aren't at home in the answer, or none if `assign` refuses the list. It
// panics if the call is slow, but only after a second try, in case the machine was busy.
pub fn Case.moved(self, call: Call, has_earlier: Bool, most_times_as_long: Int = 15) -> Int? {
  roles = @order.map(role => {
    (min, max) = @counts[role]
    Role.between(min, max, "{role}", covers(_, role))
  })

  var positions = List<Size>.filled(@order.size, 0)
  for position, role in @order { positions[role] = position }
  homes = @items.map(item => item.home.map(role => positions[role]))
  earlier: [Size?]? = if has_earlier { homes[..] } else { none }

  for _ in 0..2 {
    start = Clock.monotonic()
    pairs = roles.sum(role => @items.filter(item => role.accepts(item)).size)
    called = Clock.monotonic()
    answer = answer_of(call, @items, roles, earlier)
    (least, taken) = (called - start, Clock.monotonic() - called)
    Console.print("{@name}: {call} with earlier roles {has_earlier}, {pairs} pairs, {taken}")
    Console.print("  its conditions alone take {least}")
    if taken <= least * most_times_as_long { return answer.map(role_of => moved(homes, role_of)) }
  }

  panic("the call took too long")
}

fn answer_of(call: Call, items: [Span], roles: [Role<Span>], earlier: [Size?]?) -> List<Size?>? {
  if call is :report {
    return kinds.report(items, roles, :refused, earlier).draft.role_of
  }

  :assigned(assignment) = kinds.assign(items, roles, :refused, earlier) else return none
  assignment.role_of
}
