# Notes

## Open questions about the spec
- **What is an extra item?** Here it's any item that fills no role, whether it qualifies for none or
  all of its roles are full. So if extras are allowed, a second billing address is left over, and
  doesn't get the list refused. The other reading is that only an item that qualifies for nothing
  may be extra. A caller gets that by dropping such items and refusing extras.
- **What if a list has both too few candidates and too few places?** The spec returns one or the
  other. Here it's the shortage of candidates.
- **Should items that qualify for nothing be reported apart?** Here a surplus includes them, along
  with those that compete for places. So two billing addresses and three unusable items print as
  `too few places for 5 items: 1 in billing`, though more places would help only one of them. The
  other way is to list them separately, or to report them first.

## Rules that must always hold
1. My list is accepted whenever some legal assignment exists, in whatever order I give the items.
2. No item fills more than one role, or a role that it doesn't qualify for.
3. In an accepted list, every role has at least its minimum and at most its maximum, and no item is
   left over unless I allowed extras.
4. If I'm told that some roles have too few candidates, their combined minimum really exceeds the
   number of items that qualify for any of them.
5. If I'm told that some items have too few places, they really outnumber the combined maximum of
   all the roles that any of them qualifies for, and I didn't allow extras. I'm shown no role
   that none of them qualifies for.
6. An accepted list has as many of my items placed as any legal assignment would.
7. A refusal names the smallest group with the widest gap, and the same one in whatever order I give
   the items.
8. The names in a refusal are those of the roles that it's about.
9. Each of my conditions is called once for each item.
10. I can release my program without proving anything about my conditions, unless I ask for a proof.

## Other rules
- Role names needn't differ. Two roles with the same name are still two roles.
- `items_in` returns an empty list for a position that has no role.
