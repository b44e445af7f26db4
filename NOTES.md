# Notes

## Open questions about the spec
None.

## Rules that must always hold
1. My list is accepted whenever some legal assignment exists, in whatever order I give the items.
2. No item fills more than one role, or a role that it doesn't qualify for.
3. In an accepted list, every role has at least its minimum and at most its maximum, and no item is
   left over unless I allowed extras.
4. If I'm told that some roles have too few candidates, their combined minimum really exceeds the
   number of items that qualify for any of them.
5. If I'm told that some items have too few places, they really outnumber the combined maximum of
   all the roles that any of them qualifies for, and I didn't allow extras. I'm shown no role
   that none of them qualifies for.
6. An accepted list has as many of my items placed as any legal assignment would.
7. A refusal names the smallest group with the widest gap, and the same one in whatever order I give
   the items.
8. The names in a refusal are those of the roles that it's about.
9. Each of my conditions is called once for each item.
10. I can release my program without proving anything about my conditions, unless I ask for a proof.
11. I'm told that an item is unusable only if it qualifies for none of my roles, and a surplus lists
    every such item.
12. If I'm told that some number of items have too few places, each of those items qualifies for one
    of the roles that are named, and they outnumber the places without the unusable items' help.

## Other rules
- Role names needn't differ. Two roles with the same name are still two roles.
- `items_in` returns an empty list for a position that has no role.
