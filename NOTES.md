# Notes

## Open questions about the spec
None.

## Rules that must always hold
1. My list is accepted whenever some legal assignment exists, in whatever order I give the items.
2. No item fills more than one role, or a role that it doesn't qualify for.
3. In an accepted list, every role has at least its minimum and at most its maximum, and no item is
   left over unless I allowed extras.
4. If I'm told that some roles have too few candidates, their combined minimum really exceeds the
   number of items that qualify for any of them.
5. If I'm told that some items have too few places, they really outnumber the combined maximum of
   all the roles that any of them qualifies for, and I didn't allow extras. I'm shown no role
   that none of them qualifies for.
6. An accepted list has as many of my items placed as any legal assignment would.
7. A refusal names the smallest group with the widest gap, and the same one in whatever order I give
   the items. A report splits that group, and keeps two roles together only if items link them.
8. The names in a refusal or a report are those of the roles that it's about.
9. Each of my conditions is called once for each item, by `assign` and by `report`.
10. I can release my program without proving anything about my conditions, unless I ask for a proof.
11. I'm told that an item is unusable only if it qualifies for none of my roles. A surplus from
    `assign` lists every such item. A report lists them all by themselves, and not in its surpluses.
12. If I'm told that some number of items have too few places, each of those items qualifies for one
    of the roles that are named, and they outnumber the places without the unusable items' help.
13. A report's fix works. If I add what each role lacks and, if extras are refused, remove what the
    draft leaves out, my list is accepted. No change that gets it accepted adds fewer items, or
    removes fewer.
14. Each shortage and each surplus in a report is real by itself, and no role or item is in two of
    them. The shortages' gaps add up to the number to add. If extras are refused, the surpluses'
    gaps and the unusable items add up to the number to remove.
15. A draft puts no role above its maximum. It fills as many of the required places as any could,
    and places as many items as any could.
16. A report calls my list acceptable just when `assign` accepts it, and its draft is then the very
    assignment that `assign` gives for the same earlier roles.
17. The items' order may decide a report's draft, and which of a shortage's roles lack items. It
    changes nothing else in the report but the items' positions. Earlier roles may decide those two
    things as well, and which assignment I get, but nothing else in any answer.
18. An item stays in its earlier role, in an assignment and in a draft, unless the rules above can't
    hold with all such items staying. Then as few of them move as those rules allow. An entry counts
    as none if its item doesn't qualify for the role, or if the entries before it that do count
    already reach the role's maximum.
19. If I check an accepted list again, with its assignment as the earlier roles, every item comes
    back as it was, even if I shuffle the items along with their entries.
20. If I carry out a report's fix, and give the draft's roles as the earlier ones, with none for the
    new items, every item that the draft placed stays in its role.
21. A count is written the same way wherever a message has it: with commas between its thousands,
    however large it is. My roles' names are left as I wrote them.
22. I can rely on the package's proved rules in my own program, with extras allowed or refused, and
    still release it, with no proof steps of mine.
23. Speed costs me no rule. All that's proved is proved of the code that really runs.

## Other rules
- The wrong number of earlier roles, or a position that has no role, panics, as a negative count
  does. That's so even if the list would be refused, and for an empty list of them if I have items.
- If the answer without earlier roles would keep all of them anyway, it's the one that I get.
- Role names needn't differ. Two roles with the same name are still two roles.
- `items_in` returns an empty list for a position that has no role.
