# Notes

## Open questions about the spec
None.

## Rules that must always hold
1. My list is accepted whenever some legal assignment exists, in whatever order I give the items.
2. In an assignment and in a draft, no item fills more than one role, or a role that it doesn't
   qualify for, and no role is above its maximum. Each fills as many of the required places as any
   could, and places as many items as any could. In an accepted list, every role also has its
   minimum, and no item is left over unless I allowed extras.
3. Every trouble that I'm told of is real by itself, and has the names of the roles that it's about.
   - A shortage's roles have a combined minimum that exceeds the number of items that qualify for
     any of them.
   - I'm told of a surplus only if I refused extras. It names just the roles that its items qualify
     for, and the items outnumber those roles' combined maximum. Each item that's said to have too
     few places qualifies for one of them, and those items outnumber the places by themselves.
   - An item is called unusable only if it qualifies for none of my roles. A surplus from `assign`
     lists every such item. A report lists them all by themselves, and not in its surpluses.
4. A refusal names the smallest group with the widest gap between its items and its places. A report
   splits that group, and keeps two roles together only if items link them. No role or item is in
   two of a report's troubles.
5. A report's fix works. If I add what each role lacks and, if extras are refused, remove what the
   draft leaves out, my list is accepted. No change that gets it accepted adds fewer items, or
   removes fewer. The shortages' gaps add up to the number to add. If extras are refused, the
   surpluses' gaps and the unusable items add up to the number to remove.
6. A report calls my list acceptable just when `assign` accepts it, and its draft is then the very
   assignment that `assign` gives for the same earlier roles.
7. The items' order and their earlier roles may decide which assignment or draft I get, and which of
   a shortage's roles lack items. They change nothing else in a refusal or a report, except that a
   new order gives the same items new positions.
8. An item stays in its earlier role, in an assignment and in a draft, unless the rules above can't
   hold with all such items staying. Then as few of them move as those rules allow. An entry counts
   as none if its item doesn't qualify for the role, or if the entries before it that do count
   already reach the role's maximum.
   - If I check an accepted list again, with its assignment as the earlier roles, every item comes
     back as it was, even if I shuffle the items along with their entries.
   - If I carry out a report's fix, and give the draft's roles as the earlier ones, with none for
     the new items, every item that the draft placed stays in its role.
9. Each of my conditions is called once for each item, by `assign` and by `report`.
10. A count is written the same way wherever a message has it: with commas between its thousands,
    however large it is. My roles' names are left as I wrote them.
11. I can release my program without proving anything about my conditions, unless I ask for a proof.
    I can also rely on the package's proved rules, with extras allowed or refused, and still release
    it with no proof steps of mine.
12. All that's proved is proved of the code that really runs.

## Other rules
- Earlier roles that don't fit my list panic even if the list would be refused. An empty list of
  them doesn't stand for none, so it panics too if I have items.
- Role names needn't differ. Two roles with the same name are still two roles.
- `items_in` returns an empty list for a position that has no role.
