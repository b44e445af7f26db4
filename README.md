# kinds
A Stet package that checks whether an unordered list can fill counted roles, such as one billing
address and two contacts, when an item might qualify for several. No item counts twice, and earlier
choices are rearranged when that helps. If the list won't do, the answer says why.

Add it to a program with `stet add DIR acme/kinds`, where DIR is this folder and `acme` is any scope
that you like.

```stet
import acme/kinds { Role }

type Document = passport | license | utility_bill

fn proves_identity(document: Document) -> Bool { document is :passport | :license }
fn proves_address(document: Document) -> Bool { document is :license | :utility_bill }

fn main() {
  documents: List<Document> = [:license, :utility_bill, :passport]
  roles = [Role.exactly(1, "identity", proves_identity), Role.exactly(2, "address", proves_address)]

  match kinds.assign(documents, roles, extras: :refused) {
    :assigned(assignment) => Console.print("address: items {assignment.items_in(1)}")
    :too_few_candidates(shortage) => Console.print("{shortage}")
    :too_few_places(surplus) => Console.print("{surplus}")
  }
}
```

This prints `address: items [0, 1]`. Without the passport, it prints
`too few items for identity, address: 3 needed, 2 found`. demo/main.stet shows all three outcomes.

## Roles
| Call | The role takes |
|-|-|
| `Role.exactly(2, name, accepts)` | 2 items |
| `Role.at_least(2, name, accepts)` | 2 or more |
| `Role.at_most(2, name, accepts)` | 0 to 2 |
| `Role.between(2, 5, name, accepts)` | 2 to 5 |

`accepts` is a named function from an item to a Bool. It can carry arguments of its own, as in
`is_issued_after(_, cutoff)`. A negative count, or a minimum above the maximum, is a caller's
mistake and panics, so check counts that come from outside first.

## Outcomes
`assign(items, roles, extras)` refers to items and roles by their positions in your lists, from 0.
`extras` is `:allowed` or `:refused`. An extra is an item that fills no role, because it qualifies
for none or because its roles are full.

| Outcome | What it holds |
|-|-|
| `:assigned(assignment)` | `role_of` has each item's role, or none. `items_in(role)` and `extras()` list items. As many items as possible have a role. |
| `:too_few_candidates(shortage)` | `roles` (and their `role_names`) have a combined minimum of `needed`, but only the `candidates` qualify for any of them. |
| `:too_few_places(surplus)` | `items` qualify only for `roles` (with their `role_names`), whose combined maximum is just `places`. `unusable` lists those of them that qualify for no role at all. It only happens if extras are refused. |

If a list has both a shortage and a surplus, you get the shortage. Every message groups the digits of
its counts, as in `2,500 needed`, and leaves your roles' names as they are.

A surplus's items that aren't unusable compete for its places, even if their only role has a maximum
of 0. Its message has a part for each kind of item that it has, as in
`no role for 3 items; too few places for 2 items: 1 in billing`.

A refusal names the smallest group that accounts for the whole gap, so it leaves out roles and items
that have nothing to do with the trouble, and doesn't depend on the items' order. If several
assignments are legal, the order may decide which one you get.

## Reports
`assign` stops at the first trouble. `report(items, roles, extras)` takes the same inputs, and tells
all that's wrong, so that a list can be fixed in one go. Say that an application needs one proof of
identity, two of address, one to three payslips and one photo. For a license, a bill, two photos and
a menu, `kinds.report(documents, roles, extras: :refused)` prints as:

```text
too few items for identity, address: 3 needed, 2 found
too few items for income: 1 needed, 0 found
no role for 1 item
too few places for 2 items: 1 in photo
to fix: add 2 items, remove 2 items
```

An acceptable list prints `nothing to fix`. Unusable items only get a line if extras are refused.

| A report's | What it holds |
|-|-|
| `shortages` | The shortage that `assign` gives, split into separate ones. Two roles stay together only if an item qualifies for both, or a chain of such links joins them. |
| `surpluses` | If extras are refused, the surplus that `assign` would give if every minimum were 0, without its unusable items. It's split in the same way, by its own items alone. |
| `unusable` | The items that qualify for no role, even if extras are allowed. |
| `draft` | The best partial assignment, which you read like any other. No role is above its maximum. It fills as many of the required places as any could, and places as many items. |
| `lacking` | For each role, how far the draft leaves it below its minimum, or 0. |
| `to_add` | The sum of `lacking`, as an i128. |
| `to_remove` | How many items the draft leaves out, or 0 if extras are allowed. |
| `is_acceptable()` | Whether `assign` accepts the list. If so, `draft` is the assignment that it gives. |

To fix a list, add `lacking[role]` items for each role and, if extras are refused, remove
`draft.extras()`. Shortages and surpluses are in the order of their first roles. The items' order
may decide which draft you get, and so which of a shortage's roles lack items, but nothing else.

## Earlier roles
To keep items in the roles that they already had, give either call `earlier`. It has one entry for
each item, with a role's position or none, like the `role_of` of an assignment or a draft.

```stet
draft = kinds.report(documents, roles, extras: :allowed).draft
documents.push(:passport)
outcome = kinds.assign(documents, roles, extras: :allowed, earlier: draft.role_of + [none])
```

Items stay in their earlier roles, and the others fill the places that are left.
- An entry counts as none if its item no longer qualifies for the role. If more of the rest name one
  role than its maximum, the first of them count, and the others count as none.
- **An item does move if it's in the way,** which is when keeping them all would get a list refused,
  leave more items out, or leave more of the required places empty. Then as few as possible move.
  To see which did, compare the answer's `role_of` with your entries. Nothing moves when you check
  an accepted list again, or carry out a report's fix.
- Earlier roles only decide which assignment or draft you get, and so which of a shortage's roles
  lack items. They don't change whether a list is accepted, or what a refusal or a report prints.
- The wrong number of entries, or a position that has no role, is a caller's mistake and panics.

## Time and memory
Either call runs each condition once for each item, which takes 1 to 3 s for a million items and
1,000 roles. After that, the cost depends on how many pairs of an item and a role qualify, and on how
much has to be rearranged. Each such pair takes about 10 bytes, or up to 30 if a lot is rearranged
or a surplus is explained. On one core, `assign` takes:

| Items | Roles | Each item qualifies for | Time | Memory |
|-|-|-|-|-|
| 1,000,000 | 20 | any number of them | 0.1 to 1.5 s | 100 to 450 MB |
| 10,000 | 10,000 | three at random | 0.2 s | 15 MB |
| 10,000 | 10,000 | all of them | 1 s, or 3 s for a surplus | 1.2 GB, or 2.9 GB |
| 10,000 | 10,000 | every role up to its rank, with only one legal assignment | 0.1 to 1.5 s, by their order | 0.6 to 1.3 GB |
| 1,000,000 | 1,000 | a few neighboring roles, with no place to spare | 4 s shuffled | 180 MB |
| 1,000,000 | 1,000 | 101 neighboring roles, with only one legal assignment | 2 to 3 s in order, or 7 s shuffled | 1 GB, or 2.1 GB |
| 1,000,000 | 1,000 | the same, but each role takes 900 to 1,001 | 13 s shuffled | 2.1 GB |

If there's no shortage, `report` costs about as much as `assign`. At a shortage `assign` stops,
while a report goes on to place the other items and explain the surpluses. On the lists that were
measured, with up to a million separate troubles, that took up to 4 times as long and 2.5 times the
memory. Where every item qualified for nearly every role and some had to be removed as well, it took
4 to 9 times as long. No such ratio holds for every list, since the other items may be slow to
rearrange.

With earlier roles, either call first finds its usual answer, and stops there if that keeps them
all. Otherwise it searches again, which takes longer the more items have to move, and the further.
In the first three rows here, one item has left each role, and as many have joined at the low end.

| Items | Roles | Each item qualifies for | Items that move | Time | Memory |
|-|-|-|-|-|-|
| 1,000,000 | 1,000 | 32 neighboring roles | half | 2.5 s | 630 MB |
| 1,000,000 | 1,000 | 3 neighboring roles, shuffled | half | 4.5 s | 190 MB |
| 200,000 | 1,000 | every role up to 5 above its own | half | 5 s | 2.3 GB |
| 1,000,000 | 20 | a few neighboring roles | up to a quarter | 0.3 to 1.2 s | 170 MB |
| 100,000 | 10,000 | 1,100 neighboring roles | half | 45 s | 2.8 GB |
| 1,000,000 | 1,000 | 101 neighboring roles, shuffled | most | 2 minutes | 2.2 GB |
| 1,000,000 | 10,000 | 101 neighboring roles, shuffled | most | 11 minutes | 2.7 GB |

**The last two rows are the slowest kind of list that's known.** Many roles overlap widely and have
no place to spare, and the earlier roles are far from any best answer, so most items have to move.
Other lists could be worse.

## What's proved
A shortage's *gap* is how many more items its roles need than qualify for them. A surplus's is how
many more items it has than places.

- `Role.exactly` and its siblings set the counts in the table above, and keep your name and
  condition.
- A list is accepted whenever some legal assignment exists, and only then.
- In an assignment, each item has at most one role, and qualifies for it. Each role has from its
  minimum to its maximum. No item is left over if extras are refused. `items_in` and `extras` list
  just the items that `role_of` says.
- No legal assignment places more items than the one that you get.
- A shortage's candidates are exactly the items that qualify for its roles, and the roles' combined
  minimum is greater than their number.
- A shortage is reported whenever any group of roles has too few candidates. It names the smallest
  group with the widest gap.
- A surplus's roles are exactly those that its items qualify for, and its items are exactly those
  that qualify for no other role. They outnumber the roles' combined maximum.
- A surplus's `unusable` lists exactly the items that qualify for no role, in rising order.
- A surplus's message says "no role" of just the unusable items, and "too few places" of just its
  other items. Each of those qualifies for a role that it names, and they outnumber the places by
  themselves.
- If extras are refused and there's no shortage, a surplus is reported whenever any group of items
  has too few places. It names the smallest group with the widest gap.
- A refusal's `role_names` are the names of its `roles`, one for each and in the same order.
- Shuffling the items doesn't change the kind of outcome. A refusal has the same roles, names and
  counts, and the same items at their new positions.
- `assign` calls each condition once for each item.
- `assign` ends and doesn't panic, as long as the same goes for your conditions and memory lasts.

And of a report:
- In its draft, each item has at most one role and qualifies for it, and no role is above its
  maximum. No other draft fills more of the required places, or places more items. `lacking`,
  `to_add`, `to_remove` and `unusable` are as the table above says.
- The fix works. If you remove what the draft leaves out when extras are refused, and add what each
  role lacks, `assign` accepts the list. No change that gets it accepted adds fewer items, or
  removes fewer.
- Each shortage's candidates are exactly the items that qualify for its roles, and are fewer than
  the roles' combined minimum. Each surplus's items are exactly those that qualify for some of its
  roles and for no other role, and they outnumber the roles' combined maximum. Both have their
  roles' names.
- No role or item is in two of the shortages and surpluses, and none of those could be split
  further. Each kind is listed in the order of their first roles.
- Together, the shortages have just the roles of the shortage that `assign` gives. The surpluses
  have just those of the surplus that it would give if every minimum were 0.
- The shortages' gaps add up to `to_add`. If extras are refused, the surpluses' gaps and the
  unusable items add up to `to_remove`.
- It's acceptable just when `assign` accepts the list, and then has the very same assignment.
- `report` calls each condition once for each item, and ends and doesn't panic, as `assign` does.

And with earlier roles:
- All that's said above of an assignment and of a draft still holds, and each condition is still
  called once for each item.
- A refusal is the same as without them, and so is all of a report but `draft` and `lacking`.
- If the list is accepted, a report's draft is the assignment that `assign` gives for the same
  earlier roles.
- Filling the required places and placing as many items as possible come first. Of the answers that
  do both, you get one that moves the fewest items from their earlier roles. So an item may move
  just to make room for one that could have been an extra. An entry that counts as none is ignored.
- If you check an accepted list again with its assignment, every item comes back as it was, however
  you shuffle the items along with their entries.
- If you carry out a report's fix, and give the draft's roles with none for the new items, every
  item that the draft placed stays in its role, in whatever order you give them.
- Both calls still end and don't panic, if there's one entry for each item and each is a role's
  position or none.

The claims on `assign`, on `report` and in proved.stet have the exact wording, in terms that
rules.stet defines.

The proofs cover any number of items and roles, and assume that your conditions always return. They
say nothing of how long a call takes. On a slow list, a call tries shortcuts (dealing.stet and
routes.stet). It checks what they come up with, and otherwise carries on without it, so all of the
rules hold whichever way it goes.

The same code runs for every type of item, but each rule is proved only for a type that this project
uses, such as Int. To have a rule proved for your own type, claim it on a function of yours that
calls `assign` or `report`, with extras allowed or refused. Your conditions then have to be proved
not to panic. Without such a claim, the package asks nothing of them.

## What's checked at run time
- That a role's minimum isn't above its maximum.
- That there's one earlier role for each item, and that each is a role's position or none.

## What's only tested
- That shuffling an accepted list leaves as many extras.
- That shuffling a list changes nothing in its report but the draft, what each role lacks and the
  items' positions.
- That you get the same answer as without earlier roles, if that one keeps them all.
- What a shortage or a report prints, and that its counts are grouped by commas. Their fields are
  proved, but putting them into words isn't.
- That a program which imports the package can be released, whatever its conditions do
  (test/importer.sh), and that it can claim each rule of `assign` and `report` with no proof steps of
  its own (test/relying.sh and test/every_rule.sh).
- Large lists, of up to a million items or 10,000 roles, and reports of up to a million troubles
  (test/large.stet).
- That the shortcuts help. The other .stet scripts in test/ give shuffled lists, and earlier roles
  that need long chains of moves, at most 15 times as long as their conditions take, or 75 for one
  list in which half of all pairs qualify. The times above were measured by hand, and nothing checks
  them, or how much memory is used.

tests/model.tests also compares `assign` and `report` with a model that tries every assignment and
every group, with and without earlier roles. It shares nothing with rules.stet, so it guards against
a rule that's worded wrongly there.
