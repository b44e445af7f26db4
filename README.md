# kinds
This Stet package checks whether an unordered list can fill counted roles, when an item might
qualify for several. Say that an application needs one proof of identity and two proofs of address,
and that a license proves either but may only count once. The package gives each document a role, or
says why that can't be done.

It's proved to accept a list just when some legal assignment exists, to give a legal one, and to
give only true reasons for a refusal. Its speed and most of its messages' wording are only tested.
[What's proved](#whats-proved) and [What's only tested](#whats-only-tested) have the details.

## Getting started
Make a program and add the package to it, where DIR is the path of this folder. The scope `acme` can
be any name that you like.

```sh
stet new myapp tool empty
cd myapp
stet add DIR acme/kinds
```

Each example on this page is a whole program. Save it as src/main.stet, and run `stet run`. The
first one describes two roles, and calls `assign` on two lists.

```stet
import acme/kinds { Role }

type Document = passport | license | bill

fn proves_identity(document: Document) -> Bool { document is :passport | :license }
fn proves_address(document: Document) -> Bool { document is :license | :bill }

fn check(documents: [Document]) {
  roles = [Role.exactly(1, "identity", proves_identity), Role.exactly(2, "address", proves_address)]

  match kinds.assign(documents, roles, extras: :refused) {
    :assigned(assignment) => Console.print("address: items {assignment.items_in(1)}")
    :too_few_candidates(shortage) => Console.print("{shortage}")
    :too_few_places(surplus) => Console.print("{surplus}")
  }
}

fn main() {
  check([:license, :bill, :passport])
  check([:license, :bill])
}
```

In the first list the passport proves identity, which leaves the license for the address. The second
list is a document short. So the program prints:

```text
address: items [0, 1]
too few items for identity, address: 3 needed, 2 found
```

To see all three outcomes, run `stet run demo/main.stet` in this folder.

## Roles
A role has a name for messages, a condition that its items have to meet, and a count.

| Call | The role takes |
|-|-|
| `Role.exactly(2, name, accepts)` | 2 items |
| `Role.at_least(2, name, accepts)` | 2 or more |
| `Role.at_most(2, name, accepts)` | 0 to 2 |
| `Role.between(2, 5, name, accepts)` | 2 to 5 |

The condition, `accepts`, is a named function from an item to a Bool. It can carry arguments of its
own, as in `is_issued_after(_, cutoff)`. A negative count, or a minimum above the maximum, is a
caller's mistake and panics, so check counts that come from outside first.

## Outcomes
`assign(items, roles, extras)` refers to items and roles by their positions in your lists, from 0.
`extras` is `:allowed` or `:refused`. An extra is an item that fills no role, because it qualifies
for none or because its roles are full.

An assignment is *legal* if each item has at most one role and qualifies for it, each role has from
its minimum to its maximum, and there are no extras unless you allow them. If there's no such
assignment, the list is refused for one of two reasons. A *shortage* is a group of roles that need
more items than qualify for them. A *surplus* is a group of items that outnumber their places.

| Outcome | What it holds |
|-|-|
| `:assigned(assignment)` | `role_of` has each item's role, or none. `items_in(role)` and `extras()` list items. As many items as possible have a role. |
| `:too_few_candidates(shortage)` | `roles` (and their `role_names`) have a combined minimum of `needed`, but only the `candidates` qualify for any of them. |
| `:too_few_places(surplus)` | `items` qualify only for `roles` (with their `role_names`), whose combined maximum is just `places`. `unusable` lists those of them that qualify for no role at all. It only happens if extras are refused. |

If a list has both a shortage and a surplus, you get the shortage. Every message groups the digits
of its counts, as in `2,500 needed`, and leaves your roles' names as they are.

A surplus's items that aren't unusable compete for its places, even if their only role has a maximum
of 0. Its message has a part for each kind of item that it has, as in
`no role for 3 items; too few places for 2 items: 1 in billing`.

A refusal names the group that's short or over by the most, and the smallest such group if there are
several. So it leaves out roles and items that have nothing to do with the trouble, and doesn't
depend on the items' order. If several assignments are legal, the order may decide which one you
get.

## Reports
`assign` stops at the first trouble. `report(items, roles, extras)` takes the same inputs, and tells
all that's wrong, so that a list can be fixed in one go.

```stet
import acme/kinds { Role }

type Document = passport | license | bill | payslip | photo | menu

fn proves_identity(document: Document) -> Bool { document is :passport | :license }
fn proves_address(document: Document) -> Bool { document is :license | :bill }
fn is_payslip(document: Document) -> Bool { document is :payslip }
fn is_photo(document: Document) -> Bool { document is :photo }

fn main() {
  documents: List<Document> = [:license, :bill, :photo, :photo, :menu]
  roles = [
    Role.exactly(1, "identity", proves_identity),
    Role.exactly(2, "address", proves_address),
    Role.between(1, 3, "income", is_payslip),
    Role.exactly(1, "photo", is_photo),
  ]

  Console.print("{kinds.report(documents, roles, extras: :refused)}")
}
```

This prints a line for each trouble, and then the fix:

```text
too few items for identity, address: 3 needed, 2 found
too few items for income: 1 needed, 0 found
no role for 1 item
too few places for 2 items: 1 in photo
to fix: add 2 items, remove 2 items
```

An acceptable list prints `nothing to fix`. Unusable items only get a line if extras are refused.

| A report's | What it holds |
|-|-|
| `shortages` | The shortage that `assign` gives, split into separate ones. Two roles stay together only if an item qualifies for both, or a chain of such links joins them. |
| `surpluses` | If extras are refused, the surplus that `assign` would give if every minimum were 0, without its unusable items. It's split in the same way, by its own items alone. |
| `unusable` | The items that qualify for no role, even if extras are allowed. |
| `draft` | The best partial assignment, which you read like any other. No role is above its maximum. It fills as many of the required places as any could, and places as many items. |
| `lacking` | For each role, how far the draft leaves it below its minimum, or 0. |
| `to_add` | The sum of `lacking`, as an i128. |
| `to_remove` | How many items the draft leaves out, or 0 if extras are allowed. |
| `is_acceptable()` | Whether `assign` accepts the list. If so, `draft` is the assignment that it gives. |

To fix a list, add `lacking[role]` items for each role and, if extras are refused, remove
`draft.extras()`. Shortages and surpluses are in the order of their first roles. The items' order
may decide which draft you get, and so which of a shortage's roles lack items, but nothing else.

## Earlier roles
To keep items in the roles that they already had, give either call `earlier`. It has one entry for
each item, with a role's position or none, like the `role_of` of an assignment or a draft. Here a
license has been taken as the proof of address, and then a second license arrives.

```stet
import acme/kinds { Outcome, Role }

type Document = passport | license | bill

fn proves_identity(document: Document) -> Bool { document is :passport | :license }
fn proves_address(document: Document) -> Bool { document is :license | :bill }

fn show(label: Str, outcome: Outcome) {
  if outcome is :assigned(assignment) {
    Console.print("{label}: identity {assignment.items_in(0)}, address {assignment.items_in(1)}")
  }
}

fn main() {
  documents: List<Document> = [:license, :license]
  roles = [Role.exactly(1, "identity", proves_identity), Role.exactly(1, "address", proves_address)]
  earlier: List<Size?> = [1, none]

  show("afresh", kinds.assign(documents, roles, extras: :refused))
  show("kept", kinds.assign(documents, roles, extras: :refused, earlier: earlier))
}
```

Without its earlier role the first license would change roles, and with it the license stays:

```text
afresh: identity [0], address [1]
kept: identity [1], address [0]
```

Items stay in their earlier roles, and the others fill the places that are left.
- An entry counts as none if its item no longer qualifies for the role. If more of the rest name one
  role than its maximum, the first of them count, and the others count as none.
- **An item does move if it's in the way,** which is when keeping them all would get a list refused,
  leave more items out, or leave more of the required places empty. Then as few as possible move.
  To see which did, compare the answer's `role_of` with your entries. Nothing moves when you check
  an accepted list again, or carry out a report's fix.
- Earlier roles only decide which assignment or draft you get, and so which of a shortage's roles
  lack items. They don't change whether a list is accepted, or what a refusal or a report prints.
- The wrong number of entries, or a position that has no role, is a caller's mistake and panics.

## Time and memory
Either call runs each condition once for each item, which takes 1 to 3 s for a million items and
1,000 roles. After that, the cost depends on how many pairs of an item and a role qualify, and on
how much has to be rearranged. Each such pair takes about 10 bytes, or up to 30 if a lot is
rearranged or a surplus is explained. On one core, `assign` takes:

| Items | Roles | Each item qualifies for | Time | Memory |
|-|-|-|-|-|
| 1,000,000 | 20 | any number of them | 0.1 to 1.5 s | 100 to 450 MB |
| 10,000 | 10,000 | three at random | 0.2 s | 15 MB |
| 10,000 | 10,000 | all of them | 1 s, or 3 s for a surplus | 1.2 GB, or 2.9 GB |
| 10,000 | 10,000 | every role up to its rank, with only one legal assignment | 0.1 to 1.5 s, by their order | 0.6 to 1.3 GB |
| 1,000,000 | 1,000 | a few neighboring roles, with no place to spare | 4 s shuffled | 180 MB |
| 1,000,000 | 1,000 | 101 neighboring roles, with only one legal assignment | 2 to 3 s in order, or 7 s shuffled | 1 GB, or 2.1 GB |
| 1,000,000 | 1,000 | the same, but each role takes 900 to 1,001 | 13 s shuffled | 2.1 GB |

If there's no shortage, `report` does the same search as `assign`. At a shortage `assign` stops,
while a report goes on to place the other items and explain the surpluses, so it takes longer.

With earlier roles, either call first finds its usual answer, and stops there if that keeps them
all. Otherwise it searches again, which takes longer the more items have to move, and the further.
In the first three rows here, one item has left each role, and as many have joined at the low end.

| Items | Roles | Each item qualifies for | Items that move | Time | Memory |
|-|-|-|-|-|-|
| 1,000,000 | 1,000 | 32 neighboring roles | half | 2.5 s | 630 MB |
| 1,000,000 | 1,000 | 3 neighboring roles, shuffled | half | 4.5 s | 190 MB |
| 200,000 | 1,000 | every role up to 5 above its own | half | 5 s | 2.3 GB |
| 1,000,000 | 20 | a few neighboring roles | up to a quarter | 0.3 to 1.2 s | 170 MB |
| 100,000 | 10,000 | 1,100 neighboring roles | half | 45 s | 2.8 GB |
| 1,000,000 | 1,000 | 101 neighboring roles, shuffled | most | 2 minutes | 2.2 GB |
| 1,000,000 | 10,000 | 101 neighboring roles, shuffled | most | 11 minutes | 2.7 GB |

**The last two rows are the slowest kind of list that's known.** Many roles overlap widely and have
no place to spare, and the earlier roles are far from any best answer, so most items have to move.
Other lists could be worse.

## What's proved
These hold for any number of items and roles, with or without earlier roles.

- **The verdict is right.** A list is accepted whenever some legal assignment exists, and only then.
  The assignment that you get is legal, and no legal one places more items.
- **A refusal is true.** It has the roles, names, items and counts that [Outcomes](#outcomes)
  describes. It's a shortage whenever any group of roles is short, and it names the smallest of the
  groups that are short by the most. Otherwise it does the same for a surplus, whose message is
  proved true as well.
- **The items' order doesn't change the verdict,** or anything in a refusal but their positions.
- **A report is true and complete.** Its fields hold what the table under [Reports](#reports) says,
  and each of its shortages and surpluses is real by itself. No role or item is in two of them, and
  together with any unusable items that have to go, they account for the whole fix. It calls a list
  acceptable just when `assign` accepts it, and then has the same assignment.
- **A report's fix works,** and no change that gets the list accepted adds or removes fewer items.
- **As few items as possible leave their earlier roles,** once the required places are filled and as
  many items are placed as can be. None moves when you check an accepted list again or carry out a
  report's fix, in any order. Earlier roles change no refusal, and nothing in a report but `draft`
  and `lacking`.
- **Each call runs each condition once for each item, ends and doesn't panic,** as long as your
  conditions return, your earlier roles fit your list, and memory lasts.
- **The small functions do what they say.** `Role.exactly` and its siblings keep your counts, name
  and condition, and `items_in` and `extras` list just the items that `role_of` says.

The claims in kinds.stet and proved.stet have the exact wording, in terms that rules.stet defines.
They cover the code that really runs, including the shortcuts that it takes on slow lists. They say
nothing of how long a call takes.

The same code runs for every type of item, but each rule is proved only for a type that this project
uses, such as Int. To have a rule proved for your own type, claim it on a function of yours that
calls `assign` or `report`, with extras allowed or refused. Your conditions then have to be proved
not to panic. Without such a claim, the package asks nothing of them.

Your own mistakes are checked at run time. It panics if a role's counts make no sense, or if the
earlier roles don't fit the list.

## What's only tested
- Shuffling an accepted list leaves as many extras. Shuffling any list changes nothing in its report
  but the draft, what each role lacks and the items' positions.
- If the answer without earlier roles keeps them all, it's the one that you get with them.
- A shortage and a report print what their fields say, with their counts grouped by commas. The
  fields are proved, but putting them into words isn't.
- A program that imports the package can be released whatever its conditions do, and can claim each
  rule of `assign` and `report` with no proof steps of its own.
- Lists of up to a million items or 10,000 roles, and reports of up to a million troubles, get the
  right answers from the built program.
- Some large lists that are shuffled, or whose earlier roles need long chains of moves, take at most
  15 times as long as their conditions do. One in which half of all pairs qualify may take 75 times.
  The times and the memory in the tables above were measured by hand, and nothing checks them.
- The examples on this page print what it says.

The tests also compare `assign` and `report` with a model that tries every assignment and every
group, with and without earlier roles. It shares nothing with rules.stet, so it guards against a
rule that's worded wrongly there.

To run the proofs and the tests, run `stet prove` and `stet test --scripts` in this folder.
AGENTS.md describes the code for someone who wants to change it.
