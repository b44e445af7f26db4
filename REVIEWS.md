# Reviews

## 2027-01-09, of 17dd48f
I found one bug, which is about time, and no wrong answer.

### Bug: with earlier roles, a list that takes a second can take two minutes
**Input.** There are 1,000 roles, each made by `Role.exactly(k, …)`, and extras are refused. One
item has left each role, and 1,000 new ones have joined at the low end. So the list has, in order:
- 1,000 items with no earlier role, which qualify for roles 0 to `up`
- for each role r from 0 to 999, k - 1 items whose earlier role is r, and which qualify for roles
  r - `down` to r + `up`

| k | `up` | `down` | Items | Order | `assign` without `earlier` | With it | Items moved |
|-|-|-|-|-|-|-|-|
| 1,000 | 1 | 30 | 1,000,000 | as above | 0.6 s | **127 s** | 498,501 |
| 1,000 | 1 | 1 | 1,000,000 | shuffled | 7 s | **96 s** | 498,501 |
| 200 | 5 | 1,000 | 200,000 | as above | 0.8 s | **72 s** | 99,301 |

These are from `stet build`, one run at a time. `report` took 92 s on a list like the second.

**Right answer.** The same assignments, in seconds. The sizes are within README.md's table, and the
second row has the shape of its last line. Another solver, written for this review, found the same
least numbers of moves in about 0.3 s each, though it called no conditions and grouped equal items.

**What the program did.** It gave the right answers, but took 13 to 200 times as long as without
earlier roles. README.md says "up to about 4 times" of lists of these sizes. It adds that others
could be worse, but nobody would expect minutes from that. The times that the owner accepted were a
report's, without earlier roles.

### For the owner to decide
These are gaps that NOTES.md and README.md name. The roles are those of the ticket's cases.
1. **An item moves even where keeping it is legal.** Extras are allowed, and
   `passport statement bill payslip photo` was accepted as `identity address address income photo`.
   I add a second bill, with no earlier role. The answer is
   `identity income address income photo address`, so the statement moves to income and the clerk
   checks it again, which is the ticket's own complaint. Leaving the new bill as an extra would meet
   both SPEC.md and the ticket. Only rule 6, that as many items as possible are placed, is against
   it. The example in NOTES.md's open question is the other kind, where the list would be refused
   (`license bill payslip photo passport`, with `identity address income photo -`). The two kinds
   could be decided differently.
2. **Nothing says that an item moved.** In both of those cases `assign` accepts the list, and a
   report prints `nothing to fix`. A caller who goes by the ticket's "stays in it", and doesn't
   compare `role_of` with the entries, keeps a clerk's check for a role that the item no longer has.

### What I tried
All of it went through programs that import the package.
- 30,000 random lists of up to 45 items and 16 roles, against a separate min-cost flow solver. They
  had ties, no items, no roles, counts of 0 and 2^56, and stale and overfull entries. Acceptance,
  the draft, `lacking`, the number of moves and a report's last line all agreed.
- The ticket's cases 1 to 7, README.md's sample of earlier roles, and empty and odd role names.
- About 30 large lists built from a known answer, ranked or with neighboring roles, in order or
  shuffled, each timed with and without earlier roles.
- `stet release` of the package, which passed. The compiler says that only a release proves its
  `must not panic` and `must terminate`, and the gate releases only programs that import it.
