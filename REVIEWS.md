# Reviews

## 2027-01-09, of 17dd48f
I found one bug, which is about time, and no wrong answer.

### Bug: with earlier roles, a list that takes a second can take two minutes
**Input.** There are 1,000 roles, each made by `Role.exactly(k, …)`, and extras are refused. One
item has left each role, and 1,000 new ones have joined at the low end. So the list has, in order:
- 1,000 items with no earlier role, which qualify for roles 0 to `up`
- for each role r from 0 to 999, k - 1 items whose earlier role is r, and which qualify for roles
  r - `down` to r + `up`

| k | `up` | `down` | Items | Order | `assign` without `earlier` | With it | Items moved |
|-|-|-|-|-|-|-|-|
| 1,000 | 1 | 30 | 1,000,000 | as above | 0.6 s | **127 s** | 498,501 |
| 1,000 | 1 | 1 | 1,000,000 | shuffled | 7 s | **96 s** | 498,501 |
| 200 | 5 | 1,000 | 200,000 | as above | 0.8 s | **72 s** | 99,301 |

These are from `stet build`, one run at a time. `report` took 92 s on a list like the second.

**Right answer.** The same assignments, in seconds. The sizes are within README.md's table, and the
second row has the shape of its last line. Another solver, written for this review, found the same
least numbers of moves in about 0.3 s each, though it called no conditions and grouped equal items.

**What the program did.** It gave the right answers, but took 13 to 200 times as long as without
earlier roles. README.md says "up to about 4 times" of lists of these sizes. It adds that others
could be worse, but nobody would expect minutes from that. The times that the owner accepted were a
report's, without earlier roles.

### For the owner to decide
These are gaps that NOTES.md and README.md name. The roles are those of the ticket's cases.
1. **An item moves even where keeping it is legal.** Extras are allowed, and
   `passport statement bill payslip photo` was accepted as `identity address address income photo`.
   I add a second bill, with no earlier role. The answer is
   `identity income address income photo address`, so the statement moves to income and the clerk
   checks it again, which is the ticket's own complaint. Leaving the new bill as an extra would meet
   both SPEC.md and the ticket. Only rule 6, that as many items as possible are placed, is against
   it. The example in NOTES.md's open question is the other kind, where the list would be refused
   (`license bill payslip photo passport`, with `identity address income photo -`). The two kinds
   could be decided differently.
2. **Nothing says that an item moved.** In both of those cases `assign` accepts the list, and a
   report prints `nothing to fix`. A caller who goes by the ticket's "stays in it", and doesn't
   compare `role_of` with the entries, keeps a clerk's check for a role that the item no longer has.

### What I tried
All of it went through programs that import the package.
- 30,000 random lists of up to 45 items and 16 roles, against a separate min-cost flow solver. They
  had ties, no items, no roles, counts of 0 and 2^56, and stale and overfull entries. Acceptance,
  the draft, `lacking`, the number of moves and a report's last line all agreed.
- The ticket's cases 1 to 7, README.md's sample of earlier roles, and empty and odd role names.
- About 30 large lists built from a known answer, ranked or with neighboring roles, in order or
  shuffled, each timed with and without earlier roles.
- `stet release` of the package, which passed. The compiler says that only a release proves its
  `must not panic` and `must terminate`, and the gate releases only programs that import it.

## 2027-01-09, of ecc1d69
I looked where the review above didn't, and found two more bugs and no wrong answer. The code is the
same as it was then, so that review's bug and its two questions are still open.

### Bug: an importer that relies on a report's proved rules can't be released
**Input.** In a new `stet new DIR tool empty`, add the package and run `stet release` on this:

```stet
import acme/kinds { Report, Role }

fn is_eight(id: Int) -> Bool { id == 8 }

fn review(ids: [Int], roles: [Role<Int>]) -> Report {
  claim result.draft.role_of.size == ids.size

  kinds.report(ids, roles, :refused)
}

fn main() { Console.print("{review([7, 8], [Role.exactly(1, "a", is_eight)])}") }
```

**Right answer.** A release. README.md says "To have a rule proved for your own type, claim it on a
function of yours that calls `assign` or `report`". The claim is true, and the condition can't
panic.

**What the program did.** The release fails in the package's own files, which its user can't mend:
`2 claims aren't proved (deps/acme.kinds/proofs/gathering.stet:21,
deps/acme.kinds/proofs/surpluses.stet:117)`. It's the same with `--fresh`, on a second run and under
`stet prove --thorough`, though `stet prove deps` passes. It failed at 14a71a5 too, before earlier
roles.
- It also fails for SPEC.md's own promise, claimed as
  `every found in result.shortages { found.needed > found.candidates.size }`, and for
  `result.has_real_surpluses(ids, roles)`.
- The sample passes with `:allowed`. It also passes if the claim is `kinds.is_draft(…)`, which is
  the only one about a report that test/importer.sh makes.
- A user needn't write a claim to be stopped. Under `must only panic explicitly`, which a new
  library starts with, the two lines below are refused, with "This call may not satisfy a `require`
  clause of `kinds.assign`". So is `draft.role_of[at]` for `at in 0..ids.size`. Both pass with
  `:allowed`, and so does README.md's sample of earlier roles, with either.

  ```stet
  draft = kinds.report(ids, roles, :refused).draft
  kinds.assign(ids, roles, :refused, draft.role_of) is :assigned(_)
  ```

### Bug: without earlier roles, shuffling a list takes it from a second to two minutes
**Input.** There are 1,000 roles, each made by `Role.exactly(1_000, …)`, and extras are refused.
There are 1,000 items of each rank from 0 to 999, and one of rank r qualifies for roles
r - 100 to r. The only legal assignment gives each item the role of its rank.

| Order | `assign` | With that assignment as `earlier` |
|-|-|-|
| rising | 1.2 s | 1.1 s |
| falling | 1.8 s | not run |
| shuffled | **128 s** | **131 s** |

These are from `stet build`, one run at a time, and each took about 1 GB. The last column is a
recheck, in which nothing moves.

**Right answer.** The same assignment in seconds, as for the other orders. SPEC.md's list is
unordered, so a shuffled one is the ordinary case.

**What the program did.** It gave the right answer, 100 times as slowly. README.md warns that order
"can matter a lot", but no list in its table takes over 25 s, and those are the times that the owner
accepted. The list has to be large for this to hurt: with 100 items of each rank it took 5.6 s,
against 0.08 s in rising order.

### What else I tried
None of these showed a fault.
- The ticket's promise to programs without earlier roles, against 14a71a5. On 300,000 random lists,
  the assignments, drafts and messages were the same. Times were within about 5%, for millions of
  small calls and for a million items in 20 roles.
- 4,000 lists, each taken three times through a report, its fix, a shuffle and a recheck, with items
  and counts changed in between. Every line of every refusal and report agreed with a separate model
  that tries every group, and no fix moved an item.
- The package's tests as JavaScript and as Wasm, by `stet test --js` and `--wasm`.
- Releases of a server, and of tools with `must not panic`, `must only panic explicitly` or
  `must terminate` and extras allowed. Their items were texts, maps, optionals, trees and records
  with floats.
