# Reviews

## 2027-01-07, at cabbf13
I found no wrong answer, lost edit or panic, and one edit that takes minutes.

### What I tried
All of it went through a program that imports the package.
- About 16,000 random histories of 10 edits each, against a model whose orders came from Python's own classes. It compared additions, lookups, what's read back, reports, previews, the swaps of 68,000 conflicts, and mending, with swaps of my own, dead ends and 6 circles. Names and keys included empty text, a NUL, emoji and two spellings of é. All agreed.
- The ticket's eight cases, README.md's three examples and the demo.
- slow/strict_caller.sh as it is, and with each of its two `must` lines alone. All passed.
- 100,000 calls of `add`, wide nodes, and the gaps that README.md and NOTES.md name.

### Bugs
1. **One swap takes nearly two minutes to report, when the themes have many keys.**
   - Input: the ticket's five themes. Give dark 1,000 more keys, `dark.0` to `dark.999`, and compact `compact.0` to `compact.999`. Add 100,000 profiles that each extend phone. Then do case 2: declare bedside, extending night, phone, with mending.
   - Right answer: one swap, bedside added, 100,001 changed orders and no changed suppliers, in a few seconds at most. Without those keys, the very same text comes back in 0.5 s. The sizes are those of the owner's own case in the ticket on editing.
   - What it did: it gave that answer after 104 s, though the hierarchy builds in 0.07 s. A plain `apply` that undid the edit took 117 s.
   - It needn't be a swap. Give base 1,000 keys, and have 100,000 profiles extend dark. Putting a new node between dark and base takes 0.24 s. If the same edit also gives base a parent, it takes 40 s. Neither new ancestor has a key.
   - README.md warns of this cost, without a time, and the rule in NOTES.md only covers edits that affect few nodes. I count it since it's minutes for an ordinary edit.

### For the owner to decide
These follow the tickets, so they aren't bugs. The times were taken with other runs on the machine.
1. **Should mending have a limit on its tries?** A small hierarchy can be made to need exponentially many, with no circle. With 224 nodes it made 2,582 swaps in 1 s, with 284 it made 17,709 in 49 s, and with 314 it made 46,366 in 5 minutes. The plain edit is refused in under 1 ms. It's unlikely by accident, but a stranger's themes could do it.
   - To build it, take 22 switches, `b00` to `b21`, where switch i extends `xi, yi`, and is on if those are reversed.
   - For each i from 1, take switches i - 2 (if there is one), i - 1 and i. For each way to have an odd number of them on, add a node that conflicts in just that case, named `c`, then 99 - i, and then the setting. It extends those switches, and then a link for each. A link's name starts with `a`, and it extends the later parent of its switch, in that setting, and the earlier parent of the next switch, going round.
   - Redeclare `b00`, extending `y0, x0`, with mending.
2. **May mending take back the very change that I asked for?** Start from base, dark, compact and night, with `desk: dark, compact` and `wall: night, desk`. Redeclare night, extending compact, dark, with mending. It's accepted, with the swap "in night, list dark before compact" and an empty report, so nothing has changed. A caller that ignores the answer, as it may, isn't told. NOTES.md says that mending may undo my swaps, but not that it may undo my declarations.
3. **Is a rebuild for each swap fast enough?** If 1,000 phones each need a swap, among 100,000 other profiles, mending takes 76 s. README.md times those two sizes only apart, at 0.4 s and 0.6 s.
4. **Should a line break in a name be escaped when it's printed?** Adding a node named `x`, a line break and `removed a` prints the two lines "added x" and "removed a", though a is still there. The report's data is right.

The owner has already accepted slow refusals. For the record, a conflict with a `:merged` link above one node with 2,000 parents takes 40 s, and with 4,000 it takes 5 minutes.

## 2027-01-07, at 72352c1
I found no new bug. The code hasn't changed since the review above, so its slow report is still open.

### What I tried
I looked where that review didn't, through programs that import the package.
- A released program, given 1,523 real classes from Python in shuffled sequence. Every order, and every supplier of five methods, agreed with Python's.
- The printed text of 3,000 conflicts among 20 to 120 nodes, of which 1,115 had a `:merged` link. Each chain was a true loop, with runs joined, and a `:merged` link only where it's needed. The swaps were just those that work, once each, with a node's before its ancestors'.
- README.md's advice on strangers. `tasks.isolated` returned a hierarchy and a conflict, and stopped a slow refusal and two oversized builds at its limits.
- 500 mended edits of one shared hierarchy, from several cores at once. None was lost.
- A web page, in the simulated browser only. It mended an edit, sorted names byte for byte, and explained a conflict 3,000 deep.
- 300,000 rounds of accepted and refused edits, which stayed at 13 MB and ended with the themes that they started from.
- Edits that remove or redeclare 500,000 nodes, or replace a million keys, each in under 3 s. A new key for the root of a line 10,000 deep took 9 s.
- `stet release` of the package, and `stet prove deps` in a caller. Both passed.

### For the owner to decide
These break no rule, so they aren't bugs.
1. **Should the name of an unrelated profile decide what mending does?** README.md says that it isn't proved which swap is listed first, but not that a node outside the conflict can change it.
   - Take the ticket's five themes, add a profile that extends phone, and do case 2. If the profile is named zoe, the swap is in phone, as in the ticket. If it's named alice, the swap is in night, so night now consults compact before dark, and phone is left alone.
   - It can decide whether the edit is accepted. Also declare extra, and office, extending night, dark, extra, compact. With zoe, case 2 is accepted after one swap. With alice, it's refused.
   - `add` and an edit can disagree too. Build the five themes with `add`, phone before night. Adding bedside lists the swap in night first, but a preview of the same declaration lists the one in phone first. So someone who took the first swap by hand may get another from mending.
2. **Is a node with very many parents fast enough?** Its cost grows with the square of their number, which README.md doesn't say. Its 1.1 s for 25,000 parents is for parents with no ancestors. If each extends dark, compact, the build takes 3 s. With 100,000 such parents it takes 75 s, and giving one of them a key takes another 79 s, with other runs on the machine.
