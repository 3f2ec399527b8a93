# Notes

## Rules that must always hold
1. A node is consulted before its parents, and they're consulted in the order that I declared.
2. Each ancestor is consulted exactly once, and nothing else is.
3. A child never reverses an order that one of its parents established.
4. I get the order that C3 gives.
5. A key comes from the first node in the order that has it, and asking for the next skips none.
6. My declarations are refused only for a problem that they really have, and for a conflict only if no order could keep the first three rules.
7. Each link of a conflict's chain is true of my declarations, and together they contradict each other.
8. If I make a suggested swap, that node gets an order, and no swap that would work is left out.
9. The sequence of a conflict's swaps depends only on how the refused node and its ancestors list their parents.
10. A mistake in my declarations never crashes my program, or sends it into an endless loop.
11. After a build, and any edits and additions, I have just the nodes that I declared and haven't removed. I read them back as I last declared or swapped them, and every answer, a node's parents included, is what a fresh build of that gives.
12. A refused edit changes nothing, with or without mending.
13. An edit's report misses no changed order or suppliers, lists nothing that stayed the same, and prints one line for each entry.
14. An edit that's accepted with mending leaves the same hierarchy, and gives the same report, as the plain edit with the returned swaps appended.
15. Mending never puts back two parents that my edit reversed, and never exchanges the same two parents of a node twice.

## Other rules that a user would notice
- Names and keys are any text, even empty, and are compared byte for byte.
- A key that a declaration lists twice counts once.
- `Hierarchy.of` reports a repeated name first, then an unknown or repeated parent, then a cycle, and then a conflict.
- A node that lists itself as a parent is a cycle.
- A conflict shows one chain, even if there are several, and it needn't be the shortest.
- A refusal has no time limit, so that no working swap is left out.
- An edit is judged by a build of the edited declarations sorted by name, which settles the choice among problems of one kind. Among an edit's own mistakes of one kind, the first that's met in its lists is reported.
- A swap fits only if `first` is right before `second`. One that's written by hand with those two the other way round is refused.
- An edit that changes a node's parents, but no order or suppliers, has an empty report.
- A mended edit prints its swaps without an indent. An empty report prints nothing, and neither does a mended edit that has one and no swaps.
- Keys whose suppliers stay the same may only make a report a few times slower, however many nodes the edit affects, apart from the case that README.md calls slow.
- Direction marks in a name or a key print as they are, without quotes.
