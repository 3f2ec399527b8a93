# Notes

## Open questions about the spec
- Do U+2028 and U+2029, the line and paragraph separators, count as control characters? Unicode says not, but many programs start a new line at one, so rule 11 wins, and they're quoted and escaped. Direction marks print as they are.
- Does "the parent that's listed later gives way first" also cover two swaps in one node? It's taken to, so the later pair is first.

## Rules that must always hold
1. A node is consulted before its parents, and they're consulted in the order that I declared.
2. Each ancestor is consulted exactly once, and nothing else is.
3. A child never reverses an order that one of its parents established.
4. I get the order that C3 gives, and a conflict only if no order could keep the rules above.
5. A key comes from the first node in the order that has it, and asking for the next skips none.
6. Each link of a conflict's chain is true of my declarations, and together they contradict each other.
7. If I make a suggested swap, that node gets an order, and no swap that would work is left out.
8. My declarations are refused only for a problem that they really have. Otherwise I get just the nodes that I declared.
9. A mistake in my declarations never crashes my program, or sends it into an endless loop.
10. After any edits and additions, I read back just what I last declared or swapped, and every answer, a node's parents included, is what a fresh build of that gives. A refused edit changes nothing.
11. An edit's report misses no changed order or suppliers, lists nothing that stayed the same, and prints one line for each entry.
12. An edit that's accepted with mending leaves the same hierarchy, and gives the same report, as the plain edit with the returned swaps appended.
13. An edit that's refused with mending changes nothing.
14. Mending never puts back two parents that my edit reversed, and never exchanges the same two parents of a node twice.
15. The sequence of a conflict's swaps depends only on how the refused node and its ancestors list their parents.

## Other rules that a user would notice
- Names and keys are any text, even empty, and are compared byte for byte.
- A key that a declaration lists twice counts once.
- `Hierarchy.of` reports a repeated name first, then an unknown or repeated parent, then a cycle, and then a conflict.
- A node that lists itself as a parent is a cycle.
- A conflict shows one chain, even if there are several. It passes no node twice, but needn't be the shortest.
- A refusal has no time limit, so that no working swap is left out.
- An edit is judged by a build of the edited declarations sorted by name, which settles the choice among problems of one kind. Among an edit's own mistakes of one kind, the first that's met in its lists is reported.
- A swap fits only if `first` is right before `second`. One that's written by hand with those two the other way round is refused.
- An empty report prints nothing. An edit that changes a node's parents, but no order or suppliers, has an empty report.
- An edit may cost a rebuild. Keys whose suppliers stay the same may only make its report a few times slower, however many nodes it affects, apart from the case that README.md calls slow.
- Mending doesn't go back on a swap to try another, so it may refuse an edit that other swaps would have mended.
- A mended edit prints its swaps without an indent. With no swaps and an empty report, it prints nothing.
- Each try of a mended edit may cost what a plain edit does.
