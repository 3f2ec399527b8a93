# Notes

## Open questions about the spec
- **Whose parents may a swap exchange?** The spec doesn't say. Two parents that disagree can never be reconciled by reordering their child's list, so swaps are tried in the refused node and in its ancestors.
- **Must a swap leave other nodes alone?** The spec only promises "that node's conflict". So a swap is checked against the refused node and all of its ancestors. One that's made in an ancestor can still reorder that ancestor's other descendants, or give them a conflict. If A lists X, Y and B lists Y, X, a child of both is told to swap in B or in A, even when D lists B, Y, X and only the swap in A leaves D an order. Such swaps could be marked, listed last or left out, at the cost of merging the other descendants too.
- **How long may a refusal take?** The spec gives no sizes. A conflict comes with every swap that works, and trying them all can take half a minute for a node with 400 ancestors (see Size in README.md), even if the caller never reads them. The swaps could be found only on request, which changes `Conflict`, or the trials could have a limit, which gives up "no swap is left out" in rule 7.

## Rules that must always hold
1. A node is consulted before its parents, and they're consulted in the order that I declared.
2. Each ancestor is consulted exactly once, and nothing else is.
3. A child never reverses an order that one of its parents established.
4. I get the order that C3 gives, and a conflict only if no order could keep the rules above.
5. A key comes from the first node in the order that has it, and asking for the next skips none.
6. Each link of a conflict's chain is true of my declarations, and together they contradict each other.
7. If I make a suggested swap, that node gets an order, and no swap that would work is left out.
8. My declarations are refused only for a problem that they really have. Otherwise I get just the nodes that I declared.
9. A mistake in my declarations never crashes my program, or sends it into an endless loop.

## Other rules that a user would notice
- Names and keys are any text, even empty, and are compared byte for byte.
- A key that a declaration lists twice counts once.
- A node can't be changed or removed once it's added. Build a new hierarchy instead.
- `Hierarchy.of` reports a repeated name first, then an unknown or repeated parent, then a cycle, and then a conflict.
- A node that lists itself as a parent is a cycle.
- A conflict shows one chain, even if there are several. It passes no node twice, but needn't be the shortest.
- The refused node's own swaps are listed first, and any node's come before those of its ancestors.
