# lineage
A Stet package for themes, templates, profiles and anything else that extends several parents. It flattens the parents into one lookup order for each node by C3 merging, as Python does for classes, and says which ancestor supplies a key. If there's no such order, it shows the declarations that clash, and the swaps that would fix them. You can edit a hierarchy, and it reports which answers changed, and can make those swaps for you.

Add it to your program with `stet add PATH/TO/THIS/FOLDER local/lineage`, and then:

```stet
import local/lineage { Declaration, Hierarchy }

fn main() {
  var themes = Hierarchy.of([
    Declaration { name: "night", parents: ["dark", "compact"] },
    Declaration { name: "phone", parents: ["compact", "dark"] },
    Declaration { name: "dark", parents: ["base"], keys: ["color"] },
    Declaration { name: "compact", parents: ["base"], keys: ["margin"] },
    Declaration { name: "base", keys: ["color", "margin"] },
  ])

  Console.print(themes.order("night").join(", "))
  Console.print(themes.supplier("night", "margin") else "nobody")
  Console.print(themes.next_supplier("night", "margin", after: "compact") else "nobody")

  bedside = Declaration { name: "bedside", parents: ["night", "phone"] }
  themes.add(bedside) catch :conflict(conflict) { Console.print("{conflict}") }
}
```
It prints:
```text
night, dark, compact, base
compact
base
bedside has no lookup order, since these can't all hold:
  dark comes before compact, because night lists dark before compact
  compact comes before dark, because phone lists compact before dark
Any one of these swaps resolves it:
  in phone, list dark before compact
  in night, list compact before dark
```
demo/main.stet goes on to make one of those swaps. Build it with `stet build demo/main.stet -o tmp/demo`.

## Calls
| Call | What it does |
|-|-|
| `Hierarchy.of(declarations)` | Builds a hierarchy from declarations in any order. It stops at the first problem. |
| `Hierarchy.new()`, `add(declaration)` | Build one a node at a time, parents first. A refusal changes nothing, so you can carry on. |
| `apply(changes)`, `preview(changes)` | Make an `Edit` and report what it changed, or just report. See Editing. |
| `apply_with_mending(changes)`, `preview_with_mending(changes)` | Do the same, and make the suggested swaps for you. See Mending. |
| `has(name)`, `parents(name)` | Say what was declared. |
| `declaration(name)`, `declarations()` | Read back one declaration, or all of them sorted by name. Parents are as declared, and keys are sorted, once each. |
| `order(name)` | Lists the node and then its ancestors, in lookup order. |
| `supplier(name, key)` | Returns the first in that order to have the key, which may be the node itself. |
| `next(name, after)` | Returns the one that follows `after` in that order. |
| `next_supplier(name, key, after)` | Returns the first beyond `after` to have the key, as "super" would. |

The last three return none if there's nobody. A name that isn't declared, or an `after` that isn't in the order, fails with a `LookupError`. The values behind the keys stay with you. If your keys change, redeclare the node in an edit.

Building fails with a `Problem`, which is `:duplicate_node`, `:unknown_parent`, `:duplicate_parent`, `:cycle` or `:conflict`. Each prints as a message.

Wherever a name or a key is printed, it's put in double quotes if it's empty, or has a control character or one of Unicode's two line and paragraph separators. Between the quotes, a line break is `\n`, a quote is `\"`, a backslash is `\\`, and the rest of those characters are written like `\u{1b}`. So no name can add a line to a report. The data always has names and keys just as you gave them.

## Conflicts
A `Conflict` has the refused `node`, a `chain` and `swaps`.

Each `Link` of the chain says that `before` has to precede `after`, and the last leads back to the first. Its `reason` says how the node `declared_by` brought that about:
- `:extends`: it's `before`, and `after` is its parent.
- `:listed`: it lists both as parents, in that order.
- `:merged(first, second)`: it reaches them through these two parents, and no parent has both, so the parents' sequence made them neighbors in its own order. These only appear if the other two kinds don't explain the conflict.

Each `Swap` exchanges the neighbors `first` and `second` among the parents of its `node`, which is the refused node or one of its ancestors. Its `parents` is the new list. All the swaps that work by themselves are listed, and there may be none. A swap in an ancestor can also reorder that ancestor's other descendants, or give them a conflict, and it isn't marked if so. Preview an edit with the swap to find out.

A node's swaps come before those of its ancestors, so the refused node's own are first. **In every tie, the parent that's listed later gives way first.** That is, start at the refused node and read each list of parents from its end, going through all of a parent's ancestors before you move on, and take the swap whose node you meet first. A node's own swaps go from the end of its list too. Names, other nodes and the call play no part in this, but names can still decide which of several conflicts is reported.

## Editing
With `Edit` imported too, and the themes above:
```stet
compact = Declaration { name: "compact", parents: ["base"], keys: ["color", "margin"] }
Console.print("{themes.apply(Edit { declarations: [compact] })}")

// This gives phone a conflict, so it's repeated with the swap that's suggested.
var changes = Edit {
  declarations: [Declaration { name: "dark", parents: ["compact"], keys: ["color"] }],
  removals: ["night"],
}

report = themes.apply(changes) catch :problem(:conflict(conflict)) {
  changes.swaps.push(conflict.swaps.first() else fail conflict)
  themes.apply(changes)
}

Console.print("\n{report}")
```
It prints:
```text
suppliers of color for compact: from [base] to [compact, base]
suppliers of color for night: from [dark, base] to [dark, compact, base]
suppliers of color for phone: from [dark, base] to [compact, dark, base]

removed night
order of dark: from [dark, base] to [dark, compact, base]
order of phone: from [phone, compact, dark, base] to [phone, dark, compact, base]
suppliers of color for dark: from [dark, base] to [dark, compact, base]
suppliers of margin for dark: from [base] to [compact, base]
suppliers of color for phone: from [compact, dark, base] to [dark, compact, base]
```
An `Edit` has three lists, any of which may be left out:
- `declarations`, in any sequence. A new name is added. An existing one has its parents and keys replaced, and its children go on extending it.
- `removals`, which are names. Removal never spreads to children, or rewrites their parents.
- `swaps`, as a conflict gave them. They're made last, one after another, and the node keeps its keys. A swap fits only if exchanging its two neighbors, in the node's parents as they then stand, gives exactly its list.

Only the end result is judged. A refused edit changes nothing, and fails with a `Refusal`, which prints as a message. These are checked in sequence:
1. `:named_twice`: a name appears twice among the declarations and removals together.
2. `:unknown_removal`: a name to remove isn't declared.
3. `:swap_without_node` or `:unfit_swap`, for each swap in turn.
4. `:problem`, with the `Problem` that `Hierarchy.of` gives for the edited declarations. A conflict may be in a descendant that the edit never mentions.

An accepted edit returns a `Report`, which prints one line for each entry. Its lists are sorted by name and then key, byte for byte:
- `added` and `removed` are names.
- `orders` has an `OrderChange { node, before, after }` for each surviving node whose order changed. A surviving node is one that's there both before and after.
- `suppliers` has a `SupplierChange { node, key, before, after }` for each surviving node and key whose suppliers changed. Those are all the nodes in its order that have the key, and there may be none.

`preview` gives the same report or refusal as `apply`, and changes nothing.

## Mending
`apply_with_mending` tries an edit as you gave it. While it's refused for a conflict, one of that conflict's swaps is appended, and it's tried again. That's the first that's left, once it has passed over any swap that would:
- put two parents back in the sequence that their node listed them in before the edit, as neighbors or not, or
- exchange the same two parents of a node as an earlier swap of this edit, yours or mending's.

With the themes as they were first declared:
```stet
bedside = Declaration { name: "bedside", parents: ["night", "phone"] }
mended = themes.apply_with_mending(Edit { declarations: [bedside] })
Console.print("{mended}")
```
It prints:
```text
in phone, list dark before compact
added bedside
order of phone: from [phone, compact, dark, base] to [phone, dark, compact, base]
```
The answer is a `Mended`. Its `swaps` are those that were made for you, in sequence and without your own, and its `report` compares the hierarchy before the edit with the final one.

Mending gives up at a conflict that has no swap left. It doesn't go back on an earlier choice, even if another would have worked. You then get the refusal that `apply` would give, and nothing changes.

`preview_with_mending` gives the same answer or refusal, and changes nothing.

## What's proved
For every hierarchy that can be built:
- A node's order starts with the node, and has its parents in the order that they were declared.
- It has each ancestor once, and nothing else.
- It never reverses two nodes of a parent's order.
- It's the order that C3 gives: always the first head that's in no list's tail. It depends only on the declarations, and not on their sequence.
- `supplier`, `next` and `next_supplier` answer as the table says, and fail only for a wrong name.
- What's read back is just the hierarchy's nodes, with their parents and keys, sorted as the table says. `Hierarchy.of` accepts it, and that gives the same parents, orders and suppliers.

For building one:
- `add` accepts a declaration exactly when the name is new, the parents are declared and not repeated, and some order could keep the first three rules above. It adds just that node, leaves earlier ones alone, and a refusal changes nothing.
- `Hierarchy.of` succeeds exactly when no name is repeated, every parent is declared, there's no cycle, and C3 gives each node an order. The result has every declaration, with its parents and keys, and no other node.
- The `Problem` of a refusal is real: the name is repeated, the parent is unknown or repeated, or the nodes extend each other in a cycle. A conflict's node has no order, though each of its parents has one.

For every conflict:
- Each link is true of the declarations, as its reason is described above, and comes from the refused node or an ancestor.
- The links form a loop that passes no node twice, so no order could keep them all.
- Each swap exchanges two neighboring parents, and once it's made, the refused node has an order. Every swap that would do so is listed.

For every edit:
- If it's accepted, the hierarchy has just the nodes, parents and keys that were last declared or swapped. If it's refused, nothing changes.
- It's accepted exactly when it passes the four checks under Editing. Otherwise it's refused for the first of them that it fails.
- If it's refused for a `Problem`, the edited declarations really have that problem, and the rules for a conflict hold too.
- If it's repeated with one of its conflict's swaps appended, that swap fits, and the conflict's node has an order.
- The report has every added and removed name, changed order and changed list of suppliers, sorted and once each, and nothing else.
- A preview gives the same report or refusal.

For every edit with mending:
- If it's accepted, it leaves the same hierarchy, and gives the same report, as the plain edit with the returned swaps appended. Each of those was the first that was left in the conflict that refused the try before it.
- Two parents that your edit reversed stay reversed, and no swap that's made for you exchanges the same two parents of a node as an earlier one.
- It's refused only if appending the first swap that's left would never get it accepted. The refusal is the plain edit's, and nothing changes.
- A preview gives the same answer or refusal.

No call panics, and that includes printing a problem, a refusal, a report or a mended edit. Building, editing, mending, reading back and lookups always end. So a program with `must not panic` or `must terminate` can use the package, which slow/strict_caller.sh checks.

### Where the proofs stop
- A call is proved to end, but not to end soon, or to fit in memory. A refusal or a report can take minutes, in the cases that Size warns of, and so can mending, if a large hierarchy needs many swaps.
- It isn't proved which conflict is reported when there are several, or which of its swaps is listed first. Those decide which nodes mending changes.
- Mending may still swap two parents of a node that the edit declares, if the node is new, one of the two is new to it, or you left them in the sequence that they had. Read its `swaps` to find out.
- A swap is only proved to help the refused node and its ancestors. An edit that makes it may still be refused for another node's conflict.
- The proofs rely on Stet's standard library, some of which is assumed and not proved.

The claims are written in the terms at the end of lineage.stet, conflict.stet, edits.stet, report.stet and mending.stet, and in declared.stet, which defines an order from names alone.

## What's only tested
These are tested by examples, and against a plain C3 on random hierarchies:
- Which kind of `Problem` is reported when there are several, and that an edit gets the same one as a fresh build.
- Which name an edit is refused for, when several are repeated or can't be removed.
- That a `:merged` link appears only if the other two kinds don't explain the conflict.
- That the swaps are listed once each, in the sequence that Conflicts describes, whatever the names, the other nodes or the call.

That names and keys are quoted as they should be, and add no lines, is tested on every kind of message with random names. That keys don't slow a report down is timed on random edits.

The wording of the messages, reports and mended edits, which `LookupError` a wrong name gets, and that a run of `:listed` links is joined into one are tested by examples. Which loop is shown, when there are several, is tested against Stet's package `graph`.

## Size
Every node's order is stored, so memory grows with the sum of their lengths. These times are from test/large.stet, with an argument of 5:

| Hierarchy | Time |
|-|-|
| 500,000 nodes with three ancestors each | 0.8 s |
| One node with 25,000 parents | 1.1 s |
| One line of descent, 10,000 deep (400 MB of orders) | 2.6 s |
| A conflict with a `:merged` link above 1,500 ancestors | 18 s |
| The same above 400 ancestors, half of which have up to 200 parents | 26 s |
| A conflict whose chain has 1,500 `:listed` links, above 3,000 ancestors | 26 s |

**A node can cost the square of its number of parents,** in a build and in each edit. If the parents share ancestors, 25,000 of them take 3 s, and 100,000 take 71 s.

**Refusing a node with hundreds of ancestors can be slow.** Each swap that might help is tried, and a trial can cost as much as building all of those ancestors again. At a fifth of those sizes, each of the three conflicts takes under 0.3 s. If your declarations come from strangers, build them inside `tasks.isolated`, with a limit on CPU time and memory.

**An edit or a preview builds the whole hierarchy again,** and holds both for a moment, so put changes that belong together in one edit. These times are from test/large_edits.stet. Each profile inherits 1,000 keys, and the last three rows have an argument of 5:

| Hierarchy | Edit | Lines in the report | Build time | Edit time |
|-|-|-|-|-|
| 100,000 profiles | One gets a new key | 1 | 0.08 s | 0.12 s |
| The same | Their base gets a new key | 100,003 | 0.05 s | 0.26 s |
| The same | They all get a new ancestor | 100,001 | 0.06 s | 0.25 s |
| 500,000 profiles | One gets a new key | 1 | 0.4 s | 0.8 s |
| One node with 25,000 parents, each with a key | Its parents are reversed | 1 | 1.2 s | 1.0 s |
| One line of descent, 10,000 deep | The last loses its key | 1 | 1.8 s | 2.6 s |

Keys whose suppliers stay the same usually add little to a report, since nodes whose ancestors moved in the same way share the work of comparing them. These times are from test/large_reports.stet, where no supplier changes. The last row has an argument of 1000000:

| Hierarchy | Edit | Without the 1,000 keys | With them |
|-|-|-|-|
| 100,000 profiles | Two ancestors with 1,000 keys each change places | 0.4 s | 0.3 s |
| The same | An ancestor with 1,000 keys gets new nodes on both sides | 0.3 s | 0.3 s |
| 10,000 profiles, each with its own mixin of 10 keys | Each mixin changes places with an ancestor that has 1,000 keys | | 5.6 s |

**A report is still slow if many orders each change in their own way,** as in that last row. Only ancestors with more than eight keys count, and each different way that those are moved costs a pass over all of their keys.

**Mending costs about one edit for each try,** and each swap takes a try of its own. There's at most one swap for each pair of a node's parents. These times are from test/large_mending.stet:

| Hierarchy | Outcome | One plain edit | With mending |
|-|-|-|-|
| 100,000 profiles and 10 phones | 10 swaps | 0.09 s | 0.6 s |
| 100,000 profiles | Refused with no swap left, after 2 tries | 0.08 s | 0.13 s |
| 1,000 phones | 1,000 swaps | 0.5 ms | 0.4 s |
| 5,000 phones, with an argument of 5 | 5,000 swaps | 3 ms | 12 s |
