# lineage
This Stet package is for themes, templates, profiles and anything else that extends several parents. It gives each node one lookup order by C3 merging, as Python does for classes, and says which ancestor supplies a key. If a node can't have an order, it shows the declarations that clash and the swaps of parents that would help. You can also edit a hierarchy, and see which answers changed.

## An example
Run `stet add PATH/TO/THIS/FOLDER local/lineage` in your project, put this in src/main.stet, and then run `stet run`.

```stet
import local/lineage { Declaration, Edit, Hierarchy }

fn main() {
  var themes = Hierarchy.of([
    Declaration { name: "base", keys: ["color", "margin"] },
    Declaration { name: "dark", parents: ["base"], keys: ["color"] },
    Declaration { name: "compact", parents: ["base"], keys: ["margin"] },
    Declaration { name: "night", parents: ["dark", "compact"] },
    Declaration { name: "phone", parents: ["compact", "dark"] },
  ])

  Console.print(themes.order("night").join(", "))
  Console.print(themes.supplier("night", "margin") else "nobody")
  Console.print(themes.next_supplier("night", "margin", after: "compact") else "nobody")

  // Its parents disagree about dark and compact, so this theme is refused.
  bedside = Declaration { name: "bedside", parents: ["night", "phone"] }
  themes.add(bedside) catch :conflict(conflict) { Console.print("\n{conflict}") }

  // Mending makes a swap for you, and reports what changed.
  mended = themes.apply_with_mending(Edit { declarations: [bedside] })
  Console.print("\n{mended}")
}
```
It prints:
```text
night, dark, compact, base
compact
base

bedside has no lookup order, since these can't all hold:
  dark comes before compact, because night lists dark before compact
  compact comes before dark, because phone lists compact before dark
Any one of these swaps resolves it:
  in phone, list dark before compact
  in night, list compact before dark

in phone, list dark before compact
added bedside
order of phone: from [phone, compact, dark, base] to [phone, dark, compact, base]
```
To see a swap made by hand, read demo/main.stet, and run it with `stet run demo/main.stet`.

## Building and looking up
| Call | What it does |
|-|-|
| `Hierarchy.of(declarations)` | Builds from declarations in any order, and stops at the first problem. |
| `Hierarchy.new()`, `add(declaration)` | Build a node at a time, parents first. A refusal changes nothing. |
| `order(name)` | Lists the node and then its ancestors, in lookup order. |
| `supplier(name, key)` | Returns the first in that order to have the key, which may be the node itself. |
| `next(name, after)` | Returns the one that follows `after` in that order. |
| `next_supplier(name, key, after)` | Returns the first beyond `after` to have the key, as "super" would. |
| `has(name)`, `parents(name)` | Say what was declared. |
| `declaration(name)`, `declarations()` | Read back one declaration, or all of them sorted by name. Parents are as declared, and keys are sorted, once each. |

A lookup returns none if there's nobody. It fails with a `LookupError` if a name isn't declared, or `after` isn't in the order. The values behind the keys stay with you, so if your keys change, redeclare the node in an edit.

Building fails with a `Problem`, which is `:duplicate_node`, `:unknown_parent`, `:duplicate_parent`, `:cycle` or `:conflict`.

## Conflicts
A `Conflict` has the refused `node`, a `chain` and `swaps`. Each `Link` of the chain says that `before` has to precede `after`, and the last leads back to the first. Its `reason` says how the node `declared_by` brought that about:
- With `:extends`, that node is `before`, and `after` is its parent.
- With `:listed`, it lists both as parents, in that order.
- With `:merged(first, second)`, it reaches them through those two parents, and no parent has both, so the parents' sequence made them neighbors in its order. This only appears if the other two kinds don't explain the conflict.

Each `Swap` exchanges the neighbors `first` and `second` among the parents of its `node`, which is the refused node or an ancestor. Its `parents` is the new list. Every swap that works by itself is listed, and there may be none.

**A swap in an ancestor can reorder its other descendants, or give them a conflict.** It isn't marked if so, but you can preview an edit with it to find out.

### Which swap is first
A node's swaps come before those of its ancestors. If neither of two nodes is the other's ancestor, they tie, and the parent that's listed later gives way first. In the example, bedside lists phone after night, so the swap in phone is first. If it listed phone before night, the swap in night would be first.

For ties further up, start at the refused node and read each list of parents from its end, going through all of a parent's ancestors before you move on. The node that you meet first gives way first. From bedside, you meet phone, dark, base, compact and then night. Two swaps in one node also go from the end of its list.

Names, other nodes and the call play no part in this, but names can decide which of several conflicts is reported.

## Editing
`apply(changes)` makes an `Edit`. `preview(changes)` gives the same report or refusal, and changes nothing. An edit has three lists, any of which may be left out:
- Its `declarations` may be in any sequence. A new name is added. An existing one has its parents and keys replaced, and keeps its children.
- Its `removals` are names. A removal never spreads to children, or rewrites their parents.
- Its `swaps` are made last, one after another, and leave keys alone. A swap fits only if exchanging its two neighbors, in the node's parents as they then stand, gives exactly its list.

Only the end result is judged. A refused edit changes nothing, and fails with the first `Refusal` that applies:
1. `:named_twice` means that a name appears twice among the declarations and removals together.
2. `:unknown_removal` means that a name to remove isn't declared.
3. `:swap_without_node` and `:unfit_swap` are checked for each swap in turn.
4. `:problem` has the `Problem` that `Hierarchy.of` gives for the edited declarations. A conflict may be in a descendant that the edit never mentions.

An accepted edit returns a `Report`, whose lists are sorted by name and then key, byte for byte. `added` and `removed` are names. For the nodes that are there both before and after, `orders` has an `OrderChange { node, before, after }` for each changed order, and `suppliers` has a `SupplierChange { node, key, before, after }` for each key whose suppliers changed. A key's suppliers are all the nodes in the order that have it, and there may be none.

## Mending
`apply_with_mending(changes)` tries an edit as you gave it. While it's refused for a conflict, the first of that conflict's swaps is appended, and it's tried again. Mending passes over any swap that would:
- put two parents back in the sequence that they had before the edit, as neighbors or not, or
- exchange the same two parents of a node as an earlier swap of this edit, yours or mending's.

It returns a `Mended`, whose `swaps` are those that were made for you, in sequence, and whose `report` covers the whole edit. **Mending may swap the parents of a node that your edit declares,** if the node is new, one of the two is new to it, or you left them in the sequence that they had. Read `swaps` to find out.

Mending gives up at a conflict that has no swap left, and doesn't go back on an earlier choice, even if another would have worked. You then get the refusal that `apply` would give, and nothing changes. `preview_with_mending` gives the same answer or refusal, and never changes anything.

## Printing
Each failure prints as a message, and a report prints one line for each entry, such as `suppliers of margin for dark: from [base] to [compact, base]`. A name or a key is put in double quotes if it's empty, or has a control character, U+2028 or U+2029, so it can't add a line. Between the quotes, a line break is `\n`, a quote is `\"`, a backslash is `\\`, and the rest of those characters are written like `\u{1b}`. The data always has names and keys just as you gave them.

## What can be slow
- **Every order is stored,** so memory grows with the sum of their lengths. A line of descent 10,000 deep takes 400 MB and 2.6 s, while 500,000 nodes with three ancestors each take 0.8 s.
- **A node can cost the square of its number of parents,** in a build and in each edit. If the parents share ancestors, 25,000 of them take 3 s, and 100,000 take 71 s.
- **Refusing a node with hundreds of ancestors can be slow,** since the trial of each swap can cost as much as building them all again. Conflicts with 400 to 3,000 ancestors have taken 18 to 26 s. If your declarations come from strangers, build them inside `tasks.isolated`, with a limit on CPU time and memory.
- **An edit or a preview builds the whole hierarchy again,** and holds both for a moment, so put changes that belong together in one edit. Among 100,000 profiles, an edit takes 0.1 to 0.4 s.
- **A report is slow if many orders each change in their own way.** Each different way that ancestors with more than eight keys are moved costs a pass over all of their keys. It takes 5.6 s if 10,000 profiles each have a mixin of 10 keys that changes places with an ancestor of 1,000. Otherwise, keys whose suppliers stay the same add little.
- **Mending costs about one edit for each swap,** and there may be one for each pair of a node's parents. Among 5,000 nodes, 5,000 swaps take 12 s.

## What's proved
These hold for every hierarchy:
- A node's order starts with the node, keeps its parents in their declared order, and never reverses two nodes of a parent's order. It has each ancestor once, and nothing else.
- It's the order that C3 gives, whatever the sequence of the declarations.
- Lookups and reading back answer as the table says, and fail only for a wrong name. A fresh build of what's read back gives the same parents, orders and suppliers.
- `add` accepts a declaration exactly when the name is new, the parents are declared and not repeated, and some order could keep the first rule above. It adds just that node and leaves the others alone, and a refusal changes nothing.
- `Hierarchy.of` succeeds exactly when no name is repeated, every parent is declared, there's no cycle, and C3 gives each node an order. It then has just the declared nodes, parents and keys.
- Every `Problem` is real. A conflict's node has no order, though each of its parents has one.

These hold for every conflict:
- Each link is true of the declarations, and comes from the refused node or an ancestor. The links form a loop that passes no node twice, so no order could keep them all.
- Each swap exchanges two neighboring parents and gives the refused node an order, and every swap that would do so is listed. It also fits if it's appended to the refused edit, though that edit may then be refused for another node's conflict.

These hold for every edit:
- It's refused for the first of the four checks that it fails, and nothing changes. If it passes them all, it's accepted, and the hierarchy has just the nodes, parents and keys that were last declared or swapped.
- The report has every change that Editing describes, sorted and once each, and nothing else.
- A mended edit has the same result and report as the plain edit with the returned swaps appended. Each was the first in its conflict that wasn't passed over.
- Mending keeps reversed any two parents that your edit reversed, and never exchanges a pair that an earlier swap did. It's refused only if its way of choosing swaps would never succeed, and then it gives the plain edit's refusal and changes nothing.
- A preview gives the same answer or refusal, with or without mending.

No call panics, even in printing. Building, editing, mending, reading back and lookups always end, so a program with `must not panic` or `must terminate` can use the package. They aren't proved to end soon, or to fit in memory, and the slow cases above can take minutes. The proofs rely on Stet's standard library, some of which is assumed.

The claims are written in the terms in terms/, in declared.stet and at the end of conflict.stet.

## What's only tested
It isn't proved which conflict is reported when there are several, or which of its swaps is first, though those decide which nodes mending changes.

Examples, and a plain model on random hierarchies, test these:
- The right kind of `Problem` is reported when there are several, and an edit gets the same one as a fresh build.
- An edit with several bad names is refused for the right one.
- A `:merged` link appears only where it's needed.
- Swaps are listed once each, in the sequence described above.

Quoting is tested on every kind of message, with random names. Examples test the wording of all that's printed, which `LookupError` you get, and that a run of `:listed` links is joined into one. Which loop is shown is tested against Stet's package `graph`. That keys don't slow a report down is timed on random edits.

## Running the tests and timings
```sh
stet prove --thorough           # Proves the claims.
stet test --thorough --scripts  # Runs the tests, and the timing scripts in test/.
sh slow/strict_caller.sh        # Proves an importer with `must not panic` and `must terminate`.
```
Run the last one after `stet prove --prune` too, since pruning can remove a step that only an importer needs.

To repeat a timing, build its script and run it. The argument multiplies its sizes.
```sh
stet build test/large.stet -o tmp/large && tmp/large 5
```
| Script | What it times | Argument for the times above |
|-|-|-|
| test/large.stet | Builds and conflicts | 5 |
| test/large_edits.stet | Edits | 1 |
| test/large_reports.stet | Reports with many keys | 1, or 10 for the mixins |
| test/large_mending.stet | Mending | 5 |

The times are a rough guide, from one machine. Those for many parents that share ancestors were taken by hand.
