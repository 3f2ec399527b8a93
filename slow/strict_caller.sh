#!/bin/sh
# Adds the package to a new program that asks for Stet's strictest checks, and proves that program.
# An importer proves the claims again and takes less for granted, so it can fail where the package's
# own `stet prove` passes. With an empty cache, this takes a minute or two.
#
# The gate doesn't run it, so run it yourself after you change code or proofs, and after pruning.
set -eu

package=$(cd "$(dirname "$0")/.." && pwd)
work=$(mktemp -d)
trap 'rm -rf "$work"' EXIT

stet new "$work/caller" tool empty
cd "$work/caller"
stet add "$package" local/lineage

# The program makes every call, and prints each kind of failure. Its input isn't known in advance.
cat > src/main.stet <<'END'
must not panic
must terminate

import local/lineage { Declaration, Edit, Hierarchy, Problem, Swap }

fn build(declarations: [Declaration], extra: Declaration) -> Hierarchy {
  var hierarchy = Hierarchy.of(declarations) catch problem {
    Console.print("{problem}")
    Hierarchy.new()
  }

  hierarchy.add(extra) catch problem { Console.print("{kind(problem)}: {problem}") }
  hierarchy
}

// A new case of Problem would break every caller that has a match like this one.
fn kind(problem: Problem) -> Str {
  match problem {
    :duplicate_node(_) => "name"
    :unknown_parent(_, _) | :duplicate_parent(_, _) => "parent"
    :cycle(_) | :conflict(_) => "order"
  }
}

fn change(edit hierarchy: Hierarchy, changes: Edit) {
  Console.print("{hierarchy.preview(changes)}")
  report = hierarchy.apply(changes)
  Console.print("{report}")
}

fn mend(edit hierarchy: Hierarchy, changes: Edit) {
  Console.print("{hierarchy.preview_with_mending(changes)}")
  mended = hierarchy.apply_with_mending(changes)
  Console.print("{mended.swaps.size} {mended.report}")
}

fn ask(hierarchy: Hierarchy, name: Str, key: Str, after: Str) {
  Console.print("{hierarchy.has(name)} {hierarchy.parents(name)} {hierarchy.order(name)}")
  Console.print("{hierarchy.declaration(name).keys} {hierarchy.declarations().map(each => each.name)}")
  Console.print(hierarchy.supplier(name, key) else "nobody")
  Console.print(hierarchy.next(name, after) else "nobody")
  Console.print(hierarchy.next_supplier(name, key, after) else "nobody")
}

fn main() {
  words = Env.args().map(word => "{word}")
  [name, key, after, ..] = words else return
  declarations = words.map(word => Declaration { name: word, parents: words, keys: words })
  var hierarchy = build(declarations, Declaration { name, parents: words })
  swaps = words.map(node => Swap { node, first: key, second: after, parents: words })
  changes = Edit { declarations, removals: words[3..], swaps }
  change(edit hierarchy, changes) catch refusal { Console.print("{refusal}") }
  mend(edit hierarchy, changes) catch refusal { Console.print("{refusal}") }
  ask(hierarchy, name, key, after) catch error { Console.print("{error}") }
}
END

stet prove
