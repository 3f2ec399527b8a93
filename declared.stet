// A declaration, and what a list of them means in terms of names alone. The package's claims use
// these terms, and none of them calls its code.

part proofs/declared

import ./merge { c3_ignores_names, c3_keeps_all, merged_order }
import ./node { Id, has_parents_first, order_from, order_is_below, order_is_merged }
import ./ordering { all_renamed, are_below, has_no_repeats, has_twice, renamed }

// A node, with its parents in the order that they should be consulted, and the keys that it
// supplies itself.
pub data Declaration { name: Text, parents: List<Text> = [], keys: List<Text> = [] }

pub spec fn is_declared(declarations: [Declaration], name: Str) -> Bool {
  any declaration in declarations { declaration.name == name }
}

pub spec fn have_different_names(declarations: [Declaration]) -> Bool {
  every j in 0..declarations.size {
    every i in 0..j { declarations[i].name != declarations[j].name }
  }
}

pub spec fn is_sorted_by_name(declarations: [Declaration]) -> Bool {
  every j in 0..declarations.size {
    every i in 0..j { declarations[i].name < declarations[j].name }
  }
}

// The parents in a name's first declaration. A name that isn't declared has none.
pub spec fn parents_of(declarations: [Declaration], name: Str) -> [Text] {
  at = declarations.find_where(declaration => declaration.name == name) else return []
  declarations[at].parents
}

// Each of the nodes extends the next, and the last extends the first.
pub spec fn extend_in_a_cycle(declarations: [Declaration], names: [Text]) -> Bool {
  names.size > 0 and every at, name in names {
    parents_of(declarations, name).has(names.get(at + 1) else names[0])
  }
}

// A name's lookup order by C3. It's empty if the name or one of its ancestors isn't declared, is
// its own ancestor, or has parents that can't be merged.
pub spec fn order_of(declarations: [Declaration], name: Str) -> [Text] {
  // Only a cycle has more generations than there are declarations.
  order_within(declarations, name, declarations.size)
}

spec fn order_within(declarations: [Declaration], name: Text, generations: Int) -> [Text] {
  decreases generations

  if generations <= 0 or not is_declared(declarations, name) { return [] }
  parents = parents_of(declarations, name)
  merged_order(
    name,
    parents,
    parents.map(parent => order_within(declarations, parent, generations - 1)),
  )
}

pub spec fn has_order(declarations: [Declaration], name: Str) -> Bool {
  order_of(declarations, name).size > 0
}

// Nodes with these names and these lists of parents are among the declarations.
pub spec fn declares(declarations: [Declaration], names: [Text], parents: [[Id]]) -> Bool {
  names.size == parents.size and every id, name in names {
    is_declared(declarations, name)
      and parents_of(declarations, name) == renamed(names, parents[id])
  }
}
