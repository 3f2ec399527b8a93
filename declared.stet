// What a list of declarations means, in terms of names alone. The package's claims use these terms,
// and none of them calls its code.
import ./lineage { Declaration }

pub spec fn is_declared(declarations: [Declaration], name: Str) -> Bool {
  any declaration in declarations { declaration.name == name }
}

pub spec fn have_different_names(declarations: [Declaration]) -> Bool {
  every j in 0..declarations.size {
    every i in 0..j { declarations[i].name != declarations[j].name }
  }
}

// The parents in a name's first declaration. A name that isn't declared has none.
pub spec fn parents_of(declarations: [Declaration], name: Str) -> [Text] {
  at = declarations.find_where(declaration => declaration.name == name) else return []
  declarations[at].parents
}

// Each of the nodes extends the next, and the last extends the first.
pub spec fn extend_in_a_cycle(declarations: [Declaration], names: [Text]) -> Bool {
  names.size > 0 and every at, name in names {
    parents_of(declarations, name).has(names.get(at + 1) else names[0])
  }
}
