// What an edit does to a list of declarations. Whether they then have orders is left to a build.

import ./lineage { Declaration, Problem }

// Changes that are made together, and judged only by their end result.
pub data Edit {
  // A new name is added, and one that exists has its parents and keys replaced.
  declarations: List<Declaration> = [],
  removals: List<Text> = [],
}

// Why an edit was refused, in the sequence that these are checked. They aren't cases of Problem,
// since that would break every program that has a `match` on one.
pub type Refusal =
  // The name appears twice among the declarations and removals together.
  | named_twice(Text)
  | unknown_removal(Text)
  // The edited declarations can't be built.
  | problem(Problem)

Refusal is Shown {
  fn text(self) -> Text {
    match self {
      :named_twice(name) => "{name} appears twice in the edit"
      :unknown_removal(name) => "{name} can't be removed, since it isn't declared"
      :problem(problem) => "{problem}"
    }
  }
}

// The declarations once the edit is made. They're sorted by name, so that the problem which a build
// meets first doesn't depend on the sequence that they were declared in.
pub fn edited(current: [Declaration], changes: Edit) -> List<Declaration> fails Refusal {
  check_names(changes)
  var by_name = Map<Text, Declaration>()
  put_all(edit by_name, current)
  remove_all(edit by_name, changes.removals)
  put_all(edit by_name, changes.declarations)
  by_name.keys().sorted().map(name => by_name[name])
}

fn check_names(changes: Edit) fails Refusal {
  var seen = Set<Text>()
  for name in changes.declarations.map(each => each.name) + changes.removals {
    if not seen.add(name) { fail :named_twice(name) }
  }
}

fn put_all(edit by_name: Map<Text, Declaration>, declarations: [Declaration]) {
  for declaration in declarations { by_name[declaration.name] = declaration }
}

fn remove_all(edit by_name: Map<Text, Declaration>, names: [Text]) fails Refusal {
  for name in names {
    if by_name.swap_remove(name) is none { fail :unknown_removal(name) }
  }
}
