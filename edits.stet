// What an edit does to a list of declarations. Whether they then have orders is left to a build.

import ./conflict { Swap }
import ./lineage { Declaration, Problem }

// Changes that are made together, and judged only by their end result.
pub data Edit {
  // A new name is added, and one that exists has its parents and keys replaced.
  declarations: List<Declaration> = [],
  removals: List<Text> = [],
  // These are made last, one after another.
  swaps: List<Swap> = [],
}

// Why an edit was refused, in the sequence that these are checked. They aren't cases of Problem,
// since that would break every program that has a `match` on one.
pub type Refusal =
  // The name appears twice among the declarations and removals together.
  | named_twice(Text)
  | unknown_removal(Text)
  // These two are checked together, for each swap in turn.
  | swap_without_node(Swap)
  | unfit_swap(Swap)
  // The edited declarations can't be built.
  | problem(Problem)

Refusal is Shown {
  fn text(self) -> Text {
    match self {
      :named_twice(name) => "{name} appears twice in the edit"
      :unknown_removal(name) => "{name} can't be removed, since it isn't declared"
      :swap_without_node(swap) => "can't swap parents in {swap.node}, since it isn't declared"
      :unfit_swap(swap) => "a swap doesn't fit the parents of {swap.node}: {swap}"
      :problem(problem) => "{problem}"
    }
  }
}

// The declarations once the edit is made. They're sorted by name, so that the problem which a build
// meets first doesn't depend on the sequence that they were declared in.
pub fn edited(take current: List<Declaration>, changes: Edit) -> List<Declaration> fails Refusal {
  check_names(changes)
  var by_name = Map<Text, Declaration>()
  put_all(edit by_name, current)
  remove_all(edit by_name, changes.removals)
  put_all(edit by_name, changes.declarations)
  for swap in changes.swaps {
    edit declaration = by_name.get(swap.node) else fail :swap_without_node(swap)
    if not fits(swap, declaration.parents) { fail :unfit_swap(swap) }
    declaration.parents = swap.parents
  }

  var all = by_name.values()
  all.sort_by(each => each.name[..])
  all
}

fn check_names(changes: Edit) fails Refusal {
  var seen = Set<Text>()
  for name in changes.declarations.map(each => each.name) + changes.removals {
    if not seen.add(name) { fail :named_twice(name) }
  }
}

fn put_all(edit by_name: Map<Text, Declaration>, take declarations: List<Declaration>) {
  for declaration in take declarations { by_name[declaration.name] = declaration }
}

fn remove_all(edit by_name: Map<Text, Declaration>, names: [Text]) fails Refusal {
  for name in names {
    if by_name.swap_remove(name) is none { fail :unknown_removal(name) }
  }
}

fn fits(swap: Swap, parents: [Text]) -> Bool {
  // The parents haven't been checked yet, so they may have the two neighbors more than once.
  for at in 1..parents.size {
    if parents[at - 1] == swap.first and parents[at] == swap.second {
      var exchanged = copy parents
      exchanged.swap(at - 1, at)
      if exchanged == swap.parents { return true }
    }
  }

  false
}
