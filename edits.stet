// Editing a hierarchy. An edit is made to the declarations, which are then built afresh.
part of lineage

// Changes that are made together, and judged only by their end result.
pub data Edit {
  // A new name is added, and one that exists has its parents and keys replaced.
  declarations: List<Declaration> = [],
  removals: List<Text> = [],
  // These are made last, one after another.
  swaps: List<Swap> = [],
}

// Why an edit was refused, in the sequence that these are checked. They aren't cases of Problem,
// since that would break every program that has a `match` on one.
pub type Refusal =
  // The name appears twice among the declarations and removals together.
  | named_twice(Text)
  | unknown_removal(Text)
  // These two are checked together, for each swap in turn.
  | swap_without_node(Swap)
  | unfit_swap(Swap)
  // The edited declarations can't be built.
  | problem(Problem)

Refusal is Shown {
  fn text(self) -> Text {
    match self {
      :named_twice(name) => "{shown(name)} appears twice in the edit"
      :unknown_removal(name) => "{shown(name)} can't be removed, since it isn't declared"
      :swap_without_node(swap) =>
        "can't swap parents in {shown(swap.node)}, since it isn't declared"
      :unfit_swap(swap) => "a swap doesn't fit the parents of {shown(swap.node)}: {swap}"
      :problem(problem) => "{problem}"
    }
  }
}

// Makes an edit, and reports what it changed. A refusal changes nothing.
pub fn Hierarchy.apply(edit self, changes: Edit) -> ignorable Report fails Refusal {
  spec current = (old self).declarations()

  claim terminates
  claim if succeeds { @is_outcome(current, changes) } else { identical(self, old self) }
  claim if succeeds { is_report_on(old self, self, result) }
  claim if succeeds {
    (old self).rebuilt(changes) returns after and identical(self, after)
  }

  claim if (old self).preview(changes) returns previewed { succeeds and result == previewed }
  claim if (old self).preview(changes) fails previewed { fails refusal and refusal == previewed }
  claim if fails refusal { is_first_fault(current, changes, refusal) }

  after = @rebuilt(changes)
  report = compare(self, after)
  self = after
  report
}

// The report or refusal that `apply` would give.
pub fn Hierarchy.preview(self, changes: Edit) -> Report fails Refusal {
  claim terminates
  claim if succeeds {
    any after: Hierarchy {
      after.is_outcome(@declarations(), changes) and is_report_on(self, after, result)
    }
  }

  claim if fails refusal { is_first_fault(@declarations(), changes, refusal) }

  compare(self, @rebuilt(changes))
}

fn Hierarchy.rebuilt(self, changes: Edit) -> Hierarchy fails Refusal {
  claim if succeeds { result.is_outcome(@declarations(), changes) }
  claim if fails refusal { is_first_fault(@declarations(), changes, refusal) }

  declarations = edited(@declarations(), changes)
  Hierarchy.of(declarations) catch problem { fail :problem(problem) }
}

// The declarations once the edit is made. They're sorted by name, so that the problem which a build
// meets first doesn't depend on the sequence that they were declared in.
fn edited(take current: List<Declaration>, changes: Edit) -> List<Declaration> fails Refusal {
  proved require have_different_names(current)
  claim if succeeds {
    can_be_made(old current, changes) and is_edited(old current, changes, result)
  }

  claim if fails refusal {
    refusal is not :problem(_) and is_first_fault(old current, changes, refusal)
  }

  spec start = current
  check_names(changes)
  var by_name = ByName()
  put_all(edit by_name, current)
  remove_all(edit by_name, changes.removals)
  prove have_different_names(changes.declarations)
  put_all(edit by_name, changes.declarations)
  for done, swap in changes.swaps {
    invariant every name: Text {
      by_name.get(name) == declared_after(start, changes, changes.swaps[..done], name)
    }

    invariant first_swaps_fit(start, changes, done)

    edit declaration = by_name.get(swap.node) else fail :swap_without_node(swap)
    if not fits(swap, declaration.parents) { fail :unfit_swap(swap) }
    declaration.parents = swap.parents
  }

  sorted_values(by_name)
}

fn check_names(changes: Edit) fails Refusal {
  claim succeeds == has_no_repeats(names_in(changes))
  claim if fails refusal {
    refusal is :named_twice(name) and has_twice(names_in(changes), name)
  }

  var seen = Set<Text>()
  names = changes.declarations.map(each => each.name) + changes.removals
  for done, name in names {
    invariant has_no_repeats(names[..done])
    invariant every each: Text { seen.has(each) == names[..done].has(each) }

    if not seen.add(name) { fail :named_twice(name) }
  }
}

type ByName = Map<Text, Declaration>

fn put_all(edit by_name: ByName, take declarations: List<Declaration>) {
  proved require have_different_names(declarations)
  claim every name: Text {
    by_name.get(name) == (declaration_in(old declarations, name) else (old by_name).get(name))
  }

  for done, declaration in take declarations {
    invariant every name: Text {
      by_name.get(name)
        == (declaration_in((old declarations)[..done], name) else (old by_name).get(name))
    }

    by_name[declaration.name] = declaration
  }
}

fn remove_all(edit by_name: ByName, names: [Text]) fails Refusal {
  proved require has_no_repeats(names)
  claim succeeds == every name in names { (old by_name).has(name) }
  claim if succeeds {
    every name: Text {
      by_name.get(name) == if names.has(name) { none } else { (old by_name).get(name) }
    }
  }

  claim if fails refusal {
    refusal is :unknown_removal(name) and names.has(name) and not (old by_name).has(name)
  }

  for done, name in names {
    invariant every each: Text {
      by_name.get(each) == if names[..done].has(each) { none } else { (old by_name).get(each) }
    }

    if by_name.swap_remove(name) is none { fail :unknown_removal(name) }
  }
}

fn fits(swap: Swap, parents: [Text]) -> Bool {
  claim result == is_swap_of(swap, parents)

  // The parents haven't been checked yet, so they may have the two neighbors more than once.
  for at in 0..parents.size - 1 {
    if parents[at] == swap.first and parents[at + 1] == swap.second {
      var exchanged = copy parents
      exchanged.swap(at, at + 1)
      if exchanged == swap.parents { return true }
    }
  }

  false
}

fn sorted_values(by_name: ByName) -> List<Declaration> {
  proved require every name, declaration in by_name { declaration.name == name }
  claim is_sorted_by_name(result)
  claim every name: Text { declaration_in(result, name) == by_name.get(name) }

  var all = by_name.values()
  all.sort_by(each => each.name[..])
  all
}
