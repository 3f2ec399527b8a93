// What an edit does to a list of declarations. Whether they then have orders is left to a build.

part proofs/edits

import ./conflict { Conflict, Swap, resolves, with_swap }
import ./declared {
  Declaration, has_order, have_different_names, is_declared, is_sorted_by_name, parents_of,
}
import ./lineage { Problem, is_real }
import ./names { shown }
import ./ordering { comes_before, has_no_repeats, has_twice, swapped }

// Changes that are made together, and judged only by their end result.
pub data Edit {
  // A new name is added, and one that exists has its parents and keys replaced.
  declarations: List<Declaration> = [],
  removals: List<Text> = [],
  // These are made last, one after another.
  swaps: List<Swap> = [],
}

// Why an edit was refused, in the sequence that these are checked. They aren't cases of Problem,
// since that would break every program that has a `match` on one.
pub type Refusal =
  // The name appears twice among the declarations and removals together.
  | named_twice(Text)
  | unknown_removal(Text)
  // These two are checked together, for each swap in turn.
  | swap_without_node(Swap)
  | unfit_swap(Swap)
  // The edited declarations can't be built.
  | problem(Problem)

Refusal is Shown {
  fn text(self) -> Text {
    match self {
      :named_twice(name) => "{shown(name)} appears twice in the edit"
      :unknown_removal(name) => "{shown(name)} can't be removed, since it isn't declared"
      :swap_without_node(swap) =>
        "can't swap parents in {shown(swap.node)}, since it isn't declared"
      :unfit_swap(swap) => "a swap doesn't fit the parents of {shown(swap.node)}: {swap}"
      :problem(problem) => "{problem}"
    }
  }
}

// The declarations once the edit is made. They're sorted by name, so that the problem which a build
// meets first doesn't depend on the sequence that they were declared in.
pub fn edited(take current: List<Declaration>, changes: Edit) -> List<Declaration> fails Refusal {
  proved require have_different_names(current)
  claim if succeeds {
    can_be_made(old current, changes) and is_edited(old current, changes, result)
  }

  claim if fails refusal {
    refusal is not :problem(_) and is_first_fault(old current, changes, refusal)
  }

  spec start = current
  check_names(changes)
  var by_name = ByName()
  put_all(edit by_name, current)
  remove_all(edit by_name, changes.removals)
  prove have_different_names(changes.declarations)
  put_all(edit by_name, changes.declarations)
  for done, swap in changes.swaps {
    invariant every name: Text {
      by_name.get(name) == declared_after(start, changes, changes.swaps[..done], name)
    }

    invariant first_swaps_fit(start, changes, done)

    edit declaration = by_name.get(swap.node) else fail :swap_without_node(swap)
    if not fits(swap, declaration.parents) { fail :unfit_swap(swap) }
    declaration.parents = swap.parents
  }

  sorted_values(by_name)
}

fn check_names(changes: Edit) fails Refusal {
  claim succeeds == has_no_repeats(names_in(changes))
  claim if fails refusal {
    refusal is :named_twice(name) and has_twice(names_in(changes), name)
  }

  var seen = Set<Text>()
  names = changes.declarations.map(each => each.name) + changes.removals
  for done, name in names {
    invariant has_no_repeats(names[..done])
    invariant every each: Text { seen.has(each) == names[..done].has(each) }

    if not seen.add(name) { fail :named_twice(name) }
  }
}

type ByName = Map<Text, Declaration>

fn put_all(edit by_name: ByName, take declarations: List<Declaration>) {
  proved require have_different_names(declarations)
  claim every name: Text {
    by_name.get(name) == (declaration_in(old declarations, name) else (old by_name).get(name))
  }

  for done, declaration in take declarations {
    invariant every name: Text {
      by_name.get(name)
        == (declaration_in((old declarations)[..done], name) else (old by_name).get(name))
    }

    by_name[declaration.name] = declaration
  }
}

fn remove_all(edit by_name: ByName, names: [Text]) fails Refusal {
  proved require has_no_repeats(names)
  claim succeeds == every name in names { (old by_name).has(name) }
  claim if succeeds {
    every name: Text {
      by_name.get(name) == if names.has(name) { none } else { (old by_name).get(name) }
    }
  }

  claim if fails refusal {
    refusal is :unknown_removal(name) and names.has(name) and not (old by_name).has(name)
  }

  for done, name in names {
    invariant every each: Text {
      by_name.get(each) == if names[..done].has(each) { none } else { (old by_name).get(each) }
    }

    if by_name.swap_remove(name) is none { fail :unknown_removal(name) }
  }
}

fn fits(swap: Swap, parents: [Text]) -> Bool {
  claim result == is_swap_of(swap, parents)

  // The parents haven't been checked yet, so they may have the two neighbors more than once.
  for at in 0..parents.size - 1 {
    if parents[at] == swap.first and parents[at + 1] == swap.second {
      var exchanged = copy parents
      exchanged.swap(at, at + 1)
      if exchanged == swap.parents { return true }
    }
  }

  false
}

fn sorted_values(by_name: ByName) -> List<Declaration> {
  proved require every name, declaration in by_name { declaration.name == name }
  claim is_sorted_by_name(result)
  claim every name: Text { declaration_in(result, name) == by_name.get(name) }

  var all = by_name.values()
  all.sort_by(each => each.name[..])
  all
}

// The claims about edits are written in these terms.

// A name's declaration once the edit's declarations and removals are made, and then these swaps.
pub spec fn declared_after(
  current: [Declaration],
  changes: Edit,
  swaps: [Swap],
  name: Str,
) -> Declaration? {
  if changes.removals.has(name) { return none }
  declaration = try (declaration_in(changes.declarations, name) else declaration_in(current, name))
  swap = swaps.last_where(each => each.node == name) else return declaration
  Declaration { ..declaration, parents: swap.parents }
}

// The list is the whole edit's outcome, sorted by name.
pub spec fn is_edited(current: [Declaration], changes: Edit, all: [Declaration]) -> Bool {
  is_sorted_by_name(all) and every name: Text {
    declaration_in(all, name) == declared_after(current, changes, changes.swaps, name)
  }
}

// The edit has no fault of its own, though its outcome may have a Problem.
pub spec fn can_be_made(current: [Declaration], changes: Edit) -> Bool {
  has_good_names(current, changes) and first_swaps_fit(current, changes, changes.swaps.size)
}

// The refusal is true of the edit, which passes all of the checks that come before it.
pub spec fn is_first_fault(current: [Declaration], changes: Edit, refusal: Refusal) -> Bool {
  match refusal {
    :named_twice(name) => has_twice(names_in(changes), name)
    :unknown_removal(name) => has_no_repeats(names_in(changes))
      and changes.removals.has(name)
      and not is_declared(current, name)
    :swap_without_node(swap) | :unfit_swap(swap) => has_good_names(current, changes)
      and any at, each in changes.swaps {
        each == swap
          and first_swaps_fit(current, changes, at)
          and match declared_after(current, changes, changes.swaps[..at], swap.node) {
            none => refusal is :swap_without_node(_)
            some(declaration) =>
              refusal is :unfit_swap(_) and not is_swap_of(swap, declaration.parents)
          }
      }
    :problem(problem) => can_be_made(current, changes)
      and any all: List<Declaration> { is_edited(current, changes, all) and is_real(all, problem) }
  }
}

spec fn has_good_names(current: [Declaration], changes: Edit) -> Bool {
  has_no_repeats(names_in(changes))
    and every name in changes.removals { is_declared(current, name) }
}

spec fn names_in(changes: Edit) -> [Text] {
  changes.declarations.map(each => each.name) + changes.removals
}

// Each of the first few swaps fits its node's parents as they then stand.
spec fn first_swaps_fit(current: [Declaration], changes: Edit, count: Int) -> Bool {
  every at, swap in changes.swaps {
    if at < count {
      declared_after(current, changes, changes.swaps[..at], swap.node) is some(declaration)
        and is_swap_of(swap, declaration.parents)
    }
  }
}

spec fn is_swap_of(swap: Swap, parents: [Text]) -> Bool {
  any at in 0..parents.size - 1 {
    parents[at] == swap.first
      and parents[at + 1] == swap.second
      and swap.parents == swapped(parents, at)
  }
}

pub spec fn declaration_in(declarations: [Declaration], name: Str) -> Declaration? {
  declarations[try declarations.find_where(each => each.name == name)]
}
