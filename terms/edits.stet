// The terms that the claims about edits are written in.
part of lineage

// The edit could be made to the declarations, and the hierarchy has just the nodes that it leaves.
pub spec fn Hierarchy.is_outcome(self, current: [Declaration], changes: Edit) -> Bool {
  can_be_made(current, changes) and every name: Text {
    match declared_after(current, changes, changes.swaps, name) {
      some(declaration) => @follows(declaration)
      none => not @ids.has(name)
    }
  }
}

// A name's declaration once the edit's declarations and removals are made, and then these swaps.
spec fn declared_after(
  current: [Declaration],
  changes: Edit,
  swaps: [Swap],
  name: Str,
) -> Declaration? {
  if changes.removals.has(name) { return none }
  declaration = try (declaration_in(changes.declarations, name) else declaration_in(current, name))
  swap = swaps.last_where(each => each.node == name) else return declaration
  Declaration { ..declaration, parents: swap.parents }
}

// The list is the whole edit's outcome, sorted by name.
spec fn is_edited(current: [Declaration], changes: Edit, all: [Declaration]) -> Bool {
  is_sorted_by_name(all) and every name: Text {
    declaration_in(all, name) == declared_after(current, changes, changes.swaps, name)
  }
}

// The edit has no fault of its own, though its outcome may have a Problem.
spec fn can_be_made(current: [Declaration], changes: Edit) -> Bool {
  has_good_names(current, changes) and first_swaps_fit(current, changes, changes.swaps.size)
}

// The refusal is true of the edit, which passes all of the checks that come before it.
spec fn is_first_fault(current: [Declaration], changes: Edit, refusal: Refusal) -> Bool {
  match refusal {
    :named_twice(name) => has_twice(names_in(changes), name)
    :unknown_removal(name) => has_no_repeats(names_in(changes))
      and changes.removals.has(name)
      and not is_declared(current, name)
    :swap_without_node(swap) | :unfit_swap(swap) => has_good_names(current, changes)
      and any at, each in changes.swaps {
        each == swap
          and first_swaps_fit(current, changes, at)
          and match declared_after(current, changes, changes.swaps[..at], swap.node) {
            none => refusal is :swap_without_node(_)
            some(declaration) =>
              refusal is :unfit_swap(_) and not is_swap_of(swap, declaration.parents)
          }
      }
    :problem(problem) => can_be_made(current, changes)
      and any all: List<Declaration> { is_edited(current, changes, all) and is_real(all, problem) }
  }
}

spec fn has_good_names(current: [Declaration], changes: Edit) -> Bool {
  has_no_repeats(names_in(changes))
    and every name in changes.removals { is_declared(current, name) }
}

spec fn names_in(changes: Edit) -> [Text] {
  changes.declarations.map(each => each.name) + changes.removals
}

// Each of the first few swaps fits its node's parents as they then stand.
spec fn first_swaps_fit(current: [Declaration], changes: Edit, count: Int) -> Bool {
  every at, swap in changes.swaps {
    if at < count {
      declared_after(current, changes, changes.swaps[..at], swap.node) is some(declaration)
        and is_swap_of(swap, declaration.parents)
    }
  }
}

spec fn declaration_in(declarations: [Declaration], name: Str) -> Declaration? {
  declarations[try declarations.find_where(each => each.name == name)]
}
