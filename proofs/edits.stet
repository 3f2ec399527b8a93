// Why a suggested swap fits an edit, and what swaps can do to a list of parents. A private lemma
// isn't listed or reviewed as a claim, so those that should be are `internal`.
part of lineage

// If an edit is refused for a conflict, and repeated with one of its swaps appended, then that swap
// fits, and the conflict's node has an order.
internal proof fn a_suggested_swap_works(
  current: [Declaration],
  changes: Edit,
  conflict: Conflict,
  swap: Swap,
  retry: Edit,
) {
  require is_first_fault(current, changes, :problem(:conflict(conflict))), conflict.swaps.has(swap)
  require retry.declarations == changes.declarations,
    retry.removals == changes.removals,
    retry.swaps == changes.swaps + [swap]
  claim can_be_made(current, retry)
  claim every again: List<Declaration> {
    if is_edited(current, retry, again) { has_order(again, conflict.node) }
  }

  prove every all: List<Declaration> {
    if is_edited(current, changes, all) and is_real(all, :conflict(conflict)) {
      can_be_made(current, retry) and every again: List<Declaration> {
        if is_edited(current, retry, again) { has_order(again, conflict.node) }
      }
    }
  } by {
    one_more_swap(current, changes, all, swap, retry)
    prove every again: List<Declaration> {
      if is_edited(current, retry, again) { has_order(again, conflict.node) }
    } by {
      there_is_one_outcome(current, retry, again, with_swap(all, swap))
    }
  }
}

proof fn one_more_swap(
  current: [Declaration],
  changes: Edit,
  all: [Declaration],
  swap: Swap,
  retry: Edit,
) {
  require can_be_made(current, changes),
    is_edited(current, changes, all),
    is_swap_of(swap, parents_of(all, swap.node))
  require retry.declarations == changes.declarations,
    retry.removals == changes.removals,
    retry.swaps == changes.swaps + [swap]
  claim can_be_made(current, retry) and is_edited(current, retry, with_swap(all, swap))

  prove every at in 0..=changes.swaps.size { retry.swaps[..at] == changes.swaps[..at] }
  prove declaration_in(all, swap.node) is some(declaration)
    and is_swap_of(swap, declaration.parents)
  prove first_swaps_fit(current, retry, retry.swaps.size)
  prove is_sorted_by_name(with_swap(all, swap))
}

// So where a claim says that some list is the edit's outcome, there's only the one that it can
// mean.
internal proof fn there_is_one_outcome(
  current: [Declaration],
  changes: Edit,
  a: [Declaration],
  b: [Declaration],
) {
  require is_edited(current, changes, a), is_edited(current, changes, b)
  claim a == b

  prove every each in a { declaration_in(a, each.name) == each and b.has(each) }
  prove every each in b { declaration_in(b, each.name) == each and a.has(each) }

  same_members_sorted(a, b, (x, y) => x.name < y.name)
}

// The swap's two parents, and all in its list, are among those that its node was declared with. So
// mending has only so many pairs to exchange.
spec fn is_of_declared_parents(all: [Declaration], swap: Swap) -> Bool {
  swap.parents.has(swap.first) and swap.parents.has(swap.second) and any each in all {
    each.name == swap.node and has_only(swap.parents, each.parents)
  }
}

spec fn has_only(list: [Text], items: [Text]) -> Bool {
  every item in list { items.has(item) }
}

internal proof fn swaps_are_of_declared_parents(current: [Declaration], changes: Edit, count: Int) {
  require can_be_made(current, changes), 0 <= count <= changes.swaps.size
  claim every swap in changes.swaps[..count] {
    is_of_declared_parents(current + changes.declarations, swap)
  }

  decreases count

  if count == 0 { return }
  swaps_are_of_declared_parents(current, changes, count - 1)
  swap = changes.swaps[count - 1]
  earlier = changes.swaps[..count - 1]
  all = current + changes.declarations
  declaration = declared_after(current, changes, earlier, swap.node) else return
  prove any each in all {
    each.name == swap.node and has_only(declaration.parents, each.parents)
  }
}

// Two parents stay in sequence through the swaps from `start` on, if none of those exchanges them.
internal proof fn other_pairs_keep_their_sequence(
  current: [Declaration],
  changes: Edit,
  start: Int,
  name: Text,
  first: Text,
  second: Text,
) {
  require can_be_made(current, changes), 0 <= start <= changes.swaps.size
  require declared_after(current, changes, changes.swaps[..start], name) is some(declaration)
    and comes_before(declaration.parents, first, second)
  require every swap in changes.swaps[start..] {
    not (swap.node == name and swap.first == first and swap.second == second)
  }

  claim declared_after(current, changes, changes.swaps, name) is some(last)
    and comes_before(last.parents, first, second)
  decreases changes.swaps.size - start

  swap = changes.swaps.get(start) else return
  earlier = declared_after(current, changes, changes.swaps[..start], name) else return
  if swap.node == name { a_swap_moves_one_pair(swap, earlier.parents, first, second) }
  other_pairs_keep_their_sequence(current, changes, start + 1, name, first, second)
}

proof fn a_swap_moves_one_pair(swap: Swap, parents: [Text], first: Text, second: Text) {
  require is_swap_of(swap, parents), comes_before(parents, first, second)
  require swap.first != first or swap.second != second
  claim comes_before(swap.parents, first, second)
}
