part of lineage

// The parents that the claims on mending speak of are the ones that `parents` gives.
pub proof fn parents_answers_as_stored(hierarchy: Hierarchy, name: Str) {
  require hierarchy.has(name)
  claim hierarchy.parents(name) == hierarchy.stored_parents(name)
}

proof fn one_more_try(hierarchy: Hierarchy, changes: Edit, tried: Edit, retry: Edit) {
  require hierarchy.is_retry(changes, tried), is_longer(tried, retry)
  require retry.swaps.size == tried.swaps.size + 1,
    hierarchy.suggests(tried, retry.swaps[tried.swaps.size])
  claim hierarchy.is_retry(changes, retry)
}

proof fn made_swaps_are_allowed(hierarchy: Hierarchy, changes: Edit, retry: Edit) {
  spec made = retry.swaps[changes.swaps.size..]

  require hierarchy.is_retry(changes, retry)

  claim are_all_new(changes.swaps, made) and every swap in made { not hierarchy.puts_back(swap) }
}

proof fn nothing_is_undone(before: Hierarchy, changes: Edit, retry: Edit, after: Hierarchy) {
  require before.is_retry(changes, retry), after.is_outcome(before.declarations(), retry)
  claim keeps_reversals(before, changes, after)
  claim are_all_new(changes.swaps, retry.swaps[changes.swaps.size..])

  current = before.declarations()
  prove every name: Text, a: Text, b: Text {
    if comes_before(before.stored_parents(name), a, b)
        and declared_after(current, changes, changes.swaps, name) is some(asked)
        and comes_before(asked.parents, b, a) {
      comes_before(after.stored_parents(name), b, a)
    }
  } by {
    other_pairs_keep_their_sequence(current, retry, changes.swaps.size, name, b, a)
    if declared_after(current, retry, retry.swaps, name) is some(last) {
      prove after.follows(last)
      prove after.stored_parents(name) == last.parents
    }
  }
}

// Each node's name, with any two of its parents.
spec fn parent_pairs(all: [Declaration]) -> [(Text, Text, Text)] {
  all.flat_map(each => pairs_in(each))
}

spec fn pairs_in(each: Declaration) -> [(Text, Text, Text)] {
  each.parents.flat_map(a => each.parents.map(b => (each.name, a, b)))
}

proof fn pair_is_listed(all: [Declaration], swap: Swap) {
  require is_of_declared_parents(all, swap)
  claim parent_pairs(all).has((swap.node, swap.first, swap.second))

  each = all.first_where(one => {
    one.name == swap.node and one.parents.has(swap.first) and one.parents.has(swap.second)
  }) else return

  prove each.parents.map(b => (each.name, swap.first, b)).has((swap.node, swap.first, swap.second))
  prove pairs_in(each).has((swap.node, swap.first, swap.second))
}

// Why mending ends.
proof fn pairs_run_out(hierarchy: Hierarchy, changes: Edit, retry: Edit) {
  spec all = hierarchy.declarations() + changes.declarations
  spec made = retry.swaps[changes.swaps.size..]

  require hierarchy.is_retry(changes, retry), made.size > 0

  claim made.size <= parent_pairs(all).size

  current = hierarchy.declarations()
  tried = up_to(retry, retry.swaps.size - 1)
  last = retry.swaps[retry.swaps.size - 1]
  if hierarchy.rebuilt(tried) fails refusal and refusal is :problem(:conflict(found)) {
    a_suggested_swap_works(current, tried, found, last, retry)
  }

  swaps_are_of_declared_parents(current, retry, retry.swaps.size)

  // No pair is exchanged twice, so there can't be more swaps than pairs.
  made_swaps_are_allowed(hierarchy, changes, retry)
  prove every swap in made { parent_pairs(all).has((swap.node, swap.first, swap.second)) } by {
    pair_is_listed(all, swap)
  }

  pigeonhole(made, swap => (swap.node, swap.first, swap.second), parent_pairs(all))
}

// A refusal that leaves no swap to make is where every run of tries ends.
proof fn a_dead_end_is_final(hierarchy: Hierarchy, changes: Edit, tried: Edit) {
  require hierarchy.is_retry(changes, tried)
  claim if hierarchy.rebuilt(tried) fails refusal
      and hierarchy.first_allowed(refusal, tried.swaps) is none {
    hierarchy.cannot_be_mended(changes)
  }

  if hierarchy.rebuilt(tried) fails refusal
      and hierarchy.first_allowed(refusal, tried.swaps) is none {
    prove every other: Edit {
      if hierarchy.is_retry(changes, other) { not (hierarchy.rebuilt(other) returns _) }
    } by {
      count = min(tried.swaps.size, other.swaps.size)
      retries_agree(hierarchy, changes, tried, other, count)
    }
  }
}

proof fn retries_agree(hierarchy: Hierarchy, changes: Edit, a: Edit, b: Edit, count: Int) {
  require hierarchy.is_retry(changes, a), hierarchy.is_retry(changes, b)
  require changes.swaps.size <= count <= min(a.swaps.size, b.swaps.size)
  claim up_to(a, count) == up_to(b, count)
  decreases count

  if count == changes.swaps.size { return }
  retries_agree(hierarchy, changes, a, b, count - 1)
}
