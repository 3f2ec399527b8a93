// Why mending ends: there are only so many ways to arrange the nodes' parents, so a long enough run
// of swaps has to come back to one of them.
part of circles

pub spec fn has_no_circle(swaps: [Swap]) -> Bool {
  every j in 0..=swaps.size {
    every i in 0..j { not end_alike(swaps[..i], swaps[..j]) }
  }
}

pub proof fn one_more_without_a_circle(swaps: [Swap], longer: [Swap]) {
  require has_no_circle(swaps), swaps.is_prefix_of(longer), longer.size == swaps.size + 1
  require not ends_in_a_circle(longer)
  claim has_no_circle(longer)
}

// The swap gives a declared node as many parents as it was declared with, and no new one.
pub spec fn is_rearrangement(all: [Declaration], swap: Swap) -> Bool {
  swap.parents.size > 0 and any each in all {
    each.name == swap.node and has_same_items(each.parents, swap.parents)
  }
}

pub spec fn has_same_items(list: [Text], other: [Text]) -> Bool {
  other.size == list.size and every item in other { list.has(item) }
}

pub proof fn circles_are_unavoidable(all: [Declaration], swaps: [Swap]) {
  require has_no_circle(swaps), every swap in swaps { is_rearrangement(all, swap) }
  claim swaps.size < arrangements(all).size

  counts = range_list(0, swaps.size + 1)
  prove every j in 0..=swaps.size {
    every i in 0..j { arrangement(all, swaps[..i]) != arrangement(all, swaps[..j]) }
  }

  prove every count in 0..=swaps.size {
    arrangements(all).has(arrangement(all, swaps[..count]))
  } by {
    arrangement_is_listed(all, swaps[..count])
  }

  pigeonhole(
    counts,
    count => arrangement(all, swaps[..count.clamp(0, swaps.size)]),
    arrangements(all),
  )
}

// The parents that the swaps give each node, with an empty list for one that they don't touch.
spec fn arrangement(all: [Declaration], swaps: [Swap]) -> [[Text]] {
  opaque

  all.map(each => last_parents(swaps, each.name) else [])
}

// This has every arrangement, and a great many other lists.
pub spec fn arrangements(all: [Declaration]) -> [[[Text]]] {
  opaque

  lists_of(parent_choices(all), all.size)
}

spec fn parent_choices(all: [Declaration]) -> [[Text]] {
  all.flat_map(each => lists_of(each.parents, each.parents.size)) + [[]]
}

// Every list of this size that has only these items.
spec fn lists_of<T: Exact>(items: [T], size: Int) -> [[T]] {
  decreases size

  if size <= 0 { return [[]] }
  lists_of(items, size - 1).flat_map(list => items.map(item => list + [item]))
}

proof fn is_listed<T: Exact>(items: [T], list: [T]) {
  require every item in list { items.has(item) }
  claim lists_of(items, list.size).has(list)
  decreases list.size

  last = list.last() else return
  start = list[..list.size - 1]
  is_listed(items, start)
  prove list == start + [last]
}

proof fn arrangement_is_listed(all: [Declaration], swaps: [Swap]) {
  require every swap in swaps { is_rearrangement(all, swap) }
  claim arrangements(all).has(arrangement(all, swaps))

  prove every swap in swaps { parent_choices(all).has(swap.parents) } by {
    if all.first_where(each => has_same_items(each.parents, swap.parents)) is some(declaration) {
      is_listed(declaration.parents, swap.parents)
    }
  }

  is_listed(parent_choices(all), arrangement(all, swaps))
}
