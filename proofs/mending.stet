part of lineage

proof fn one_more_try(hierarchy: Hierarchy, changes: Edit, tried: Edit, retry: Edit) {
  require hierarchy.is_retry(changes, tried), is_longer(tried, retry)
  require retry.swaps.size == tried.swaps.size + 1,
    hierarchy.suggests(tried, retry.swaps[tried.swaps.size])
  claim hierarchy.is_retry(changes, retry)
}

// A try that closes no circle uses up one of the arrangements.
proof fn a_new_arrangement(hierarchy: Hierarchy, changes: Edit, tried: Edit, retry: Edit) {
  spec own = changes.swaps.size

  require is_longer(changes, tried), is_longer(tried, retry)
  require retry.swaps.size == tried.swaps.size + 1,
    hierarchy.suggests(tried, retry.swaps[tried.swaps.size])
  require has_no_circle(tried.swaps[own..]), not ends_in_a_circle(retry.swaps[own..])

  claim has_no_circle(retry.swaps[own..])
  claim retry.swaps.size - own < arrangements(hierarchy.declarations() + changes.declarations).size

  current = hierarchy.declarations()
  swap = retry.swaps[tried.swaps.size]
  if hierarchy.rebuilt(tried) fails refusal and refusal is :problem(:conflict(found)) {
    a_suggested_swap_works(current, tried, found, swap, retry)
  }

  swaps_only_rearrange(current, retry, retry.swaps.size)
  one_more_without_a_circle(tried.swaps[own..], retry.swaps[own..])
  circles_are_unavoidable(current + changes.declarations, retry.swaps[own..])
}

// A refusal that suggests no swap is where every run of first swaps ends.
proof fn a_dead_end_is_final(hierarchy: Hierarchy, changes: Edit, tried: Edit) {
  require hierarchy.is_retry(changes, tried)
  claim if hierarchy.rebuilt(tried) fails refusal and first_swap(refusal) is none {
    hierarchy.cannot_be_mended(changes)
  }

  if hierarchy.rebuilt(tried) fails refusal and first_swap(refusal) is none {
    prove every other: Edit {
      if hierarchy.is_retry(changes, other) { not (hierarchy.rebuilt(other) returns _) }
    } by {
      count = min(tried.swaps.size, other.swaps.size)
      retries_agree(hierarchy, changes, tried, other, count)
    }
  }
}

proof fn retries_agree(hierarchy: Hierarchy, changes: Edit, a: Edit, b: Edit, count: Int) {
  require hierarchy.is_retry(changes, a), hierarchy.is_retry(changes, b)
  require changes.swaps.size <= count <= min(a.swaps.size, b.swaps.size)
  claim up_to(a, count) == up_to(b, count)
  decreases count

  if count == changes.swaps.size { return }
  retries_agree(hierarchy, changes, a, b, count - 1)
}

// Once the swaps have gone in a circle, every further try is like one that was refused.
proof fn a_circle_is_final(hierarchy: Hierarchy, changes: Edit, tried: Edit) {
  require hierarchy.is_retry(changes, tried)
  claim if ends_in_a_circle(tried.swaps[changes.swaps.size..]) {
    hierarchy.cannot_be_mended(changes)
  }

  own = changes.swaps.size
  made = tried.swaps[own..]
  prove every at in 0..made.size {
    if end_alike(made[..at], made) { hierarchy.cannot_be_mended(changes) }
  } by {
    prove every other: Edit {
      if hierarchy.is_retry(changes, other) { not (hierarchy.rebuilt(other) returns _) }
    } by {
      follows_the_circle(hierarchy, changes, tried, own + at, own, other, own)
    }
  }
}

// The circle goes from `start` to the end of `tried`. The other run has got to `reached`, where
// it's like `tried` was at `at`.
proof fn follows_the_circle(
  hierarchy: Hierarchy,
  changes: Edit,
  tried: Edit,
  start: Int,
  at: Int,
  other: Edit,
  reached: Int,
) {
  require hierarchy.is_retry(changes, tried), hierarchy.is_retry(changes, other)
  require changes.swaps.size <= start < tried.swaps.size,
    end_alike(tried.swaps[..start], tried.swaps)
  require changes.swaps.size <= at < tried.swaps.size,
    changes.swaps.size <= reached <= other.swaps.size
  require end_alike(tried.swaps[..at], other.swaps[..reached])
  claim not (hierarchy.rebuilt(other) returns _)
  decreases other.swaps.size - reached

  swap = tried.swaps[at]
  alike_tries_end_alike(hierarchy, up_to(tried, at), up_to(other, reached), swap)
  if reached == other.swaps.size { return }

  next = if at + 1 == tried.swaps.size { start } else { at + 1 }
  follows_the_circle(hierarchy, changes, tried, start, next, other, reached + 1)
}

proof fn alike_tries_end_alike(hierarchy: Hierarchy, a: Edit, b: Edit, swap: Swap) {
  require a.declarations == b.declarations, a.removals == b.removals, end_alike(a.swaps, b.swaps)
  require hierarchy.suggests(a, swap)
  claim not (hierarchy.rebuilt(b) returns _)
  claim every other: Swap {
    if hierarchy.suggests(b, other) { other == swap }
  }

  current = hierarchy.declarations()
  if edited(current, a) returns from_a and edited(current, b) returns from_b {
    alike_swaps_edit_alike(current, a, b, from_a, from_b)
  }
}
