// Edits that make the suggested swaps for the caller.
part of lineage

// The swaps that were made for the caller, in sequence, and what the edit changed with their help.
pub data Mended { swaps: List<Swap>, report: Report }

// One line for each swap, and then the report's lines.
Mended is Shown {
  fn text(self) -> Text {
    var lines = @swaps.map(swap => "{swap}")
    report = "{@report}"
    if not report.is_empty() { lines.push(report) }
    lines.join("\n")
  }
}

// Makes an edit, appending a swap from each conflict until it's accepted. It takes the first that
// neither puts two parents back as they were before the edit, nor exchanges them a second time. If
// there's none, it fails as `apply` would, and changes nothing.
pub fn Hierarchy.apply_with_mending(edit self, changes: Edit) -> ignorable Mended fails Refusal {
  claim terminates
  claim if succeeds {
    any retry: Edit {
      retry.swaps == changes.swaps + result.swaps
        and (old self).is_retry(changes, retry)
        and (old self).rebuilt(retry) returns plain
        and identical(self, plain)
        and (old self).preview(retry) returns report
        and report == result.report
    }
  }

  claim if succeeds { keeps_reversals(old self, changes, self) }
  claim if succeeds { are_all_new(changes.swaps, result.swaps) }
  claim if fails {
    identical(self, old self) and (old self).cannot_be_mended(changes)
  }

  claim if (old self).preview(changes) returns _ { succeeds and result.swaps.is_empty() }
  claim if (old self).preview(changes) fails plain {
    if fails refusal { refusal == plain }
  }

  claim if (old self).preview_with_mending(changes) returns previewed {
    succeeds and result == previewed
  }

  claim if (old self).preview_with_mending(changes) fails previewed {
    fails refusal and refusal == previewed
  }

  (after, swaps) = @rebuilt_with_mending(changes)
  report = compare(self, after)
  self = after
  Mended { swaps, report }
}

// The answer or refusal that `apply_with_mending` would give.
pub fn Hierarchy.preview_with_mending(self, changes: Edit) -> Mended fails Refusal {
  claim terminates

  (after, swaps) = @rebuilt_with_mending(changes)
  Mended { swaps, report: compare(self, after) }
}

fn Hierarchy.rebuilt_with_mending(self, changes: Edit) -> (Hierarchy, List<Swap>) fails Refusal {
  claim if succeeds {
    any retry: Edit {
      retry.swaps == changes.swaps + result.1
        and @is_retry(changes, retry)
        and @rebuilt(retry) returns plain
        and identical(result.0, plain)
    }
  }

  claim if succeeds { keeps_reversals(self, changes, result.0) }
  claim if succeeds { are_all_new(changes.swaps, result.1) }
  claim if fails refusal { @rebuilt(changes) fails plain and plain == refusal }
  claim if fails { @cannot_be_mended(changes) }

  spec all = @declarations() + changes.declarations
  own = changes.swaps.size
  var retry = changes, first_refusal: Refusal? = none
  loop {
    invariant @is_retry(changes, retry)
    invariant match first_refusal {
      some(refusal) => @rebuilt(changes) fails plain and plain == refusal
      none => retry == changes
    }

    // Each try uses up a pair of parents, and there are only so many.
    decreases parent_pairs(all).size - (retry.swaps.size - own)

    spec tried = retry
    after = @rebuilt(retry) catch refusal {
      original = first_refusal else refusal
      proof a_dead_end_is_final(self, changes, tried)
      retry.swaps.push(@first_swap_left(refusal, retry.swaps) else fail original)
      proof one_more_try(self, changes, tried, retry)
      proof pairs_run_out(self, changes, retry)
      first_refusal = original
      continue
    }

    proof nothing_is_undone(self, changes, retry, after)
    return (after, retry.swaps[own..])
  }
}

// The hierarchy is as it was before the edit, and `earlier` has all of the edit's swaps so far.
fn Hierarchy.first_swap_left(self, refusal: Refusal, earlier: [Swap]) -> Swap? {
  claim result == @first_allowed(refusal, earlier)

  :problem(:conflict(found)) = refusal else return none
  try found.swaps.first_where(swap => {
    not @lists_before(swap.node, swap.second, swap.first)
      and not earlier.any(each => are_of_one_pair(each, swap))
  })
}

// Whether the node has both as parents, in this sequence. They needn't be neighbors.
fn Hierarchy.lists_before(self, node: Str, first: Str, second: Str) -> Bool {
  claim result == comes_before(@stored_parents(node), first, second)

  parents = @nodes[@ids.get(node) else return false].parents
  at = parents.find_where(id => @nodes[id].name == first) else return false
  parents[at + 1..].any(id => @nodes[id].name == second)
}

fn are_of_one_pair(a: Swap, b: Swap) -> Bool {
  a.node == b.node
    and ((a.first == b.first and a.second == b.second)
      or (a.first == b.second and a.second == b.first))
}
