// Edits that make the suggested swaps for the caller.
part of lineage

// The swaps that were made for the caller, in sequence, and what the edit changed with their help.
pub data Mended { swaps: List<Swap>, report: Report }

// One line for each swap, and then the report's lines.
Mended is Shown {
  fn text(self) -> Text {
    var lines = @swaps.map(swap => "{swap}")
    report = "{@report}"
    if not report.is_empty() { lines.push(report) }
    lines.join("\n")
  }
}

// Makes an edit, appending the first swap of each conflict until it's accepted. If that never
// happens, it fails as `apply` would, and changes nothing.
pub fn Hierarchy.apply_with_mending(edit self, changes: Edit) -> ignorable Mended fails Refusal {
  claim terminates
  claim if succeeds {
    any retry: Edit {
      retry.swaps == changes.swaps + result.swaps
        and (old self).is_retry(changes, retry)
        and (old self).rebuilt(retry) returns plain
        and identical(self, plain)
        and (old self).preview(retry) returns report
        and report == result.report
    }
  }

  claim if succeeds { keeps_reversals(old self, changes, self) }
  claim if succeeds { are_all_new(changes.swaps, result.swaps) }
  claim if fails {
    identical(self, old self) and (old self).cannot_be_mended(changes)
  }

  claim if (old self).preview(changes) returns _ { succeeds and result.swaps.is_empty() }
  claim if (old self).preview(changes) fails plain {
    if fails refusal { refusal == plain }
  }

  claim if (old self).preview_with_mending(changes) returns previewed {
    succeeds and result == previewed
  }

  claim if (old self).preview_with_mending(changes) fails previewed {
    fails refusal and refusal == previewed
  }

  (after, swaps) = @rebuilt_with_mending(changes)
  report = compare(self, after)
  self = after
  Mended { swaps, report }
}

// The answer or refusal that `apply_with_mending` would give.
pub fn Hierarchy.preview_with_mending(self, changes: Edit) -> Mended fails Refusal {
  claim terminates

  (after, swaps) = @rebuilt_with_mending(changes)
  Mended { swaps, report: compare(self, after) }
}

fn Hierarchy.rebuilt_with_mending(self, changes: Edit) -> (Hierarchy, List<Swap>) fails Refusal {
  claim if succeeds {
    any retry: Edit {
      retry.swaps == changes.swaps + result.1
        and @is_retry(changes, retry)
        and @rebuilt(retry) returns plain
        and identical(result.0, plain)
    }
  }

  claim if fails refusal { @rebuilt(changes) fails plain and plain == refusal }
  claim if fails { @cannot_be_mended(changes) }

  spec all = @declarations() + changes.declarations
  own = changes.swaps.size
  var retry = changes, first_refusal: Refusal? = none
  loop {
    invariant @is_retry(changes, retry)
    invariant match first_refusal {
      some(refusal) => @rebuilt(changes) fails plain and plain == refusal
      none => retry == changes
    }

    // Each try has had another arrangement of the parents, and there are only so many.
    invariant has_no_circle(retry.swaps[own..])
    decreases arrangements(all).size - (retry.swaps.size - own)

    spec tried = retry
    after = @rebuilt(retry) catch refusal {
      original = first_refusal else refusal
      proof a_dead_end_is_final(self, changes, tried)
      retry.swaps.push(first_swap(refusal) else fail original)
      proof one_more_try(self, changes, tried, retry)
      proof a_circle_is_final(self, changes, retry)

      // The caller's own swaps weren't tried one by one, so it's no circle to undo one of those.
      if go_in_a_circle(retry.swaps[own..]) { fail original }
      proof a_new_arrangement(self, changes, tried, retry)
      first_refusal = original
      continue
    }

    return (after, retry.swaps[own..])
  }
}

fn first_swap(refusal: Refusal) -> Swap? {
  :problem(:conflict(found)) = refusal else return none
  try found.swaps.first()
}

// The claims about mending are written in these terms.

// Any two parents that the edit itself reversed are still reversed once it has been mended.
pub spec fn keeps_reversals(before: Hierarchy, changes: Edit, after: Hierarchy) -> Bool {
  every name: Text, a: Text, b: Text {
    if comes_before(before.stored_parents(name), a, b)
        and declared_after(before.declarations(), changes, changes.swaps, name) is some(asked)
        and comes_before(asked.parents, b, a) {
      comes_before(after.stored_parents(name), b, a)
    }
  }
}

// No swap that was made exchanges the same two parents as one before it, the caller's included. So
// there are no more of them than there are pairs of parents.
pub spec fn are_all_new(own: [Swap], made: [Swap]) -> Bool {
  every at, swap in made { not have_exchanged(own + made[..at], swap) }
}

spec fn have_exchanged(swaps: [Swap], swap: Swap) -> Bool {
  any each in swaps {
    each.node == swap.node
      and ((each.first == swap.first and each.second == swap.second)
        or (each.first == swap.second and each.second == swap.first))
  }
}

// What `parents` answers. A name that isn't declared has none.
spec fn Hierarchy.stored_parents(self, name: Str) -> [Text] {
  id = @ids.get(name) else return []
  renamed(names_of(@nodes), @nodes[id].parents)
}

// The second edit is the first, with any number of swaps appended.
spec fn is_longer(changes: Edit, retry: Edit) -> Bool {
  retry.declarations == changes.declarations
    and retry.removals == changes.removals
    and changes.swaps.is_prefix_of(retry.swaps)
}

// Each swap that's appended is the first of the conflict that the edit had until then.
pub spec fn Hierarchy.is_retry(self, changes: Edit, retry: Edit) -> Bool {
  is_longer(changes, retry) and every at in changes.swaps.size..retry.swaps.size {
    @suggests(up_to(retry, at), retry.swaps[at])
  }
}

// However long the first swaps were appended, the edit would never be accepted.
pub spec fn Hierarchy.cannot_be_mended(self, changes: Edit) -> Bool {
  every retry: Edit {
    if @is_retry(changes, retry) { not (@rebuilt(retry) returns _) }
  }
}

spec fn Hierarchy.suggests(self, changes: Edit, swap: Swap) -> Bool {
  if @rebuilt(changes) fails refusal {
    return refusal is :problem(:conflict(found)) and found.swaps.first() == swap
  }

  false
}

// The edit with only its first few swaps.
spec fn up_to(changes: Edit, count: Int) -> Edit {
  require 0 <= count <= changes.swaps.size

  Edit { ..changes, swaps: changes.swaps[..count] }
}
