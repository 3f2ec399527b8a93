// Edits that make the suggested swaps for the caller.
part of lineage

// The swaps that were made for the caller, in sequence, and what the edit changed with their help.
pub data Mended { swaps: List<Swap>, report: Report }

// One line for each swap, and then the report's lines.
Mended is Shown {
  fn text(self) -> Text {
    var lines = @swaps.map(swap => "{swap}")
    report = "{@report}"
    if not report.is_empty() { lines.push(report) }
    lines.join("\n")
  }
}

// Makes an edit, appending the first swap of each conflict until it's accepted. If that never
// happens, it fails as `apply` would, and changes nothing.
pub fn Hierarchy.apply_with_mending(edit self, changes: Edit) -> ignorable Mended fails Refusal {
  claim terminates
  claim if succeeds {
    any retry: Edit {
      retry.swaps == changes.swaps + result.swaps
        and (old self).is_retry(changes, retry)
        and (old self).rebuilt(retry) returns plain
        and identical(self, plain)
        and (old self).preview(retry) returns report
        and report == result.report
    }
  }

  claim if fails { identical(self, old self) }
  claim if (old self).preview(changes) returns _ { succeeds and result.swaps.is_empty() }
  claim if (old self).preview(changes) fails plain {
    if fails refusal { refusal == plain }
  }

  claim if (old self).preview_with_mending(changes) returns previewed {
    succeeds and result == previewed
  }

  claim if (old self).preview_with_mending(changes) fails previewed {
    fails refusal and refusal == previewed
  }

  (after, swaps) = @rebuilt_with_mending(changes)
  report = compare(self, after)
  self = after
  Mended { swaps, report }
}

// The answer or refusal that `apply_with_mending` would give.
pub fn Hierarchy.preview_with_mending(self, changes: Edit) -> Mended fails Refusal {
  claim terminates

  (after, swaps) = @rebuilt_with_mending(changes)
  Mended { swaps, report: compare(self, after) }
}

fn Hierarchy.rebuilt_with_mending(self, changes: Edit) -> (Hierarchy, List<Swap>) fails Refusal {
  claim if succeeds {
    any retry: Edit {
      retry.swaps == changes.swaps + result.1
        and @is_retry(changes, retry)
        and @rebuilt(retry) returns plain
        and identical(result.0, plain)
    }
  }

  claim if fails refusal { @rebuilt(changes) fails plain and plain == refusal }

  spec current = @declarations()
  spec all = current + changes.declarations
  own = changes.swaps.size
  var retry = changes, first_refusal: Refusal? = none
  proof circles_are_unavoidable(all, retry.swaps[own..])
  loop {
    invariant @is_retry(changes, retry)
    invariant match first_refusal {
      some(refusal) => @rebuilt(changes) fails plain and plain == refusal
      none => retry == changes
    }

    invariant has_no_circle(retry.swaps[own..])
    invariant every swap in retry.swaps[own..] { is_rearrangement(all, swap) }
    invariant retry.swaps.size - own < arrangements(all).size
    decreases arrangements(all).size - (retry.swaps.size - own)

    spec tried = retry
    after = @rebuilt(retry) catch refusal {
      original = first_refusal else refusal
      retry.swaps.push(first_swap(refusal) else fail original)

      // The caller's own swaps weren't tried one by one, so it's no circle to undo one of those.
      if go_in_a_circle(retry.swaps[own..]) { fail original }
      if refusal is :problem(:conflict(found)) {
        proof a_suggested_swap_works(current, tried, found, found.swaps[0], retry)
      }

      proof swaps_only_rearrange(current, retry, retry.swaps.size)
      prove retry.swaps[own..] == tried.swaps[own..] + [retry.swaps[tried.swaps.size]]
      proof one_more_without_a_circle(tried.swaps[own..], retry.swaps[own..])
      proof circles_are_unavoidable(all, retry.swaps[own..])
      proof one_more_try(self, changes, tried, retry)
      first_refusal = original
      continue
    }

    return (after, retry.swaps[own..])
  }
}

fn first_swap(refusal: Refusal) -> Swap? {
  :problem(:conflict(found)) = refusal else return none
  try found.swaps.first()
}

// The claims about mending are written in these terms.

// The second edit is the first, with any number of swaps appended.
spec fn is_longer(changes: Edit, retry: Edit) -> Bool {
  retry.declarations == changes.declarations
    and retry.removals == changes.removals
    and changes.swaps.is_prefix_of(retry.swaps)
}

// Each swap that's appended is the first of the conflict that the edit had until then.
pub spec fn Hierarchy.is_retry(self, changes: Edit, retry: Edit) -> Bool {
  is_longer(changes, retry) and every at in changes.swaps.size..retry.swaps.size {
    @suggests(up_to(retry, at), retry.swaps[at])
  }
}

spec fn Hierarchy.suggests(self, changes: Edit, swap: Swap) -> Bool {
  @rebuilt(changes) fails refusal
    and refusal is :problem(:conflict(found))
    and found.swaps.first() == swap
}

// The edit with only its first few swaps.
spec fn up_to(changes: Edit, count: Int) -> Edit {
  require 0 <= count <= changes.swaps.size

  Edit { ..changes, swaps: changes.swaps[..count] }
}
