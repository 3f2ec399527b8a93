// Edits that make the suggested swaps for the caller.
part of lineage

// The swaps that were made for the caller, in sequence, and what the edit changed with their help.
pub data Mended { swaps: List<Swap>, report: Report }

// One line for each swap, and then the report's lines.
Mended is Shown {
  fn text(self) -> Text {
    var lines = @swaps.map(swap => "{swap}")
    report = "{@report}"
    if not report.is_empty() { lines.push(report) }
    lines.join("\n")
  }
}

// Makes an edit, appending the first swap of each conflict until it's accepted. If that never
// happens, it fails as `apply` would, and changes nothing.
pub fn Hierarchy.apply_with_mending(edit self, changes: Edit) -> ignorable Mended fails Refusal {
  claim terminates

  (after, swaps) = @rebuilt_with_mending(changes)
  report = compare(self, after)
  self = after
  Mended { swaps, report }
}

// The answer or refusal that `apply_with_mending` would give.
pub fn Hierarchy.preview_with_mending(self, changes: Edit) -> Mended fails Refusal {
  claim terminates

  (after, swaps) = @rebuilt_with_mending(changes)
  Mended { swaps, report: compare(self, after) }
}

fn Hierarchy.rebuilt_with_mending(self, changes: Edit) -> (Hierarchy, List<Swap>) fails Refusal {
  spec current = @declarations()
  spec all = current + changes.declarations
  own = changes.swaps.size
  var retry = changes, first_refusal: Refusal? = none
  proof circles_are_unavoidable(all, retry.swaps[own..])
  loop {
    invariant is_longer(changes, retry)
    invariant has_no_circle(retry.swaps[own..])
    invariant every swap in retry.swaps[own..] { is_rearrangement(all, swap) }
    invariant retry.swaps.size - own < arrangements(all).size
    decreases arrangements(all).size - (retry.swaps.size - own)

    spec tried = retry
    after = @rebuilt(retry) catch refusal {
      original = first_refusal else refusal
      retry.swaps.push(first_swap(refusal) else fail original)

      // The caller's own swaps weren't tried one by one, so it's no circle to undo one of those.
      if go_in_a_circle(retry.swaps[own..]) { fail original }
      if refusal is :problem(:conflict(found)) {
        proof a_suggested_swap_works(current, tried, found, found.swaps[0], retry)
      }

      proof swaps_only_rearrange(current, retry, retry.swaps.size)
      prove retry.swaps[own..] == tried.swaps[own..] + [retry.swaps[tried.swaps.size]]
      proof one_more_without_a_circle(tried.swaps[own..], retry.swaps[own..])
      proof circles_are_unavoidable(all, retry.swaps[own..])
      first_refusal = original
      continue
    }

    return (after, retry.swaps[own..])
  }
}

fn first_swap(refusal: Refusal) -> Swap? {
  :problem(:conflict(found)) = refusal else return none
  try found.swaps.first()
}

// The claims about mending are written in these terms.

// The second edit is the first, with any number of swaps appended.
spec fn is_longer(changes: Edit, retry: Edit) -> Bool {
  retry.declarations == changes.declarations
    and retry.removals == changes.removals
    and changes.swaps.is_prefix_of(retry.swaps)
}
