// Edits that make the suggested swaps for the caller.
part of lineage

// The swaps that were made for the caller, in sequence, and what the edit changed with their help.
pub data Mended { swaps: List<Swap>, report: Report }

// One line for each swap, and then the report's lines.
Mended is Shown {
  fn text(self) -> Text {
    var lines = @swaps.map(swap => "{swap}")
    report = "{@report}"
    if not report.is_empty() { lines.push(report) }
    lines.join("\n")
  }
}

// Makes an edit, appending the first swap of each conflict until it's accepted. If that never
// happens, it fails as `apply` would, and changes nothing.
pub fn Hierarchy.apply_with_mending(edit self, changes: Edit) -> ignorable Mended fails Refusal {
  (after, swaps) = @rebuilt_with_mending(changes)
  report = compare(self, after)
  self = after
  Mended { swaps, report }
}

// The answer or refusal that `apply_with_mending` would give.
pub fn Hierarchy.preview_with_mending(self, changes: Edit) -> Mended fails Refusal {
  (after, swaps) = @rebuilt_with_mending(changes)
  Mended { swaps, report: compare(self, after) }
}

fn Hierarchy.rebuilt_with_mending(self, changes: Edit) -> (Hierarchy, List<Swap>) fails Refusal {
  own = changes.swaps.size
  var retry = changes, first_refusal: Refusal? = none
  loop {
    after = @rebuilt(retry) catch refusal {
      original = first_refusal else refusal
      retry.swaps.push(first_swap(refusal) else fail original)

      // The caller's own swaps weren't tried one by one, so it's no circle to undo one of those.
      if go_in_a_circle(retry.swaps[own..]) { fail original }
      first_refusal = original
      continue
    }

    return (after, retry.swaps[own..])
  }
}

fn first_swap(refusal: Refusal) -> Swap? {
  :problem(:conflict(found)) = refusal else return none
  try found.swaps.first()
}

// Whether the swaps leave each of their nodes as they had already left it at some earlier point. A
// try depends on nothing else, so the same tries would follow forever. It's not enough that one
// swap is undone, since other nodes may have changed in between.
fn go_in_a_circle(swaps: [Swap]) -> Bool {
  var latest = Map<Text, List<Text>>()
  for swap in swaps { latest[swap.node] = swap.parents }
  var different = Set.of(latest.keys())
  for swap in swaps {
    if different.is_empty() { return true }
    if swap.parents == latest[swap.node] {
      different.swap_remove(swap.node)
    } else {
      different.add(swap.node)
    }
  }

  false
}
