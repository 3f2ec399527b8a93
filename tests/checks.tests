// Ways to make an edit, each of which also checks what has to hold for every such edit.
import lineage { Conflict, Edit, Hierarchy, Mended, Refusal, Report }

// The report on an edit, which has to match its preview.
pub fn report(hierarchy: Hierarchy, changes: Edit) -> Report {
  var edited = copy hierarchy
  previewed = edited.preview(changes)
  expect edited == hierarchy
  expect edited.apply(changes) == previewed
  previewed
}

// Makes an edit that has to match its preview, and the plain edit with the swaps appended.
pub fn mend(edit hierarchy: Hierarchy, changes: Edit) -> Mended {
  var plain = copy hierarchy
  previewed = hierarchy.preview_with_mending(changes)
  mended = hierarchy.apply_with_mending(changes)
  expect mended == previewed
  expect plain.apply(Edit { ..changes, swaps: changes.swaps + mended.swaps }) == mended.report
  expect hierarchy == plain
  mended
}

// The refusal of an edit, which has to match its preview and leave the hierarchy as it was.
pub fn refusal(hierarchy: Hierarchy, changes: Edit) -> Refusal {
  var edited = copy hierarchy
  _ = edited.apply(changes) catch refused {
    expect edited == hierarchy
    expect hierarchy.preview(changes) fails previewed and previewed == refused
    return refused
  }

  panic("it was accepted")
}

// The refusal of an edit that mending can't help, which has to be that of the plain edit.
pub fn refusal_with_mending(hierarchy: Hierarchy, changes: Edit) -> Refusal {
  plain = refusal(hierarchy, changes)
  var edited = copy hierarchy
  expect edited.preview_with_mending(changes) fails previewed and previewed == plain
  expect edited.apply_with_mending(changes) fails refused and refused == plain
  expect edited == hierarchy
  plain
}

pub fn as_conflict(refused: Refusal) -> Conflict {
  :problem(:conflict(found)) = refused else panic("it isn't a conflict")
  found
}
