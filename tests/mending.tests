// Edits that make the suggested swaps for the caller.
import lineage { Edit, Hierarchy, Mended, Report }
import ./checks { as_conflict, mend, refusal, refusal_with_mending, report }
import ./samples { conflict_in, declare, reordered, resupplied, swap_in, themes, themes_with }

// Which swaps are made.

test "an edit with no conflict needs no swaps" {
  var hierarchy = themes()
  expect mend(edit hierarchy, Edit { declarations: declare("print: compact") })
    == Mended { swaps: [], report: Report { added: ["print"] } }
}

test "the first of a conflict's swaps is made" {
  var hierarchy = themes()
  changes = Edit { declarations: declare("bedside: night phone") }
  _ = hierarchy.preview_with_mending(changes)
  expect hierarchy.parents("phone") == ["compact", "dark"]

  mended = mend(edit hierarchy, changes)
  expect mended.swaps == [swap_in("phone", "compact", "dark", "dark compact")]
  expect mended.report == Report {
    added: ["bedside"],
    orders: [reordered("phone compact dark base", "phone dark compact base")],
  }
}

test "each theme that needs a swap gets one, and the caller's own aren't returned" {
  var hierarchy = themes()
  hierarchy.add(declare("tablet: compact dark")[0])
  swaps = ["phone", "tablet"].map(name => swap_in(name, "compact", "dark", "dark compact"))
  own = each(0, 1, 2)
  changes = Edit { declarations: declare("dark: compact / color"), swaps: swaps[..own] }
  mended = mend(edit hierarchy, changes)
  expect mended.swaps == swaps[own..]
  expect mended.report == Report {
    orders: [
      reordered("dark base", "dark compact base"),
      reordered("phone compact dark base", "phone dark compact base"),
      reordered("tablet compact dark base", "tablet dark compact base"),
    ],
    suppliers: [resupplied("dark", "margin", "base", "compact base")],
  }
}

test "a conflict that a swap causes is mended too" {
  var hierarchy = Hierarchy.of(declare("X; Y; A: X Y; B: Y X; D: B Y X"))
  mended = mend(edit hierarchy, Edit { declarations: declare("C: A B") })
  expect mended.swaps == [swap_in("B", "Y", "X", "X Y"), swap_in("D", "Y", "X", "B X Y")]
  expect mended.report == Report {
    added: ["C"],
    orders: [reordered("B Y X", "B X Y"), reordered("D B Y X", "D B X Y")],
  }

  expect hierarchy.parents("D") == ["B", "X", "Y"]
}

test "an unrelated profile's name doesn't decide which theme is changed" {
  name = each("alice", "zoe")
  var hierarchy =
    themes_with("{name}: phone" + each("", "; extra; office: night dark extra compact"))
  mended = mend(edit hierarchy, Edit { declarations: declare("bedside: night phone") })
  expect mended.swaps == [swap_in("phone", "compact", "dark", "dark compact")]
  expect mended.report == Report {
    added: ["bedside"],
    orders: [
      reordered("{name} phone compact dark base", "{name} phone dark compact base"),
      reordered("phone compact dark base", "phone dark compact base"),
    ].sorted_by(change => change.node[..]),
  }
}

test "conflicts are mended by name, and not in the sequence that they were declared" {
  var hierarchy = themes()
  declarations = declare("zoo: base dark; attic: night phone")
  expect as_conflict(refusal(hierarchy, Edit { declarations })).node == "attic"
  expect conflict_in(hierarchy.declarations() + declarations)?.node == "zoo"
  expect mend(edit hierarchy, Edit { declarations }) == Mended {
    swaps: [
      swap_in("phone", "compact", "dark", "dark compact"),
      swap_in("zoo", "base", "dark", "dark base"),
    ],
    report: Report {
      added: ["attic", "zoo"],
      orders: [reordered("phone compact dark base", "phone dark compact base")],
    },
  }
}

test "a node that's redeclared with the same parents can be swapped, and keeps its new keys" {
  var hierarchy = themes()
  changes = Edit { declarations: declare("night: dark compact / font; bedside: phone night") }
  expect mend(edit hierarchy, changes) == Mended {
    swaps: [swap_in("night", "dark", "compact", "compact dark")],
    report: Report {
      added: ["bedside"],
      orders: [reordered("night dark compact base", "night compact dark base")],
      suppliers: [resupplied("night", "font", "", "night")],
    },
  }

  expect hierarchy.declaration("night") == declare("night: compact dark / font")[0]
}

test "a theme that the edit removes needs no swap" {
  declarations = declare("dark: compact / color")
  dark = reordered("dark base", "dark compact base")
  margin = resupplied("dark", "margin", "base", "compact base")
  var hierarchy = themes()
  expect mend(edit hierarchy, Edit { declarations, removals: ["phone"] }) == Mended {
    swaps: [],
    report: Report { removed: ["phone"], orders: [dark], suppliers: [margin] },
  }

  hierarchy = themes()
  expect mend(edit hierarchy, Edit { declarations, removals: ["night"] }) == Mended {
    swaps: [swap_in("phone", "compact", "dark", "dark compact")],
    report: Report {
      removed: ["night"],
      orders: [dark, reordered("phone compact dark base", "phone dark compact base")],
      suppliers: [margin],
    },
  }
}

// Passing over a swap that would put two parents back.

test "a swap that would take back the caller's change is passed over" {
  var hierarchy = themes_with("desk: dark compact; wall: desk night")
  in_desk = swap_in("desk", "dark", "compact", "compact dark")
  changes = each(
    Edit { declarations: declare("night: compact dark") },
    Edit { swaps: [swap_in("night", "dark", "compact", "compact dark")] },
  )

  expect hierarchy.preview(changes) fails :problem(:conflict(found))
    and found.node == "wall"
    and found.swaps == [swap_in("night", "compact", "dark", "dark compact"), in_desk]

  mended = mend(edit hierarchy, changes)
  expect mended.swaps == [in_desk]
  expect mended.report == Report {
    orders: [
      reordered("desk dark compact base", "desk compact dark base"),
      reordered("night dark compact base", "night compact dark base"),
      reordered("wall desk night dark compact base", "wall desk night compact dark base"),
    ],
  }
}

test "an edit is refused if the only swap would take it back" {
  hierarchy = themes_with("extra; office: night dark extra compact")
  changes = Edit { declarations: declare("night: compact dark") }
  found = as_conflict(refusal_with_mending(hierarchy, changes))
  expect found.node == "office"
  expect found.swaps == [swap_in("night", "compact", "dark", "dark compact")]
}

test "two parents aren't put back, even if they weren't neighbors" {
  hierarchy = Hierarchy.of(declare("X; M; Y; A: X M Y; B: A X M Y"))
  found = as_conflict(refusal_with_mending(hierarchy, Edit { declarations: declare("A: Y X") }))
  expect found.swaps == [swap_in("A", "Y", "X", "X Y")]
}

test "a new node has nothing to be put back" {
  var hierarchy = themes()
  expect mend(edit hierarchy, Edit { declarations: declare("site: base dark") }) == Mended {
    swaps: [swap_in("site", "base", "dark", "dark base")],
    report: Report { added: ["site"] },
  }
}

// Passing over a swap that would exchange two parents again.

test "two nodes don't swap a shared ancestor back and forth" {
  // C and D would each swap E's parents, and so undo each other's work.
  var hierarchy = Hierarchy.of(declare("X; Y; A: Y X; B: X Y"))
  expect mend(edit hierarchy, Edit { declarations: declare("C: A E; D: B E; E: X Y") }).swaps
    == [swap_in("E", "X", "Y", "Y X"), swap_in("B", "X", "Y", "Y X")]
}

test "an edit is refused once its swaps are used up, however many were made" {
  declarations = declare("X; Y; A: E X Y; B: D E X Y; C: E F Y X; D: Y X; E: X Y; F: Y X")
  expect as_conflict(refusal_with_mending(Hierarchy.new(), Edit { declarations })).node == "B"
}

test "a swap isn't undone, even if another node has changed since" {
  // The swaps are in C and then in B, after which only undoing one of them would help.
  hierarchy = Hierarchy.of(declare("X; Y; A: X Y; B: Y X"))
  changes = Edit { declarations: declare("C: B X Y; D: A B") }
  expect as_conflict(refusal_with_mending(hierarchy, changes)).node == "C"
}

test "two parents that the caller swapped aren't swapped again, either way" {
  var hierarchy = Hierarchy.of(declare("X; Y; A: X Y; B: A X Y"))
  there = swap_in("B", "X", "Y", "A Y X")
  back = swap_in("B", "Y", "X", "A X Y")
  expect mend(edit hierarchy, Edit { swaps: [there, back, there] }).swaps
    == [swap_in("A", "X", "Y", "Y X")]

  // B ends as it started, so its swap would put nothing back.
  changes = Edit { declarations: declare("A: X Y"), swaps: [back, there] }
  expect as_conflict(refusal_with_mending(hierarchy, changes)).swaps[0] == back
}

// What a refusal says.

test "a conflict with no swaps is refused" {
  changes = Edit { declarations: declare("site: base dark compact") }
  found = as_conflict(refusal_with_mending(themes(), changes))
  expect found.node == "site" and found.swaps.is_empty()
}

test "the refusal is that of the first try" {
  declarations = declare("bedside: night phone; site: base dark compact")
  found = as_conflict(refusal_with_mending(themes(), Edit { declarations }))
  expect found.node == "bedside" and found.swaps.map(each => each.node) == ["phone", "night"]
}

test "an edit is refused if its first swap leads nowhere, even though the second would work" {
  hierarchy = themes_with("extra; office: phone compact extra dark")
  declarations = declare("bedside: night phone")
  in_night = swap_in("night", "dark", "compact", "compact dark")
  found = as_conflict(refusal_with_mending(hierarchy, Edit { declarations }))
  expect found.node == "bedside"
  expect found.swaps == [swap_in("phone", "compact", "dark", "dark compact"), in_night]
  expect report(hierarchy, Edit { declarations, swaps: [in_night] }) == Report {
    added: ["bedside"],
    orders: [reordered("night dark compact base", "night compact dark base")],
  }
}

test "any other refusal is left as it is" {
  expect refusal_with_mending(themes(), Edit { removals: ["dark"] })
    == :problem(:unknown_parent("night", "dark"))
  expect refusal_with_mending(themes(), Edit { removals: ["ghost"] }) == :unknown_removal("ghost")

  stale = swap_in("phone", "dark", "compact", "compact dark")
  changes = Edit { declarations: declare("bedside: night phone"), swaps: [stale] }
  expect refusal_with_mending(themes(), changes) == :unfit_swap(stale)
}

// How a mended edit is printed.

fn printed(declarations: Str) -> Text {
  "{themes().preview_with_mending(Edit { declarations: declare(declarations) })}"
}

test "each swap has a line, and the report's lines follow" {
  expect printed("bedside: night phone") == """
    in phone, list dark before compact
    added bedside
    order of phone: from [phone, compact, dark, base] to [phone, dark, compact, base]
    """

  expect printed("a: base dark; b: base compact") == """
    in a, list dark before base
    in b, list compact before base
    added a
    added b
    """
}

test "there's no blank line where there are no swaps, or the report is empty" {
  expect printed("print: compact") == "added print"
  expect printed("night: dark base compact") == "in night, list compact before base"
  expect printed("night: dark compact") == ""
}
