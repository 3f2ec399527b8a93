// What an accepted edit reports.
import lineage { Edit, Hierarchy, OrderChange, Report, Swap }
import ./samples { declare, themes, words }

// The report on an edit, which has to match its preview.
fn report(hierarchy: Hierarchy, changes: Edit) -> Report {
  var edited = copy hierarchy
  previewed = edited.preview(changes)
  expect edited == hierarchy
  expect edited.apply(changes) == previewed
  previewed
}

fn reordered(node: Str, before: Str, after: Str) -> OrderChange {
  OrderChange { node, before: words(before), after: words(after) }
}

const dark_first = Swap {
  node: "phone",
  first: "compact",
  second: "dark",
  parents: ["dark", "compact"],
}

test "a swap reorders its node, and an added node is only listed as added" {
  expect report(themes(), Edit {
    declarations: declare("bedside: night phone"),
    swaps: [dark_first],
  })
    == Report {
      added: ["bedside"],
      orders: [reordered("phone", "phone compact dark base", "phone dark compact base")],
    }
}

test "an edit that changes no answer has an empty report" {
  var hierarchy = themes()
  expect hierarchy.apply(Edit { declarations: declare("base / margin color margin") }) == Report {}
  expect hierarchy.declarations() == themes().declarations()
  expect hierarchy.declaration("base").keys == ["color", "margin"]

  expect report(themes(), Edit {}) == Report {}
  expect report(Hierarchy.new(), Edit {}) == Report {}
  expect report(themes(), Edit { declarations: declare("night: dark compact base") }) == Report {}
  expect "{Report {}}" == ""
}

test "names are reported in sorted order" {
  changes = Edit { declarations: declare("é; b; Z; y: é; x: é"), removals: ["q", "P"] }
  expect "{report(Hierarchy.of(declare("y; q; x; P")), changes)}" == """
    added Z
    added b
    added é
    removed P
    removed q
    order of x: from [x] to [x, é]
    order of y: from [y] to [y, é]
    """
}
