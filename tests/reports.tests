// What an accepted edit reports.
import lineage { Declaration, Edit, Hierarchy, Report, Swap }
import random
import ./checks { report }
import ./model
import ./samples { declare, each_random_node, reordered, resupplied, themes }

const dark_first = Swap {
  node: "phone",
  first: "compact",
  second: "dark",
  parents: ["dark", "compact"],
}

test "a swap reorders its node, and an added node is only listed as added" {
  expect report(themes(), Edit {
    declarations: declare("bedside: night phone"),
    swaps: [dark_first],
  })
    == Report {
      added: ["bedside"],
      orders: [reordered("phone compact dark base", "phone dark compact base")],
    }
}

test "a new key changes the suppliers of each descendant, even behind the first" {
  hierarchy = themes()
  expect report(hierarchy, Edit { declarations: declare("compact: base / color margin") })
    == Report {
      suppliers: [
        resupplied("compact", "color", "base", "compact base"),
        resupplied("night", "color", "dark base", "dark compact base"),
        resupplied("phone", "color", "dark base", "compact dark base"),
      ],
    }

  expect hierarchy.supplier("phone", "color") == "dark"
}

test "a descendant that stays the same isn't reported" {
  changes = Edit { declarations: declare("dark: compact / color"), swaps: [dark_first] }
  expect report(themes(), changes) == Report {
    orders: [
      reordered("dark base", "dark compact base"),
      reordered("phone compact dark base", "phone dark compact base"),
    ],
    suppliers: [resupplied("dark", "margin", "base", "compact base")],
  }
}

test "a removed node is only listed as removed" {
  changes = Edit { declarations: declare("night: compact"), removals: ["phone", "dark"] }
  expect report(themes(), changes) == Report {
    removed: ["dark", "phone"],
    orders: [reordered("night dark compact base", "night compact base")],
    suppliers: [resupplied("night", "color", "dark base", "base")],
  }
}

test "a key can be left with no suppliers" {
  changes = Edit { declarations: declare("a: b / k; b") }
  expect "{report(Hierarchy.of(declare("a / k; b: a")), changes)}" == """
    order of a: from [a] to [a, b]
    order of b: from [b, a] to [b]
    suppliers of k for b: from [a] to none
    """
}

test "suppliers that only change places are reported, by name and then key" {
  hierarchy = Hierarchy.of(declare("X / z Z x; Y / Z z; B: X Y; A: B"))
  expect report(hierarchy, Edit { declarations: declare("B: Y X") }).suppliers == [
    resupplied("A", "Z", "X Y", "Y X"),
    resupplied("A", "z", "X Y", "Y X"),
    resupplied("B", "Z", "X Y", "Y X"),
    resupplied("B", "z", "X Y", "Y X"),
  ]
}

test "an edit that changes no answer has an empty report" {
  var hierarchy = themes()
  expect hierarchy.apply(Edit { declarations: declare("base / margin color margin") }) == Report {}
  expect hierarchy.declarations() == themes().declarations()
  expect hierarchy.declaration("base").keys == ["color", "margin"]

  expect report(themes(), Edit {}) == Report {}
  expect report(Hierarchy.new(), Edit {}) == Report {}
  expect report(themes(), Edit { declarations: declare("night: dark compact base") }) == Report {}
  expect "{Report {}}" == ""
}

test "names are reported in sorted order" {
  changes = Edit { declarations: declare("é; b; Z; y: é; x: é"), removals: ["q", "P"] }
  expect "{report(Hierarchy.of(declare("y; q; x; P")), changes)}" == """
    added Z
    added b
    added é
    removed P
    removed q
    order of x: from [x] to [x, é]
    order of y: from [y] to [y, é]
    """
}

test "a key that two parents share is reported, whether they have eight keys or nine" {
  a = each("k1 ", "") + "k2 k3 k4 k5 k6 k7 k8 k9"
  b = "k9 k10 k11 k12 k13 k14 k15 k16" + each("", " k17")
  hierarchy = Hierarchy.of(declare("a / {a}; b / {b}; c: a b; d: c"))
  expect report(hierarchy, Edit { declarations: declare("c: b a") }) == Report {
    orders: [reordered("c a b", "c b a"), reordered("d c a b", "d c b a")],
    suppliers: [resupplied("c", "k9", "a b", "b a"), resupplied("d", "k9", "a b", "b a")],
  }
}

// Nodes with many keys are compared in another way from those with few, and that work is shared.
test "nodes with any number of keys are reported as the model says" (seed: u64) {
  var rng = random.new(seed), before = List<Declaration>()
  each_random_node(seed, (accepted, _) => { before = copy accepted })
  for edit node in before {
    node.keys = List.filled_by(rng.below(20), _ => "k{rng.below(80)}")
  }

  var after = before
  for _ in 0..6 {
    var changed = after
    at = rng.below(changed.size)
    match rng.below(4) {
      0 => changed[at].keys.truncate(rng.below(12))
      1 => changed[at].keys.push("k{rng.below(80)}")
      2 => changed[at].parents.push_unique(before[rng.below(6)].name)
      else => rng.shuffle(edit changed[at].parents)
    }

    if model.first_fault(changed) is none { after = changed }
  }

  expect report(Hierarchy.of(before), Edit { declarations: after }) == model.report(before, after)
  expect report(Hierarchy.of(after), Edit { declarations: before }) == model.report(after, before)
}
