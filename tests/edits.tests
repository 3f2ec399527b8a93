// What an edit does to a hierarchy, and when it's refused.
import lineage { Edit, Hierarchy, Refusal }
import ./checks { as_conflict, refusal }
import ./samples { declare, swap_in, themes }

test "a redeclared node has its parents and keys replaced, and keeps its children" {
  var hierarchy = themes()
  hierarchy.apply(Edit { declarations: declare("dark: dim / font; dim: base") })
  expect hierarchy.declaration("dark") == declare("dark: dim / font")[0]
  expect hierarchy.order("night") == ["night", "dark", "dim", "compact", "base"]
  expect hierarchy.supplier("night", "color") == "base"
  expect hierarchy.supplier("night", "font") == "dark"
  expect hierarchy.add(declare("dark")[0]) fails :duplicate_node("dark")
}

test "a parent can only be removed once no child needs it" {
  var hierarchy = themes()
  expect refusal(hierarchy, Edit { removals: ["dark"] })
    == :problem(:unknown_parent("night", "dark"))

  hierarchy.apply(Edit { declarations: declare("night: compact"), removals: ["phone", "dark"] })
  expect hierarchy.declarations()
    == declare("base / color margin; compact: base / margin; night: compact")
  expect hierarchy.order("dark") fails :unknown_node("dark")

  hierarchy.add(declare("dark: night")[0])
  expect hierarchy.order("dark") == ["dark", "night", "compact", "base"]
}

test "one edit can turn a parent into its child's child" {
  var hierarchy = Hierarchy.of(declare("a / k; b: a"))
  expect refusal(hierarchy, Edit { declarations: declare("a: b") }) == :problem(:cycle(["a", "b"]))

  hierarchy.apply(Edit { declarations: declare("a: b / k; b") })
  expect hierarchy.order("a") == ["a", "b"] and hierarchy.order("b") == ["b"]
}

test "every node can be removed" {
  var hierarchy = themes()
  hierarchy.apply(Edit { removals: hierarchy.declarations().map(each => each.name) })
  expect hierarchy == Hierarchy.new()
}

test "a repeated name is refused first, then an unknown removal, and then a problem" {
  declarations = declare("phone: nobody")
  expect refusal(themes(), Edit { declarations, removals: ["ghost", "phone"] })
    == :named_twice("phone")
  expect refusal(themes(), Edit { declarations: declare("new; new") }) == :named_twice("new")
  expect refusal(themes(), Edit { removals: ["ghost", "ghost"] }) == :named_twice("ghost")
  expect refusal(themes(), Edit { declarations, removals: ["ghost"] }) == :unknown_removal("ghost")
  expect refusal(themes(), Edit { declarations }) == :problem(:unknown_parent("phone", "nobody"))
}

test "of an edit's own mistakes, the first that's met is reported" {
  expect "{refusal(themes(), Edit { declarations: declare("b; a; a; b") })}"
    == "a appears twice in the edit"
  expect "{refusal(themes(), Edit { removals: ["zed", "abe"] })}"
    == "zed can't be removed, since it isn't declared"
}

test "an addition and an edit may be refused for different problems of one declaration" {
  var hierarchy = themes()
  declarations = declare("solo: ghost solo")
  expect hierarchy.add(declarations[0]) fails problem
    and "{problem}" == "a node is its own ancestor: solo -> solo"
  expect "{refusal(hierarchy, Edit { declarations })}" == "solo extends ghost, which isn't declared"
  expect hierarchy.add(declare("dark: ghost")[0]) fails repeated
    and "{repeated}" == "dark is declared twice"
}

test "a suggested swap resolves the conflict, and then no longer fits" {
  var hierarchy = themes()
  declarations = declare("bedside: night phone")
  found = as_conflict(refusal(hierarchy, Edit { declarations }))
  expect found.node == "bedside" and found.swaps.map(each => each.node) == ["phone", "night"]

  swaps = found.swaps[..1]
  hierarchy.apply(Edit { declarations, swaps })
  expect hierarchy.parents("phone") == ["dark", "compact"]
  expect refusal(hierarchy, Edit { swaps }) == :unfit_swap(swaps[0])
}

test "a conflict may be in a descendant that the edit doesn't mention" {
  var hierarchy = themes()
  declarations = declare("dark: compact / color")
  found = as_conflict(refusal(hierarchy, Edit { declarations }))
  expect "{found}" == """
    phone has no lookup order, since these can't all hold:
      compact comes before dark, because phone lists compact before dark
      dark comes before compact, because dark extends compact
    This swap resolves it:
      in phone, list dark before compact
    """

  hierarchy.apply(Edit { declarations, swaps: found.swaps })
  expect hierarchy.order("phone") == ["phone", "dark", "compact", "base"]
}

test "a preview shows that a swap would break another node" {
  hierarchy = Hierarchy.of(declare("X; Y; A: X Y; B: Y X; D: B Y X"))
  declarations = declare("C: A B")
  swaps = as_conflict(refusal(hierarchy, Edit { declarations })).swaps
  expect swaps.map(each => each.node) == ["B", "A"]
  expect as_conflict(refusal(hierarchy, Edit { declarations, swaps: swaps[..1] })).node == "D"
  expect "{hierarchy.preview(Edit { declarations, swaps: swaps[1..] })}"
    == "added C\norder of A: from [A, X, Y] to [A, Y, X]"
}

test "swaps act in turn on the edit's own declarations, and keep the keys" {
  var hierarchy = Hierarchy.of(declare("X; Y; Z"))
  declarations = declare("A: X Y Z / k")
  swaps = [swap_in("A", "X", "Y", "Y X Z"), swap_in("A", "X", "Z", "Y Z X")]
  expect refusal(hierarchy, Edit { declarations, swaps: swaps.reversed() }) == :unfit_swap(swaps[1])

  hierarchy.apply(Edit { declarations, swaps })
  expect hierarchy.declaration("A") == declare("A: Y Z X / k")[0]
}

test "a swap has to exchange its two neighbors, and give exactly its list" {
  hierarchy = Hierarchy.of(declare("W; X; Y; Z; A: X Y Z"))
  unfit = each(
    swap_in("A", "X", "Z", "Z Y X"),
    swap_in("A", "Y", "X", "Y X Z"),
    swap_in("A", "Y", "Z", "Y X Z"),
    swap_in("A", "X", "Y", "Y X"),
    swap_in("A", "X", "Y", "Y X W"),
    swap_in("A", "X", "Y", "Y X Z W"),
    swap_in("A", "X", "Y", "X Y Z"),
    swap_in("W", "X", "Y", "Y X"),
  )

  expect refusal(hierarchy, Edit { swaps: [unfit] }) == :unfit_swap(unfit)
}

test "a swap is checked after the removals, and before the build" {
  fitting = swap_in("phone", "compact", "dark", "dark compact")
  unfit = swap_in("night", "compact", "dark", "dark compact")
  swaps = [fitting, unfit]
  expect refusal(themes(), Edit { removals: ["ghost"], swaps }) == :unknown_removal("ghost")
  expect refusal(themes(), Edit { removals: ["phone"], swaps }) == :swap_without_node(fitting)
  expect refusal(themes(), Edit { removals: ["base"], swaps }) == :unfit_swap(unfit)

  // It fits the second pair of neighbors, so the repeated parent is left to the build.
  declarations = declare("A: dark night dark night")
  second = swap_in("A", "dark", "night", "dark night night dark")
  expect refusal(themes(), Edit { declarations, swaps: [second] })
    == :problem(:duplicate_parent("A", "night"))
}

test "each refusal says what's wrong" {
  expect "{Refusal.named_twice("A")}" == "A appears twice in the edit"
  expect "{Refusal.unknown_removal("A")}" == "A can't be removed, since it isn't declared"
  stale = swap_in("A", "X", "Y", "Y X")
  expect "{Refusal.swap_without_node(stale)}" == "can't swap parents in A, since it isn't declared"
  expect "{Refusal.unfit_swap(stale)}"
    == "a swap doesn't fit the parents of A: in A, list Y before X"
  expect "{Refusal.problem(:duplicate_parent("A", "B"))}" == "A lists B twice"
}
