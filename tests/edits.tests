// What an edit does to a hierarchy, and when it's refused.
import lineage { Edit, Hierarchy, Refusal }
import ./samples { declare, themes }

// The refusal of an edit, which has to leave the hierarchy as it was.
fn refusal(hierarchy: Hierarchy, changes: Edit) -> Refusal {
  var edited = copy hierarchy
  edited.apply(changes) catch refused {
    expect edited == hierarchy
    return refused
  }

  panic("it was accepted")
}

test "a redeclared node has its parents and keys replaced, and keeps its children" {
  var hierarchy = themes()
  hierarchy.apply(Edit { declarations: declare("dark: dim / font; dim: base") })
  expect hierarchy.declaration("dark") == declare("dark: dim / font")[0]
  expect hierarchy.order("night") == ["night", "dark", "dim", "compact", "base"]
  expect hierarchy.supplier("night", "color") == "base"
  expect hierarchy.supplier("night", "font") == "dark"
  expect hierarchy.add(declare("dark")[0]) fails :duplicate_node("dark")
}

test "a parent can only be removed once no child needs it" {
  var hierarchy = themes()
  expect refusal(hierarchy, Edit { removals: ["dark"] })
    == :problem(:unknown_parent("night", "dark"))

  hierarchy.apply(Edit { declarations: declare("night: compact"), removals: ["phone", "dark"] })
  expect hierarchy.declarations()
    == declare("base / color margin; compact: base / margin; night: compact")
  expect hierarchy.order("dark") fails :unknown_node("dark")

  hierarchy.add(declare("dark: night")[0])
  expect hierarchy.order("dark") == ["dark", "night", "compact", "base"]
}

test "one edit can turn a parent into its child's child" {
  var hierarchy = Hierarchy.of(declare("a / k; b: a"))
  expect refusal(hierarchy, Edit { declarations: declare("a: b") }) == :problem(:cycle(["a", "b"]))

  hierarchy.apply(Edit { declarations: declare("a: b / k; b") })
  expect hierarchy.order("a") == ["a", "b"] and hierarchy.order("b") == ["b"]
}

test "every node can be removed" {
  var hierarchy = themes()
  hierarchy.apply(Edit { removals: hierarchy.declarations().map(each => each.name) })
  expect hierarchy == Hierarchy.new()
}

test "a repeated name is refused first, then an unknown removal, and then a problem" {
  declarations = declare("phone: nobody")
  expect refusal(themes(), Edit { declarations, removals: ["ghost", "phone"] })
    == :named_twice("phone")
  expect refusal(themes(), Edit { declarations: declare("new; new") }) == :named_twice("new")
  expect refusal(themes(), Edit { removals: ["ghost", "ghost"] }) == :named_twice("ghost")
  expect refusal(themes(), Edit { declarations, removals: ["ghost"] }) == :unknown_removal("ghost")
  expect refusal(themes(), Edit { declarations }) == :problem(:unknown_parent("phone", "nobody"))
}

test "each refusal says what's wrong" {
  expect "{Refusal.named_twice("A")}" == "A appears twice in the edit"
  expect "{Refusal.unknown_removal("A")}" == "A can't be removed, since it isn't declared"
  expect "{Refusal.problem(:duplicate_parent("A", "B"))}" == "A lists B twice"
}
