import lineage { Declaration, Hierarchy, LookupError }
import random
import ./model
import ./samples { each_random_node, themes }

// Unlike the sample themes, these have a key that night supplies itself and its first parent lacks.
fn font_themes() -> Hierarchy {
  Hierarchy.of([
    Declaration { name: "base", keys: ["color", "font", "margin"] },
    Declaration { name: "dark", parents: ["base"], keys: ["color"] },
    Declaration { name: "compact", parents: ["base"], keys: ["margin", "font"] },
    Declaration { name: "night", parents: ["dark", "compact"], keys: ["font"] },
  ])
}

test "a key comes from the first node in the order that has it" {
  expect font_themes().supplier("night", "font") == "night"
  expect font_themes().supplier("night", "color") == "dark"
  expect font_themes().supplier("night", "margin") == "compact"
  expect font_themes().supplier("night", "border") is none
}

test "who comes next depends on whose order it is" {
  expect font_themes().next("dark", after: "dark") == "base"
  expect font_themes().next("night", after: "dark") == "compact"
  expect font_themes().next("night", after: "base") is none
}

test "the next supplier skips the nodes that lack the key" {
  expect font_themes().next_supplier("night", "font", after: "night") == "compact"
  expect font_themes().next_supplier("night", "font", after: "dark") == "compact"
  expect font_themes().next_supplier("night", "font", after: "compact") == "base"
  expect font_themes().next_supplier("night", "font", after: "base") is none
}

test "a wrong name isn't mistaken for a missing key or the end of the order" {
  expect font_themes().supplier("nite", "font") fails :unknown_node("nite")
  expect font_themes().next("night", after: "drak") fails :unknown_node("drak")
  expect font_themes().next("dark", after: "compact") fails :not_in_order("dark", "compact")
  expect font_themes().next_supplier("dark", "font", after: "night") fails :not_in_order(
    "dark",
    "night",
  )
  expect "{LookupError.unknown_node("A")}" == "A isn't declared"
  expect "{LookupError.not_in_order("A", "B")}" == "B isn't in the lookup order of A"
}

test "if both names are wrong, the error is about the node" {
  expect themes().next("ghost", after: "phantom") fails error
    and "{error}" == "ghost isn't declared"
  expect themes().next_supplier("ghost", "color", after: "phantom") fails :unknown_node("ghost")
}

test "following the suppliers visits each ancestor that has the key, in order" (seed: u64) {
  var rng = random.new(seed)
  each_random_node(seed, (accepted, declaration) => {
    var all = accepted + [declaration], holders = Set<Text>()
    order = model.order_of(all, declaration.name) else return
    for edit each in all {
      each.keys = if rng.below(2) == 0 { ["other", "key"] } else { ["other"] }
      if each.keys.has("key") { holders.add(each.name) }
    }

    hierarchy = Hierarchy.of(all)
    var visited = List<Text>(), supplier = hierarchy.supplier(declaration.name, "key")
    while supplier is some(name) {
      visited.push(name)
      supplier = hierarchy.next_supplier(declaration.name, "key", after: name)
    }

    expect visited == order.filter(name => holders.has(name))
    for at, name in order {
      expect hierarchy.next(order[0], after: name) == order.get(at + 1)
    }
  })
}

test "names and keys may be empty, and are compared byte for byte" {
  hierarchy = Hierarchy.of([
    Declaration { name: "a", parents: ["A", "a ", ""] },
    Declaration { name: "A", keys: ["K"] },
    Declaration { name: "a ", keys: ["k", "k"] },
    Declaration { name: "", keys: [""] },
  ])

  expect hierarchy.order("a") == ["a", "A", "a ", ""]
  expect hierarchy.supplier("a", "") == "" and hierarchy.supplier("a", "k") == "a "
  expect hierarchy.next_supplier("a", "k", after: "a ") is none
}
