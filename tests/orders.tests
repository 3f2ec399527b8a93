import lineage { Declaration, Hierarchy }
import ./model
import ./samples { add_all, declare, each_random_node }

fn order(declarations: Str, name: Str) -> Text {
  add_all(declare(declarations)).order(name).join(" ")
}

expect order("A", "A") == "A"
expect order("A; B: A; C: B", "C") == "C B A"
expect order("O; A: O; B: O; C: A B", "C") == "C A B O"
expect order("X; Y; A: X; B: Y; C: A B", "C") == "C A X B Y"

test "the well-known examples get the orders that Python gives" {
  letters = "O; A: O; B: O; C: O; D: O; E: O"
  expect order("{letters}; K1: A B C; K2: D B E; K3: D A; Z: K1 K2 K3", "Z")
    == "Z K1 K2 K3 D A B C E O"
  expect order("O; F: O; E: O; D: O; C: D F; B: D E; A: B C", "A") == "A B C D E F O"
  expect order("O; F: O; E: O; D: O; C: D F; B: E D; A: B C", "A") == "A B E C D F O"
}

test "a refused declaration changes nothing" {
  var hierarchy = add_all(declare("O; A: O"))
  expect hierarchy.add(Declaration { name: "A" }) fails :duplicate_node("A")
  expect hierarchy.add(declare("B: A Z")[0]) fails :unknown_parent("B", "Z")
  expect hierarchy.add(declare("B: A O A")[0]) fails :duplicate_parent("B", "A")
  expect hierarchy.add(declare("B: O A")[0]) fails :conflict(_)
  expect not hierarchy.has("B") and hierarchy.order("A") == ["A", "O"]

  hierarchy.add(declare("B: A O")[0])
  expect hierarchy.parents("B") == ["A", "O"] and hierarchy.order("B") == ["B", "A", "O"]
}

test "a name that isn't declared is an error" {
  hierarchy = add_all(declare("A"))
  expect hierarchy.order("a") fails :unknown_node("a")
  expect hierarchy.parents("") fails :unknown_node("")
}

test "orders and conflicts agree with the model" (seed: u64) {
  each_random_node(seed, (accepted, declaration) => {
    var hierarchy = add_all(accepted)
    if model.order_of(accepted + [declaration], declaration.name) is some(expected) {
      hierarchy.add(declaration)
      expect hierarchy.order(declaration.name) == expected
    } else {
      expect hierarchy.add(declaration) fails :conflict(_)
    }
  })
}

test "an order has each ancestor once, and keeps what the parents established" (seed: u64) {
  each_random_node(seed, (accepted, declaration) => {
    var hierarchy = add_all(accepted)
    hierarchy.add(declaration) catch :conflict(_) { return }
    found = hierarchy.order(declaration.name)
    ancestors = model.ancestors_of(accepted + [declaration], declaration.name)
    expect found[0] == declaration.name
    expect Set.of(found[1..]) == ancestors and found.size == ancestors.size + 1
    for list in declaration.parents.map(parent => hierarchy.order(parent)) + [declaration.parents] {
      expect found.filter(name => list.has(name)) == list
    }
  })
}
