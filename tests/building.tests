import lineage { Declaration, Hierarchy, Problem }
import random
import ./model
import ./samples { declare, each_random_node }

test "a child may be declared before its parents" {
  expect Hierarchy.of(declare("C: A B; B: O; O; A: O")).order("C") == ["C", "A", "B", "O"]
}

expect not Hierarchy.of([]).has("")
expect Hierarchy.of(declare("A; B; A: B")) fails :duplicate_node("A")
expect Hierarchy.of(declare("A: B")) fails :unknown_parent("A", "B")
expect Hierarchy.of(declare("A: B B; B")) fails :duplicate_parent("A", "B")
expect Hierarchy.of(declare("B: O A; A: O; O")) fails :conflict(_)

test "a cycle names just the nodes that are on it" {
  expect Hierarchy.of(declare("Z: A; A: O B; B: C; C: A; O")) fails :cycle(["A", "B", "C"])
  expect Hierarchy.of(declare("A: A")) fails :cycle(["A"])
  var hierarchy = Hierarchy.new()
  expect hierarchy.add(declare("A: A")[0]) fails :cycle(["A"])
}

test "each problem says what's wrong" {
  expect "{Problem.duplicate_node("A")}" == "A is declared twice"
  expect "{Problem.unknown_parent("A", "B")}" == "A extends B, which isn't declared"
  expect "{Problem.duplicate_parent("A", "B")}" == "A lists B twice"
  expect "{Problem.cycle(["A", "B"])}" == "a node is its own ancestor: A -> B -> A"
}

test "the order of the declarations makes no difference" (seed: u64) {
  var rng = random.new(seed)
  each_random_node(seed, (accepted, declaration) => {
    var all = accepted + [declaration]
    rng.shuffle(edit all)
    if model.order_of(all, declaration.name) is some(expected) {
      expect Hierarchy.of(all).order(declaration.name) == expected
    } else {
      expect Hierarchy.of(all) fails :conflict(_)
    }
  })
}
