import lineage { Declaration, Edit, Hierarchy, Problem, Refusal, Swap }
import random
import ./checks { as_conflict }
import ./model
import ./samples { add_all, conflict_in, declare, each_random_node }

fn report(declarations: Str) -> Text {
  conflict = conflict_in(declare(declarations)) else panic("no conflict")
  "{Problem.conflict(conflict)}"
}

fn swaps(declarations: Str) -> List<Text> {
  conflict = conflict_in(declare(declarations)) else panic("no conflict")
  conflict.swaps.map(swap => "{swap}")
}

test "a node's own parents are swapped" {
  expect report("O; A: O; B: O A") == """
    B has no lookup order, since these can't all hold:
      O comes before A, because B lists O before A
      A comes before O, because A extends O
    This swap resolves it:
      in B, list A before O
    """
}

test "either of two parents that disagree can give way" {
  expect report("X; Y; A: X Y; B: Y X; C: A B") == """
    C has no lookup order, since these can't all hold:
      X comes before Y, because A lists X before Y
      Y comes before X, because B lists Y before X
    Any one of these swaps resolves it:
      in B, list X before Y
      in A, list Y before X
    """
}

test "a conflict that needs two swaps gets none" {
  expect report("O; M; A: O; B: O M A") == """
    B has no lookup order, since these can't all hold:
      O comes before A, because B lists O before A
      A comes before O, because A extends O
    No single swap of neighboring parents resolves it.
    """
}

test "a swap that breaks the chain but leaves a second conflict isn't suggested" {
  expect swaps("X; Y; U; V; A: X Y U V; B: Y X V U; C: A B") == []
}

test "a swap that would give another ancestor a conflict isn't suggested" {
  expect swaps("X; Y; A: X Y; B: Y X; D: A X Y; C: D B") == ["in B, list X before Y"]
}

test "a tie can be broken the other way" {
  expect swaps("X; Y; A: X; P: A Y; Q: Y X; R: P Q")
    == ["in Q, list X before Y", "in P, list Y before A"]
}

test "a node gives way before its ancestors, even those that are listed later" {
  expect swaps("X; Y; U; V: X; C: X Y; A: C U V; B: Y U; R: A B C")
    == ["in B, list U before Y", "in A, list V before U", "in C, list Y before X"]
}

test "an ancestor only waits for a descendant that has a swap" {
  expect swaps("X; Y; C: Y X; A: C; B: X Y; R: A B C")
    == ["in C, list X before Y", "in B, list Y before X"]
}

test "of two swaps in one node, that of the later parents is first" {
  expect swaps("A; B; C: A; D; E: B; P: E C D B; Q: E A; R: P Q")
    == ["in P, list B before D", "in P, list D before C"]
}

fn with_parents(declarations: [Declaration], name: Str, parents: [Text]) -> List<Declaration> {
  declarations.map(each => if each.name == name { Declaration { name, parents } } else { each })
}

// Tries every swap in every declaration on the model.
fn working_swaps(declarations: [Declaration], name: Str) -> List<Swap> {
  declarations.flat_map(each => model.swaps_in(each)).filter(swap => {
    model.order_of(with_parents(declarations, swap.node, swap.parents), name) is not none
  })
}

// The way from a node to an ancestor that takes the latest parents, as their places from the end.
fn latest_route(declarations: [Declaration], from: Str, to: Str) -> List<Int> {
  var route = List<Int>(), node = Text(from)
  while node != to {
    parents = model.parents_of(declarations, node).reversed()
    at = parents.find_where(each => each == to or model.ancestors_of(declarations, each).has(to))
      else panic("it isn't an ancestor")
    route.push(at)
    node = parents[at]
  }

  route
}

// A swap waits for those of its node's descendants, and otherwise the later parents go first.
fn in_sequence(declarations: [Declaration], name: Str, swaps: [Swap]) -> List<Swap> {
  var left = swaps.sorted_by(swap => {
    (latest_route(declarations, name, swap.node), swap.parents.reversed().find(swap.first) else 0)
  })

  List.filled_by(swaps.size, _ => {
    at = left.find_where(swap => {
      not left.any(other => model.ancestors_of(declarations, other.node).has(swap.node))
    }) else panic("there's a cycle")

    left.remove(at)
  })
}

test "every suggested swap works, and none that works is missed" (seed: u64) {
  each_random_node(seed, (accepted, declaration) => {
    all = accepted + [declaration]
    conflict = conflict_in(all) else return
    expect conflict.swaps == in_sequence(all, conflict.node, working_swaps(all, conflict.node))

    ancestors = model.ancestors_of(all, conflict.node)
    family = accepted.filter(each => ancestors.has(each.name)) + [declaration]
    for swap in conflict.swaps {
      expect Hierarchy.of(with_parents(family, swap.node, swap.parents)).has(conflict.node)
    }
  })
}

fn swaps_of(refusal: Refusal) -> List<Swap> { as_conflict(refusal).swaps }

fn nodes_to_swap(refusal: Refusal) -> List<Text> { swaps_of(refusal).map(swap => swap.node) }

test "names, other nodes and the call don't change the sequence of the swaps" (seed: u64) {
  var rng = random.new(seed)
  each_random_node(seed, (accepted, declaration) => {
    conflict = conflict_in(accepted + [declaration]) else return
    names = Map.of(accepted + [declaration], each => (each.name, "{rng.below(99)}{each.name}"))
    expected = conflict.swaps.map(swap => Swap {
      node: names[swap.node],
      first: names[swap.first],
      second: names[swap.second],
      parents: swap.parents.map(parent => names[parent]),
    })

    ancestors = model.ancestors_of(accepted + [declaration], declaration.name)
    kept = if rng.below(2) == 0 {
      accepted.filter(each => ancestors.has(each.name))
    } else {
      accepted
    }

    var all = (kept + [declaration]).map(each => {
      Declaration { name: names[each.name], parents: each.parents.map(parent => names[parent]) }
    })

    refused = all.pop() else panic("it was just added")
    rng.shuffle(edit all)
    var hierarchy = Hierarchy.of(all)
    expect hierarchy.add(refused) fails added and swaps_of(:problem(added)) == expected
    expect hierarchy.preview(Edit { declarations: [refused] }) fails previewed
      and swaps_of(previewed) == expected

    all.insert(rng.below(all.size + 1), refused)
    expect Hierarchy.of(all) fails built and swaps_of(:problem(built)) == expected
  })
}

test "the parent that's listed later gives way first, whatever the call" (seed: u64) {
  (earlier, later) = each(("night", "phone"), ("phone", "night"))
  five = declare("base; dark: base; compact: base") + each(
    declare("night: dark compact; phone: compact dark"),
    declare("phone: compact dark; night: dark compact"),
  )

  bedside = declare("bedside: {earlier} {later}")
  var hierarchy = add_all(five), all = five + bedside, rng = random.new(seed)
  rng.shuffle(edit all)
  expect hierarchy.add(bedside[0]) fails added
    and nodes_to_swap(:problem(added)) == [later, earlier]
  expect hierarchy.preview(Edit { declarations: bedside }) fails previewed
    and nodes_to_swap(previewed) == [later, earlier]
  expect Hierarchy.of(all) fails built and nodes_to_swap(:problem(built)) == [later, earlier]
}
