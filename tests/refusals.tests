// Whether declarations are refused, and with which problem.
import lineage { Declaration, Hierarchy, Problem }
import random
import ./model { Fault }
import ./samples { add_all, declare, each_random_node }

fn fault_of(problem: Problem) -> Fault {
  match problem {
    :duplicate_node(_) => :repeated_name
    :unknown_parent(_, _) | :duplicate_parent(_, _) => :bad_parent
    :cycle(_) => :cycle
    :conflict(_) => :conflict
  }
}

// Whether the nodes that the problem names really have it.
fn is_real(problem: Problem, declarations: [Declaration]) -> Bool {
  names = declarations.map(each => each.name)
  match problem {
    :duplicate_node(name) => names.count(each => each == name) > 1
    :unknown_parent(node, parent) => {
      model.parents_of(declarations, node).has(parent) and not names.has(parent)
    }
    :duplicate_parent(node, parent) => {
      model.parents_of(declarations, node).count(each => each == parent) > 1
    }
    :cycle(nodes) => {
      for at, node in nodes {
        if not model.parents_of(declarations, node).has(nodes[(at + 1) % nodes.size]) {
          return false
        }
      }

      not nodes.is_empty() and not model.has_repeats(nodes)
    }
    // The node is the one at fault, and not just a descendant of it.
    :conflict(conflict) => {
      parents = model.parents_of(declarations, conflict.node)
      model.order_of(declarations, conflict.node) is none
        and parents.all(parent => model.order_of(declarations, parent) is not none)
    }
  }
}

fn check_against_model(declarations: [Declaration]) {
  hierarchy = Hierarchy.of(declarations) catch problem {
    expect model.first_fault(declarations) == fault_of(problem)
    expect is_real(problem, declarations)
    return
  }

  expect model.first_fault(declarations) is none
  for declaration in declarations {
    expect hierarchy.parents(declaration.name) == declaration.parents
    expect model.order_of(declarations, declaration.name) == hierarchy.order(declaration.name)
  }
}

test "of several problems, the earliest kind is reported, wherever it's declared" {
  parts = ["T; T", each("U: nobody", "V; U: V V"), "C: D; D: C", "O; A: O; B: O A"]
  faults = [Fault.repeated_name, :bad_parent, :cycle, :conflict]
  first = each(0..3)
  second = each(first + 1..4)
  text = each("{parts[first]}; {parts[second]}", "{parts[second]}; {parts[first]}")
  _ = Hierarchy.of(declare(text)) catch problem {
    expect fault_of(problem) == faults[first] and is_real(problem, declare(text))
    return
  }

  panic("it was accepted")
}

test "one declaration can have two problems" {
  expect Hierarchy.of(declare("A; A: Z")) fails :duplicate_node("A")
  expect Hierarchy.of(declare("A: A Z")) fails :unknown_parent("A", "Z")
  expect Hierarchy.of(declare("A: A A")) fails :duplicate_parent("A", "A")
  expect Hierarchy.of(declare("O; A: O; B: O A B")) fails :cycle(["B"])
  expect Hierarchy.of(declare("O; A: O; B: O A O")) fails :duplicate_parent("B", "O")
}

test "any declarations are all kept, or refused for a real problem" (rows: List<(u8, List<u8>)>) {
  declarations = rows.map(((name, parents)) => {
    Declaration { name: "{name % 8}", parents: parents.map(parent => "{parent % 8}") }
  })

  check_against_model(declarations)
}

test "every way to give three nodes up to two parents each" {
  names: List<Text> = ["A", "B", "C", "undeclared"]
  var choices: List<List<Text>> = [[]]
  for first in names {
    choices.push([first])
    for second in names { choices.push([first, second]) }
  }

  for a in choices {
    for b in choices {
      for c in choices {
        check_against_model([
          Declaration { name: "A", parents: a },
          Declaration { name: "B", parents: b },
          Declaration { name: "C", parents: c },
        ])
      }
    }
  }
}

// Arbitrary rows nearly always repeat a name, which hides every other problem. So this makes up to
// three mistakes in declarations that were right, and shuffles them.
fn damaged(seed: u64) -> List<Declaration> {
  var rng = random.new(seed), all = List<Declaration>()
  each_random_node(seed, (accepted, _) => { all = copy accepted })
  for _ in 0..rng.below(4) {
    (at, other) = (rng.below(all.size), all[rng.below(all.size)].name)
    match rng.below(10) {
      0 => all.push(Declaration { name: other })
      1 => all[at].parents.push("undeclared")
      2..=4 => all[at].parents.reverse()
      else => all[at].parents.push(other)
    }
  }

  rng.shuffle(edit all)
  all
}

test "a few mistakes in a large hierarchy are reported as the model says" (seed: u64) {
  check_against_model(damaged(seed))
}

test "the mistakes reach every kind of fault" {
  faults = List.filled_by(100, seed => model.first_fault(damaged(u64(seed))))
  expect faults.count(fault => fault is none) >= 5
  for kind in Fault.all { expect faults.count(fault => fault == kind) >= 5 }
}

test "adding one node is refused for a real problem" (name: u8, parents: List<u8>) {
  known = declare("0; 1; 2: 0 1; 3: 1 0; 4: 2")
  declaration = Declaration {
    name: "{7 - name % 4}",
    parents: parents.first_items(3).map(parent => "{parent % 7}"),
  }

  var hierarchy = add_all(known)
  hierarchy.add(declaration) catch problem {
    expect is_real(problem, known + [declaration])
    return
  }

  expect model.first_fault(known + [declaration]) is none
}
