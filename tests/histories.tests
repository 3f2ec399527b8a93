// Random histories of edits and additions, compared with the model after each step.
import lineage { Conflict, Declaration, Edit, Hierarchy, Problem, Refusal, Report }
import random { Rng }
import ./model

const names: List<Text> = ["", "B", "a", "ab", "c", "d", "e", "f", "g", "é"]
const keys: List<Text> = ["", "K", "j", "k"]

// Up to `most` different items, in any sequence.
fn some_of(edit rng: Rng, items: [Text], most: Int) -> List<Text> {
  var chosen = copy items
  rng.shuffle(edit chosen)
  chosen.truncate(rng.below(most + 1))
  chosen
}

// Most are sound, so that a history gets somewhere.
fn random_declaration(edit rng: Rng, current: [Declaration]) -> Declaration {
  name = names[rng.below(names.size)]
  others = current.map(each => each.name).filter(other => other != name)
  var parents =
    some_of(edit rng, others.filter(other => not model.ancestors_of(current, other).has(name)), 3)
  if rng.below(12) == 0 { parents.push(names[rng.below(names.size)]) }
  if rng.below(3) == 0 and current.any(each => each.name == name) {
    parents = model.parents_of(current, name)
  }

  Declaration { name, parents, keys: some_of(edit rng, keys, 2) + some_of(edit rng, keys, 1) }
}

fn random_edit(edit rng: Rng, current: [Declaration]) -> Edit {
  var changes = Edit {}
  for _ in 0..rng.below(3) {
    changes.declarations.push(random_declaration(edit rng, current))
  }

  if rng.below(4) == 0 { changes.removals = some_of(edit rng, names, 2) }

  // A swap may be stale, since it's drawn from the parents both before and after the edit.
  swaps = (current + changes.declarations).flat_map(each => model.swaps_in(each))
  while rng.below(3) == 0 and rng.choice(swaps) is some(swap) { changes.swaps.push(swap) }
  changes
}

type Outcome = accepted(Report) | refused(Refusal)

fn previewed(hierarchy: Hierarchy, changes: Edit) -> Outcome {
  :accepted(hierarchy.preview(changes) catch refusal { return :refused(refusal) })
}

fn applied(edit hierarchy: Hierarchy, changes: Edit) -> Outcome {
  :accepted(hierarchy.apply(changes) catch refusal { return :refused(refusal) })
}

// Makes the edit in the model. A fresh build, which has its own tests, gives a problem's details.
fn modeled(edit current: List<Declaration>, changes: Edit) -> Outcome {
  after = model.edited(current, changes) catch refusal { return :refused(refusal) }
  if model.first_fault(after) is none {
    return :accepted(model.report(replace(edit current, after), after))
  }

  _ = Hierarchy.of(after) catch problem { return :refused(:problem(problem)) }
  panic("a fresh build missed the fault")
}

fn check_answers(hierarchy: Hierarchy, current: [Declaration]) {
  expect hierarchy.declarations() == model.tidied(current)
  for name in names {
    expect hierarchy.has(name) == current.any(each => each.name == name)
  }

  for declaration in model.tidied(current) {
    name = declaration.name
    expect hierarchy.declaration(name) == declaration
    expect hierarchy.parents(name) == declaration.parents
    order = hierarchy.order(name)
    expect model.order_of(current, name) == order
    for key in keys {
      suppliers = model.suppliers_in(current, order, key)
      expect hierarchy.supplier(name, key) == suppliers.first()
      for at, supplier in suppliers {
        expect hierarchy.next_supplier(name, key, after: supplier) == suppliers.get(at + 1)
      }
    }
  }
}

// With any one of its swaps appended, the edit can only fail for another node's conflict.
fn check_swaps(hierarchy: Hierarchy, changes: Edit, conflict: Conflict) {
  for swap in conflict.swaps {
    if previewed(hierarchy, Edit { ..changes, swaps: changes.swaps + [swap] })
        is :refused(refusal) {
      expect refusal is :problem(:conflict(other)) and other.node != conflict.node
    }
  }
}

// Returns the outcome of each edit.
fn check_history(seed: u64) -> List<Outcome> {
  var rng = random.new(seed), outcomes = List<Outcome>()
  var hierarchy = Hierarchy.new(), current = List<Declaration>()
  for _ in 0..40 {
    if rng.below(4) == 0 {
      declaration = random_declaration(edit rng, current)
      if model.first_fault(current + [declaration]) is none { current.push(declaration) }
      hierarchy.add(declaration) catch _ {}
    } else {
      changes = random_edit(edit rng, current)
      outcome = modeled(edit current, changes)
      expect previewed(hierarchy, changes) == outcome
      expect applied(edit hierarchy, changes) == outcome
      if outcome is :refused(:problem(:conflict(conflict))) {
        check_swaps(hierarchy, changes, conflict)
      }

      outcomes.push(outcome)
    }

    check_answers(hierarchy, current)
  }

  outcomes
}

test "any history gives the model's reports, refusals and answers" (seed: u64) {
  _ = check_history(seed)
}

fn kinds_in(outcome: Outcome) -> List<Str> {
  match outcome {
    :accepted(report) => [
      if report.added.is_empty() { "nothing added" } else { "added" },
      if report.removed.is_empty() { "nothing removed" } else { "removed" },
      if report.orders.is_empty() { "no orders" } else { "orders" },
      if report.suppliers.is_empty() { "no suppliers" } else { "suppliers" },
    ]
    :refused(:named_twice(_)) => ["named twice"]
    :refused(:unknown_removal(_)) => ["unknown removal"]
    :refused(:swap_without_node(_)) => ["swap without node"]
    :refused(:unfit_swap(_)) => ["unfit swap"]
    :refused(:problem(:conflict(_))) => ["conflict"]
    :refused(:problem(:cycle(_))) => ["cycle"]
    :refused(:problem(_)) => ["bad parent"]
  }
}

test "the histories reach every kind of change and refusal" {
  var counts = Map<Text, Int>()
  for seed in 0..40 {
    for outcome in check_history(u64(seed)) {
      for kind in kinds_in(outcome) { counts.increment(kind) }
    }
  }

  expect counts.size == 15 and counts.all((_, count) => count >= 3)
}
