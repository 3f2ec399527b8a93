// Ways to write down or generate declarations, and the answers that are expected for them.
import lineage { Conflict, Declaration, Hierarchy, OrderChange, SupplierChange, Swap }
import random
import ./model

// Reads declarations such as "O; A: O; B: A O". Any keys follow a slash, as in "A: O / color font".
pub fn declare(text: Str) -> List<Declaration> {
  text.split(';').map(line => {
    (head, keys) = line.cut('/')
    (name, parents) = head.cut(':')
    Declaration { name: name.trim(), parents: words(parents else ""), keys: words(keys else "") }
  })
}

pub fn words(text: Str) -> List<Text> { text.words().map(word => Text(word)) }

pub fn swap_in(node: Str, first: Str, second: Str, parents: Str) -> Swap {
  Swap { node, first, second, parents: words(parents) }
}

// An order starts with its node, so that needn't be named.
pub fn reordered(before: Str, after: Str) -> OrderChange {
  OrderChange { node: words(before)[0], before: words(before), after: words(after) }
}

pub fn resupplied(node: Str, key: Str, before: Str, after: Str) -> SupplierChange {
  SupplierChange { node, key, before: words(before), after: words(after) }
}

pub fn themes() -> Hierarchy {
  Hierarchy.of(
    declare("base / color margin; dark: base / color; compact: base / margin")
      + declare("night: dark compact; phone: compact dark")
  )
}

pub fn themes_with(declarations: Str) -> Hierarchy {
  Hierarchy.of(themes().declarations() + declare(declarations))
}

pub fn add_all(declarations: [Declaration]) -> Hierarchy {
  var hierarchy = Hierarchy.new()
  for declaration in declarations { hierarchy.add(declaration) }
  hierarchy
}

// Declares nodes with random parents, and calls visit with each and those accepted before it. A
// node is only kept if the model gives it an order, so one world can have many conflicts.
pub fn each_random_node<E>(seed: u64, visit: fn([Declaration], Declaration) fails E) fails E {
  var rng = random.new(seed), accepted = List<Declaration>()
  for number in 0..24 {
    var parents = accepted.map(each => each.name)
    rng.shuffle(edit parents)

    // A `:merged` link needs unrelated nodes, so the first few have no parents.
    parents.truncate(if number < 6 { 0 } else { 1 + rng.below(4) })

    // A parent that's listed before its own child is the commonest conflict by far. Listing the
    // deepest first leaves room for the subtler ones.
    if rng.below(3) > 0 {
      parents.sort_by(name => -model.ancestors_of(accepted, name).size)
    }

    declaration = Declaration { name: "n{number}", parents }
    visit(accepted, declaration)
    if model.order_of(accepted + [declaration], declaration.name) is not none {
      accepted.push(declaration)
    }
  }
}

pub fn conflict_in(declarations: [Declaration]) -> Conflict? {
  _ = Hierarchy.of(declarations) catch :conflict(conflict) { return conflict }
  none
}
