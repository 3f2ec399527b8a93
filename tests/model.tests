// A slow, plain C3, with edits and their reports, written from the spec's words. It calls none of
// the package's code.
import lineage { Declaration, Edit, OrderChange, Refusal, Report, SupplierChange, Swap }

pub fn parents_of(declarations: [Declaration], name: Str) -> List<Text> {
  declaration = declarations.first_where(each => each.name == name) else panic("not declared")
  declaration.parents
}

// Whether the node is declared, and has both as parents in this sequence.
pub fn lists_before(declarations: [Declaration], node: Str, first: Str, second: Str) -> Bool {
  declaration = declarations.first_where(each => each.name == node) else return false
  declaration.parents.find(first) is some(at) and declaration.parents[at + 1..].has(second)
}

// A node's order, or none if it or one of its ancestors has a conflict.
pub fn order_of(declarations: [Declaration], name: Str) -> List<Text>? {
  parents = parents_of(declarations, name)
  var lists = List<List<Text>>(), order: List<Text> = [name]
  for parent in parents { lists.push(try order_of(declarations, parent)) }
  lists.push(parents)
  loop {
    lists.retain(list => not list.is_empty())
    if lists.is_empty() { return order }
    heads = lists.map(list => list[0])
    head = try heads.first_where(each => lists.all(list => not list[1..].has(each)))
    order.push(head)
    for edit list in lists { list.retain(each => each != head) }
  }
}

pub fn ancestors_of(declarations: [Declaration], name: Str) -> Set<Text> {
  var ancestors = Set<Text>()
  for parent in parents_of(declarations, name) {
    ancestors.add(parent)
    ancestors.add_all(ancestors_of(declarations, parent))
  }

  ancestors
}

pub type Fault = repeated_name | bad_parent | cycle | conflict

// The kind of fault that has to be reported, or none if the declarations have to be accepted.
pub fn first_fault(declarations: [Declaration]) -> Fault? {
  names = declarations.map(each => each.name)
  if has_repeats(names) { return :repeated_name }
  for declaration in declarations {
    if has_repeats(declaration.parents) { return :bad_parent }
    if not declaration.parents.all(parent => names.has(parent)) { return :bad_parent }
  }

  if has_cycle(declarations) { return :cycle }
  if names.any(name => order_of(declarations, name) is none) { return :conflict }
  none
}

pub fn has_repeats(names: [Text]) -> Bool { Set.of(names).size < names.size }

// Keeps crossing out the nodes that have no parent left. Only a cycle leaves any.
pub fn has_cycle(declarations: [Declaration]) -> Bool {
  var left = copy declarations
  while left.find_where(each => not left.any(other => each.parents.has(other.name))) is some(at) {
    left.remove(at)
  }

  not left.is_empty()
}

// The declarations as they're read back.
pub fn tidied(declarations: [Declaration]) -> List<Declaration> {
  declarations.sorted_by(each => each.name.bytes).map(each => {
    Declaration { ..each, keys: Set.of(each.keys).keys().sorted_by(key => key.bytes) }
  })
}

// Every swap of two neighbors among a node's parents.
pub fn swaps_in(declaration: Declaration) -> List<Swap> {
  var swaps = List<Swap>()
  for at in 1..declaration.parents.size {
    var parents = declaration.parents
    parents.swap(at - 1, at)
    swaps.push(Swap {
      node: declaration.name,
      first: parents[at],
      second: parents[at - 1],
      parents,
    })
  }

  swaps
}

// The declarations after an edit, which may not have orders.
pub fn edited(declarations: [Declaration], changes: Edit) -> List<Declaration> fails Refusal {
  names = changes.declarations.map(each => each.name) + changes.removals
  for at, name in names {
    if names[..at].has(name) { fail :named_twice(name) }
  }

  for name in changes.removals {
    if not declarations.any(each => each.name == name) { fail :unknown_removal(name) }
  }

  var all = declarations.filter(each => not names.has(each.name)) + changes.declarations
  for swap in changes.swaps {
    at = all.find_where(each => each.name == swap.node) else fail :swap_without_node(swap)
    if not swaps_in(all[at]).has(swap) { fail :unfit_swap(swap) }
    all[at].parents = swap.parents
  }

  tidied(all)
}

pub fn suppliers_in(declarations: [Declaration], order: [Text], key: Str) -> List<Text> {
  order.filter(name => declarations.any(each => each.name == name and each.keys.has(key)))
}

// Compares every node's order, and its suppliers of every key.
pub fn report(before: [Declaration], after: [Declaration]) -> Report {
  old_names = tidied(before).map(each => each.name)
  new_names = tidied(after).map(each => each.name)
  keys = Set.of((before + after).flat_map(each => each.keys)).keys().sorted_by(key => key.bytes)
  var found = Report {
    added: new_names.filter(name => not old_names.has(name)),
    removed: old_names.filter(name => not new_names.has(name)),
  }

  for node in old_names.filter(name => new_names.has(name)) {
    old_order = order_of(before, node) else panic("no order")
    new_order = order_of(after, node) else panic("no order")
    if old_order != new_order {
      found.orders.push(OrderChange { node, before: old_order, after: new_order })
    }

    for key in keys {
      was = suppliers_in(before, old_order, key)
      now = suppliers_in(after, new_order, key)
      if was != now {
        found.suppliers.push(SupplierChange { node, key, before: was, after: now })
      }
    }
  }

  found
}
