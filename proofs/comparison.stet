// Why the changes of each node add up to the whole report.
part of lineage

// The orders in a report are the ones that `order` gives.
pub proof fn order_answers_as_stored(hierarchy: Hierarchy, name: Str) {
  require hierarchy.has(name)
  claim hierarchy.order(name) == hierarchy.stored_order(name)
}

// These are the changes of just the named nodes.
spec fn are_order_changes(
  before: Hierarchy,
  after: Hierarchy,
  names: [Text],
  changes: [OrderChange],
) -> Bool {
  are_sorted_by_node(changes) and every change: OrderChange {
    changes.has(change) == (names.has(change.node) and is_order_change(before, after, change))
  }
}

spec fn are_supplier_changes(
  before: Hierarchy,
  after: Hierarchy,
  names: [Text],
  changes: [SupplierChange],
) -> Bool {
  are_sorted_by_key(changes) and every change: SupplierChange {
    changes.has(change) == (names.has(change.node) and is_supplier_change(before, after, change))
  }
}

proof fn one_more_node(
  before: Hierarchy,
  after: Hierarchy,
  names: [Text],
  changes: [SupplierChange],
  name: Text,
  more: [SupplierChange],
) {
  require are_supplier_changes(before, after, names, changes),
    are_supplier_changes(before, after, [name], more)
  require every earlier in names { earlier < name }
  claim are_supplier_changes(before, after, names + [name], changes + more)
}

proof fn real_changes_remain(
  before: Hierarchy,
  after: Hierarchy,
  node: Text,
  keys: Set<Text>,
  changes: [SupplierChange],
) {
  spec old_order = before.stored_order(node)
  spec new_order = after.stored_order(node)

  require before.ids.has(node), after.ids.has(node), are_sorted_by_key(changes)
  require every key: Text {
    keys.has(key) or before.suppliers_in(old_order, key) == after.suppliers_in(new_order, key)
  }

  require every change in changes {
    change.node == node
      and change.before == before.suppliers_in(old_order, change.key)
      and change.after == after.suppliers_in(new_order, change.key)
  }

  require every key in keys {
    any change in changes { change.key == key }
  }

  claim are_supplier_changes(
    before,
    after,
    [node],
    changes.filter(change => change.before != change.after),
  )

  real = changes.filter(change => change.before != change.after)

  prove every change: SupplierChange {
    if change.node == node and is_supplier_change(before, after, change) { real.has(change) }
  } by {
    prove keys.has(change.key)
  }
}
