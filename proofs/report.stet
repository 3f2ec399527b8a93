// Why a report can pass over most nodes and keys.
part of lineage

// The orders in a report are the ones that `order` gives.
pub proof fn order_answers_as_stored(hierarchy: Hierarchy, name: Str) {
  require hierarchy.has(name)
  claim hierarchy.order(name) == hierarchy.stored_order(name)
}

spec fn is_rekeyed(rekeyed: Rekeyed, name: Str, key: Str) -> Bool {
  rekeyed.get(name) is some(keys) and keys.has(key)
}

spec fn covers_node(before: Hierarchy, after: Hierarchy, rekeyed: Rekeyed, name: Str) -> Bool {
  if before.ids.has(name) and after.ids.has(name) {
    every key: Text {
      before.has_key(name, key) == after.has_key(name, key) or is_rekeyed(rekeyed, name, key)
    }
  }
}

spec fn covers_key_changes(before: Hierarchy, after: Hierarchy, rekeyed: Rekeyed) -> Bool {
  every name: Text { covers_node(before, after, rekeyed, name) }
}

spec fn supply_alike(before: Hierarchy, after: Hierarchy, a: [Text], b: [Text], key: Str) -> Bool {
  before.suppliers_in(a, key) == after.suppliers_in(b, key)
}

spec fn are_compared(before: Hierarchy, after: Hierarchy, compared: Compared) -> Bool {
  every lists, keys in compared {
    every key: Text {
      keys.has(key) or supply_alike(before, after, lists.0, lists.1, key)
    }
  }
}

spec fn may_differ(before: Hierarchy, after: Hierarchy, rekeyed: Rekeyed, name: Str) -> Bool {
  before.ids.has(name)
    and after.ids.has(name)
    and (before.stored_order(name) != after.stored_order(name)
      or any each in after.stored_order(name) { rekeyed.has(each) })
}

// These are the changes of just the named nodes.
spec fn are_order_changes(
  before: Hierarchy,
  after: Hierarchy,
  names: [Text],
  changes: [OrderChange],
) -> Bool {
  are_sorted_by_node(changes) and every change: OrderChange {
    changes.has(change) == (names.has(change.node) and is_order_change(before, after, change))
  }
}

spec fn are_supplier_changes(
  before: Hierarchy,
  after: Hierarchy,
  names: [Text],
  changes: [SupplierChange],
) -> Bool {
  are_sorted_by_key(changes) and every change: SupplierChange {
    changes.has(change) == (names.has(change.node) and is_supplier_change(before, after, change))
  }
}

proof fn the_rest_are_unchanged(
  before: Hierarchy,
  after: Hierarchy,
  rekeyed: Rekeyed,
  affected: [Text],
) {
  require covers_key_changes(before, after, rekeyed)
  require every name: Text {
    affected.has(name) == may_differ(before, after, rekeyed, name)
  }

  claim every change: SupplierChange {
    if is_supplier_change(before, after, change) { affected.has(change.node) }
  } by {
    if not affected.has(change.node) {
      order = after.stored_order(change.node)
      same_suppliers(before, after, order, change.key)
    }
  }
}

proof fn same_suppliers(before: Hierarchy, after: Hierarchy, names: [Text], key: Str) {
  require every name in names { before.has_key(name, key) == after.has_key(name, key) }
  claim before.suppliers_in(names, key) == after.suppliers_in(names, key)
}

// A key has the same suppliers if it does where the lists differ, and no other node gained or lost
// it.
proof fn shared_ends_supply_alike(
  before: Hierarchy,
  after: Hierarchy,
  a: [Text],
  b: [Text],
  head: Int,
  tail: Int,
  key: Str,
) {
  require head >= 0, tail >= 0, head + tail <= a.size, head + tail <= b.size
  require a[..head] == b[..head], a[a.size - tail..] == b[b.size - tail..]
  require supply_alike(before, after, a[head..a.size - tail], b[head..b.size - tail], key)
  require every name in b[..head] { before.has_key(name, key) == after.has_key(name, key) }
  require every name in b[b.size - tail..] { before.has_key(name, key) == after.has_key(name, key) }
  claim supply_alike(before, after, a, b, key)

  same_suppliers(before, after, b[..head], key)
  same_suppliers(before, after, b[b.size - tail..], key)
}

proof fn one_more_node(
  before: Hierarchy,
  after: Hierarchy,
  names: [Text],
  changes: [SupplierChange],
  name: Text,
  more: [SupplierChange],
) {
  require are_supplier_changes(before, after, names, changes),
    are_supplier_changes(before, after, [name], more)
  require every earlier in names { earlier < name }
  claim are_supplier_changes(before, after, names + [name], changes + more)
}

proof fn real_changes_remain(
  before: Hierarchy,
  after: Hierarchy,
  node: Text,
  keys: Set<Text>,
  changes: [SupplierChange],
) {
  spec old_order = before.stored_order(node)
  spec new_order = after.stored_order(node)

  require before.ids.has(node), after.ids.has(node), are_sorted_by_key(changes)
  require every key: Text {
    keys.has(key) or before.suppliers_in(old_order, key) == after.suppliers_in(new_order, key)
  }

  require every change in changes {
    change.node == node
      and change.before == before.suppliers_in(old_order, change.key)
      and change.after == after.suppliers_in(new_order, change.key)
  }

  require every key in keys {
    any change in changes { change.key == key }
  }

  claim are_supplier_changes(
    before,
    after,
    [node],
    changes.filter(change => change.before != change.after),
  )

  real = changes.filter(change => change.before != change.after)

  prove every change: SupplierChange {
    if change.node == node and is_supplier_change(before, after, change) { real.has(change) }
  } by {
    prove keys.has(change.key)
  }
}
