// Works out the report on an edit, by comparing the hierarchies from before and after it.
//
// For importers: the preconditions here and in shortcuts.stet read `ids`, because `must not panic`
// can't be proved if they call `Hierarchy.has`.
part of lineage

// A report lists the nodes that only one hierarchy has. For a node that both have, it lists the
// order if that differs, and each key whose suppliers differ.
//
// Only the nodes and keys that are in doubt are compared. shortcuts.stet chooses those, and is
// proved to leave out none that changed.
fn compare(before: Hierarchy, after: Hierarchy) -> Report {
  claim is_report_on(before, after, result)

  var comparison = Comparison.new(before, after)
  nodes = comparison.nodes_in_doubt()
  proof the_rest_are_unchanged(before, after, comparison.rekeyed, nodes)
  var orders = List<OrderChange>(), suppliers = List<SupplierChange>()
  for done, name in nodes {
    invariant are_order_changes(before, after, nodes[..done], orders)

    // The names are sorted, so each node's changes belong at the end.
    invariant are_supplier_changes(before, after, nodes[..done], suppliers)

    if comparison.order_change(name) is some(change) { orders.push(change) }
    changes = comparison.supplier_changes(name)
    proof one_more_node(before, after, nodes[..done], suppliers, name, changes)
    suppliers.append(changes)
  }

  Report {
    added: after.names_not_in(before),
    removed: before.names_not_in(after),
    orders,
    suppliers,
  }
}

fn Hierarchy.names_not_in(self, other: Hierarchy) -> List<Text> {
  claim are_only_in(self, other, result)

  @ids.filter((name, _) => not other.has(name)).keys().sorted()
}

fn Comparison.order_change(self, node: Str) -> OrderChange? {
  proved require @before.ids.has(node), @after.ids.has(node)
  claim every change: OrderChange {
    (result == change) == (change.node == node and is_order_change(@before, @after, change))
  }

  change = OrderChange { node, before: @before.known_order(node), after: @after.known_order(node) }
  if change.before == change.after { none } else { change }
}

fn Comparison.supplier_changes(edit self, node: Str) -> List<SupplierChange> {
  proved require @before.ids.has(node), @after.ids.has(node)
  claim are_supplier_changes(@before, @after, [node], result)

  old_order = @before.known_order(node)
  new_order = @after.known_order(node)
  keys = @keys_in_doubt(old_order, new_order)
  if keys.is_empty() { return [] }
  old_suppliers = @before.suppliers_by_key(old_order, keys)
  new_suppliers = @after.suppliers_by_key(new_order, keys)
  changes = keys.keys().sorted().map(key => SupplierChange {
    node,
    key,
    before: old_suppliers.get(key) else [],
    after: new_suppliers.get(key) else [],
  })

  prove every change in changes {
    change.node == node
      and change.before == @before.suppliers_in(old_order, change.key)
      and change.after == @after.suppliers_in(new_order, change.key)
  }

  prove every key in keys {
    any change in changes { change.key == key }
  }

  prove are_sorted_by_key(changes)
  proof real_changes_remain(@before, @after, node, keys, changes)
  changes.filter(change => change.before != change.after)
}

// The suppliers of these keys, found in one pass, since both the order and the keys may be long.
fn Hierarchy.suppliers_by_key(self, order: [Text], keys: Set<Text>) -> Map<Text, List<Text>> {
  proved require @has_all(order)
  claim every key in keys { (result.get(key) else []) == @suppliers_in(order, key) }

  var suppliers = Map<Text, List<Text>>()
  for done, name in order {
    invariant every key in keys {
      (suppliers.get(key) else []) == @suppliers_in(order[..done], key)
    }

    add_supplier(edit suppliers, name, shared_keys(@keys_of(name), keys))
  }

  suppliers
}

fn add_supplier(edit suppliers: Map<Text, List<Text>>, name: Text, keys: Set<Text>) {
  claim every key: Text {
    (suppliers.get(key) else [])
      == ((old suppliers).get(key) else []) + if keys.has(key) { [name] } else { [] }
  }

  for each in keys {
    invariant every key: Text {
      (suppliers.get(key) else [])
        == ((old suppliers).get(key) else [])
          + if keys.has(key) and not _rest.has(key) { [name] } else { [] }
    }

    suppliers.get_or_insert(each, []).push(name)
  }
}

// This only goes through the smaller set. So does `Set.intersection`, but that isn't proved not to
// panic.
fn shared_keys(a: Set<Text>, b: Set<Text>) -> Set<Text> {
  claim every key: Text { result.has(key) == (a.has(key) and b.has(key)) }

  if a.size <= b.size { a.filter(key => b.has(key)) } else { b.filter(key => a.has(key)) }
}

fn Hierarchy.keys_of(self, name: Str) -> read Set<Text> {
  proved require @ids.has(name)

  @nodes[@ids[name]].keys
}

fn Hierarchy.known_order(self, name: Str) -> List<Text> {
  proved require @ids.has(name)
  claim result == @stored_order(name) and @has_all(result)

  @names(@nodes[@ids[name]].order)
}
