// The terms that the claims about reports are written in.
part of lineage

spec fn Hierarchy.has_all(self, names: [Text]) -> Bool {
  every name in names { @ids.has(name) }
}

// The report has every change between the two hierarchies and nothing else, sorted and once each.
pub spec fn is_report_on(before: Hierarchy, after: Hierarchy, report: Report) -> Bool {
  are_only_in(after, before, report.added)
    and are_only_in(before, after, report.removed)
    and are_sorted_by_node(report.orders)
    and (every change: OrderChange {
      report.orders.has(change) == is_order_change(before, after, change)
    })
    and are_sorted_by_key(report.suppliers)
    and every change: SupplierChange {
      report.suppliers.has(change) == is_supplier_change(before, after, change)
    }
}

spec fn are_only_in(hierarchy: Hierarchy, other: Hierarchy, names: [Text]) -> Bool {
  is_ascending(names) and every name: Text {
    names.has(name) == (hierarchy.ids.has(name) and not other.ids.has(name))
  }
}

spec fn is_order_change(before: Hierarchy, after: Hierarchy, change: OrderChange) -> Bool {
  before.ids.has(change.node)
    and after.ids.has(change.node)
    and change.before == before.stored_order(change.node)
    and change.after == after.stored_order(change.node)
    and change.before != change.after
}

spec fn is_supplier_change(before: Hierarchy, after: Hierarchy, change: SupplierChange) -> Bool {
  before.ids.has(change.node)
    and after.ids.has(change.node)
    and change.before == before.suppliers_in(before.stored_order(change.node), change.key)
    and change.after == after.suppliers_in(after.stored_order(change.node), change.key)
    and change.before != change.after
}

spec fn Hierarchy.suppliers_in(self, order: [Text], key: Str) -> [Text] {
  order.filter(name => @has_key(name, key))
}

spec fn are_sorted_by_node(changes: [OrderChange]) -> Bool {
  every j in 0..changes.size {
    every i in 0..j { changes[i].node < changes[j].node }
  }
}

spec fn are_sorted_by_key(changes: [SupplierChange]) -> Bool {
  every j in 0..changes.size {
    every i in 0..j {
      changes[i].node < changes[j].node
        or (changes[i].node == changes[j].node and changes[i].key < changes[j].key)
    }
  }
}
