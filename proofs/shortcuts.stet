// Why a comparison can pass over most nodes and keys.
part of lineage

spec fn is_rekeyed(rekeyed: Rekeyed, name: Str, key: Str) -> Bool {
  rekeyed.get(name) is some(keys) and keys.has(key)
}

spec fn covers_node(before: Hierarchy, after: Hierarchy, rekeyed: Rekeyed, name: Str) -> Bool {
  if before.ids.has(name) and after.ids.has(name) {
    every key: Text {
      before.has_key(name, key) == after.has_key(name, key) or is_rekeyed(rekeyed, name, key)
    }
  }
}

spec fn covers_key_changes(before: Hierarchy, after: Hierarchy, rekeyed: Rekeyed) -> Bool {
  every name: Text { covers_node(before, after, rekeyed, name) }
}

spec fn supply_alike(before: Hierarchy, after: Hierarchy, a: [Text], b: [Text], key: Str) -> Bool {
  before.suppliers_in(a, key) == after.suppliers_in(b, key)
}

spec fn are_compared(before: Hierarchy, after: Hierarchy, compared: Compared) -> Bool {
  every lists, keys in compared {
    every key: Text {
      keys.has(key) or supply_alike(before, after, lists.0, lists.1, key)
    }
  }
}

spec fn may_differ(before: Hierarchy, after: Hierarchy, rekeyed: Rekeyed, name: Str) -> Bool {
  before.ids.has(name)
    and after.ids.has(name)
    and (before.stored_order(name) != after.stored_order(name)
      or any each in after.stored_order(name) { rekeyed.has(each) })
}

proof fn the_rest_are_unchanged(
  before: Hierarchy,
  after: Hierarchy,
  rekeyed: Rekeyed,
  affected: [Text],
) {
  require covers_key_changes(before, after, rekeyed)
  require every name: Text {
    affected.has(name) == may_differ(before, after, rekeyed, name)
  }

  claim every change: SupplierChange {
    if is_supplier_change(before, after, change) { affected.has(change.node) }
  } by {
    if not affected.has(change.node) {
      order = after.stored_order(change.node)
      same_suppliers(before, after, order, change.key)
    }
  }
}

proof fn same_suppliers(before: Hierarchy, after: Hierarchy, names: [Text], key: Str) {
  require every name in names { before.has_key(name, key) == after.has_key(name, key) }
  claim before.suppliers_in(names, key) == after.suppliers_in(names, key)
}

// A key has the same suppliers if it does where the lists differ, and no other node gained or lost
// it.
proof fn shared_ends_supply_alike(
  before: Hierarchy,
  after: Hierarchy,
  a: [Text],
  b: [Text],
  head: Int,
  tail: Int,
  key: Str,
) {
  require head >= 0, tail >= 0, head + tail <= a.size, head + tail <= b.size
  require a[..head] == b[..head], a[a.size - tail..] == b[b.size - tail..]
  require supply_alike(before, after, a[head..a.size - tail], b[head..b.size - tail], key)
  require every name in b[..head] { before.has_key(name, key) == after.has_key(name, key) }
  require every name in b[b.size - tail..] { before.has_key(name, key) == after.has_key(name, key) }
  claim supply_alike(before, after, a, b, key)

  same_suppliers(before, after, b[..head], key)
  same_suppliers(before, after, b[b.size - tail..], key)
}
