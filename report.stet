// The report on what an edit changed.
//
// The preconditions here read `ids` and don't call `has`. If they did, an importer couldn't prove
// its `must not panic`.
part of lineage

// Each list is sorted by name, and then by key. Only a node that's there both before and after can
// have a change.
pub data Report {
  added: List<Text> = [],
  removed: List<Text> = [],
  orders: List<OrderChange> = [],
  suppliers: List<SupplierChange> = [],
}

pub data OrderChange { node: Text, before: List<Text>, after: List<Text> }

// A key's suppliers are all the nodes in the order of `node` that have it. There may be none.
pub data SupplierChange { node: Text, key: Text, before: List<Text>, after: List<Text> }

fn compare(before: Hierarchy, after: Hierarchy) -> Report {
  claim is_report_on(before, after, result)

  rekeyed = find_rekeyed(before, after)
  affected = find_affected(before, after, rekeyed)
  proof the_rest_are_unchanged(before, after, rekeyed, affected)
  var orders = List<OrderChange>(), suppliers = List<SupplierChange>(), compared = Compared()
  for done, name in affected {
    invariant are_order_changes(before, after, affected[..done], orders)

    // The names are sorted, so each node's changes belong at the end.
    invariant are_supplier_changes(before, after, affected[..done], suppliers)

    if order_change(before, after, name) is some(change) { orders.push(change) }
    changes = supplier_changes(before, after, rekeyed, edit compared, name)
    proof one_more_node(before, after, affected[..done], suppliers, name, changes)
    suppliers.append(changes)
  }

  Report {
    added: after.names_not_in(before),
    removed: before.names_not_in(after),
    orders,
    suppliers,
  }
}

fn Hierarchy.names_not_in(self, other: Hierarchy) -> List<Text> {
  claim are_only_in(self, other, result)

  @ids.filter((name, _) => not other.has(name)).keys().sorted()
}

fn find_affected(before: Hierarchy, after: Hierarchy, rekeyed: Rekeyed) -> List<Text> {
  claim is_ascending(result)
  claim every name: Text { result.has(name) == may_differ(before, after, rekeyed, name) }

  var names = List<Text>()
  for done, node in after.nodes {
    invariant has_no_repeats(names)
    invariant every name: Text {
      names.has(name) == (may_differ(before, after, rekeyed, name) and after.ids[name] < done)
    }

    if is_affected(before, after, rekeyed, node) { names.push(node.name) }
  }

  names.sort()
  names
}

// Whether a node of `after` survived with another order, or with other keys somewhere in it. Most
// nodes didn't, so this copies nothing.
fn is_affected(before: Hierarchy, after: Hierarchy, rekeyed: Rekeyed, node: Node) -> Bool {
  proved require after.ids.get(node.name) is some(id) and identical(after.nodes[id], node)
  claim result == may_differ(before, after, rekeyed, node.name)

  old_order = before.nodes[before.ids.get(node.name) else return false].order
  if old_order.size != node.order.size { return true }
  for at, id in node.order {
    name = after.nodes[id].name
    if name != before.nodes[old_order[at]].name or rekeyed.has(name) { return true }
  }

  false
}

fn order_change(before: Hierarchy, after: Hierarchy, node: Str) -> OrderChange? {
  proved require before.ids.has(node), after.ids.has(node)
  claim every change: OrderChange {
    (result == change) == (change.node == node and is_order_change(before, after, change))
  }

  change = OrderChange { node, before: before.known_order(node), after: after.known_order(node) }
  if change.before == change.after { none } else { change }
}

// The keys that each surviving node gained or lost. One that did neither is left out.
type Rekeyed = Map<Text, Set<Text>>

fn find_rekeyed(before: Hierarchy, after: Hierarchy) -> Rekeyed {
  claim covers_key_changes(before, after, result)

  var rekeyed = Rekeyed()
  for done, node in after.nodes {
    invariant every id in 0..done { covers_node(before, after, rekeyed, after.nodes[id].name) }

    old_keys = before.nodes[before.ids.get(node.name) else continue].keys
    keys = old_keys.difference(node.keys).union(node.keys.difference(old_keys))
    if not keys.is_empty() { rekeyed[node.name] = keys }
  }

  rekeyed
}

// The keys whose suppliers differ between two lists of nodes, one from before the edit and one from
// after it. Many nodes have the same ancestors moved in the same way, so they share this work.
type Compared = Map<(List<Text>, List<Text>), Set<Text>>

fn supplier_changes(
  before: Hierarchy,
  after: Hierarchy,
  rekeyed: Rekeyed,
  edit compared: Compared,
  node: Str,
) -> List<SupplierChange> {
  proved require before.ids.has(node),
    after.ids.has(node),
    covers_key_changes(before, after, rekeyed),
    are_compared(before, after, compared)
  claim are_supplier_changes(before, after, [node], result)
  claim are_compared(before, after, compared)

  old_order = before.known_order(node)
  new_order = after.known_order(node)
  keys = keys_in_doubt(before, after, rekeyed, edit compared, old_order, new_order)
  if keys.is_empty() { return [] }
  old_suppliers = before.suppliers_by_key(old_order, keys)
  new_suppliers = after.suppliers_by_key(new_order, keys)
  changes = keys.keys().sorted().map(key => SupplierChange {
    node,
    key,
    before: old_suppliers.get(key) else [],
    after: new_suppliers.get(key) else [],
  })

  prove every change in changes {
    change.node == node
      and change.before == before.suppliers_in(old_order, change.key)
      and change.after == after.suppliers_in(new_order, change.key)
  }

  prove every key in keys {
    any change in changes { change.key == key }
  }

  prove are_sorted_by_key(changes)
  proof real_changes_remain(before, after, node, keys, changes)
  changes.filter(change => change.before != change.after)
}

// The keys whose suppliers may differ between a node's two orders. Comparing all of its keys
// instead would cost every node times every key.
fn keys_in_doubt(
  before: Hierarchy,
  after: Hierarchy,
  rekeyed: Rekeyed,
  edit compared: Compared,
  old_order: [Text],
  new_order: [Text],
) -> Set<Text> {
  proved require before.has_all(old_order),
    after.has_all(new_order),
    covers_key_changes(before, after, rekeyed),
    are_compared(before, after, compared)
  claim every key: Text {
    result.has(key) or supply_alike(before, after, old_order, new_order, key)
  }

  claim are_compared(before, after, compared)

  // Each step leaves out some of the nodes, and adds the keys that those could have changed.
  var keys = Set<Text>()
  (old_middle, new_middle) =
    without_shared_ends(before, after, rekeyed, old_order, new_order, edit keys)
  old_large = before.without_small_nodes(old_middle, edit keys)
  new_large = after.without_small_nodes(new_middle, edit keys)
  moved = without_shared_ends(before, after, rekeyed, old_large, new_large, edit keys)
  if not compared.has(moved) {
    compared[moved] = changed_keys(before, after, moved.0, moved.1)
  }

  keys.add_all(compared[moved])
  prove every key: Text {
    keys.has(key) or supply_alike(before, after, moved.0, moved.1, key)
  }

  prove every key: Text {
    keys.has(key) or supply_alike(before, after, old_large, new_large, key)
  }

  prove every key: Text {
    keys.has(key) or supply_alike(before, after, old_middle, new_middle, key)
  }

  keys
}

// A node that's at the same end of both lists only matters for the keys that it gained or lost.
// Only the claims need the hierarchies.
fn without_shared_ends(
  before: Hierarchy,
  after: Hierarchy,
  rekeyed: Rekeyed,
  a: [Text],
  b: [Text],
  edit keys: Set<Text>,
) -> (List<Text>, List<Text>) {
  proved require before.has_all(a), after.has_all(b), covers_key_changes(before, after, rekeyed)
  claim before.has_all(result.0) and after.has_all(result.1)
  claim every key in old keys { keys.has(key) }
  claim every key: Text {
    if not keys.has(key) and supply_alike(before, after, result.0, result.1, key) {
      supply_alike(before, after, a, b, key)
    }
  }

  head = a.common_prefix(b).size
  tail = a[head..].common_suffix(b[head..]).size
  add_rekeyed(rekeyed, b[..head], edit keys)
  add_rekeyed(rekeyed, b[b.size - tail..], edit keys)
  middles: (List<Text>, List<Text>) = (a[head..a.size - tail], b[head..b.size - tail])
  prove every key: Text {
    if not keys.has(key) and supply_alike(before, after, middles.0, middles.1, key) {
      supply_alike(before, after, a, b, key)
    }
  } by {
    shared_ends_supply_alike(before, after, a, b, head, tail, key)
  }

  middles
}

fn add_rekeyed(rekeyed: Rekeyed, names: [Text], edit keys: Set<Text>) {
  claim every key: Text {
    keys.has(key) == ((old keys).has(key) or any name in names { is_rekeyed(rekeyed, name, key) })
  }

  for done, name in names {
    invariant every key: Text {
      keys.has(key)
        == ((old keys).has(key) or any each in names[..done] { is_rekeyed(rekeyed, each, key) })
    }

    if rekeyed.get(name) is some(changed) { keys.add_all(changed) }
  }
}

// It's cheap to doubt this many keys. The number affects only the speed.
const few_keys = 8

// Leaves out the nodes that have few keys, and doubts all of theirs. Otherwise a small ancestor of
// each node's own would keep it from sharing the work on the large ones.
fn Hierarchy.without_small_nodes(self, names: [Text], edit keys: Set<Text>) -> List<Text> {
  proved require @has_all(names)
  claim @has_all(result) and every key in old keys { keys.has(key) }
  claim every key: Text {
    keys.has(key) or @suppliers_in(result, key) == @suppliers_in(names, key)
  }

  var large = List<Text>()
  for done, name in names {
    invariant @has_all(large) and every key in old keys { keys.has(key) }
    invariant every key: Text {
      keys.has(key) or @suppliers_in(large, key) == @suppliers_in(names[..done], key)
    }

    if @keys_of(name).size > few_keys { large.push(name) } else { keys.add_all(@keys_of(name)) }
  }

  large
}

fn changed_keys(before: Hierarchy, after: Hierarchy, a: [Text], b: [Text]) -> Set<Text> {
  proved require before.has_all(a), after.has_all(b)
  claim every key: Text { result.has(key) or supply_alike(before, after, a, b, key) }

  var keys = Set<Text>()
  before.add_keys(a, edit keys)
  after.add_keys(b, edit keys)
  old_suppliers = before.suppliers_by_key(a, keys)
  new_suppliers = after.suppliers_by_key(b, keys)
  keys.filter(key => old_suppliers.get(key) != new_suppliers.get(key))
}

fn Hierarchy.add_keys(self, names: [Text], edit keys: Set<Text>) {
  proved require @has_all(names)
  claim every key: Text {
    keys.has(key) == ((old keys).has(key) or any name in names { @has_key(name, key) })
  }

  for done, name in names {
    invariant every key: Text {
      keys.has(key) == ((old keys).has(key) or any each in names[..done] { @has_key(each, key) })
    }

    keys.add_all(@keys_of(name))
  }
}

// The suppliers of these keys, found in one pass, since both the order and the keys may be long.
fn Hierarchy.suppliers_by_key(self, order: [Text], keys: Set<Text>) -> Map<Text, List<Text>> {
  proved require @has_all(order)
  claim every key in keys { (result.get(key) else []) == @suppliers_in(order, key) }

  var suppliers = Map<Text, List<Text>>()
  for done, name in order {
    invariant every key in keys {
      (suppliers.get(key) else []) == @suppliers_in(order[..done], key)
    }

    add_supplier(edit suppliers, name, shared_keys(@keys_of(name), keys))
  }

  suppliers
}

fn add_supplier(edit suppliers: Map<Text, List<Text>>, name: Text, keys: Set<Text>) {
  claim every key: Text {
    (suppliers.get(key) else [])
      == ((old suppliers).get(key) else []) + if keys.has(key) { [name] } else { [] }
  }

  for each in keys {
    invariant every key: Text {
      (suppliers.get(key) else [])
        == ((old suppliers).get(key) else [])
          + if keys.has(key) and not _rest.has(key) { [name] } else { [] }
    }

    suppliers.get_or_insert(each, []).push(name)
  }
}

// This only goes through the smaller set. So does `Set.intersection`, but that isn't proved not to
// panic.
fn shared_keys(a: Set<Text>, b: Set<Text>) -> Set<Text> {
  claim every key: Text { result.has(key) == (a.has(key) and b.has(key)) }

  if a.size <= b.size { a.filter(key => b.has(key)) } else { b.filter(key => a.has(key)) }
}

fn Hierarchy.keys_of(self, name: Str) -> read Set<Text> {
  proved require @ids.has(name)

  @nodes[@ids[name]].keys
}

fn Hierarchy.known_order(self, name: Str) -> List<Text> {
  proved require @ids.has(name)
  claim result == @stored_order(name) and @has_all(result)

  @names(@nodes[@ids[name]].order)
}

// One line for each entry, so an empty report has no text.
Report is Shown {
  fn text(self) -> Text {
    lines = @added.map(name => "added {shown(name)}")
      + @removed.map(name => "removed {shown(name)}")
      + @orders.map(change => "{change}")
      + @suppliers.map(change => "{change}")
    lines.join("\n")
  }
}

OrderChange is Shown {
  fn text(self) -> Text {
    "order of {shown(@node)}: from {listed(@before)} to {listed(@after)}"
  }
}

SupplierChange is Shown {
  fn text(self) -> Text {
    "suppliers of {shown(@key)} for {shown(@node)}: from {listed(@before)} to {listed(@after)}"
  }
}

fn listed(names: [Text]) -> Text {
  if names.is_empty() { "none" } else { "[{all_shown(names, ", ")}]" }
}

// The claims about reports are written in these terms.

spec fn Hierarchy.has_all(self, names: [Text]) -> Bool {
  every name in names { @ids.has(name) }
}

// The report has every change between the two hierarchies and nothing else, sorted and once each.
pub spec fn is_report_on(before: Hierarchy, after: Hierarchy, report: Report) -> Bool {
  are_only_in(after, before, report.added)
    and are_only_in(before, after, report.removed)
    and are_sorted_by_node(report.orders)
    and (every change: OrderChange {
      report.orders.has(change) == is_order_change(before, after, change)
    })
    and are_sorted_by_key(report.suppliers)
    and every change: SupplierChange {
      report.suppliers.has(change) == is_supplier_change(before, after, change)
    }
}

spec fn are_only_in(hierarchy: Hierarchy, other: Hierarchy, names: [Text]) -> Bool {
  is_ascending(names) and every name: Text {
    names.has(name) == (hierarchy.ids.has(name) and not other.ids.has(name))
  }
}

spec fn is_order_change(before: Hierarchy, after: Hierarchy, change: OrderChange) -> Bool {
  before.ids.has(change.node)
    and after.ids.has(change.node)
    and change.before == before.stored_order(change.node)
    and change.after == after.stored_order(change.node)
    and change.before != change.after
}

spec fn is_supplier_change(before: Hierarchy, after: Hierarchy, change: SupplierChange) -> Bool {
  before.ids.has(change.node)
    and after.ids.has(change.node)
    and change.before == before.suppliers_in(before.stored_order(change.node), change.key)
    and change.after == after.suppliers_in(after.stored_order(change.node), change.key)
    and change.before != change.after
}

spec fn Hierarchy.suppliers_in(self, order: [Text], key: Str) -> [Text] {
  order.filter(name => @has_key(name, key))
}

spec fn are_sorted_by_node(changes: [OrderChange]) -> Bool {
  every j in 0..changes.size {
    every i in 0..j { changes[i].node < changes[j].node }
  }
}

spec fn are_sorted_by_key(changes: [SupplierChange]) -> Bool {
  every j in 0..changes.size {
    every i in 0..j {
      changes[i].node < changes[j].node
        or (changes[i].node == changes[j].node and changes[i].key < changes[j].key)
    }
  }
}
