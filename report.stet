// The report on what an edit changed.
part of lineage

// Each list is sorted by name, and then by key. Only a node that's there both before and after can
// have a change.
pub data Report {
  added: List<Text> = [],
  removed: List<Text> = [],
  orders: List<OrderChange> = [],
  suppliers: List<SupplierChange> = [],
}

pub data OrderChange { node: Text, before: List<Text>, after: List<Text> }

// A key's suppliers are all the nodes in the order of `node` that have it. There may be none.
pub data SupplierChange { node: Text, key: Text, before: List<Text>, after: List<Text> }

fn compare(before: Hierarchy, after: Hierarchy) -> Report {
  rekeyed = find_rekeyed(before, after)
  affected = after.names_where(node => is_affected(before, after, rekeyed, node))
  Report {
    added: after.names_where(node => not before.has(node.name)),
    removed: before.names_where(node => not after.has(node.name)),
    orders: affected.filter_map(name => order_change(before, after, name)),
    suppliers: affected.flat_map(name => supplier_changes(before, after, rekeyed, name)),
  }
}

fn Hierarchy.names_where(self, is_wanted: fn(Node) -> Bool) -> List<Text> {
  @nodes.filter_map(node => if is_wanted(node) { copy node.name } else { none }).sorted()
}

// Whether a node of `after` survived with another order, or with other keys somewhere in it. Most
// nodes didn't, so this copies nothing.
fn is_affected(before: Hierarchy, after: Hierarchy, rekeyed: Rekeyed, node: Node) -> Bool {
  proved require are_below(node.order, after.nodes.size)

  old_order = before.nodes[before.ids.get(node.name) else return false].order
  if old_order.size != node.order.size { return true }
  for at, id in node.order {
    name = after.nodes[id].name
    if name != before.nodes[old_order[at]].name or rekeyed.has(name) { return true }
  }

  false
}

fn order_change(before: Hierarchy, after: Hierarchy, node: Str) -> OrderChange? {
  proved require before.has(node), after.has(node)

  change = OrderChange { node, before: before.known_order(node), after: after.known_order(node) }
  if change.before == change.after { none } else { change }
}

// The keys that each surviving node gained or lost. One that did neither is left out.
type Rekeyed = Map<Text, Set<Text>>

fn find_rekeyed(before: Hierarchy, after: Hierarchy) -> Rekeyed {
  var rekeyed = Rekeyed()
  for node in after.nodes {
    old_keys = before.nodes[before.ids.get(node.name) else continue].keys
    keys = old_keys.difference(node.keys).union(node.keys.difference(old_keys))
    if not keys.is_empty() { rekeyed[node.name] = keys }
  }

  rekeyed
}

fn supplier_changes(
  before: Hierarchy,
  after: Hierarchy,
  rekeyed: Rekeyed,
  node: Str,
) -> List<SupplierChange> {
  proved require before.has(node), after.has(node)

  old_order = before.known_order(node)
  new_order = after.known_order(node)
  keys = keys_in_doubt(before, after, rekeyed, old_order, new_order)
  if keys.is_empty() { return [] }
  old_suppliers = before.suppliers_by_key(old_order, keys)
  new_suppliers = after.suppliers_by_key(new_order, keys)
  changes = keys.keys().sorted().map(key => SupplierChange {
    node,
    key,
    before: old_suppliers.get(key) else [],
    after: new_suppliers.get(key) else [],
  })

  changes.filter(change => change.before != change.after)
}

// The keys whose suppliers may differ between a node's two orders. Comparing all of its keys
// instead would cost every node times every key.
fn keys_in_doubt(
  before: Hierarchy,
  after: Hierarchy,
  rekeyed: Rekeyed,
  old_order: [Text],
  new_order: [Text],
) -> Set<Text> {
  proved require before.has_all(old_order), after.has_all(new_order)

  head = old_order.common_prefix(new_order).size
  tail = old_order[head..].common_suffix(new_order[head..]).size
  var keys = Set<Text>()
  for name in old_order[head..old_order.size - tail] { keys.add_all(before.keys_of(name)) }
  for name in new_order[head..new_order.size - tail] { keys.add_all(after.keys_of(name)) }
  for name in new_order {
    if rekeyed.get(name) is some(changed) { keys.add_all(changed) }
  }

  keys
}

// The suppliers of these keys, found in one pass, since both the order and the keys may be long.
fn Hierarchy.suppliers_by_key(self, order: [Text], keys: Set<Text>) -> Map<Text, List<Text>> {
  proved require @has_all(order)

  var suppliers = Map<Text, List<Text>>()
  for name in order {
    for key in shared_keys(@keys_of(name), keys) { suppliers.get_or_insert(key, []).push(name) }
  }

  suppliers
}

// This only goes through the smaller set. So does `Set.intersection`, but that isn't proved not to
// panic.
fn shared_keys(a: Set<Text>, b: Set<Text>) -> Set<Text> {
  if a.size <= b.size { a.filter(key => b.has(key)) } else { b.filter(key => a.has(key)) }
}

fn Hierarchy.keys_of(self, name: Str) -> read Set<Text> {
  proved require @has(name)

  @nodes[@ids[name]].keys
}

fn Hierarchy.known_order(self, name: Str) -> List<Text> {
  proved require @has(name)

  @names(@nodes[@ids[name]].order)
}

// One line for each entry, so an empty report has no text.
Report is Shown {
  fn text(self) -> Text {
    lines = @added.map(name => "added {name}")
      + @removed.map(name => "removed {name}")
      + @orders.map(change => "{change}")
      + @suppliers.map(change => "{change}")
    lines.join("\n")
  }
}

OrderChange is Shown {
  fn text(self) -> Text {
    "order of {@node}: from {listed(@before)} to {listed(@after)}"
  }
}

SupplierChange is Shown {
  fn text(self) -> Text {
    "suppliers of {@key} for {@node}: from {listed(@before)} to {listed(@after)}"
  }
}

fn listed(names: [Text]) -> Text {
  if names.is_empty() { "none" } else { "[{names.join(", ")}]" }
}

// The claims about reports are written in these terms.

spec fn Hierarchy.has_all(self, names: [Text]) -> Bool {
  every name in names { @ids.has(name) }
}
