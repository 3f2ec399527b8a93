// The report on what an edit changed.
part of lineage

// Each list is sorted by name, and then by key. Only a node that's there both before and after can
// have a change.
pub data Report {
  added: List<Text> = [],
  removed: List<Text> = [],
  orders: List<OrderChange> = [],
  suppliers: List<SupplierChange> = [],
}

pub data OrderChange { node: Text, before: List<Text>, after: List<Text> }

// A key's suppliers are all the nodes in the order of `node` that have it. There may be none.
pub data SupplierChange { node: Text, key: Text, before: List<Text>, after: List<Text> }

fn compare(before: Hierarchy, after: Hierarchy) -> Report {
  names = after.sorted_names()
  survivors = names.filter(name => before.has(name))
  rekeyed = find_rekeyed(before, after)
  Report {
    added: names.filter(name => not before.has(name)),
    removed: before.sorted_names().filter(name => not after.has(name)),
    orders: survivors.filter_map(name => order_change(before, after, name)),
    suppliers: survivors.flat_map(name => supplier_changes(before, after, rekeyed, name)),
  }
}

fn order_change(before: Hierarchy, after: Hierarchy, node: Str) -> OrderChange? {
  proved require before.has(node), after.has(node)

  change = OrderChange { node, before: before.known_order(node), after: after.known_order(node) }
  if change.before == change.after { none } else { change }
}

// The keys that each surviving node gained or lost. One that did neither is left out.
type Rekeyed = Map<Text, Set<Text>>

fn find_rekeyed(before: Hierarchy, after: Hierarchy) -> Rekeyed {
  var rekeyed = Rekeyed()
  for node in after.nodes {
    if not before.has(node.name) { continue }
    old_keys = before.keys_of(node.name)
    keys = old_keys.difference(node.keys).union(node.keys.difference(old_keys))
    if not keys.is_empty() { rekeyed[node.name] = keys }
  }

  rekeyed
}

fn supplier_changes(
  before: Hierarchy,
  after: Hierarchy,
  rekeyed: Rekeyed,
  node: Str,
) -> List<SupplierChange> {
  proved require before.has(node), after.has(node)

  old_order = before.known_order(node)
  new_order = after.known_order(node)
  keys = keys_in_doubt(before, after, rekeyed, old_order, new_order)
  if keys.is_empty() { return [] }
  old_suppliers = before.suppliers_by_key(old_order, keys)
  new_suppliers = after.suppliers_by_key(new_order, keys)
  changes = keys.keys().sorted().map(key => SupplierChange {
    node,
    key,
    before: old_suppliers.get(key) else [],
    after: new_suppliers.get(key) else [],
  })

  changes.filter(change => change.before != change.after)
}

// The keys whose suppliers may differ between a node's two orders. Comparing all of its keys
// instead would cost every node times every key.
fn keys_in_doubt(
  before: Hierarchy,
  after: Hierarchy,
  rekeyed: Rekeyed,
  old_order: [Text],
  new_order: [Text],
) -> Set<Text> {
  (head, tail) = shared_ends(old_order, new_order)
  var keys = Set<Text>()
  for name in old_order[head..old_order.size - tail] { keys.add_all(before.keys_of(name)) }
  for name in new_order[head..new_order.size - tail] { keys.add_all(after.keys_of(name)) }
  for name in new_order {
    if rekeyed.get(name) is some(changed) { keys.add_all(changed) }
  }

  keys
}

// How many names the lists share at the start, and then how many of the rest at the end.
fn shared_ends(a: [Text], b: [Text]) -> (Int, Int) {
  size = min(a.size, b.size)
  var head = 0, tail = 0
  while head < size and a[head] == b[head] { head += 1 }
  while head + tail < size and a[a.size - 1 - tail] == b[b.size - 1 - tail] { tail += 1 }
  (head, tail)
}

// The suppliers of these keys, found in one pass, since both the order and the keys may be long.
fn Hierarchy.suppliers_by_key(self, order: [Text], keys: Set<Text>) -> Map<Text, List<Text>> {
  var suppliers = Map<Text, List<Text>>()
  for name in order {
    for key in shared_keys(@keys_of(name), keys) { suppliers.get_or_insert(key, []).push(name) }
  }

  suppliers
}

// This only goes through the smaller set.
fn shared_keys(a: Set<Text>, b: Set<Text>) -> Set<Text> {
  if a.size <= b.size { a.filter(key => b.has(key)) } else { b.filter(key => a.has(key)) }
}

fn Hierarchy.keys_of(self, name: Str) -> read Set<Text> {
  proved require @has(name)

  @nodes[@ids[name]].keys
}

fn Hierarchy.known_order(self, name: Str) -> List<Text> {
  proved require @has(name)

  @names(@nodes[@ids[name]].order)
}

// One line for each entry, so an empty report has no text.
Report is Shown {
  fn text(self) -> Text {
    lines = @added.map(name => "added {name}")
      + @removed.map(name => "removed {name}")
      + @orders.map(change => "{change}")
      + @suppliers.map(change => "{change}")
    lines.join("\n")
  }
}

OrderChange is Shown {
  fn text(self) -> Text {
    "order of {@node}: from {listed(@before)} to {listed(@after)}"
  }
}

SupplierChange is Shown {
  fn text(self) -> Text {
    "suppliers of {@key} for {@node}: from {listed(@before)} to {listed(@after)}"
  }
}

fn listed(names: [Text]) -> Text {
  if names.is_empty() { "none" } else { "[{names.join(", ")}]" }
}
