// How a comparison passes over most nodes and keys. Comparing them all would give the same report,
// but would cost every node times every key.
//
// A node is in doubt only if its order changed, or has a node that gained or lost a key. Its keys
// in doubt are then found by shortening its two orders. Each step leaves out some nodes, and doubts
// every key whose suppliers those could have changed:
//
// 1. Trim the ends that both orders share. A node there hasn't moved, so it only matters for the
//    keys that it gained or lost. This has to come first, or step 2 would doubt every key of each
//    small node in the order, whether it moved or not.
// 2. Drop the nodes that have few keys, and doubt all of their keys. Otherwise a profile's own
//    small mixin would make its lists unlike any other's, and it couldn't share the work of step 4.
// 3. Trim again, since the small nodes may have hidden large ones that haven't moved. If [base]
//    became [mid, base, top], step 1 could trim nothing. With mid and top gone, base is trimmed
//    here, and its many keys are never read.
// 4. Compare all the keys of the large nodes that are left. Many nodes have the same ancestors
//    moved in the same way, so the answer for each pair of lists is kept in `compared`.
part of lineage

// The hierarchies from before and after an edit, with what the shortcuts know about them.
type Comparison {
  before: read Hierarchy,
  after: read Hierarchy,
  rekeyed: Rekeyed,
  compared: Compared,
}
  claim covers_key_changes(@before, @after, @rekeyed)
  claim are_compared(@before, @after, @compared)

// The keys that each surviving node gained or lost. One that did neither is left out.
type Rekeyed = Map<Text, Set<Text>>

// The keys whose suppliers differ between two lists of nodes, one from before the edit and one from
// after it.
type Compared = Map<(List<Text>, List<Text>), Set<Text>>

fn Comparison.new(before: Hierarchy, after: Hierarchy) -> Comparison {
  Comparison { before, after, rekeyed: find_rekeyed(before, after), compared: Compared() }
}

fn find_rekeyed(before: Hierarchy, after: Hierarchy) -> Rekeyed {
  claim covers_key_changes(before, after, result)

  var rekeyed = Rekeyed()
  for done, node in after.nodes {
    invariant every id in 0..done { covers_node(before, after, rekeyed, after.nodes[id].name) }

    old_keys = before.nodes[before.ids.get(node.name) else continue].keys
    keys = old_keys.difference(node.keys).union(node.keys.difference(old_keys))
    if not keys.is_empty() { rekeyed[node.name] = keys }
  }

  rekeyed
}

// The surviving nodes whose order or suppliers may have changed, sorted by name.
fn Comparison.nodes_in_doubt(self) -> List<Text> {
  claim is_ascending(result)
  claim every name: Text {
    result.has(name) == may_differ(@before, @after, @rekeyed, name)
  }

  var names = List<Text>()
  for done, node in @after.nodes {
    invariant has_no_repeats(names)
    invariant every name: Text {
      names.has(name) == (may_differ(@before, @after, @rekeyed, name) and @after.ids[name] < done)
    }

    if @is_in_doubt(node) { names.push(node.name) }
  }

  names.sort()
  names
}

// Whether a node of `after` survived with another order, or with other keys somewhere in it. Most
// nodes didn't, so this copies nothing.
fn Comparison.is_in_doubt(self, node: Node) -> Bool {
  proved require @after.ids.get(node.name) is some(id) and identical(@after.nodes[id], node)
  claim result == may_differ(@before, @after, @rekeyed, node.name)

  old_order = @before.nodes[@before.ids.get(node.name) else return false].order
  if old_order.size != node.order.size { return true }
  for at, id in node.order {
    name = @after.nodes[id].name
    if name != @before.nodes[old_order[at]].name or @rekeyed.has(name) { return true }
  }

  false
}

// The keys whose suppliers may differ between a node's two orders.
fn Comparison.keys_in_doubt(edit self, old_order: [Text], new_order: [Text]) -> Set<Text> {
  proved require @before.has_all(old_order), @after.has_all(new_order)
  claim every key: Text {
    result.has(key) or supply_alike(@before, @after, old_order, new_order, key)
  }

  var keys = Set<Text>()
  (old_middle, new_middle) = @without_shared_ends(old_order, new_order, edit keys)
  old_large = @before.without_small_nodes(old_middle, edit keys)
  new_large = @after.without_small_nodes(new_middle, edit keys)
  moved = @without_shared_ends(old_large, new_large, edit keys)
  if not @compared.has(moved) { @compared[moved] = @changed_keys(moved.0, moved.1) }
  keys.add_all(@compared[moved])
  prove every key: Text {
    keys.has(key) or supply_alike(@before, @after, moved.0, moved.1, key)
  }

  prove every key: Text {
    keys.has(key) or supply_alike(@before, @after, old_large, new_large, key)
  }

  prove every key: Text {
    keys.has(key) or supply_alike(@before, @after, old_middle, new_middle, key)
  }

  keys
}

// Leaves out the nodes at the same end of both lists, and doubts the keys that they gained or lost.
fn Comparison.without_shared_ends(
  self,
  a: [Text],
  b: [Text],
  edit keys: Set<Text>,
) -> (List<Text>, List<Text>) {
  proved require @before.has_all(a), @after.has_all(b)
  claim @before.has_all(result.0) and @after.has_all(result.1)
  claim every key in old keys { keys.has(key) }
  claim every key: Text {
    if not keys.has(key) and supply_alike(@before, @after, result.0, result.1, key) {
      supply_alike(@before, @after, a, b, key)
    }
  }

  head = a.common_prefix(b).size
  tail = a[head..].common_suffix(b[head..]).size
  add_rekeyed(@rekeyed, b[..head], edit keys)
  add_rekeyed(@rekeyed, b[b.size - tail..], edit keys)
  middles: (List<Text>, List<Text>) = (a[head..a.size - tail], b[head..b.size - tail])
  prove every key: Text {
    if not keys.has(key) and supply_alike(@before, @after, middles.0, middles.1, key) {
      supply_alike(@before, @after, a, b, key)
    }
  } by {
    shared_ends_supply_alike(@before, @after, a, b, head, tail, key)
  }

  middles
}

fn add_rekeyed(rekeyed: Rekeyed, names: [Text], edit keys: Set<Text>) {
  claim every key: Text {
    keys.has(key) == ((old keys).has(key) or any name in names { is_rekeyed(rekeyed, name, key) })
  }

  for done, name in names {
    invariant every key: Text {
      keys.has(key)
        == ((old keys).has(key) or any each in names[..done] { is_rekeyed(rekeyed, each, key) })
    }

    if rekeyed.get(name) is some(changed) { keys.add_all(changed) }
  }
}

// It's cheap to doubt this many keys. The number affects only the speed.
const few_keys = 8

// Leaves out the nodes that have few keys, and doubts all of theirs.
fn Hierarchy.without_small_nodes(self, names: [Text], edit keys: Set<Text>) -> List<Text> {
  proved require @has_all(names)
  claim @has_all(result) and every key in old keys { keys.has(key) }
  claim every key: Text {
    keys.has(key) or @suppliers_in(result, key) == @suppliers_in(names, key)
  }

  var large = List<Text>()
  for done, name in names {
    invariant @has_all(large) and every key in old keys { keys.has(key) }
    invariant every key: Text {
      keys.has(key) or @suppliers_in(large, key) == @suppliers_in(names[..done], key)
    }

    if @keys_of(name).size > few_keys { large.push(name) } else { keys.add_all(@keys_of(name)) }
  }

  large
}

fn Comparison.changed_keys(self, a: [Text], b: [Text]) -> Set<Text> {
  proved require @before.has_all(a), @after.has_all(b)
  claim every key: Text { result.has(key) or supply_alike(@before, @after, a, b, key) }

  var keys = Set<Text>()
  @before.add_keys(a, edit keys)
  @after.add_keys(b, edit keys)
  old_suppliers = @before.suppliers_by_key(a, keys)
  new_suppliers = @after.suppliers_by_key(b, keys)
  keys.filter(key => old_suppliers.get(key) != new_suppliers.get(key))
}

fn Hierarchy.add_keys(self, names: [Text], edit keys: Set<Text>) {
  proved require @has_all(names)
  claim every key: Text {
    keys.has(key) == ((old keys).has(key) or any name in names { @has_key(name, key) })
  }

  for done, name in names {
    invariant every key: Text {
      keys.has(key) == ((old keys).has(key) or any each in names[..done] { @has_key(each, key) })
    }

    keys.add_all(@keys_of(name))
  }
}
