// The spec's rules, as a caller sees them through `order` and `parents`.
part of lineage

pub proof fn parents_are_as_declared(hierarchy: Hierarchy, declaration: Declaration) {
  require hierarchy.follows(declaration)
  claim hierarchy.parents(declaration.name) == declaration.parents
}

pub proof fn a_node_precedes_its_parents(hierarchy: Hierarchy, name: Str) {
  require hierarchy.has(name)
  claim hierarchy.order(name).first() == name
  claim keeps(hierarchy.order(name)[1..], hierarchy.parents(name))

  id = hierarchy.ids[name]
  node = hierarchy.nodes[id]
  names_keep(
    hierarchy,
    node.order[1..],
    node.parents,
    hierarchy.order(name)[1..],
    hierarchy.parents(name),
  )
}

pub proof fn a_child_keeps_a_parents_order(hierarchy: Hierarchy, name: Str, parent: Str) {
  require hierarchy.has(name), hierarchy.parents(name).has(parent)
  claim keeps(hierarchy.order(name)[1..], hierarchy.order(parent))

  id = hierarchy.ids[name]
  node = hierarchy.nodes[id]
  at = hierarchy.parents(name).find(parent) else return
  inherited = hierarchy.nodes[node.parents[at]].order
  names_keep(
    hierarchy,
    node.order[1..],
    inherited,
    hierarchy.order(name)[1..],
    hierarchy.order(parent),
  )
}

// With the two above, this says that an order has just the node and its ancestors, once each.
pub proof fn nothing_is_repeated_or_added(hierarchy: Hierarchy, name: Str) {
  require hierarchy.has(name)
  claim has_no_repeats(hierarchy.order(name))
  claim every other in hierarchy.order(name)[1..] {
    any parent in hierarchy.parents(name) { hierarchy.order(parent).has(other) }
  }

  id = hierarchy.ids[name]
  node = hierarchy.nodes[id]
  prove is_sound(hierarchy.nodes, id)
  prove every at in 1..node.order.size { node.order[at] == node.order[1..][at - 1] }
  prove has_no_repeats(node.order)
  prove every parent in node.parents { is_sound(hierarchy.nodes, parent) }
  prove every other in node.order[1..] {
    any parent in node.parents { hierarchy.nodes[parent].order.has(other) }
  }
}

proof fn names_keep(
  hierarchy: Hierarchy,
  order: [Id],
  list: [Id],
  order_names: [Text],
  list_names: [Text],
) {
  require keeps(order, list)
  require are_names_of(hierarchy.nodes, order_names, order),
    are_names_of(hierarchy.nodes, list_names, list)
  claim keeps(order_names, list_names)
}
