// The spec's rules, as a caller sees them through `order` and `parents`.
part of lineage

pub proof fn parents_are_as_declared(hierarchy: Hierarchy, declaration: Declaration) {
  require hierarchy.follows(declaration)
  claim hierarchy.parents(declaration.name) == declaration.parents
}

pub proof fn a_node_precedes_its_parents(hierarchy: Hierarchy, name: Str) {
  require hierarchy.has(name)
  claim hierarchy.order(name).first() == name
  claim keeps(hierarchy.order(name)[1..], hierarchy.parents(name))

  id = hierarchy.ids[name]
  node = hierarchy.nodes[id]
  names_keep(
    hierarchy,
    node.order[1..],
    node.parents,
    hierarchy.order(name)[1..],
    hierarchy.parents(name),
  )
}

pub proof fn a_child_keeps_a_parents_order(hierarchy: Hierarchy, name: Str, parent: Str) {
  require hierarchy.has(name), hierarchy.parents(name).has(parent)
  claim keeps(hierarchy.order(name)[1..], hierarchy.order(parent))

  id = hierarchy.ids[name]
  node = hierarchy.nodes[id]
  at = hierarchy.parents(name).find(parent) else return
  inherited = hierarchy.nodes[node.parents[at]].order
  names_keep(
    hierarchy,
    node.order[1..],
    inherited,
    hierarchy.order(name)[1..],
    hierarchy.order(parent),
  )
}

// With the two above, this says that an order has just the node and its ancestors, once each.
pub proof fn nothing_is_repeated_or_added(hierarchy: Hierarchy, name: Str) {
  require hierarchy.has(name)
  claim has_no_repeats(hierarchy.order(name))
  claim every other in hierarchy.order(name)[1..] {
    any parent in hierarchy.parents(name) { hierarchy.order(parent).has(other) }
  }

  id = hierarchy.ids[name]
  node = hierarchy.nodes[id]
  prove is_sound(hierarchy.nodes, id)
  prove every parent in node.parents { is_sound(hierarchy.nodes, parent) }
  prove every other in node.order[1..] {
    any parent in node.parents { hierarchy.nodes[parent].order.has(other) }
  }
}

proof fn names_keep(
  hierarchy: Hierarchy,
  order: [Id],
  list: [Id],
  order_names: [Text],
  list_names: [Text],
) {
  require keeps(order, list)
  require are_names_of(hierarchy.nodes, order_names, order),
    are_names_of(hierarchy.nodes, list_names, list)
  claim keeps(order_names, list_names)
}

// However it was built, a hierarchy has the orders that its declarations give.
pub proof fn orders_are_as_declared(hierarchy: Hierarchy, declarations: [Declaration], name: Str) {
  require is_declared_in(declarations, hierarchy.nodes), hierarchy.has(name)
  claim has_order(declarations, name) and hierarchy.order(name) == order_of(declarations, name)

  nodes = hierarchy.nodes
  order_is_stored(nodes, hierarchy.ids[name])
  order_is_as_declared(declarations, names_of(nodes), parent_lists(nodes), hierarchy.ids[name])
}

// Whatever edits and additions led to a hierarchy, `Hierarchy.of` accepts what it reads back. By
// the next lemma, that build gives the same answers.
pub proof fn can_be_built_afresh(hierarchy: Hierarchy) {
  claim all_have_orders(hierarchy.declarations())

  has_the_declared_orders(hierarchy, hierarchy.declarations())
}

pub proof fn same_declarations_answer_alike(
  a: Hierarchy,
  b: Hierarchy,
  declarations: [Declaration],
  name: Str,
  key: Str,
  after: Str,
) {
  require a.has_just(declarations), b.has_just(declarations), have_different_names(declarations)
  claim a.has(name) == b.has(name)
  claim if a.has(name) {
    a.parents(name) == b.parents(name)
      and a.order(name) == b.order(name)
      and a.supplier(name, key) == b.supplier(name, key)
  }

  claim if a.has(name) and a.order(name).has(after) {
    a.next(name, after) == b.next(name, after)
      and a.next_supplier(name, key, after) == b.next_supplier(name, key, after)
  }

  has_the_declared_orders(a, declarations)
  has_the_declared_orders(b, declarations)
  prove every each: Text { a.has_key(each, key) == b.has_key(each, key) }
  if declarations.first_where(each => each.name == name) is some(declaration) {
    parents_are_as_declared(a, declaration)
    parents_are_as_declared(b, declaration)
    prove a.order(name) == b.order(name)
    if a.order(name).find(after) is some(at) {
      prove a.is_first_supplier(a.next_supplier(name, key, after), a.order(name)[at + 1..], key)
      prove b.is_first_supplier(b.next_supplier(name, key, after), a.order(name)[at + 1..], key)
    }
  }
}

proof fn has_the_declared_orders(hierarchy: Hierarchy, declarations: [Declaration]) {
  require hierarchy.has_just(declarations), have_different_names(declarations)
  claim every declaration in declarations {
    has_order(declarations, declaration.name)
      and hierarchy.order(declaration.name) == order_of(declarations, declaration.name)
  } by {
    prove is_declared_in(declarations, hierarchy.nodes)
    orders_are_as_declared(hierarchy, declarations, declaration.name)
  }
}

proof fn nodes_are_declared(hierarchy: Hierarchy, declarations: [Declaration], added: [Int]) {
  require have_different_names(declarations), hierarchy.nodes.size == added.size
  require every id, at in added {
    0 <= at < declarations.size
      and hierarchy.follows(declarations[at])
      and hierarchy.nodes[id].name == declarations[at].name
  }

  claim is_declared_in(declarations, hierarchy.nodes)
}

proof fn real_problems_leave_no_order(declarations: [Declaration]) {
  claim every problem: Problem {
    if is_real(declarations, problem) { not all_have_orders(declarations) }
  } by {
    if problem is :duplicate_parent(node, parent) {
      a_bad_parent_leaves_no_order(declarations, node, parent)
    }

    if problem is :cycle(names) { a_cycle_has_no_order(declarations, names) }
  }
}

proof fn names_are_a_cycle(
  declarations: [Declaration],
  positions: Map<Text, Int>,
  graph: [List<Int>],
  nodes: [Int],
  names: [Text],
) {
  require are_positions(positions, declarations), graph.size == declarations.size
  require every at, declaration in declarations {
    are_found(positions, declaration.parents, graph[at])
  }

  require is_cycle(graph, nodes), names == nodes.map(at => declarations[at].name)
  claim has_no_repeats(names) and extend_in_a_cycle(declarations, names)

  prove every at, targets in graph {
    every target in targets {
      0 <= target < graph.size
        and parents_of(declarations, declarations[at].name).has(declarations[target].name)
    }
  }
}
