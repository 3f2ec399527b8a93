// From what's known of a family's ids to what that says of the declarations.
part of conflict

proof fn family_is_as_declared(declarations: [Declaration], family: [Node]) {
  require is_family(family), is_declared_in(declarations, family)
  claim every node in family {
    order_of(declarations, node.name) == renamed(names_of(family), node.order)
      and parents_of(declarations, node.name) == renamed(names_of(family), node.parents)
      and are_below(node.order, family.size)
  }

  claim is_at_fault(declarations, family[family.size - 1].name)

  last = family.size - 1
  parents = parent_lists(family)
  prove every id in 0..last { order_from(parents, id) == family[id].order } by {
    order_is_stored(family, id)
  }

  order_is_merged(parents, last)
  prove parents[last].map(parent => order_from(parents, parent)) + [parents[last]]
    == lists_to_merge(family, parents[last])
  prove order_from(parents, last) == []
  prove every id in 0..family.size {
    order_of(declarations, family[id].name) == renamed(names_of(family), family[id].order)
      and are_below(family[id].order, family.size)
  } by {
    order_is_as_declared(declarations, names_of(family), parents, id)
  }

  prove every id in 0..last { has_order(declarations, family[id].name) }
}
