// From what's known of a family's ids to what that says of the declarations.
part of conflict

proof fn family_is_as_declared(declarations: [Declaration], family: [Node]) {
  require is_family(family), is_declared_in(declarations, family)
  claim every node in family {
    order_of(declarations, node.name) == renamed(names_of(family), node.order)
      and parents_of(declarations, node.name) == renamed(names_of(family), node.parents)
      and are_below(node.order, family.size)
  }

  claim is_at_fault(declarations, family[family.size - 1].name)

  last = family.size - 1
  parents = parent_lists(family)
  prove every id in 0..last { order_from(parents, id) == family[id].order } by {
    order_is_stored(family, id)
  }

  order_is_merged(parents, last)
  prove parents[last].map(parent => order_from(parents, parent)) + [parents[last]]
    == lists_to_merge(family, parents[last])
  prove order_from(parents, last) == []
  prove every id in 0..family.size {
    order_of(declarations, family[id].name) == renamed(names_of(family), family[id].order)
      and are_below(family[id].order, family.size)
  } by {
    order_is_as_declared(declarations, names_of(family), parents, id)
  }

  prove every id in 0..last { has_order(declarations, family[id].name) }
}

spec fn is_swap_for(family: [Node], exchange: Exchange, swap: Swap) -> Bool {
  if not is_exchange(family, exchange) { return false }
  parents = renamed(names_of(family), family[exchange.node].parents)
  exchange.at + 1 < parents.size
    and swap.node == family[exchange.node].name
    and swap.first == parents[exchange.at]
    and swap.second == parents[exchange.at + 1]
    and swap.parents == swapped(parents, exchange.at)
}

proof fn swap_changes_one_node(declarations: [Declaration], swap: Swap, name: Text) {
  require is_declared(declarations, name)
  claim is_declared(with_swap(declarations, swap), name)
  claim parents_of(with_swap(declarations, swap), name)
    == if name == swap.node { swap.parents } else { parents_of(declarations, name) }

  prove with_swap(declarations, swap).find_where(each => each.name == name)
    == declarations.find_where(each => each.name == name)
}

proof fn swap_is_as_exchange(
  declarations: [Declaration],
  family: [Node],
  exchange: Exchange,
  swap: Swap,
) {
  require is_family(family),
    is_declared_in(declarations, family),
    is_swap_for(family, exchange, swap)
  claim resolves(declarations, family[family.size - 1].name, swap) == is_fix(family, exchange)

  names = names_of(family)
  lists = parents_after(family, exchange)
  mended = with_swap(declarations, swap)
  exchange_keeps_parents(family, exchange)
  prove swap.parents == renamed(names, lists[exchange.node])
  prove every id, name in names {
    is_declared(mended, name) and parents_of(mended, name) == renamed(names, lists[id])
  } by {
    swap_changes_one_node(declarations, swap, name)
  }

  order_is_as_declared(mended, names, lists, family.size - 1)
  prove parents_of(declarations, swap.node) == renamed(names, family[exchange.node].parents)
}

proof fn fixes_resolve(
  declarations: [Declaration],
  family: [Node],
  fixes: [Exchange],
  swaps: [Swap],
) {
  require is_family(family), is_declared_in(declarations, family), swaps.size == fixes.size
  require every at, exchange in fixes {
    is_fix(family, exchange) and is_swap_for(family, exchange, swaps[at])
  }

  claim every at, swap in swaps { resolves(declarations, family[family.size - 1].name, swap) } by {
    swap_is_as_exchange(declarations, family, fixes[at], swap)
  }
}
