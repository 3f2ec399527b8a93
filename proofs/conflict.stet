// From what's known of a family's ids to what that says of the declarations.
part of conflict

proof fn family_is_as_declared(declarations: [Declaration], family: [Node]) {
  require is_family(family), is_declared_in(declarations, family)
  claim every node in family {
    order_of(declarations, node.name) == renamed(names_of(family), node.order)
      and parents_of(declarations, node.name) == renamed(names_of(family), node.parents)
      and are_below(node.order, family.size)
  }

  claim is_at_fault(declarations, family[family.size - 1].name)

  last = family.size - 1
  parents = parent_lists(family)
  prove every id in 0..last { order_from(parents, id) == family[id].order } by {
    order_is_stored(family, id)
  }

  order_is_merged(parents, last)
  prove parents[last].map(parent => order_from(parents, parent)) + [parents[last]]
    == lists_to_merge(family, parents[last])
  prove every id in 0..family.size {
    order_of(declarations, family[id].name) == renamed(names_of(family), family[id].order)
      and are_below(family[id].order, family.size)
  } by {
    order_is_as_declared(declarations, names_of(family), parents, id)
  }

  prove every id in 0..last { has_order(declarations, family[id].name) }
}

spec fn is_swap_for(family: [Node], exchange: Exchange, swap: Swap) -> Bool {
  if not is_exchange(family, exchange) { return false }
  parents = renamed(names_of(family), family[exchange.node].parents)
  exchange.at + 1 < parents.size
    and swap.node == family[exchange.node].name
    and swap.first == parents[exchange.at]
    and swap.second == parents[exchange.at + 1]
    and swap.parents == swapped(parents, exchange.at)
}

proof fn swap_changes_one_node(declarations: [Declaration], swap: Swap, name: Text) {
  require is_declared(declarations, name)
  claim is_declared(with_swap(declarations, swap), name)
  claim parents_of(with_swap(declarations, swap), name)
    == if name == swap.node { swap.parents } else { parents_of(declarations, name) }
}

proof fn swap_is_as_exchange(
  declarations: [Declaration],
  family: [Node],
  exchange: Exchange,
  swap: Swap,
) {
  require is_family(family),
    is_declared_in(declarations, family),
    is_swap_for(family, exchange, swap)
  claim resolves(declarations, family[family.size - 1].name, swap) == is_fix(family, exchange)

  names = names_of(family)
  lists = parents_after(family, exchange)
  mended = with_swap(declarations, swap)
  prove swap.parents == renamed(names, lists[exchange.node])
  prove every id, name in names {
    is_declared(mended, name) and parents_of(mended, name) == renamed(names, lists[id])
  } by {
    swap_changes_one_node(declarations, swap, name)
  }

  order_is_as_declared(mended, names, lists, family.size - 1)
}

proof fn fixes_resolve(
  declarations: [Declaration],
  family: [Node],
  fixes: [Exchange],
  swaps: [Swap],
) {
  require is_family(family), is_declared_in(declarations, family), swaps.size == fixes.size

  // For importers: this is only passed on to `is_listed`, which says why.
  require family.size <= 1 << 48
  require every at, exchange in fixes {
    is_fix(family, exchange) and is_swap_for(family, exchange, swaps[at])
  }

  require every exchange: Exchange {
    if is_fix(family, exchange) { fixes.has(exchange) }
  }

  spec name = family[family.size - 1].name
  claim every at, swap in swaps {
    resolves(declarations, name, swap) and is_involved(declarations, name, swap.node)
  } by {
    swap_is_as_exchange(declarations, family, fixes[at], swap)
    member_is_involved(declarations, family, fixes[at].node)
  }

  claim every swap: Swap {
    if resolves(declarations, name, swap) { swaps.has(swap) }
  } by {
    if resolves(declarations, name, swap) { is_listed(declarations, family, fixes, swaps, swap) }
  }
}

proof fn is_listed(
  declarations: [Declaration],
  family: [Node],
  fixes: [Exchange],
  swaps: [Swap],
  swap: Swap,
) {
  require is_family(family), is_declared_in(declarations, family), swaps.size == fixes.size

  // For importers: a member's position has to fit in an Exchange. Any list that code can hold is
  // this short, but the proof of `must terminate` doesn't take that for granted.
  require family.size <= 1 << 48
  require every at, exchange in fixes { is_swap_for(family, exchange, swaps[at]) }
  require every exchange: Exchange {
    if is_fix(family, exchange) { fixes.has(exchange) }
  }

  require resolves(declarations, family[family.size - 1].name, swap)
  claim swaps.has(swap)

  if names_of(family).find(swap.node) is some(id) {
    parents_are_members(family)
    parents = renamed(names_of(family), family[id].parents)
    prove parents_of(declarations, swap.node) == parents and has_no_repeats(parents)
    at = parents.find(swap.first) else return
    exchange = Exchange { node: id, at }
    swap_is_as_exchange(declarations, family, exchange, swap)
    found = fixes.find(exchange) else return
    prove swaps[found] == swap
  } else {
    // A swap outside the family changes nothing in it.
    mended = with_swap(declarations, swap)

    family_is_as_declared(mended, family)
  }
}

spec fn is_link_for(family: [Node], fact: Fact, link: Link) -> Bool {
  if not is_true(family, fact) { return false }
  node = family[fact.by]
  link.before == family[fact.before].name
    and link.after == family[fact.after].name
    and link.declared_by == node.name
    and match link.reason {
      :extends => fact.cause is :extends
      :listed => fact.cause is :listed
      :merged(first, second) => fact.cause is :merged
        and is_name_of(family, node, first_parent_with(family, node, fact.before), first)
        and is_name_of(family, node, first_parent_with(family, node, fact.after), second)
    }
}

// It's the name of the node's parent at that position.
spec fn is_name_of(family: [Node], node: Node, position: Int?, name: Text) -> Bool {
  position is some(at)
    and node.parents.get(at) is some(id)
    and family.get(id) is some(parent)
    and parent.name == name
}

proof fn chain_holds(declarations: [Declaration], family: [Node], facts: [Fact], chain: [Link]) {
  require is_family(family), is_declared_in(declarations, family), is_chain(family, facts)
  require chain.size == facts.size, every at, fact in facts { is_link_for(family, fact, chain[at]) }
  claim is_loop(chain)
  claim every at, link in chain {
    holds(declarations, link)
      and is_involved(declarations, family[family.size - 1].name, link.declared_by)
  } by {
    link_holds(declarations, family, facts[at], link)
    member_is_involved(declarations, family, facts[at].by)
  }

  parents_are_members(family)
  prove every at, fact in facts {
    0 <= fact.before < family.size and chain[at].before == names_of(family)[fact.before]
  }
}

proof fn link_holds(declarations: [Declaration], family: [Node], fact: Fact, link: Link) {
  require is_family(family), is_declared_in(declarations, family), is_link_for(family, fact, link)
  claim holds(declarations, link)

  family_is_as_declared(declarations, family)
  parents_are_members(family)
  node = family[fact.by]
  names = names_of(family)
  prove parents_of(declarations, node.name) == renamed(names, node.parents)
    and order_of(declarations, node.name) == renamed(names, node.order)
  if link.reason is :merged(first, second) {
    prove comes_before(renamed(names, node.parents), first, second)
    prove order_of(declarations, first).has(link.before)
    prove order_of(declarations, second).has(link.after)
    prove are_neighbors(renamed(names, node.order), link.before, link.after)
    prove every at, name in parents_of(declarations, node.name) {
      not (order_of(declarations, name).has(link.before)
        and order_of(declarations, name).has(link.after))
    } by {
      parent = family[node.parents[at]]
      prove order_of(declarations, name) == renamed(names, parent.order)
      prove not (parent.order.has(fact.before) and parent.order.has(fact.after))
    }
  }
}

proof fn member_is_involved(declarations: [Declaration], family: [Node], id: Id) {
  require is_family(family), is_declared_in(declarations, family), 0 <= id < family.size
  claim is_involved(declarations, family[family.size - 1].name, family[id].name)

  family_is_as_declared(declarations, family)
  refused = family[family.size - 1]
  at = first_parent_with(family, refused, id) else return
  prove parents_of(declarations, refused.name)[at] == family[refused.parents[at]].name
  prove order_of(declarations, family[refused.parents[at]].name).has(family[id].name)
}

// A chain's links contradict each other: whatever the order, it breaks one of them.
pub proof fn no_order_keeps_a_chain(chain: [Link], order: [Text]) {
  require is_loop(chain), has_no_repeats(order)
  claim any link in chain { not comes_before(order, link.before, link.after) }

  no_order_keeps_a_loop(order, chain.map(link => link.before))
}
