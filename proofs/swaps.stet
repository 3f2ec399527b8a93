// Why it's enough to merge again for the descendants of the node whose parents were exchanged.
part of swaps

// A node counts as its own descendant, and the refused one descends from them all.
spec fn descends(family: [Node], id: Id, ancestor: Id) -> Bool {
  id == family.size - 1 or (0 <= id < family.size and family[id].order.has(ancestor))
}

proof fn descends_by_a_parent(family: [Node], id: Id, ancestor: Id) {
  require is_family(family), 0 <= id < family.size, 0 <= ancestor < family.size
  claim every parent in family[id].parents { 0 <= parent < id }
  claim descends(family, id, ancestor)
    == (id == ancestor or any parent in family[id].parents { descends(family, parent, ancestor) })
  claim if descends(family, id, ancestor) { ancestor <= id }

  if id < family.size - 1 { order_is_inherited(family, id) }
}

pub proof fn exchange_keeps_parents(family: [Node], exchange: Exchange) {
  require is_family(family), is_exchange(family, exchange)
  claim has_parents_first(parents_after(family, exchange))
  claim every id, node in family {
    (every parent in node.parents { parents_after(family, exchange)[id].has(parent) })
      and every parent in parents_after(family, exchange)[id] { node.parents.has(parent) }
  }
}

proof fn others_keep_their_orders(family: [Node], exchange: Exchange) {
  require is_family(family), is_exchange(family, exchange)
  claim every id, node in family {
    if descends(family, id, exchange.node) {
      exchange.node <= id
    } else {
      node.order.size > 0 and order_from(parents_after(family, exchange), id) == node.order
    }
  } by {
    if not descends(family, id, exchange.node) { keeps_its_order(family, exchange, id) }
  }
}

proof fn keeps_its_order(family: [Node], exchange: Exchange, id: Id) {
  require is_family(family), is_exchange(family, exchange)
  require 0 <= id < family.size, not descends(family, id, exchange.node)
  decreases id
  claim family[id].order.size > 0
    and order_from(parents_after(family, exchange), id) == family[id].order

  lists = parents_after(family, exchange)
  parents = family[id].parents
  descends_by_a_parent(family, id, exchange.node)
  order_is_merged(lists, id)
  prove every parent in parents {
    family[parent].order.size > 0 and order_from(lists, parent) == family[parent].order
  } by {
    keeps_its_order(family, exchange, parent)
  }

  prove parents.map(parent => order_from(lists, parent)) + [parents]
    == lists_to_merge(family, parents)
}

// If a node is left with no order, so are its descendants.
proof fn conflict_spreads(family: [Node], exchange: Exchange, ancestor: Id, id: Id) {
  require is_family(family), is_exchange(family, exchange)
  require 0 <= id < family.size, 0 <= ancestor < family.size, descends(family, id, ancestor)
  decreases id
  claim if order_from(parents_after(family, exchange), ancestor).size == 0 {
    order_from(parents_after(family, exchange), id).size == 0
  }

  descends_by_a_parent(family, id, ancestor)
  order_is_merged(parents_after(family, exchange), id)
  if family[id].parents.first_where(each => descends(family, each, ancestor)) is some(parent) {
    conflict_spreads(family, exchange, ancestor, parent)
  }
}

// The rest is why an exchange that can't break any fact of the chain needn't be tried.

spec fn may_break(family: [Node], exchange: Exchange, fact: Fact) -> Bool {
  node = family.get(fact.by) else return false
  match fact.cause {
    :extends => false
    :listed => exchange.node == fact.by
      and node.parents.get(exchange.at) == fact.before
      and node.parents.get(exchange.at + 1) == fact.after
    :merged => node.order.has(exchange.node)
  }
}

spec fn is_covered(
  family: [Node],
  fact: Fact,
  found: Set<Exchange>,
  behind_merges: Set<Id>,
) -> Bool {
  every exchange: Exchange {
    if may_break(family, exchange, fact) { found.has(exchange) or behind_merges.has(exchange.node) }
  }
}

// Otherwise the refused node's new order would keep the whole loop.
proof fn a_fix_breaks_the_chain(family: [Node], chain: [Fact], exchange: Exchange) {
  require is_family(family), is_chain(family, chain)
  claim if is_fix(family, exchange) { chain.any(fact => may_break(family, exchange, fact)) }

  if is_fix(family, exchange) and not chain.any(fact => may_break(family, exchange, fact)) {
    lists = parents_after(family, exchange)
    order = order_from(lists, family.size - 1)
    order_keeps_its_lists(lists, family.size - 1)
    prove every fact in chain { comes_before(order, fact.before, fact.after) } by {
      fact_is_kept(family, exchange, fact)
    }

    ids = chain.map(fact => fact.before)
    no_order_keeps_a_loop(order, ids)
  }
}

proof fn fact_is_kept(family: [Node], exchange: Exchange, fact: Fact) {
  require is_family(family),
    is_fix(family, exchange),
    is_true(family, fact),
    not may_break(family, exchange, fact)
  claim comes_before(
    order_from(parents_after(family, exchange), family.size - 1),
    fact.before,
    fact.after,
  )

  lists = parents_after(family, exchange)
  keeps_an_ancestors_order(family, exchange, fact.by, family.size - 1)
  order_keeps_its_lists(lists, fact.by)
  if fact.cause is :merged { keeps_its_order(family, exchange, fact.by) }
  prove comes_before(order_from(lists, fact.by), fact.before, fact.after)
}

proof fn keeps_an_ancestors_order(family: [Node], exchange: Exchange, ancestor: Id, id: Id) {
  require is_family(family), is_exchange(family, exchange)
  require 0 <= id < family.size, 0 <= ancestor < family.size, descends(family, id, ancestor)

  spec lists = parents_after(family, exchange)

  require order_from(lists, id).size > 0
  decreases id

  claim order_from(lists, ancestor).size > 0
    and keeps(order_from(lists, id), order_from(lists, ancestor))

  descends_by_a_parent(family, id, ancestor)
  order_keeps_its_lists(lists, id)
  if family[id].parents.first_where(each => descends(family, each, ancestor)) is some(parent) {
    prove lists[id].has(parent)
    keeps_an_ancestors_order(family, exchange, ancestor, parent)
  }
}

proof fn order_keeps_its_lists(lists: [[Id]], id: Id) {
  require has_parents_first(lists), 0 <= id < lists.size, order_from(lists, id).size > 0

  spec order = order_from(lists, id)
  claim has_no_repeats(order) and keeps(order, lists[id])
  claim every parent in lists[id] {
    comes_before(order, id, parent)
      and order_from(lists, parent).size > 0
      and keeps(order, order_from(lists, parent))
  }

  orders = lists[id].map(parent => order_from(lists, parent))
  merged = orders + [lists[id]]
  order_is_merged(lists, id)
  c3_keeps_all(merged)
  c3_adds_nothing(merged)
  prove every parent in lists[id] { are_below(order_from(lists, parent), id) } by {
    order_is_below(lists, parent)
  }

  prove every list in merged { keeps(order, list) } by { keeps_with_head(order[1..], list, id) }
}
