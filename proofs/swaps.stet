// Why it's enough to merge again for the descendants of the node whose parents were exchanged.
part of swaps

// A node counts as its own descendant, and the refused one descends from them all.
spec fn descends(family: [Node], id: Id, ancestor: Id) -> Bool {
  id == family.size - 1 or (0 <= id < family.size and family[id].order.has(ancestor))
}

proof fn descends_by_a_parent(family: [Node], id: Id, ancestor: Id) {
  require is_family(family), 0 <= id < family.size, 0 <= ancestor < family.size
  claim every parent in family[id].parents { 0 <= parent < id }
  claim descends(family, id, ancestor)
    == (id == ancestor or any parent in family[id].parents { descends(family, parent, ancestor) })
  claim if descends(family, id, ancestor) { ancestor <= id }

  prove parent_lists(family)[id] == family[id].parents

  if id < family.size - 1 { order_is_inherited(family, id) }
}

pub proof fn exchange_keeps_parents(family: [Node], exchange: Exchange) {
  require is_family(family), is_exchange(family, exchange)
  claim has_parents_first(parents_after(family, exchange))
  claim every id, node in family {
    (every parent in node.parents { parents_after(family, exchange)[id].has(parent) })
      and every parent in parents_after(family, exchange)[id] { node.parents.has(parent) }
  }
}

proof fn others_keep_their_orders(family: [Node], exchange: Exchange) {
  require is_family(family), is_exchange(family, exchange)
  claim every id, node in family {
    if descends(family, id, exchange.node) {
      exchange.node <= id
    } else {
      node.order.size > 0 and order_from(parents_after(family, exchange), id) == node.order
    }
  } by {
    descends_by_a_parent(family, id, exchange.node)
    if not descends(family, id, exchange.node) { keeps_its_order(family, exchange, id) }
  }
}

proof fn keeps_its_order(family: [Node], exchange: Exchange, id: Id) {
  require is_family(family), is_exchange(family, exchange)
  require 0 <= id < family.size, not descends(family, id, exchange.node)
  decreases id
  claim family[id].order.size > 0
    and order_from(parents_after(family, exchange), id) == family[id].order

  lists = parents_after(family, exchange)
  parents = family[id].parents
  exchange_keeps_parents(family, exchange)
  descends_by_a_parent(family, id, exchange.node)
  order_is_merged(lists, id)
  prove is_sound(family, id) and lists[id] == parents
  prove every parent in parents {
    family[parent].order.size > 0 and order_from(lists, parent) == family[parent].order
  } by {
    keeps_its_order(family, exchange, parent)
  }

  prove parents.map(parent => order_from(lists, parent)) + [parents]
    == lists_to_merge(family, parents)
}

// If a node is left with no order, so are its descendants.
proof fn conflict_spreads(family: [Node], exchange: Exchange, ancestor: Id, id: Id) {
  require is_family(family), is_exchange(family, exchange)
  require 0 <= id < family.size, 0 <= ancestor < family.size, descends(family, id, ancestor)
  decreases id
  claim if order_from(parents_after(family, exchange), ancestor).size == 0 {
    order_from(parents_after(family, exchange), id).size == 0
  }

  exchange_keeps_parents(family, exchange)
  descends_by_a_parent(family, id, ancestor)
  order_is_merged(parents_after(family, exchange), id)
  if family[id].parents.first_where(each => descends(family, each, ancestor)) is some(parent) {
    conflict_spreads(family, exchange, ancestor, parent)
  }
}
