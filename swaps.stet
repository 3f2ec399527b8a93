// Finds the swaps of two neighboring parents that resolve a conflict.
//
// An `Exchange` is any such change, given by ids and a position, whether it helps or not. A fix is
// an exchange that gives the refused node an order. A `Swap` gives the same change by names, for
// the caller. conflict.stet makes one from each fix, and a caller may write others by hand.

part proofs/swaps

import ./chain { Fact, is_chain, is_true, parents_are_members }
import ./giving_way { rank }
import ./merge { c3_adds_nothing, c3_keeps_all, keeps_with_head }
import ./node {
  Id, Node, has_parents_first, is_family, linearize, lists_to_merge, order_from, order_is_below,
  order_is_inherited, order_is_merged, parent_lists,
}
import ./ordering { are_below, comes_before, has_no_repeats, keeps, no_order_keeps_a_loop, swapped }

// Exchanges a node's parents at `at` and `at + 1`.
pub data Exchange { node: Id, at: Size }

// Returns every fix, with descendants before their ancestors, and later parents before earlier
// ones.
pub fn find_fixes(family: [Node], chain: [Fact]) -> List<Exchange> {
  proved require is_family(family), is_chain(family, chain)
  claim every exchange in result { is_fix(family, exchange) }
  claim every exchange: Exchange {
    if is_fix(family, exchange) { result.has(exchange) }
  }

  tried = candidates(family, chain)
  prove every exchange: Exchange {
    if is_fix(family, exchange) { tried.has(exchange) }
  } by {
    a_fix_breaks_the_chain(family, chain, exchange)
  }

  var fixes = List<Exchange>()
  for done, exchange in tried {
    invariant every each in fixes { is_fix(family, each) }
    invariant every each in tried[..done] {
      if is_fix(family, each) { fixes.has(each) }
    }

    if passes_trial(family, exchange) { fixes.push(exchange) }
  }

  spec unsorted = fixes
  ranks = rank(family, Set.of(fixes.map(exchange => exchange.node)))
  fixes.sort_by(exchange => (ranks[exchange.node], -exchange.at))
  prove every exchange in unsorted { fixes.has(exchange) }
  fixes
}

// An exchange that leaves each fact of the chain true can't help, so it isn't worth a trial.
fn candidates(family: [Node], chain: [Fact]) -> List<Exchange> {
  proved require is_family(family), is_chain(family, chain)
  claim every exchange in result { is_exchange(family, exchange) }
  claim every exchange: Exchange {
    if is_exchange(family, exchange) and chain.any(fact => may_break(family, exchange, fact)) {
      result.has(exchange)
    }
  }

  proof parents_are_members(family)
  var found = Set<Exchange>(), behind_merges = Set<Id>()
  for done, fact in chain {
    invariant every exchange in found { is_exchange(family, exchange) }
    invariant every id in behind_merges { 0 <= id < family.size }
    invariant every earlier in chain[..done] { is_covered(family, earlier, found, behind_merges) }

    node = family[fact.by]
    match fact.cause {
      :extends => {}
      :listed => {
        at = node.parents.find(fact.before) else never
        if node.parents[at + 1] == fact.after { found.add(Exchange { node: fact.by, at }) }
      }
      // A change to any list that went into a merge may have it take the other node first.
      :merged => behind_merges.extend(node.order)
    }
  }

  spec listed = found
  for id in behind_merges {
    invariant every exchange in found { is_exchange(family, exchange) }
    invariant every exchange in listed { found.has(exchange) }
    invariant every exchange: Exchange {
      if is_exchange(family, exchange)
          and behind_merges.has(exchange.node)
          and not _rest.has(exchange.node) {
        found.has(exchange)
      }
    }

    spec earlier = found
    for at in 0..family[id].parents.size - 1 {
      invariant every exchange: Exchange {
        found.has(exchange) == (earlier.has(exchange) or (exchange.node == id and exchange.at < at))
      }

      found.add(Exchange { node: id, at })
    }
  }

  found.keys()
}

// Makes the exchange, and merges again for that node and each of its descendants, of which the
// refused node is the last.
fn passes_trial(family: [Node], exchange: Exchange) -> Bool {
  proved require is_family(family), is_exchange(family, exchange)
  claim result == is_fix(family, exchange)

  spec lists = parents_after(family, exchange)
  proof exchange_keeps_parents(family, exchange)
  proof others_keep_their_orders(family, exchange)
  var new_orders = Map<Id, List<Id>>()
  for id in exchange.node..family.size {
    invariant every each in 0..family.size {
      new_orders.has(each) == (each < id and descends(family, each, exchange.node))
    }

    invariant every each, order in new_orders {
      order.size > 0 and order == order_from(lists, each)
    }

    proof descends_by_a_parent(family, id, exchange.node)
    parents = if id == exchange.node { exchanged(family, exchange) } else { family[id].parents }
    if id != exchange.node and not parents.any(parent => new_orders.has(parent)) { continue }
    parent_orders = parents.map(parent => (new_orders.get(parent) else family[parent].order)[..])
    prove parents == lists[id] and descends(family, id, exchange.node)
    prove every at, parent in parents {
      parent_orders[at] == order_from(lists, parent) and parent_orders[at].size > 0
    }

    prove parent_orders == lists[id].map(parent => order_from(lists, parent))
    prove every parent in parents { has_no_repeats(order_from(lists, parent)) } by {
      order_keeps_its_lists(lists, parent)
    }

    prove has_no_repeats(parents) by { parents_are_members(family) }
    proof order_is_merged(lists, id)
    proof conflict_spreads(family, exchange, id, family.size - 1)
    order = linearize(id, parents, parent_orders) else return false
    new_orders[id] = order
  }

  true
}

// The parents that the node would have.
pub fn exchanged(family: [Node], exchange: Exchange) -> List<Id> {
  proved require is_exchange(family, exchange)
  claim result == swapped(family[exchange.node].parents, exchange.at)

  var parents = family[exchange.node].parents
  parents.swap(exchange.at, exchange.at + 1)
  parents
}

// The claims above are written in these terms.

pub spec fn is_exchange(family: [Node], exchange: Exchange) -> Bool {
  0 <= exchange.node < family.size and exchange.at + 1 < family[exchange.node].parents.size
}

// With every order worked out afresh, the refused node has one.
pub spec fn is_fix(family: [Node], exchange: Exchange) -> Bool {
  is_exchange(family, exchange)
    and order_from(parents_after(family, exchange), family.size - 1).size > 0
}

pub spec fn parents_after(family: [Node], exchange: Exchange) -> [[Id]] {
  require is_exchange(family, exchange)

  parent_lists(family)
    .with_item_at(exchange.node, swapped(family[exchange.node].parents, exchange.at))
}
