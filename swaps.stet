// Finds the swaps of two neighboring parents that resolve a conflict.
import ./chain { Fact }
import ./node { Id, Node, linearize }

// Exchanges a node's parents at `at` and `at + 1`.
pub data Exchange { node: Id, at: Size }

// Returns each exchange that would by itself give the whole family orders, with descendants before
// their ancestors. The family is the `ancestry` of a refused node.
pub fn find_fixes(family: [Node], chain: [Fact]) -> List<Exchange> {
  var fixes = candidates(family, chain).filter(exchange => resolves(family, exchange))
  fixes.sort_by(exchange => (-exchange.node, exchange.at))
  fixes
}

// An exchange that leaves each fact of the chain true can't help, so it isn't worth a trial.
fn candidates(family: [Node], chain: [Fact]) -> List<Exchange> {
  var found = Set<Exchange>(), behind_ties = Set<Id>()
  for fact in chain {
    node = family[fact.by]
    match fact.cause {
      :extends => {}
      :listed => {
        at = node.parents.find(fact.before) else panic("a listed node is a parent")
        if node.parents[at + 1] == fact.after { found.add(Exchange { node: fact.by, at }) }
      }
      // A change to any list that went into a merge may break its tie the other way.
      :tie => behind_ties.extend(node.order)
    }
  }

  for id in behind_ties {
    for at in 0..family[id].parents.size - 1 { found.add(Exchange { node: id, at }) }
  }

  found.keys()
}

// Makes the exchange, and merges again for that node and each of its descendants, of which the
// refused node is the last.
fn resolves(family: [Node], exchange: Exchange) -> Bool {
  var new_orders = Map<Id, List<Id>>()
  for id in exchange.node..family.size {
    parents = if id == exchange.node { exchanged(family, exchange) } else { family[id].parents }
    if id != exchange.node and not parents.any(parent => new_orders.has(parent)) { continue }
    parent_orders = parents.map(parent => (new_orders.get(parent) else family[parent].order)[..])
    order = linearize(id, parents, parent_orders) else return false
    new_orders[id] = order
  }

  true
}

// The parents that the node would have.
pub fn exchanged(family: [Node], exchange: Exchange) -> List<Id> {
  var parents = family[exchange.node].parents
  parents.swap(exchange.at, exchange.at + 1)
  parents
}
