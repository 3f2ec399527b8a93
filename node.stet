// How a hierarchy stores its nodes.

part proofs/node

import ./merge { adds_nothing, c3, keeps_all, merge }

// A node's position in the list of nodes. A parent is added before its children, so its id is
// lower.
pub type Id = Int

pub data Node { name: Text, parents: List<Id>, keys: Set<Text>, order: List<Id> }

// The lookup order of a node with these parents, or none if they conflict. There's one list in
// parent_orders for each parent.
pub fn linearize(id: Id, parents: [Id], take parent_orders: List<[Id]>) -> List<Id>? {
  spec lists = old parent_orders + [parents]

  claim (result is none) == (c3(lists) is none)
  claim if result is some(order) { is_linearization(order, id, lists) }
  claim if result is none {
    every order: List<Int> { not keeps_all(order, lists) }
  }

  parent_orders.push(parents)
  ancestors = try merge(parent_orders)
  [id] + ancestors
}

// A refused node and its ancestors, numbered afresh and without their keys. The refused node is
// last, and its order is empty.
pub fn ancestry(nodes: [Node], name: Str, parents: [Id]) -> List<Node> {
  var ancestors = Set<Id>()
  for parent in parents { ancestors.extend(nodes[parent].order) }
  kept = ancestors.keys().sorted()
  var new_ids = Map<Id, Id>()
  for new_id, id in kept { new_ids[id] = new_id }

  var family = kept.map(id => Node {
    name: nodes[id].name,
    parents: nodes[id].parents.map(parent => new_ids[parent]),
    keys: Set(),
    order: nodes[id].order.map(ancestor => new_ids[ancestor]),
  })

  family.push(Node {
    name,
    parents: parents.map(parent => new_ids[parent]),
    keys: Set(),
    order: [],
  })

  family
}

// The claims about nodes are written in these terms.

pub spec fn is_linearization(order: [Id], id: Id, lists: [[Id]]) -> Bool {
  order.size > 0
    and order[0] == id
    and c3(lists) == order[1..]
    and keeps_all(order[1..], lists)
    and adds_nothing(order[1..], lists)
}

// The parents' orders, and then the parents themselves.
pub spec fn lists_to_merge(nodes: [Node], parents: [Id]) -> [[Id]] {
  parents.map(parent => if 0 <= parent < nodes.size { nodes[parent].order[..] } else { [] })
    + [parents]
}

// A node refers only to earlier ones, and has the order that its parents give it.
pub spec fn is_sound(nodes: [Node], id: Id) -> Bool {
  require 0 <= id < nodes.size

  node = nodes[id]
  (every parent in node.parents { 0 <= parent < id })
    and is_linearization(node.order, id, lists_to_merge(nodes, node.parents))
    and every at in 1..node.order.size { 0 <= node.order[at] < id }
}
