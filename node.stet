// How a hierarchy stores its nodes.

part proofs/node

import ./merge { adds_nothing, c3, c3_adds_nothing, keeps_all, merge, merged_order }
import ./ordering { are_below }

// A node's position in the list of nodes. A parent is added before its children, so its id is
// lower.
pub type Id = Int

pub data Node { name: Text, parents: List<Id>, keys: Set<Text>, order: List<Id> }

// The lookup order of a node with these parents, or none if they conflict. There's one list in
// parent_orders for each parent.
pub fn linearize(id: Id, parents: [Id], take parent_orders: List<[Id]>) -> List<Id>? {
  spec lists = old parent_orders + [parents]

  claim (result is none) == (c3(lists) is none)
  claim if result is some(order) { is_linearization(order, id, lists) }
  claim if result is none {
    every order: List<Int> { not keeps_all(order, lists) }
  }

  parent_orders.push(parents)
  ancestors = try merge(parent_orders)
  [id] + ancestors
}

// A refused node and its ancestors, numbered afresh and without their keys. The refused node is
// last, and its order is empty.
pub fn ancestry(nodes: [Node], name: Str, parents: [Id]) -> List<Node> {
  var ancestors = Set<Id>()
  for parent in parents { ancestors.extend(nodes[parent].order) }
  kept = ancestors.keys().sorted()
  var new_ids = Map<Id, Id>()
  for new_id, id in kept { new_ids[id] = new_id }

  var family = kept.map(id => Node {
    name: nodes[id].name,
    parents: nodes[id].parents.map(parent => new_ids[parent]),
    keys: Set(),
    order: nodes[id].order.map(ancestor => new_ids[ancestor]),
  })

  family.push(Node {
    name,
    parents: parents.map(parent => new_ids[parent]),
    keys: Set(),
    order: [],
  })

  family
}

// The claims about nodes are written in these terms.

pub spec fn is_linearization(order: [Id], id: Id, lists: [[Id]]) -> Bool {
  order.size > 0
    and order[0] == id
    and c3(lists) == order[1..]
    and keeps_all(order[1..], lists)
    and adds_nothing(order[1..], lists)
}

// The parents' orders, and then the parents themselves.
pub spec fn lists_to_merge(nodes: [Node], parents: [Id]) -> [[Id]] {
  parents.map(parent => if 0 <= parent < nodes.size { nodes[parent].order[..] } else { [] })
    + [parents]
}

// A node refers only to earlier ones, and has the order that its parents give it.
pub spec fn is_sound(nodes: [Node], id: Id) -> Bool {
  require 0 <= id < nodes.size

  node = nodes[id]
  (every parent in node.parents { 0 <= parent < id })
    and is_linearization(node.order, id, lists_to_merge(nodes, node.parents))
    and every at in 1..node.order.size { 0 <= node.order[at] < id }
}

pub spec fn names_of(nodes: [Node]) -> [Text] { nodes.map(node => node.name) }

pub spec fn parent_lists(nodes: [Node]) -> [[Id]] { nodes.map(node => node.parents[..]) }

pub spec fn has_parents_first(parents: [[Id]]) -> Bool {
  every id, list in parents { are_below(list, id) }
}

// A node's order, worked out from nothing but each node's parents. It's empty if the node or one of
// its ancestors has a conflict.
pub spec fn order_from(parents: [[Id]], id: Id) -> [Id] {
  opaque

  first_orders(parents, id + 1).get(id) else []
}

spec fn first_orders(parents: [[Id]], count: Int) -> [[Id]] {
  claim result.size == max(count, 0)

  if count <= 0 { return [] }
  earlier = first_orders(parents, count - 1)
  list = parents.get(count - 1) else []
  earlier + [merged_order(count - 1, list, list.map(parent => earlier.get(parent) else []))]
}
