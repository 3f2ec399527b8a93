// How a hierarchy stores its nodes.
import ./merge { merge }

// A node's position in the list of nodes. A parent is added before its children, so its id is
// lower.
pub type Id = Int

pub data Node { name: Text, parents: List<Id>, keys: Set<Text>, order: List<Id> }

// The lookup order of a node with these parents, or none if they conflict. There's one list in
// parent_orders for each parent.
pub fn linearize(id: Id, parents: [Id], take parent_orders: List<[Id]>) -> List<Id>? {
  parent_orders.push(parents)
  ancestors = try merge(parent_orders)
  [id] + ancestors
}

// A refused node and its ancestors, numbered afresh and without their keys. The refused node is
// last, and its order is empty.
pub fn ancestry(nodes: [Node], name: Str, parents: [Id]) -> List<Node> {
  var ancestors = Set<Id>()
  for parent in parents { ancestors.extend(nodes[parent].order) }
  kept = ancestors.keys().sorted()
  var new_ids = Map<Id, Id>()
  for new_id, id in kept { new_ids[id] = new_id }

  var family = kept.map(id => Node {
    name: nodes[id].name,
    parents: nodes[id].parents.map(parent => new_ids[parent]),
    keys: Set(),
    order: nodes[id].order.map(ancestor => new_ids[ancestor]),
  })

  family.push(Node {
    name,
    parents: parents.map(parent => new_ids[parent]),
    keys: Set(),
    order: [],
  })

  family
}
