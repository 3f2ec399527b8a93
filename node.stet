// How a hierarchy stores its nodes.
import ./merge { merge }

// A node's position in the list of nodes. A parent is added before its children, so its id is
// lower.
pub type Id = Int

pub data Node { name: Text, parents: List<Id>, keys: Set<Text>, order: List<Id> }

// The lookup order of a node with these parents, or none if they conflict. There's one list in
// parent_orders for each parent.
pub fn linearize(id: Id, parents: [Id], take parent_orders: List<[Id]>) -> List<Id>? {
  parent_orders.push(parents)
  ancestors = try merge(parent_orders)
  [id] + ancestors
}
