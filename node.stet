// How a hierarchy stores its nodes.

part proofs/node, proofs/family

import ./merge {
  adds_nothing, c3, c3_adds_nothing, c3_ignores_names, c3_keeps_all, counts_fit_without_repeats,
  keeps_all, merge, merged_order,
}
import ./ordering { all_renamed, are_below, has_no_repeats, renamed }

// A node's position in the list of nodes. A parent is added before its children, so its id is
// lower.
pub type Id = Int

pub data Node { name: Text, parents: List<Id>, keys: Set<Text>, order: List<Id> }

// The lookup order of a node with these parents, or none if they conflict. There's one list in
// parent_orders for each parent.
pub fn linearize(id: Id, parents: [Id], take parent_orders: List<[Id]>) -> List<Id>? {
  spec lists = old parent_orders + [parents]

  proved require every list in lists { has_no_repeats(list) }
  claim (result is none) == (c3(lists) is none)
  claim if result is some(order) { is_linearization(order, id, lists) }
  claim if result is none {
    every order: List<Int> { not keeps_all(order, lists) }
  }

  parent_orders.push(parents)
  proof counts_fit_without_repeats(parent_orders)
  ancestors = try merge(parent_orders)
  [id] + ancestors
}

// A family is a refused node and its ancestors, numbered afresh and without their keys. The refused
// node is last, and its order is empty.
pub fn family_of(nodes: [Node], name: Str, parents: [Id]) -> List<Node> {
  proved require is_refused(nodes, name, parents)
  claim is_family(result) and is_family_of(result, nodes, name, parents)

  kept = ancestor_ids(nodes, parents)
  proof ancestors_are_closed(nodes, parents, kept)
  var new_ids = Map<Id, Id>()
  for new_id, id in kept {
    invariant every earlier in 0..new_id { new_ids.get(kept[earlier]) == earlier }

    new_ids[id] = new_id
  }

  var family = kept.map(id => Node {
    name: nodes[id].name,
    parents: nodes[id].parents.map(parent => new_ids[parent]),
    keys: Set(),
    order: nodes[id].order.map(ancestor => new_ids[ancestor]),
  })

  family.push(Node {
    name,
    parents: parents.map(parent => new_ids[parent]),
    keys: Set(),
    order: [],
  })

  prove every id in 0..kept.size { family[id].name == nodes[kept[id]].name }
  prove every id in 0..kept.size {
    is_renumbered(kept, family[id].parents, nodes[kept[id]].parents)
  }

  prove every id in 0..kept.size { is_renumbered(kept, family[id].order, nodes[kept[id]].order) }
  prove is_renumbered(kept, family[kept.size].parents, parents)
  proof renumbering_keeps_all(family, nodes, name, parents, kept)
  family
}

fn ancestor_ids(nodes: [Node], parents: [Id]) -> List<Id> {
  proved require are_below(parents, nodes.size)
  claim are_ancestors(result, nodes, parents)

  var found = Set<Id>()
  for done, parent in parents {
    invariant every id: Id { found.has(id) == is_inherited(nodes, parents[..done], id) }

    found.extend(nodes[parent].order)
  }

  found.keys().sorted()
}

// The claims about nodes are written in these terms.

pub spec fn is_linearization(order: [Id], id: Id, lists: [[Id]]) -> Bool {
  order.size > 0
    and order[0] == id
    and c3(lists) == order[1..]
    and keeps_all(order[1..], lists)
    and adds_nothing(order[1..], lists)
}

// The parents' orders, and then the parents themselves.
pub spec fn lists_to_merge(nodes: [Node], parents: [Id]) -> [[Id]] {
  parents.map(parent => if 0 <= parent < nodes.size { nodes[parent].order[..] } else { [] })
    + [parents]
}

// A node refers only to earlier ones, and has the order that its parents give it.
pub spec fn is_sound(nodes: [Node], id: Id) -> Bool {
  require 0 <= id < nodes.size

  node = nodes[id]
  (every parent in node.parents { 0 <= parent < id })
    and is_linearization(node.order, id, lists_to_merge(nodes, node.parents))
    and every at in 1..node.order.size { 0 <= node.order[at] < id }
}

pub spec fn names_of(nodes: [Node]) -> [Text] { nodes.map(node => node.name) }

pub spec fn parent_lists(nodes: [Node]) -> [[Id]] { nodes.map(node => node.parents[..]) }

pub spec fn has_parents_first(parents: [[Id]]) -> Bool {
  every id, list in parents { are_below(list, id) }
}

// A node's order, worked out from nothing but each node's parents. It's empty if the node or one of
// its ancestors has a conflict.
pub spec fn order_from(parents: [[Id]], id: Id) -> [Id] {
  opaque

  first_orders(parents, id + 1).get(id) else []
}

spec fn first_orders(parents: [[Id]], count: Int) -> [[Id]] {
  claim result.size == max(count, 0)

  if count <= 0 { return [] }
  earlier = first_orders(parents, count - 1)
  list = parents.get(count - 1) else []
  earlier + [merged_order(count - 1, list, list.map(parent => earlier.get(parent) else []))]
}

// These parents can't be merged for a new node of this name.
pub spec fn is_refused(nodes: [Node], name: Str, parents: [Id]) -> Bool {
  (every id in 0..nodes.size { is_sound(nodes, id) })
    and has_no_repeats(names_of(nodes))
    and not names_of(nodes).has(name)
    and are_below(parents, nodes.size)
    and has_no_repeats(parents)
    and c3(lists_to_merge(nodes, parents)) is none
}

// The last node's parents can't be merged, and the others are its ancestors, with their orders.
pub spec fn is_family(family: [Node]) -> Bool {
  refused = family.last() else return false
  has_no_repeats(names_of(family))
    and has_parents_first(parent_lists(family))
    and has_no_repeats(refused.parents)
    and refused.order == []
    and c3(lists_to_merge(family, refused.parents)) is none
    and (every id in 0..family.size - 1 { is_sound(family, id) })
    and every id in 0..family.size - 1 { is_inherited(family, refused.parents, id) }
}

// Going by names, the last of the family is the one described, and the others are among the nodes.
pub spec fn is_family_of(family: [Node], nodes: [Node], name: Str, parents: [Id]) -> Bool {
  refused = family.last() else return false
  refused.name == name
    and renamed(names_of(family), refused.parents) == renamed(names_of(nodes), parents)
    and every id in 0..family.size - 1 {
      any node in nodes {
        family[id].name == node.name
          and renamed(names_of(family), family[id].parents)
            == renamed(names_of(nodes), node.parents)
          and renamed(names_of(family), family[id].order) == renamed(names_of(nodes), node.order)
      }
    }
}

// The node is in the order of one of the parents.
pub spec fn is_inherited(nodes: [Node], parents: [Id], id: Id) -> Bool {
  any parent in parents { 0 <= parent < nodes.size and nodes[parent].order.has(id) }
}
