part of node

// Adding a node disturbs no earlier one, since they only refer to nodes before themselves.
pub proof fn stays_sound(nodes: [Node], node: Node) {
  require every id in 0..nodes.size { is_sound(nodes, id) }
  require every parent in node.parents { 0 <= parent < nodes.size }
  require is_linearization(node.order, nodes.size, lists_to_merge(nodes, node.parents))
  claim every id in 0..nodes.size + 1 { is_sound(nodes + [node], id) }

  lists = lists_to_merge(nodes, node.parents)
  prove every at in 0..lists.size {
    every item in lists[at] { 0 <= item < nodes.size }
  }
}

pub proof fn order_is_merged(parents: [[Id]], id: Id) {
  require has_parents_first(parents), 0 <= id < parents.size
  claim order_from(parents, id)
    == merged_order(id, parents[id], parents[id].map(parent => order_from(parents, parent)))

  first_orders_stay(parents, id)
}

proof fn first_orders_stay(parents: [[Id]], count: Int) {
  require count >= 0
  claim every id in 0..count { first_orders(parents, count)[id] == order_from(parents, id) }

  if count > 0 { first_orders_stay(parents, count - 1) }
}

pub proof fn order_is_below(parents: [[Id]], id: Id) {
  require has_parents_first(parents), 0 <= id < parents.size
  decreases id
  claim are_below(order_from(parents, id), id + 1)

  orders = parents[id].map(parent => order_from(parents, parent))
  prove every parent in parents[id] { are_below(order_from(parents, parent), id) } by {
    order_is_below(parents, parent)
  }

  order_is_merged(parents, id)
  c3_adds_nothing(orders + [parents[id]])
}

// The stored order is the one that the parents give.
pub proof fn order_is_stored(nodes: [Node], id: Id) {
  require 0 <= id < nodes.size, every earlier in 0..=id { is_sound(nodes, earlier) }
  require has_parents_first(parent_lists(nodes))
  decreases id
  claim order_from(parent_lists(nodes), id) == nodes[id].order

  parents = nodes[id].parents
  order_is_merged(parent_lists(nodes), id)
  prove every parent in parents {
    order_from(parent_lists(nodes), parent) == nodes[parent].order
  } by {
    order_is_stored(nodes, parent)
  }

  orders = parents.map(parent => order_from(parent_lists(nodes), parent))
  prove orders + [parents] == lists_to_merge(nodes, parents)
}

pub proof fn has_no_repeated_ids(nodes: [Node], id: Id) {
  require 0 <= id < nodes.size, is_sound(nodes, id)
  claim has_no_repeats(nodes[id].parents)
    and has_no_repeats(nodes[id].order)
    and are_below(nodes[id].order, id + 1)
}
