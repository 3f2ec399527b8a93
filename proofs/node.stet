part of node

pub proof fn stays_sound(nodes: [Node], node: Node) {
  require every id in 0..nodes.size { is_sound(nodes, id) }
  require every parent in node.parents { 0 <= parent < nodes.size }
  require is_linearization(node.order, nodes.size, lists_to_merge(nodes, node.parents))
  claim every id in 0..nodes.size + 1 { is_sound(nodes + [node], id) }

  prove every id in 0..nodes.size { is_sound(nodes + [node], id) } by {
    prove is_sound(nodes, id)
    prove lists_to_merge(nodes + [node], nodes[id].parents)
      == lists_to_merge(nodes, nodes[id].parents)
  }

  lists = lists_to_merge(nodes, node.parents)
  prove lists_to_merge(nodes + [node], node.parents) == lists
  prove every at in 0..lists.size {
    every item in lists[at] { 0 <= item < nodes.size }
  } by {
    prove if at < node.parents.size { is_sound(nodes, node.parents[at]) }
  }

  prove every at in 1..node.order.size { 0 <= node.order[at] < nodes.size } by {
    prove node.order[1..][at - 1] == node.order[at]
  }

  prove is_sound(nodes + [node], nodes.size)
}
