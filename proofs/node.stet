part of node

// Adding a node disturbs no earlier one, since they only refer to nodes before themselves.
pub proof fn stays_sound(nodes: [Node], node: Node) {
  require every id in 0..nodes.size { is_sound(nodes, id) }
  require every parent in node.parents { 0 <= parent < nodes.size }
  require is_linearization(node.order, nodes.size, lists_to_merge(nodes, node.parents))
  claim every id in 0..nodes.size + 1 { is_sound(nodes + [node], id) }

  lists = lists_to_merge(nodes, node.parents)
  prove lists_to_merge(nodes + [node], node.parents) == lists
  prove every at in 0..lists.size {
    every item in lists[at] { 0 <= item < nodes.size }
  }
}
