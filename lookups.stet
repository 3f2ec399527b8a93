// Looking up a node's order, and who in it supplies a key.
part of lineage

// Why a question couldn't be answered.
pub type LookupError = unknown_node(Text) | not_in_order(node: Text, other: Text)

LookupError is Shown {
  fn text(self) -> Text {
    match self {
      :unknown_node(name) => "{shown(name)} isn't declared"
      :not_in_order(node, other) => "{shown(other)} isn't in the lookup order of {shown(node)}"
    }
  }
}

// Whom to consult for a node: the node itself, and then each of its ancestors.
pub fn Hierarchy.order(self, name: Str) -> List<Text> fails LookupError {
  claim terminates
  claim succeeds == @has(name)
  claim if succeeds { are_names_of(@nodes, result, @nodes[@ids[name]].order) }

  @names(@nodes[@id_of(name)].order)
}

// The first in a node's order to have the key, which may be the node itself.
pub fn Hierarchy.supplier(self, name: Str, key: Str) -> Text? fails LookupError {
  claim terminates
  claim succeeds == @has(name)
  claim if succeeds { @is_first_supplier(result, @order(name), key) }

  @first_with_key(@nodes[@id_of(name)].order, key)
}

// Who follows `after` in a node's order, or none if it's the last. That needn't be one of its own
// ancestors, since the order is the node's.
pub fn Hierarchy.next(self, name: Str, after: Str) -> Text? fails LookupError {
  claim terminates
  claim succeeds == (@has(name) and @order(name).has(after))
  claim if succeeds {
    every at, each in @order(name) {
      if each == after { result == @order(name).get(at + 1) }
    }
  }

  @nodes[try @order_after(name, after).first()].name
}

// The first to have the key of those that follow `after` in a node's order. It's where a call of
// "super" in `after` would go.
pub fn Hierarchy.next_supplier(self, name: Str, key: Str, after: Str) -> Text? fails LookupError {
  claim terminates
  claim succeeds == (@has(name) and @order(name).has(after))
  claim if succeeds {
    every at, each in @order(name) {
      if each == after { @is_first_supplier(result, @order(name)[at + 1..], key) }
    }
  }

  @first_with_key(@order_after(name, after), key)
}

fn Hierarchy.order_after(self, name: Str, after: Str) -> [Id] fails LookupError {
  order = @nodes[@id_of(name)].order[..]
  at = order.find(@id_of(after)) else fail :not_in_order(name, after)
  order[at + 1..]
}

fn Hierarchy.first_with_key(self, ids: [Id], key: Str) -> Text? {
  proved require are_below(ids, @nodes.size)

  @nodes[try ids.first_where(id => @nodes[id].keys.has(key))].name
}

fn Hierarchy.id_of(self, name: Str) -> Id fails LookupError {
  @ids.get(name) else fail :unknown_node(name)
}
