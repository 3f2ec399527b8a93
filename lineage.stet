// Flattens a graph of ordered parents into one lookup order for each node, by C3 merging.

pub module

import graph { Graph }
import ./conflict
import ./node { Id, Node, ancestry, linearize }

pub type Conflict = conflict.Conflict
pub type Link = conflict.Link
pub type Reason = conflict.Reason
pub type Swap = conflict.Swap

// A node, with its parents in the order that they should be consulted, and the keys that it
// supplies itself.
pub data Declaration { name: Text, parents: List<Text> = [], keys: List<Text> = [] }

// Why a declaration was refused.
pub type Problem =
  | duplicate_node(Text)
  | unknown_parent(node: Text, parent: Text)
  | duplicate_parent(node: Text, parent: Text)
  // Each of these nodes extends the next, and the last extends the first.
  | cycle(List<Text>)
  | conflict(Conflict)

Problem is Shown {
  fn text(self) -> Text {
    match self {
      :duplicate_node(name) => "{name} is declared twice"
      :unknown_parent(node, parent) => "{node} extends {parent}, which isn't declared"
      :duplicate_parent(node, parent) => "{node} lists {parent} twice"
      :cycle(names) => "a node is its own ancestor: {(names + names.first_items(1)).join(" -> ")}"
      :conflict(report) => "{report}"
    }
  }
}

// Why a question couldn't be answered.
pub type LookupError = unknown_node(Text) | not_in_order(node: Text, other: Text)

LookupError is Shown {
  fn text(self) -> Text {
    match self {
      :unknown_node(name) => "{name} isn't declared"
      :not_in_order(node, other) => "{other} isn't in the lookup order of {node}"
    }
  }
}

// A set of nodes, each of which has a lookup order.
pub type Hierarchy { nodes: List<Node>, ids: Map<Text, Id> }

pub fn Hierarchy.new() -> Hierarchy { Hierarchy { nodes: [], ids: Map() } }

// Builds a hierarchy from declarations in any order, and stops at the first problem.
pub fn Hierarchy.of(declarations: [Declaration]) -> Hierarchy fails Problem {
  var hierarchy = Hierarchy.new()
  for at in parents_first(declarations) { hierarchy.add(declarations[at]) }
  hierarchy
}

// The position of each declaration, after those of its parents.
fn parents_first(declarations: [Declaration]) -> List<u32> fails Problem {
  var positions = Map<Text, Int>()
  for at, declaration in declarations {
    if positions.put(declaration.name, at) is not none { fail :duplicate_node(declaration.name) }
  }

  parents = Graph.of_lists(declarations.map(declaration => find_parents(positions, declaration)))
  parents.reverse_toposort() catch cycle {
    fail :cycle(cycle.nodes.map(at => declarations[at].name))
  }
}

// Adds a node whose parents have already been added. A refusal changes nothing.
pub fn Hierarchy.add(edit self, declaration: Declaration) fails Problem {
  name = declaration.name
  if @has(name) { fail :duplicate_node(name) }
  if declaration.parents.has(name) { fail :cycle([name]) }
  id = @nodes.size
  parents = find_parents(@ids, declaration)
  order = linearize(id, parents, parents.map(parent => @nodes[parent].order[..]))
    else fail :conflict(conflict.explain(ancestry(@nodes, name, parents)))
  @nodes.push(Node { name, parents, keys: Set.of(declaration.keys), order })
  @ids[name] = id
}

fn find_parents(ids: Map<Text, Id>, declaration: Declaration) -> List<Id> fails Problem {
  node = declaration.name
  var parents = List<Id>(), seen = Set<Id>()
  for parent in declaration.parents {
    id = ids.get(parent) else fail :unknown_parent(node, parent)
    if not seen.add(id) { fail :duplicate_parent(node, parent) }
    parents.push(id)
  }

  parents
}

pub fn Hierarchy.has(self, name: Str) -> Bool { @ids.has(name) }

// A node's parents, as they were declared.
pub fn Hierarchy.parents(self, name: Str) -> List<Text> fails LookupError {
  @names(@nodes[@id_of(name)].parents)
}

// Whom to consult for a node: the node itself, and then each of its ancestors.
pub fn Hierarchy.order(self, name: Str) -> List<Text> fails LookupError {
  @names(@nodes[@id_of(name)].order)
}

// The first in a node's order to have the key, which may be the node itself.
pub fn Hierarchy.supplier(self, name: Str, key: Str) -> Text? fails LookupError {
  @first_with_key(@nodes[@id_of(name)].order, key)
}

// Who follows `after` in a node's order, or none if it's the last. That needn't be one of its own
// ancestors, since the order is the node's.
pub fn Hierarchy.next(self, name: Str, after: Str) -> Text? fails LookupError {
  @nodes[try @order_after(name, after).first()].name
}

// The first to have the key of those that follow `after` in a node's order. It's where a call of
// "super" in `after` would go.
pub fn Hierarchy.next_supplier(self, name: Str, key: Str, after: Str) -> Text? fails LookupError {
  @first_with_key(@order_after(name, after), key)
}

fn Hierarchy.order_after(self, name: Str, after: Str) -> [Id] fails LookupError {
  order = @nodes[@id_of(name)].order[..]
  at = order.find(@id_of(after)) else fail :not_in_order(name, after)
  order[at + 1..]
}

fn Hierarchy.first_with_key(self, ids: [Id], key: Str) -> Text? {
  @nodes[try ids.first_where(id => @nodes[id].keys.has(key))].name
}

fn Hierarchy.id_of(self, name: Str) -> Id fails LookupError {
  @ids.get(name) else fail :unknown_node(name)
}

fn Hierarchy.names(self, ids: [Id]) -> List<Text> { ids.map(id => @nodes[id].name) }
