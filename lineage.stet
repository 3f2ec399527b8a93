// Flattens a graph of ordered parents into one lookup order for each node, by C3 merging.

pub module

// A mistake in the declarations has to come back as a Problem, and never as a crash.
must not panic

part edits, mending, report
part terms/edits, terms/mending
part proofs/edits, proofs/lineage, proofs/mending, proofs/report

import ./conflict { is_declared_in, is_explained, resolves, with_swap }
import ./cycles { depth_first, is_cycle }
import ./declared {
  a_bad_parent_leaves_no_order, a_cycle_has_no_order, extend_in_a_cycle, has_order,
  have_different_names, is_declared, is_sorted_by_name, order_is_as_declared, order_of, parents_of,
}
import ./merge { keeps_all }
import ./names { all_shown, shown }
import ./node {
  Id, Node, ancestry, has_no_repeated_ids, is_sound, linearize, lists_to_merge, names_of,
  order_is_stored, parent_lists, stays_sound,
}
import ./ordering {
  are_below, comes_before, has_no_repeats, has_twice, is_ascending, keeps, renamed, swapped,
}

pub type Conflict = conflict.Conflict
pub type Declaration = declared.Declaration
pub type Link = conflict.Link
pub type Reason = conflict.Reason
pub type Swap = conflict.Swap

// Why a declaration was refused.
pub type Problem =
  | duplicate_node(Text)
  | unknown_parent(node: Text, parent: Text)
  | duplicate_parent(node: Text, parent: Text)
  // Each of these nodes extends the next, and the last extends the first.
  | cycle(List<Text>)
  | conflict(Conflict)

Problem is Shown {
  fn text(self) -> Text {
    match self {
      :duplicate_node(name) => "{shown(name)} is declared twice"
      :unknown_parent(node, parent) => "{shown(node)} extends {shown(parent)}, which isn't declared"
      :duplicate_parent(node, parent) => "{shown(node)} lists {shown(parent)} twice"
      :cycle(names) =>
        "a node is its own ancestor: {all_shown(names + names.first_items(1), " -> ")}"
      :conflict(report) => "{report}"
    }
  }
}

// Why a question couldn't be answered.
pub type LookupError = unknown_node(Text) | not_in_order(node: Text, other: Text)

LookupError is Shown {
  fn text(self) -> Text {
    match self {
      :unknown_node(name) => "{shown(name)} isn't declared"
      :not_in_order(node, other) => "{shown(other)} isn't in the lookup order of {shown(node)}"
    }
  }
}

// A set of nodes, each of which has a lookup order.
pub type Hierarchy { nodes: List<Node>, ids: Map<Text, Id> }
  claim every id in 0..@nodes.size { is_sound(@nodes, id) }
  claim every id, node in @nodes { @ids.get(node.name) == id }
  claim every name, id in @ids { 0 <= id < @nodes.size and @nodes[id].name == name }

pub fn Hierarchy.new() -> Hierarchy { Hierarchy { nodes: [], ids: Map() } }

// Builds a hierarchy from declarations in any order, and stops at the first problem.
pub fn Hierarchy.of(declarations: [Declaration]) -> Hierarchy fails Problem {
  claim terminates
  claim succeeds == all_have_orders(declarations)
  claim if fails problem { is_real(declarations, problem) }
  claim if succeeds {
    every declaration in declarations {
      result.follows(declaration)
        and result.order(declaration.name) == order_of(declarations, declaration.name)
    }
  }

  claim if succeeds {
    every name: Text { result.has(name) == is_declared(declarations, name) }
  }

  proof real_problems_leave_no_order(declarations)
  var hierarchy = Hierarchy.new()
  sequence = parents_first(declarations)
  for done, at in sequence {
    invariant every earlier in sequence[..done] { hierarchy.follows(declarations[earlier]) }
    invariant hierarchy.nodes.size == done
      and every id in 0..done { hierarchy.nodes[id].name == declarations[sequence[id]].name }

    proof nodes_are_declared(hierarchy, declarations, sequence[..done])
    prove not hierarchy.has(declarations[at].name)
    prove every parent in declarations[at].parents { hierarchy.has(parent) }
    prove parents_of(declarations, declarations[at].name) == declarations[at].parents
    hierarchy.add(declarations[at])
  }

  proof nodes_are_declared(hierarchy, declarations, sequence)
  prove every declaration in declarations { hierarchy.follows(declaration) }
  prove every declaration in declarations {
    has_order(declarations, declaration.name)
      and hierarchy.order(declaration.name) == order_of(declarations, declaration.name)
  } by {
    orders_are_as_declared(hierarchy, declarations, declaration.name)
  }

  hierarchy
}

// The position of each declaration, after those of its parents.
fn parents_first(declarations: [Declaration]) -> List<Int> fails Problem {
  claim if fails problem {
    problem is not :conflict(_) and is_real(declarations, problem)
  }

  claim if succeeds {
    have_different_names(declarations) and is_parents_first(declarations, result)
  }

  positions = positions_of(declarations)
  var graph = List<List<Int>>()
  for done, declaration in declarations {
    invariant graph.size == done
      and every at in 0..done { are_found(positions, declarations[at].parents, graph[at]) }

    graph.push(find_parents(positions, declaration))
  }

  search = depth_first(graph)
  if search.cycle is some(nodes) {
    names = nodes.map(at => declarations[at].name)
    proof names_are_a_cycle(declarations, positions, graph, nodes, names)
    fail :cycle(names)
  }

  search.order
}

fn positions_of(declarations: [Declaration]) -> Map<Text, Int> fails Problem {
  claim if fails problem {
    problem is :duplicate_node(_) and is_real(declarations, problem)
  }

  claim if succeeds { are_positions(result, declarations) }

  var positions = Map<Text, Int>()
  for at, declaration in declarations {
    invariant are_positions(positions, declarations[..at])

    if positions.put(declaration.name, at) is not none { fail :duplicate_node(declaration.name) }
  }

  positions
}

// Adds a node whose parents have already been added. A refusal changes nothing.
pub fn Hierarchy.add(edit self, declaration: Declaration) fails Problem {
  claim terminates
  claim succeeds == (old self).can_add(declaration)
  claim if succeeds { @follows(declaration) } else { identical(self, old self) }
  claim (old @nodes).is_prefix_of(@nodes)
  claim every earlier: Declaration {
    if (old self).follows(earlier) { @follows(earlier) }
  }

  claim if succeeds {
    @nodes.size == (old @nodes).size + 1 and @nodes[@nodes.size - 1].name == declaration.name
  }

  claim if fails problem { @is_reason_to_refuse(declaration, problem) }

  name = declaration.name
  if @has(name) { fail :duplicate_node(name) }
  if declaration.parents.has(name) { fail :cycle([name]) }
  id = @nodes.size
  parents = find_parents(@ids, declaration)
  prove are_below(parents, @nodes.size)
  parent_orders = parents.map(parent => @nodes[parent].order[..])
  prove parents == @ids_of(declaration.parents)
  prove every parent in parents { has_no_repeats(@nodes[parent].order) } by {
    has_no_repeated_ids(@nodes, parent)
  }

  order = linearize(id, parents, parent_orders) else {
    family = ancestry(@nodes, name, parents)
    prove renamed(names_of(@nodes), parents) == declaration.parents
    prove every declarations: List<Declaration> {
      if @are_among(declarations, declaration) { is_declared_in(declarations, family) }
    }

    fail :conflict(conflict.explain(family))
  }

  node = Node { name, parents, keys: Set.of(declaration.keys), order }
  proof stays_sound(@nodes, node)
  @nodes.push(node)
  @ids[name] = id
}

fn find_parents(ids: Map<Text, Id>, declaration: Declaration) -> List<Id> fails Problem {
  claim succeeds
    == (declaration.parents.all(name => ids.has(name)) and has_no_repeats(declaration.parents))
  claim if succeeds { are_found(ids, declaration.parents, result) }
  claim if fails problem {
    match problem {
      :unknown_parent(child, parent) =>
        child == declaration.name and declaration.parents.has(parent) and not ids.has(parent)
      :duplicate_parent(child, parent) =>
        child == declaration.name and has_twice(declaration.parents, parent)
      else => false
    }
  }

  node = declaration.name
  var parents = List<Id>(), seen = Set<Text>()
  for done, parent in declaration.parents {
    invariant parents.size == done
      and every at in 0..done { ids.get(declaration.parents[at]) == parents[at] }
    invariant every name: Text { seen.has(name) == declaration.parents[..done].has(name) }

    id = ids.get(parent) else fail :unknown_parent(node, parent)
    if not seen.add(parent) { fail :duplicate_parent(node, parent) }
    parents.push(id)
  }

  parents
}

pub fn Hierarchy.has(self, name: Str) -> Bool { @ids.has(name) }

// A node's parents, as they were declared.
pub fn Hierarchy.parents(self, name: Str) -> List<Text> fails LookupError {
  claim terminates
  claim succeeds == @has(name)

  @names(@nodes[@id_of(name)].parents)
}

// A node's declaration as it now stands, with its keys sorted, once each.
pub fn Hierarchy.declaration(self, name: Str) -> Declaration fails LookupError {
  claim terminates
  claim succeeds == @has(name)
  claim if succeeds {
    result.name == name and @follows(result) and is_ascending(result.keys)
  }

  @declaration_of(@id_of(name))
}

// Every node's declaration, sorted by name.
pub fn Hierarchy.declarations(self) -> List<Declaration> {
  claim terminates
  claim @has_just(result) and is_sorted_by_name(result)
  claim every declaration in result { is_ascending(declaration.keys) }

  var all = List.filled_by(@nodes.size, id => @declaration_of(id))
  all.sort_by(each => each.name[..])
  all
}

fn Hierarchy.declaration_of(self, id: Id) -> Declaration {
  proved require 0 <= id < @nodes.size
  claim result.name == @nodes[id].name and @follows(result) and is_ascending(result.keys)

  node = @nodes[id]
  Declaration { name: node.name, parents: @names(node.parents), keys: node.keys.keys().sorted() }
}

// Whom to consult for a node: the node itself, and then each of its ancestors.
pub fn Hierarchy.order(self, name: Str) -> List<Text> fails LookupError {
  claim terminates
  claim succeeds == @has(name)
  claim if succeeds { are_names_of(@nodes, result, @nodes[@ids[name]].order) }

  @names(@nodes[@id_of(name)].order)
}

// The first in a node's order to have the key, which may be the node itself.
pub fn Hierarchy.supplier(self, name: Str, key: Str) -> Text? fails LookupError {
  claim terminates
  claim succeeds == @has(name)
  claim if succeeds { @is_first_supplier(result, @order(name), key) }

  @first_with_key(@nodes[@id_of(name)].order, key)
}

// Who follows `after` in a node's order, or none if it's the last. That needn't be one of its own
// ancestors, since the order is the node's.
pub fn Hierarchy.next(self, name: Str, after: Str) -> Text? fails LookupError {
  claim terminates
  claim succeeds == (@has(name) and @order(name).has(after))
  claim if succeeds {
    every at, each in @order(name) {
      if each == after { result == @order(name).get(at + 1) }
    }
  }

  @nodes[try @order_after(name, after).first()].name
}

// The first to have the key of those that follow `after` in a node's order. It's where a call of
// "super" in `after` would go.
pub fn Hierarchy.next_supplier(self, name: Str, key: Str, after: Str) -> Text? fails LookupError {
  claim terminates
  claim succeeds == (@has(name) and @order(name).has(after))
  claim if succeeds {
    every at, each in @order(name) {
      if each == after { @is_first_supplier(result, @order(name)[at + 1..], key) }
    }
  }

  @first_with_key(@order_after(name, after), key)
}

fn Hierarchy.order_after(self, name: Str, after: Str) -> [Id] fails LookupError {
  order = @nodes[@id_of(name)].order[..]
  at = order.find(@id_of(after)) else fail :not_in_order(name, after)
  order[at + 1..]
}

fn Hierarchy.first_with_key(self, ids: [Id], key: Str) -> Text? {
  proved require are_below(ids, @nodes.size)

  @nodes[try ids.first_where(id => @nodes[id].keys.has(key))].name
}

fn Hierarchy.id_of(self, name: Str) -> Id fails LookupError {
  @ids.get(name) else fail :unknown_node(name)
}

fn Hierarchy.names(self, ids: [Id]) -> List<Text> {
  proved require are_below(ids, @nodes.size)

  ids.map(id => @nodes[id].name)
}

// The claims above are written in these terms.

pub spec fn all_have_orders(declarations: [Declaration]) -> Bool {
  have_different_names(declarations)
    and every declaration in declarations { has_order(declarations, declaration.name) }
}

// The nodes that the problem names really have it.
pub spec fn is_real(declarations: [Declaration], problem: Problem) -> Bool {
  match problem {
    :duplicate_node(name) => has_twice(declarations.map(each => each.name), name)
    :unknown_parent(node, parent) =>
      parents_of(declarations, node).has(parent) and not is_declared(declarations, parent)
    :duplicate_parent(node, parent) => has_twice(parents_of(declarations, node), parent)
    :cycle(names) => has_no_repeats(names) and extend_in_a_cycle(declarations, names)
    :conflict(report) => is_explained(declarations, report)
  }
}

// The same, for one declaration that's added to a hierarchy.
pub spec fn Hierarchy.is_reason_to_refuse(
  self,
  declaration: Declaration,
  problem: Problem,
) -> Bool {
  Declaration { name, parents, .. } = declaration
  match problem {
    :duplicate_node(node) => node == name and @ids.has(name)
    :unknown_parent(node, parent) => node == name and parents.has(parent) and not @ids.has(parent)
    :duplicate_parent(node, parent) => node == name and has_twice(parents, parent)
    :cycle(names) => names == [name] and parents.has(name)
    :conflict(report) => report.node == name and every declarations: List<Declaration> {
      if @are_among(declarations, declaration) { is_explained(declarations, report) }
    }
  }
}

// The declarations give these parents to each of the hierarchy's nodes, and to the new one.
spec fn Hierarchy.are_among(self, declarations: [Declaration], new: Declaration) -> Bool {
  is_declared_in(declarations, @nodes)
    and is_declared(declarations, new.name)
    and parents_of(declarations, new.name) == new.parents
}

// The hierarchy has this node, with just these parents and keys.
pub spec fn Hierarchy.follows(self, declaration: Declaration) -> Bool {
  id = @ids.get(declaration.name) else return false
  node = @nodes.get(id) else return false
  node.parents.size == declaration.parents.size
    and (every at, name in declaration.parents { @ids.get(name) == node.parents[at] })
    and every key: Text { node.keys.has(key) == declaration.keys.has(key) }
}

// The hierarchy has these nodes, and no others.
pub spec fn Hierarchy.has_just(self, declarations: [Declaration]) -> Bool {
  (every declaration in declarations { @follows(declaration) })
    and every name: Text { @ids.has(name) == is_declared(declarations, name) }
}

// The name is new, the parents are known and different, and some order keeps both their sequence
// and their own orders.
pub spec fn Hierarchy.can_add(self, declaration: Declaration) -> Bool {
  not @ids.has(declaration.name)
    and declaration.parents.all(name => @ids.has(name))
    and has_no_repeats(declaration.parents)
    and any order: List<Int> {
      keeps_all(order, lists_to_merge(@nodes, @ids_of(declaration.parents)))
    }
}

spec fn Hierarchy.ids_of(self, names: [Text]) -> [Id] { names.map(name => @ids.get(name) else -1) }

// The answer is the first of the names to have the key, or none if none of them has it.
pub spec fn Hierarchy.is_first_supplier(self, answer: Text?, names: [Text], key: Str) -> Bool {
  match names.find_where(name => @has_key(name, key)) {
    some(at) => answer == names[at]
    none => answer is none
  }
}

spec fn Hierarchy.has_key(self, name: Str, key: Str) -> Bool {
  @ids.get(name) is some(id) and @nodes.get(id) is some(node) and node.keys.has(key)
}

spec fn are_names_of(nodes: [Node], names: [Text], ids: [Id]) -> Bool {
  names.size == ids.size
    and every at, id in ids { 0 <= id < nodes.size and names[at] == nodes[id].name }
}

spec fn are_found(ids: Map<Text, Id>, names: [Text], found: [Id]) -> Bool {
  has_no_repeats(names)
    and found.size == names.size
    and every at, name in names { ids.get(name) == found[at] }
}

spec fn are_positions(positions: Map<Text, Int>, declarations: [Declaration]) -> Bool {
  (every at, declaration in declarations { positions.get(declaration.name) == at })
    and every name, at in positions {
      0 <= at < declarations.size and declarations[at].name == name
    }
}

// The sequence has each position once, and each declaration's parents are different, earlier ones.
spec fn is_parents_first(declarations: [Declaration], sequence: [Int]) -> Bool {
  has_no_repeats(sequence)
    and (every at in sequence { 0 <= at < declarations.size })
    and (every at in 0..declarations.size { sequence.has(at) })
    and every step, at in sequence {
      has_no_repeats(declarations[at].parents) and every parent in declarations[at].parents {
        any earlier in sequence[..step] { declarations[earlier].name == parent }
      }
    }
}
