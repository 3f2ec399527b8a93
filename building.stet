// Building a hierarchy, all at once or a node at a time.
part of lineage

// Why a declaration was refused.
pub type Problem =
  | duplicate_node(Text)
  | unknown_parent(node: Text, parent: Text)
  | duplicate_parent(node: Text, parent: Text)
  // Each of these nodes extends the next, and the last extends the first.
  | cycle(List<Text>)
  | conflict(Conflict)

Problem is Shown {
  fn text(self) -> Text {
    match self {
      :duplicate_node(name) => "{shown(name)} is declared twice"
      :unknown_parent(node, parent) => "{shown(node)} extends {shown(parent)}, which isn't declared"
      :duplicate_parent(node, parent) => "{shown(node)} lists {shown(parent)} twice"
      :cycle(names) =>
        "a node is its own ancestor: {all_shown(names + names.first_items(1), " -> ")}"
      :conflict(report) => "{report}"
    }
  }
}

// Builds a hierarchy from declarations in any order, and stops at the first problem.
pub fn Hierarchy.of(declarations: [Declaration]) -> Hierarchy fails Problem {
  claim terminates
  claim succeeds == all_have_orders(declarations)
  claim if fails problem { is_real(declarations, problem) }
  claim if succeeds {
    every declaration in declarations {
      result.follows(declaration)
        and result.order(declaration.name) == order_of(declarations, declaration.name)
    }
  }

  claim if succeeds {
    every name: Text { result.has(name) == is_declared(declarations, name) }
  }

  proof real_problems_leave_no_order(declarations)
  var hierarchy = Hierarchy.new()
  sequence = parents_first(declarations)
  for done, at in sequence {
    invariant every earlier in sequence[..done] { hierarchy.follows(declarations[earlier]) }
    invariant hierarchy.nodes.size == done
      and every id in 0..done { hierarchy.nodes[id].name == declarations[sequence[id]].name }

    proof nodes_are_declared(hierarchy, declarations, sequence[..done])
    prove not hierarchy.has(declarations[at].name)
    prove every parent in declarations[at].parents { hierarchy.has(parent) }
    prove parents_of(declarations, declarations[at].name) == declarations[at].parents
    hierarchy.add(declarations[at])
  }

  proof nodes_are_declared(hierarchy, declarations, sequence)
  prove every declaration in declarations { hierarchy.follows(declaration) }
  prove every declaration in declarations {
    has_order(declarations, declaration.name)
      and hierarchy.order(declaration.name) == order_of(declarations, declaration.name)
  } by {
    orders_are_as_declared(hierarchy, declarations, declaration.name)
  }

  hierarchy
}

// The position of each declaration, after those of its parents.
fn parents_first(declarations: [Declaration]) -> List<Int> fails Problem {
  claim if fails problem {
    problem is not :conflict(_) and is_real(declarations, problem)
  }

  claim if succeeds {
    have_different_names(declarations) and is_parents_first(declarations, result)
  }

  positions = positions_of(declarations)
  var graph = List<List<Int>>()
  for done, declaration in declarations {
    invariant graph.size == done
      and every at in 0..done { are_found(positions, declarations[at].parents, graph[at]) }

    graph.push(find_parents(positions, declaration))
  }

  search = depth_first(graph)
  if search.cycle is some(nodes) {
    names = nodes.map(at => declarations[at].name)
    proof names_are_a_cycle(declarations, positions, graph, nodes, names)
    fail :cycle(names)
  }

  search.order
}

fn positions_of(declarations: [Declaration]) -> Map<Text, Int> fails Problem {
  claim if fails problem {
    problem is :duplicate_node(_) and is_real(declarations, problem)
  }

  claim if succeeds { are_positions(result, declarations) }

  var positions = Map<Text, Int>()
  for at, declaration in declarations {
    invariant are_positions(positions, declarations[..at])

    if positions.put(declaration.name, at) is not none { fail :duplicate_node(declaration.name) }
  }

  positions
}

// Adds a node whose parents have already been added. A refusal changes nothing.
pub fn Hierarchy.add(edit self, declaration: Declaration) fails Problem {
  claim terminates
  claim succeeds == (old self).can_add(declaration)
  claim if succeeds { @follows(declaration) } else { identical(self, old self) }
  claim (old @nodes).is_prefix_of(@nodes)
  claim every earlier: Declaration {
    if (old self).follows(earlier) { @follows(earlier) }
  }

  claim if succeeds {
    @nodes.size == (old @nodes).size + 1 and @nodes[@nodes.size - 1].name == declaration.name
  }

  claim if fails problem { @is_reason_to_refuse(declaration, problem) }

  name = declaration.name
  if @has(name) { fail :duplicate_node(name) }
  if declaration.parents.has(name) { fail :cycle([name]) }
  id = @nodes.size
  parents = find_parents(@ids, declaration)
  prove are_below(parents, @nodes.size)
  parent_orders = parents.map(parent => @nodes[parent].order[..])
  prove parents == @ids_of(declaration.parents)
  prove every parent in parents { has_no_repeats(@nodes[parent].order) } by {
    has_no_repeated_ids(@nodes, parent)
  }

  order = linearize(id, parents, parent_orders) else {
    family = family_of(@nodes, name, parents)
    prove renamed(names_of(@nodes), parents) == declaration.parents
    prove every declarations: List<Declaration> {
      if @are_among(declarations, declaration) { is_declared_in(declarations, family) }
    }

    fail :conflict(conflict.explain(family))
  }

  node = Node { name, parents, keys: Set.of(declaration.keys), order }
  proof stays_sound(@nodes, node)
  @nodes.push(node)
  @ids[name] = id
}

fn find_parents(ids: Map<Text, Id>, declaration: Declaration) -> List<Id> fails Problem {
  claim succeeds
    == (declaration.parents.all(name => ids.has(name)) and has_no_repeats(declaration.parents))
  claim if succeeds { are_found(ids, declaration.parents, result) }
  claim if fails problem {
    match problem {
      :unknown_parent(child, parent) =>
        child == declaration.name and declaration.parents.has(parent) and not ids.has(parent)
      :duplicate_parent(child, parent) =>
        child == declaration.name and has_twice(declaration.parents, parent)
      else => false
    }
  }

  node = declaration.name
  var parents = List<Id>(), seen = Set<Text>()
  for done, parent in declaration.parents {
    invariant parents.size == done
      and every at in 0..done { ids.get(declaration.parents[at]) == parents[at] }
    invariant every name: Text { seen.has(name) == declaration.parents[..done].has(name) }

    id = ids.get(parent) else fail :unknown_parent(node, parent)
    if not seen.add(parent) { fail :duplicate_parent(node, parent) }
    parents.push(id)
  }

  parents
}
