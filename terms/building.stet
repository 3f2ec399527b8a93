// The terms that the claims about building are written in.
part of lineage

pub spec fn all_have_orders(declarations: [Declaration]) -> Bool {
  have_different_names(declarations)
    and every declaration in declarations { has_order(declarations, declaration.name) }
}

// The nodes that the problem names really have it.
pub spec fn is_real(declarations: [Declaration], problem: Problem) -> Bool {
  match problem {
    :duplicate_node(name) => has_twice(declarations.map(each => each.name), name)
    :unknown_parent(node, parent) =>
      parents_of(declarations, node).has(parent) and not is_declared(declarations, parent)
    :duplicate_parent(node, parent) => has_twice(parents_of(declarations, node), parent)
    :cycle(names) => has_no_repeats(names) and extend_in_a_cycle(declarations, names)
    :conflict(report) => is_explained(declarations, report)
  }
}

// The same, for one declaration that's added to a hierarchy.
pub spec fn Hierarchy.is_reason_to_refuse(
  self,
  declaration: Declaration,
  problem: Problem,
) -> Bool {
  Declaration { name, parents, .. } = declaration
  match problem {
    :duplicate_node(node) => node == name and @ids.has(name)
    :unknown_parent(node, parent) => node == name and parents.has(parent) and not @ids.has(parent)
    :duplicate_parent(node, parent) => node == name and has_twice(parents, parent)
    :cycle(names) => names == [name] and parents.has(name)
    :conflict(report) => report.node == name and every declarations: List<Declaration> {
      if @are_among(declarations, declaration) { is_explained(declarations, report) }
    }
  }
}

// The declarations give these parents to each of the hierarchy's nodes, and to the new one.
spec fn Hierarchy.are_among(self, declarations: [Declaration], new: Declaration) -> Bool {
  is_declared_in(declarations, @nodes)
    and is_declared(declarations, new.name)
    and parents_of(declarations, new.name) == new.parents
}

// The name is new, the parents are known and different, and some order keeps both their sequence
// and their own orders.
pub spec fn Hierarchy.can_add(self, declaration: Declaration) -> Bool {
  not @ids.has(declaration.name)
    and declaration.parents.all(name => @ids.has(name))
    and has_no_repeats(declaration.parents)
    and any order: List<Int> {
      keeps_all(order, lists_to_merge(@nodes, @ids_of(declaration.parents)))
    }
}

spec fn Hierarchy.ids_of(self, names: [Text]) -> [Id] { names.map(name => @ids.get(name) else -1) }

spec fn are_found(ids: Map<Text, Id>, names: [Text], found: [Id]) -> Bool {
  has_no_repeats(names)
    and found.size == names.size
    and every at, name in names { ids.get(name) == found[at] }
}

spec fn are_positions(positions: Map<Text, Int>, declarations: [Declaration]) -> Bool {
  (every at, declaration in declarations { positions.get(declaration.name) == at })
    and every name, at in positions {
      0 <= at < declarations.size and declarations[at].name == name
    }
}

// The sequence has each position once, and each declaration's parents are different, earlier ones.
spec fn is_parents_first(declarations: [Declaration], sequence: [Int]) -> Bool {
  has_no_repeats(sequence)
    and (every at in sequence { 0 <= at < declarations.size })
    and (every at in 0..declarations.size { sequence.has(at) })
    and every step, at in sequence {
      has_no_repeats(declarations[at].parents) and every parent in declarations[at].parents {
        any earlier in sequence[..step] { declarations[earlier].name == parent }
      }
    }
}
