// The terms that say what a hierarchy holds. The claims about lookups and reading back are written
// in them, and the other terms build on them.
part of lineage

// The hierarchy has this node, with just these parents and keys.
pub spec fn Hierarchy.follows(self, declaration: Declaration) -> Bool {
  id = @ids.get(declaration.name) else return false
  node = @nodes.get(id) else return false
  node.parents.size == declaration.parents.size
    and (every at, name in declaration.parents { @ids.get(name) == node.parents[at] })
    and every key: Text { node.keys.has(key) == declaration.keys.has(key) }
}

// The hierarchy has these nodes, and no others.
pub spec fn Hierarchy.has_just(self, declarations: [Declaration]) -> Bool {
  (every declaration in declarations { @follows(declaration) })
    and every name: Text { @ids.has(name) == is_declared(declarations, name) }
}

// The answer is the first of the names to have the key, or none if none of them has it.
pub spec fn Hierarchy.is_first_supplier(self, answer: Text?, names: [Text], key: Str) -> Bool {
  match names.find_where(name => @has_key(name, key)) {
    some(at) => answer == names[at]
    none => answer is none
  }
}

spec fn Hierarchy.has_key(self, name: Str, key: Str) -> Bool {
  @ids.get(name) is some(id) and @nodes.get(id) is some(node) and node.keys.has(key)
}

spec fn are_names_of(nodes: [Node], names: [Text], ids: [Id]) -> Bool {
  names.size == ids.size
    and every at, id in ids { 0 <= id < nodes.size and names[at] == nodes[id].name }
}

// What `order` answers.
spec fn Hierarchy.stored_order(self, name: Str) -> [Text] {
  id = @ids.get(name) else return []
  renamed(names_of(@nodes), @nodes[id].order)
}

// What `parents` answers. A name that isn't declared has none.
spec fn Hierarchy.stored_parents(self, name: Str) -> [Text] {
  id = @ids.get(name) else return []
  renamed(names_of(@nodes), @nodes[id].parents)
}
