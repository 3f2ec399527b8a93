// Reading the declarations back.
part of lineage

pub fn Hierarchy.has(self, name: Str) -> Bool { @ids.has(name) }

// A node's parents, as they were declared.
pub fn Hierarchy.parents(self, name: Str) -> List<Text> fails LookupError {
  claim terminates
  claim succeeds == @has(name)

  @names(@nodes[@id_of(name)].parents)
}

// A node's declaration as it now stands, with its keys sorted, once each.
pub fn Hierarchy.declaration(self, name: Str) -> Declaration fails LookupError {
  claim terminates
  claim succeeds == @has(name)
  claim if succeeds {
    result.name == name and @follows(result) and is_ascending(result.keys)
  }

  @declaration_of(@id_of(name))
}

// Every node's declaration, sorted by name.
pub fn Hierarchy.declarations(self) -> List<Declaration> {
  claim terminates
  claim @has_just(result) and is_sorted_by_name(result)
  claim every declaration in result { is_ascending(declaration.keys) }

  var all = List.filled_by(@nodes.size, id => @declaration_of(id))
  all.sort_by(each => each.name[..])
  all
}

fn Hierarchy.declaration_of(self, id: Id) -> Declaration {
  proved require 0 <= id < @nodes.size
  claim result.name == @nodes[id].name and @follows(result) and is_ascending(result.keys)

  node = @nodes[id]
  Declaration { name: node.name, parents: @names(node.parents), keys: node.keys.keys().sorted() }
}
