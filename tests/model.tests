// A slow, plain C3, written from the spec's words. It calls none of the package's code.
import lineage { Declaration }

pub fn parents_of(declarations: [Declaration], name: Str) -> List<Text> {
  declaration = declarations.first_where(each => each.name == name) else panic("not declared")
  declaration.parents
}

// A node's order, or none if it or one of its ancestors has a conflict.
pub fn order_of(declarations: [Declaration], name: Str) -> List<Text>? {
  parents = parents_of(declarations, name)
  var lists = List<List<Text>>(), order: List<Text> = [name]
  for parent in parents { lists.push(try order_of(declarations, parent)) }
  lists.push(parents)
  loop {
    lists.retain(list => not list.is_empty())
    if lists.is_empty() { return order }
    heads = lists.map(list => list[0])
    head = try heads.first_where(each => lists.all(list => not list[1..].has(each)))
    order.push(head)
    for edit list in lists { list.retain(each => each != head) }
  }
}

pub fn ancestors_of(declarations: [Declaration], name: Str) -> Set<Text> {
  var ancestors = Set<Text>()
  for parent in parents_of(declarations, name) {
    ancestors.add(parent)
    ancestors.add_all(ancestors_of(declarations, parent))
  }

  ancestors
}
