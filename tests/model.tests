// A slow, plain C3, written from the spec's words. It calls none of the package's code.
import lineage { Declaration }

pub fn parents_of(declarations: [Declaration], name: Str) -> List<Text> {
  declaration = declarations.first_where(each => each.name == name) else panic("not declared")
  declaration.parents
}

// A node's order, or none if it or one of its ancestors has a conflict.
pub fn order_of(declarations: [Declaration], name: Str) -> List<Text>? {
  parents = parents_of(declarations, name)
  var lists = List<List<Text>>(), order: List<Text> = [name]
  for parent in parents { lists.push(try order_of(declarations, parent)) }
  lists.push(parents)
  loop {
    lists.retain(list => not list.is_empty())
    if lists.is_empty() { return order }
    heads = lists.map(list => list[0])
    head = try heads.first_where(each => lists.all(list => not list[1..].has(each)))
    order.push(head)
    for edit list in lists { list.retain(each => each != head) }
  }
}

pub fn ancestors_of(declarations: [Declaration], name: Str) -> Set<Text> {
  var ancestors = Set<Text>()
  for parent in parents_of(declarations, name) {
    ancestors.add(parent)
    ancestors.add_all(ancestors_of(declarations, parent))
  }

  ancestors
}

pub type Fault = repeated_name | bad_parent | cycle | conflict

// The kind of fault that has to be reported, or none if the declarations have to be accepted.
pub fn first_fault(declarations: [Declaration]) -> Fault? {
  names = declarations.map(each => each.name)
  if has_repeats(names) { return :repeated_name }
  for declaration in declarations {
    if has_repeats(declaration.parents) { return :bad_parent }
    if not declaration.parents.all(parent => names.has(parent)) { return :bad_parent }
  }

  if has_cycle(declarations) { return :cycle }
  if names.any(name => order_of(declarations, name) is none) { return :conflict }
  none
}

pub fn has_repeats(names: [Text]) -> Bool { Set.of(names).size < names.size }

// Keeps crossing out the nodes that have no parent left. Only a cycle leaves any.
pub fn has_cycle(declarations: [Declaration]) -> Bool {
  var left = copy declarations
  while left.find_where(each => not left.any(other => each.parents.has(other.name))) is some(at) {
    left.remove(at)
  }

  not left.is_empty()
}
