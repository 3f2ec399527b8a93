// When a name has an order, and what that is.
part of declared

// However the nodes are numbered, they get the orders that their declarations give.
pub proof fn order_is_as_declared(
  declarations: [Declaration],
  names: [Text],
  parents: [[Id]],
  id: Id,
) {
  require declares(declarations, names, parents), has_no_repeats(names), has_parents_first(parents)
  require 0 <= id < names.size
  claim order_of(declarations, names[id]) == renamed(names, order_from(parents, id))
  claim are_below(order_from(parents, id), names.size)

  pigeonhole(names, name => name, declarations.map(each => each.name))
  order_is_below(parents, id)
  agree_within(declarations, names, parents, id, declarations.size)
}

proof fn agree_within(
  declarations: [Declaration],
  names: [Text],
  parents: [[Id]],
  id: Id,
  generations: Int,
) {
  require declares(declarations, names, parents), has_no_repeats(names), has_parents_first(parents)
  require 0 <= id < names.size, id < generations
  decreases id
  claim order_within(declarations, names[id], generations)
    == renamed(names, order_from(parents, id))

  orders = parents[id].map(parent => order_from(parents, parent))
  prove every parent in parents[id] {
    order_within(declarations, names[parent], generations - 1)
        == renamed(names, order_from(parents, parent))
      and are_below(order_from(parents, parent), names.size)
  } by {
    agree_within(declarations, names, parents, parent, generations - 1)
    order_is_below(parents, parent)
  }

  order_is_merged(parents, id)
  prove renamed(names, parents[id])
      .map(parent => order_within(declarations, parent, generations - 1))
    == all_renamed(names, orders)
  merged_order_ignores_names(names, id, parents[id], orders)
}

proof fn merged_order_ignores_names(names: [Text], id: Id, parents: [Id], orders: [[Id]]) {
  require has_no_repeats(names), 0 <= id < names.size, are_below(parents, names.size)
  require every order in orders { are_below(order, names.size) }
  claim merged_order(names[id], renamed(names, parents), all_renamed(names, orders))
    == renamed(names, merged_order(id, parents, orders))

  prove all_renamed(names, orders + [parents])
    == all_renamed(names, orders) + [renamed(names, parents)]

  c3_ignores_names(names, orders + [parents])
}

pub proof fn a_cycle_has_no_order(declarations: [Declaration], names: [Text]) {
  require extend_in_a_cycle(declarations, names)
  claim is_declared(declarations, names[0]) and not has_order(declarations, names[0])

  no_order_within(declarations, names, 0, declarations.size)
}

proof fn no_order_within(declarations: [Declaration], names: [Text], at: Int, generations: Int) {
  require extend_in_a_cycle(declarations, names), 0 <= at < names.size
  decreases generations
  claim order_within(declarations, names[at], generations).size == 0

  if generations > 0 {
    no_order_within(
      declarations,
      names,
      if at + 1 < names.size { at + 1 } else { 0 },
      generations - 1,
    )
  }
}

pub proof fn a_bad_parent_leaves_no_order(declarations: [Declaration], name: Str, parent: Str) {
  require parents_of(declarations, name).has(parent)
  require not is_declared(declarations, parent) or has_twice(parents_of(declarations, name), parent)
  claim is_declared(declarations, name) and not has_order(declarations, name)

  parents = parents_of(declarations, name)
  c3_keeps_all(
    parents.map(each => order_within(declarations, each, declarations.size - 1)) + [parents]
  )
}
