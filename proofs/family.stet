// Why numbering a node's ancestors afresh changes nothing that matters.
part of node

// The ids are just those that the parents bring in, from the lowest up.
spec fn are_ancestors(ids: [Id], nodes: [Node], parents: [Id]) -> Bool {
  (every j in 0..ids.size {
    every i in 0..j { ids[i] < ids[j] }
  })
    and (every id in ids { is_inherited(nodes, parents, id) })
    and every parent in parents {
      0 <= parent < nodes.size and has_all(ids, nodes[parent].order)
    }
}

spec fn has_all(list: [Id], ids: [Id]) -> Bool {
  every id in ids { list.has(id) }
}

// Each new id is the position in `kept` of the old one.
spec fn is_renumbered(kept: [Id], new_ids: [Id], old_ids: [Id]) -> Bool {
  new_ids.size == old_ids.size
    and every at, id in new_ids { 0 <= id < kept.size and kept[id] == old_ids[at] }
}

// An ancestor's ancestors are the node's too.
pub proof fn inherits_all(nodes: [Node], id: Id, ancestor: Id) {
  require 0 <= id < nodes.size, every earlier in 0..=id { is_sound(nodes, earlier) }
  require nodes[id].order.has(ancestor)
  decreases id
  claim 0 <= ancestor <= id
  claim every each in nodes[ancestor].order { nodes[id].order.has(each) }

  order_is_inherited(nodes, id)
  if ancestor != id {
    parent = nodes[id].parents.first_where(each => nodes[each].order.has(ancestor)) else return
    inherits_all(nodes, parent, ancestor)
  }
}

// An order has the node, its parents, and all that's in their orders, but nothing else.
pub proof fn order_is_inherited(nodes: [Node], id: Id) {
  require 0 <= id < nodes.size, every earlier in 0..=id { is_sound(nodes, earlier) }
  claim are_below(nodes[id].parents, id) and are_below(nodes[id].order, id + 1)
  claim nodes[id].order.size > 0 and nodes[id].order[0] == id
  claim every parent in nodes[id].parents {
    nodes[id].order.has(parent) and every each in nodes[parent].order { nodes[id].order.has(each) }
  }

  claim every each in nodes[id].order { each == id or is_inherited(nodes, nodes[id].parents, each) }

  node = nodes[id]
  lists = lists_to_merge(nodes, node.parents)
  prove is_sound(nodes, id)
  prove every at, parent in node.parents {
    lists[at] == nodes[parent].order and is_sound(nodes, parent)
  }
}

proof fn ancestors_are_closed(nodes: [Node], parents: [Id], kept: [Id]) {
  require every id in 0..nodes.size { is_sound(nodes, id) }
  require are_ancestors(kept, nodes, parents)
  claim has_all(kept, parents)
  claim every id in kept {
    0 <= id < nodes.size and has_all(kept, nodes[id].parents) and has_all(kept, nodes[id].order)
  } by {
    if parents.first_where(each => nodes[each].order.has(id)) is some(parent) {
      inherits_all(nodes, parent, id)
    }

    order_is_inherited(nodes, id)
  }
}

spec fn is_copy(family: [Node], nodes: [Node], kept: [Id]) -> Bool {
  family.size == kept.size + 1
    and are_below(kept, nodes.size)
    and (every j in 0..kept.size {
      every i in 0..j { kept[i] < kept[j] }
    })
    and every id in 0..kept.size {
      family[id].name == nodes[kept[id]].name
        and is_renumbered(kept, family[id].parents, nodes[kept[id]].parents)
        and is_renumbered(kept, family[id].order, nodes[kept[id]].order)
    }
}

proof fn renumbering_keeps_all(
  family: [Node],
  nodes: [Node],
  name: Str,
  parents: [Id],
  kept: [Id],
) {
  require is_refused(nodes, name, parents), are_ancestors(kept, nodes, parents)
  require is_copy(family, nodes, kept)
  require family[kept.size].name == name, family[kept.size].order == []
  require is_renumbered(kept, family[kept.size].parents, parents)
  claim is_family(family)
  claim is_family_of(family, nodes, name, parents)

  refused = family[kept.size]
  prove every id in 0..kept.size { is_sound(family, id) } by {
    copy_is_sound(family, nodes, kept, id)
  }

  copy_merges_alike(family, nodes, kept, refused.parents, parents)
  prove every id in 0..kept.size { names_of(family)[id] == names_of(nodes)[kept[id]] }
  prove every id in 0..kept.size { is_inherited(family, refused.parents, id) } by {
    if parents.find_where(each => nodes[each].order.has(kept[id])) is some(at) {
      prove family[refused.parents[at]].order.has(id)
    }
  }

  same_names(family, nodes, kept, refused.parents, parents)
  prove every id in 0..kept.size {
    renamed(names_of(family), family[id].parents)
        == renamed(names_of(nodes), nodes[kept[id]].parents)
      and renamed(names_of(family), family[id].order)
        == renamed(names_of(nodes), nodes[kept[id]].order)
  }
}

proof fn same_names(family: [Node], nodes: [Node], kept: [Id], new_ids: [Id], old_ids: [Id]) {
  require is_copy(family, nodes, kept), is_renumbered(kept, new_ids, old_ids)
  claim renamed(names_of(family), new_ids) == renamed(names_of(nodes), old_ids)
}

proof fn copy_merges_alike(
  family: [Node],
  nodes: [Node],
  kept: [Id],
  parents: [Id],
  old_parents: [Id],
) {
  require is_copy(family, nodes, kept), is_renumbered(kept, parents, old_parents)
  claim match c3(lists_to_merge(family, parents)) {
    some(order) =>
      c3(lists_to_merge(nodes, old_parents)) is some(was) and is_renumbered(kept, order, was)
    none => c3(lists_to_merge(nodes, old_parents)) is none
  }

  lists = lists_to_merge(family, parents)
  old_lists = lists_to_merge(nodes, old_parents)
  prove all_renamed(kept, lists) == old_lists
  c3_ignores_names(kept, lists)
  c3_adds_nothing(lists)
}

proof fn copy_is_sound(family: [Node], nodes: [Node], kept: [Id], id: Id) {
  require is_copy(family, nodes, kept), 0 <= id < kept.size, is_sound(nodes, kept[id])
  claim is_sound(family, id)

  lists = lists_to_merge(family, family[id].parents)
  copy_merges_alike(family, nodes, kept, family[id].parents, nodes[kept[id]].parents)
  c3_keeps_all(lists)
  c3_adds_nothing(lists)
}
