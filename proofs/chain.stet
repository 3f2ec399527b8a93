// Why each fact is true, and why a stuck merge always leaves a cycle among them.
part of chain

spec fn is_filed_under(pair: (Id, Id), fact: Fact, node_count: Int) -> Bool {
  pair.0 == fact.before
    and pair.1 == fact.after
    and 0 <= fact.before < node_count
    and 0 <= fact.after < node_count
}

spec fn are_true(family: [Node], facts: Facts) -> Bool {
  every pair, fact in facts {
    is_filed_under(pair, fact, family.size) and is_true(family, fact)
  }
}

spec fn has_neighbors(facts: Facts, list: [Id]) -> Bool {
  every at in 1..list.size { facts.has((list[at - 1], list[at])) }
}

spec fn has_parents(facts: Facts, id: Id, parents: [Id]) -> Bool {
  every parent in parents { facts.has((id, parent)) }
}

spec fn has_written(family: [Node], facts: Facts) -> Bool {
  every id, node in family {
    has_parents(facts, id, node.parents) and has_neighbors(facts, node.parents)
  }
}

// The earlier facts are all kept, and each new one is about neighbors in the list.
spec fn adds_only(earlier: Facts, facts: Facts, list: [Id], by: Id, cause: Cause) -> Bool {
  (every pair, fact in earlier { facts.get(pair) == fact }) and every pair, fact in facts {
    earlier.has(pair)
      or (pair.0 == fact.before
        and pair.1 == fact.after
        and fact.by == by
        and fact.cause == cause
        and are_neighbors(list, fact.before, fact.after))
  }
}

spec fn has_only_facts(graph: [List<Id>], facts: Facts) -> Bool {
  every id, targets in graph {
    every target in targets { facts.has((id, target)) }
  }
}

// The order has each node once, and reverses every fact.
spec fn keeps_facts(order: [Id], facts: Facts, node_count: Int) -> Bool {
  has_no_repeats(order)
    and (every id in 0..node_count { order.has(id) })
    and every pair, _ in facts { comes_before(order, pair.1, pair.0) }
}

pub proof fn parents_are_members(family: [Node]) {
  require is_family(family)
  claim every id, node in family {
    are_below(node.parents, id)
      and has_no_repeats(node.parents)
      and has_no_repeats(node.order)
      and are_below(node.order, id + 1)
  } by {
    if id < family.size - 1 { has_no_repeated_ids(family, id) }
  }
}

proof fn new_pairs_are_merged(family: [Node], facts: Facts, id: Id) {
  require is_family(family), 0 <= id < family.size, has_written(family, facts)
  require every earlier in 0..id { has_neighbors(facts, family[earlier].order) }

  spec order = family[id].order
  claim every at in 1..order.size {
    facts.has((order[at - 1], order[at]))
      or is_true(family, Fact { before: order[at - 1], after: order[at], by: id, cause: :merged })
  } by {
    if not facts.has((order[at - 1], order[at])) { pair_is_merged(family, facts, id, at) }
  }
}

proof fn pair_is_merged(family: [Node], facts: Facts, id: Id, at: Int) {
  require is_family(family), 0 <= id < family.size - 1, has_written(family, facts)
  require every earlier in 0..id { has_neighbors(facts, family[earlier].order) }
  require 0 < at < family[id].order.size,
    not facts.has((family[id].order[at - 1], family[id].order[at]))
  claim is_true(family, Fact {
    before: family[id].order[at - 1],
    after: family[id].order[at],
    by: id,
    cause: :merged,
  })

  node = family[id]
  lists = lists_to_merge(family, node.parents)
  order_is_inherited(family, id)
  prove is_sound(family, id)
  prove every k, parent in node.parents {
    lists[k] == family[parent].order and is_sound(family, parent)
  }

  // The node's first ancestor is a parent, which isn't a new pair.
  c3_starts_with_a_head(lists, node.order[1..])
  c3_breaks_ties(lists, node.order[1..], at - 1)
  prove first_parent_with(family, node, node.order[at]) is some(second)
    and lists[second].has(node.order[at])
  prove every k, parent in node.parents {
    not (family[parent].order.has(node.order[at - 1]) and family[parent].order.has(node.order[at]))
  } by {
    if lists[k].has(node.order[at - 1]) and lists[k].has(node.order[at]) {
      were_neighbors(node.order[1..], lists[k], at - 1)
    }
  }
}

proof fn every_sort_keeps_the_facts(graph: [List<Id>], facts: Facts) {
  require every pair, _ in facts { 0 <= pair.0 < graph.size and graph[pair.0].has(pair.1) }
  claim every order: List<Id> {
    if has_each_node_once(graph, order) and is_targets_first(graph, order) {
      keeps_facts(order, facts, graph.size)
    }
  } by {
    if has_each_node_once(graph, order) and is_targets_first(graph, order) {
      prove every pair, _ in facts { comes_before(order, pair.1, pair.0) } by {
        if order.find(pair.0) is some(at) { prove order[..at].has(pair.1) }
      }
    }
  }
}

// An order that kept every fact would keep the lists that the refused node couldn't merge.
proof fn no_order_keeps_the_facts(family: [Node], facts: Facts) {
  require is_family(family),
    has_written(family, facts),
    every node in family { has_neighbors(facts, node.order) }
  claim every order: List<Id> { not keeps_facts(order, facts, family.size) } by {
    if keeps_facts(order, facts, family.size) {
      lists = lists_to_merge(family, family[family.size - 1].parents)
      prove every node in family {
        keeps(order.reversed(), node.order) and keeps(order.reversed(), node.parents)
      } by {
        keeps_by_neighbors(order, facts, family.size, node.order)
        keeps_by_neighbors(order, facts, family.size, node.parents)
      }

      c3_finds_an_order(lists, order.reversed())
    }
  }
}

proof fn keeps_by_neighbors(order: [Id], facts: Facts, node_count: Int, list: List<Id>) {
  require keeps_facts(order, facts, node_count),
    has_neighbors(facts, list),
    are_below(list, node_count)
  claim keeps(order.reversed(), list)

  prove every id in list { order.reversed().has(id) } by { prove order.has(id) }

  neighbors_suffice(order.reversed(), list, list.size)
}

// No true fact is about one node, and two in a run make a third.
proof fn runs_join(family: [Node]) {
  require is_family(family)
  claim every fact: Fact {
    if is_true(family, fact) { fact.before != fact.after }
  }

  claim every first: Fact {
    every second: Fact {
      if is_true(family, first)
          and is_true(family, second)
          and first.after == second.before
          and is_one_run(first, second) {
        is_true(family, Fact { ..first, after: second.after })
      }
    }
  }

  parents_are_members(family)
}
