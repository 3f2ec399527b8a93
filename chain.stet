// Finds the declarations behind a conflict.
//
// Each pair of neighbors in a lookup order is there because some node extends a parent, lists two
// parents, or merged its parents' orders that way. A merge gets stuck only if such facts form a
// cycle.

part proofs/chain

import ./cycles { has_each_node_once, is_graph, is_targets_first, short_cycle }
import ./merge { c3_breaks_ties, c3_finds_an_order, c3_starts_with_a_head }
import ./node {
  Id, Node, has_no_repeated_ids, is_family, is_sound, lists_to_merge, order_is_inherited,
}
import ./ordering {
  are_below, are_neighbors, comes_before, has_no_repeats, keeps, neighbors_suffice, were_neighbors,
}

// Why one node has to come before another. Each becomes the `Reason` of the same name.
pub type Cause =
  // `by` is the earlier node, and the later is its parent.
  | extends
  // Both are parents of `by`.
  | listed
  // The merge for `by` could have taken either, and took the one from its earlier parent.
  | merged

pub data Fact { before: Id, after: Id, by: Id, cause: Cause }

// The facts, by their `before` and `after`. One reason is enough for a pair, so the first is kept.
type Facts = Map<(Id, Id), Fact>

// Returns facts that lead from a node back to itself, and pass no node twice.
pub fn find_chain(family: [Node]) -> List<Fact> {
  proved require is_family(family)
  claim is_chain(family, result)

  var facts = written_facts(family)

  // What was written down is easier to follow than a merge, so `:merged` facts are a last resort.
  if find_cycle(facts, family.size) is some(cycle) { return join_runs(family, cycle) }

  // Parents go first, so a pair that's still new wasn't in any list that its node merged.
  for id, node in family {
    invariant are_true(family, facts) and has_written(family, facts)
    invariant every earlier in 0..id { has_neighbors(facts, family[earlier].order) }

    proof new_pairs_are_merged(family, facts, id)
    add_neighbors(edit facts, node.order, id, :merged)
  }

  proof no_order_keeps_the_facts(family, facts)
  join_runs(family, find_cycle(facts, family.size) else never)
}

fn written_facts(family: [Node]) -> Facts {
  proved require is_family(family)
  claim are_true(family, result) and has_written(family, result)

  proof parents_are_members(family)
  var facts = Facts()
  for id, node in family {
    invariant are_true(family, facts)
      and every earlier in 0..id { has_parents(facts, earlier, family[earlier].parents) }

    for done, parent in node.parents {
      invariant are_true(family, facts)
        and every earlier in 0..id { has_parents(facts, earlier, family[earlier].parents) }
      invariant has_parents(facts, id, node.parents[..done])

      add_neighbors(edit facts, [id, parent], id, :extends)
    }
  }

  for id, node in family {
    invariant are_true(family, facts)
      and every each, member in family { has_parents(facts, each, member.parents) }
    invariant every earlier in 0..id { has_neighbors(facts, family[earlier].parents) }

    add_neighbors(edit facts, node.parents, id, :listed)
  }

  facts
}

fn add_neighbors(edit facts: Facts, list: [Id], by: Id, cause: Cause) {
  claim has_neighbors(facts, list) and adds_only(old facts, facts, list, by, cause)

  for at in 1..list.size {
    (before, after) = (list[at - 1], list[at])
    _ = facts.get_or_insert((before, after), Fact { before, after, by, cause })
  }
}

fn find_cycle(facts: Facts, node_count: Size) -> List<Fact>? {
  proved require every pair, fact in facts { is_filed_under(pair, fact, node_count) }
  claim match result {
    some(cycle) => is_loop(cycle)
      and every fact in cycle { facts.get((fact.before, fact.after)) == fact }
    none => any order: List<Id> { keeps_facts(order, facts, node_count) }
  }

  graph = graph_of(facts, node_count)
  proof every_sort_keeps_the_facts(graph, facts)
  cycle = try short_cycle(graph)
  prove every at, id in cycle { facts.has((id, cycle.get(at + 1) else cycle[0])) }
  List.filled_by(cycle.size, at => facts[(cycle[at], cycle.get(at + 1) else cycle[0])])
}

fn graph_of(facts: Facts, node_count: Size) -> List<List<Id>> {
  proved require every pair, fact in facts { is_filed_under(pair, fact, node_count) }
  claim result.size == node_count and is_graph(result)
  claim has_only_facts(result, facts) and every pair, _ in facts { result[pair.0].has(pair.1) }

  var graph = List.filled(node_count, List<Id>())
  for (before, after), _ in facts { graph[before].push(after) }
  graph
}

// Turns "N lists A before B" and "N lists B before C" into "N lists A before C". Only the claims
// need the family.
fn join_runs(family: [Node], cycle: [Fact]) -> List<Fact> {
  proved require is_family(family), is_loop(cycle), every fact in cycle { is_true(family, fact) }
  claim is_chain(family, result)

  proof runs_join(family)
  var joined = List<Fact>()
  for done, fact in cycle {
    invariant is_path(joined) and every each in joined { is_true(family, each) }
    invariant every each in joined {
      any earlier in 0..done { cycle[earlier].before == each.before }
    }

    invariant if done > 0 {
      joined[0].before == cycle[0].before and joined[joined.size - 1].after == cycle[done - 1].after
    }

    if edit joined.last() is some(last) and is_one_run(last, fact) {
      last.after = fact.after
    } else {
      joined.push(fact)
    }
  }

  // The cycle may have started in the middle of a run.
  last = joined[joined.size - 1]
  if is_one_run(last, joined[0]) {
    joined[0].before = last.before
    joined.truncate(joined.size - 1)
  }

  joined
}

fn is_one_run(first: Fact, second: Fact) -> Bool {
  first.cause is :listed and second.cause is :listed and first.by == second.by
}

// The claim on a chain is written in these terms.

pub spec fn is_chain(family: [Node], facts: [Fact]) -> Bool {
  is_loop(facts) and every fact in facts { is_true(family, fact) }
}

pub spec fn is_loop(facts: [Fact]) -> Bool {
  facts.size > 0 and is_path(facts) and facts[facts.size - 1].after == facts[0].before
}

// Each fact starts where the one before it ended, and no two start at the same node.
spec fn is_path(facts: [Fact]) -> Bool {
  every j in 1..facts.size {
    facts[j - 1].after == facts[j].before and every i in 0..j { facts[i].before != facts[j].before }
  }
}

pub spec fn is_true(family: [Node], fact: Fact) -> Bool {
  Fact { before, after, by, cause } = fact
  node = family.get(by) else return false
  0 <= before < family.size and 0 <= after < family.size and match cause {
    :extends => by == before and node.parents.has(after)
    :listed => comes_before(node.parents, before, after)
    :merged => are_neighbors(node.order, before, after)
      and not any_parent_has_both(family, node, before, after)
      and first_parent_with(family, node, before) is some(first)
      and first_parent_with(family, node, after) is some(second)
      and first < second
  }
}

pub spec fn any_parent_has_both(family: [Node], node: Node, first: Id, second: Id) -> Bool {
  any parent in node.parents {
    0 <= parent < family.size
      and family[parent].order.has(first)
      and family[parent].order.has(second)
  }
}

// The position of the first of a node's parents to have this ancestor in its order.
pub spec fn first_parent_with(family: [Node], node: Node, ancestor: Id) -> Int? {
  node.parents.find_where(
    parent => 0 <= parent < family.size and family[parent].order.has(ancestor)
  )
}
