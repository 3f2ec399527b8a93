// Finds the declarations behind a conflict.
//
// Each pair of neighbors in a lookup order is there because some node extends a parent, lists two
// parents, or broke a tie as it merged. A merge gets stuck only if such facts form a cycle.
import ./cycles { is_graph, short_cycle }
import ./node { Id, Node }

// Why one node has to come before another.
pub type Cause =
  // `by` is the earlier node, and the later is its parent.
  | extends
  // Both are parents of `by`.
  | listed
  // The merge for `by` could have taken either, and took the one from its earlier parent.
  | tie

pub data Fact { before: Id, after: Id, by: Id, cause: Cause }

// The facts, by their `before` and `after`. One reason is enough for a pair, so the first is kept.
type Facts = Map<(Id, Id), Fact>

// Returns facts that lead from a node back to itself, and pass no node twice. The family is the
// `ancestry` of a refused node.
pub fn find_chain(family: [Node]) -> List<Fact> {
  var facts = Facts()
  for id, node in family {
    for parent in node.parents { add_neighbors(edit facts, [id, parent], id, :extends) }
  }

  for id, node in family { add_neighbors(edit facts, node.parents, id, :listed) }

  // What was written down is easier to follow than a tie, so ties are a last resort.
  if find_cycle(facts, family.size) is some(cycle) { return join_runs(cycle) }

  // Parents go first, so a pair that's still new wasn't in any list that its node merged.
  for id, node in family { add_neighbors(edit facts, node.order, id, :tie) }
  join_runs(find_cycle(facts, family.size) else panic("a stuck merge has a cycle"))
}

fn add_neighbors(edit facts: Facts, list: [Id], by: Id, cause: Cause) {
  for at in 1..list.size {
    (before, after) = (list[at - 1], list[at])
    _ = facts.get_or_insert((before, after), Fact { before, after, by, cause })
  }
}

fn find_cycle(facts: Facts, node_count: Size) -> List<Fact>? {
  require facts.all(((_, after), _) => 0 <= after < node_count)

  var graph = List.filled(node_count, List<Id>())
  for (before, after), _ in facts {
    invariant graph.size == node_count and is_graph(graph)

    graph[before].push(after)
  }

  cycle = try short_cycle(graph)
  List.filled_by(cycle.size, at => facts[(cycle[at], cycle.get(at + 1) else cycle[0])])
}

// Turns "N lists A before B" and "N lists B before C" into "N lists A before C".
fn join_runs(cycle: [Fact]) -> List<Fact> {
  var joined = List<Fact>()
  for fact in cycle {
    if edit joined.last() is some(last) and is_one_run(last, fact) {
      last.after = fact.after
    } else {
      joined.push(fact)
    }
  }

  // The cycle may have started in the middle of a run.
  last = joined[joined.size - 1]
  if is_one_run(last, joined[0]) {
    joined[0].before = last.before
    joined.truncate(joined.size - 1)
  }

  joined
}

fn is_one_run(first: Fact, second: Fact) -> Bool {
  first.cause is :listed and second.cause is :listed and first.by == second.by
}
