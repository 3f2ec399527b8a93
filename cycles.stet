// Sorts a graph, or finds a cycle in it. A graph lists the targets of each node's edges.
//
// The package `graph` has such searches, but claims nothing about the cycles that they return, and
// isn't proved not to panic. A refusal that came from one couldn't be proved right.

part proofs/cycles

import ./ordering { are_below, has_no_repeats }

// The nodes as a depth-first search finished them, and the first cycle that it met. If there's no
// cycle, each node comes after its targets.
pub data Search { order: List<Int>, cycle: List<Int>? }

type Mark = unseen | on_path | finished

pub fn depth_first(graph: [List<Int>]) -> Search {
  proved require is_graph(graph)
  claim has_each_node_once(graph, result.order)
  claim is_outcome(graph, result.order, result.cycle)

  var cycle: List<Int>? = none
  var marks = List.filled(graph.size, Mark.unseen), order = List<Int>(), path = List<Int>()

  // How many of each node's targets have been seen.
  var passed = List.filled(graph.size, 0)
  for root in 0..graph.size {
    invariant marks.size == graph.size and passed.size == graph.size and path.is_empty()
    invariant has_no_repeats(order)
      and is_outcome(graph, order, cycle)
      and are_seen(graph, passed, marks)

    if marks[root] == :finished { continue }
    marks[root] = :on_path
    path.push(root)
    while path.last() is some(node) {
      invariant is_marked(marks, path, :on_path) and is_marked(marks, order, :finished)
      invariant has_no_repeats(order)
        and is_outcome(graph, order, cycle)
        and are_seen(graph, passed, marks)
      invariant every each in 0..root { marks[each] == :finished }
      invariant is_path(graph, path) and marks[root] != :unseen
      decreases (marks.count_of(:unseen), path.size, targets_left(graph, passed, path))

      if graph[node].get(passed[node]) is some(target) {
        passed[node] += 1
        if marks[target] == :unseen {
          marks[target] = :on_path
          path.push(target)
        }
      } else {
        if cycle is none
            and graph[node].first_where(target => marks[target] == :on_path) is some(start) {
          cycle = path[path.find(start) else never..]
        }

        marks[node] = :finished
        order.push(node)
        path.truncate(path.size - 1)
      }
    }
  }

  Search { order, cycle }
}

// A cycle that's easy to follow: the shortest through the lowest node that's on any.
pub fn short_cycle(graph: [List<Int>]) -> List<Int>? {
  proved require is_graph(graph)
  claim match result {
    some(cycle) => is_cycle(graph, cycle)
    none => any order: List<Int> {
      has_each_node_once(graph, order) and is_targets_first(graph, order)
    }
  }

  search = depth_first(graph)
  found = try search.cycle

  // That cycle would do too, so no proof depends on whether a better one is found.
  shortest_cycle(graph, lowest_on_cycle(graph, search.order, found[0])) else found
}

// Returns `known` if no lower node shares a cycle with another. Following the edges backward, from
// the node that finished last, reaches one strongly connected component at a time (Kosaraju).
fn lowest_on_cycle(graph: [List<Int>], finished: [Int], known: Int) -> Int {
  proved require is_graph(graph), are_below(finished, graph.size), 0 <= known < graph.size
  claim 0 <= result < graph.size

  sources = reversed(graph)
  var lowest = known, is_reached = List.filled(graph.size, false)
  for root in finished.reversed() {
    var pending: List<Int> = if is_reached[root] { [] } else { [root] }
    is_reached[root] = true
    while pending.pop() is some(node) {
      invariant 0 <= lowest < graph.size
        and is_reached.size == graph.size
        and are_below(pending, graph.size)
      decreases pending.size + is_reached.count_of(false)

      spec left = pending.size + is_reached.count_of(false)
      for source in sources[node] {
        invariant 0 <= lowest < graph.size
          and is_reached.size == graph.size
          and are_below(pending, graph.size)
        invariant pending.size + is_reached.count_of(false) == left

        if is_reached[source] { continue }
        is_reached[source] = true
        pending.push(source)
        lowest = min(lowest, min(root, source))
      }
    }
  }

  lowest
}

fn reversed(graph: [List<Int>]) -> List<List<Int>> {
  proved require is_graph(graph)
  claim is_graph(result) and result.size == graph.size

  var sources = List.filled(graph.size, List<Int>())
  for node, targets in graph {
    for target in targets { sources[target].push(node) }
  }

  sources
}

// A cycle with the fewest edges from `start` back to it, if there's any.
fn shortest_cycle(graph: [List<Int>], start: Int) -> List<Int>? {
  proved require is_graph(graph), 0 <= start < graph.size
  claim if result is some(cycle) { is_cycle(graph, cycle) }

  var queue: List<Visit> = [Visit { node: start, from: -1 }], next = 0
  var is_queued = List.filled(graph.size, false)
  is_queued[start] = true
  while next < queue.size {
    decreases queue.size + is_queued.count_of(false) - next

    spec total = queue.size + is_queued.count_of(false)
    node = queue[next].node
    if graph[node].has(start) { return path_to(graph, queue, next) }
    for target in graph[node] {
      invariant is_search(graph, queue, is_queued) and queue[0].node == start
      invariant queue.size + is_queued.count_of(false) == total

      if is_queued[target] { continue }
      is_queued[target] = true
      queue.push(Visit { node: target, from: next })
    }

    next += 1
  }

  none
}

// A breadth-first search reached the node from the visit at this position in its queue.
data Visit { node: Int, from: Int }

fn path_to(graph: [List<Int>], queue: [Visit], end: Int) -> List<Int> {
  proved require is_tree(graph, queue), 0 <= end < queue.size
  claim is_path(graph, result) and result.size > 0
  claim result[0] == queue[0].node and result[result.size - 1] == queue[end].node

  var steps: List<Int> = [end], at = end
  while at > 0 {
    invariant steps.size > 0
      and steps[0] == end
      and steps[steps.size - 1] == at
      and are_below(steps, queue.size)
    invariant every j in 1..steps.size {
      steps[j] == queue[steps[j - 1]].from and every i in 0..j { steps[j] < steps[i] }
    }

    at = queue[at].from
    steps.push(at)
  }

  steps.reversed().map(step => queue[step].node)
}

// The claims above are written in these terms.

pub spec fn is_graph(graph: [List<Int>]) -> Bool {
  every targets in graph {
    every target in targets { 0 <= target < graph.size }
  }
}

// Each node has an edge to the next, and none is passed twice.
pub spec fn is_path(graph: [List<Int>], nodes: [Int]) -> Bool {
  (every node in nodes { 0 <= node < graph.size })
    and has_no_repeats(nodes)
    and every at in 1..nodes.size { graph[nodes[at - 1]].has(nodes[at]) }
}

pub spec fn is_cycle(graph: [List<Int>], nodes: [Int]) -> Bool {
  nodes.size > 0 and is_path(graph, nodes) and graph[nodes[nodes.size - 1]].has(nodes[0])
}

pub spec fn is_targets_first(graph: [List<Int>], order: [Int]) -> Bool {
  every at, node in order {
    0 <= node < graph.size and every target in graph[node] { order[..at].has(target) }
  }
}

pub spec fn has_each_node_once(graph: [List<Int>], order: [Int]) -> Bool {
  has_no_repeats(order)
    and are_below(order, graph.size)
    and every node in 0..graph.size { order.has(node) }
}

pub spec fn is_outcome(graph: [List<Int>], order: [Int], cycle: List<Int>?) -> Bool {
  if cycle is some(nodes) { is_cycle(graph, nodes) } else { is_targets_first(graph, order) }
}
