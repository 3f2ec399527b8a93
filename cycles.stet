// Sorts a graph, or finds a cycle in it. A graph lists the targets of each node's edges.
//
// The package `graph` has such searches, but claims nothing about the cycles that they return, so a
// refusal that came from one couldn't be proved right.
import ./ordering { has_no_repeats }

pub type Sorting = sorted(List<Int>) | cycle(List<Int>)

type Mark = unseen | on_path | finished

// Lists every node after its targets, or else returns a cycle. It searches depth first.
pub fn targets_first(graph: [List<Int>]) -> Sorting {
  proved require is_graph(graph)
  claim if result is :sorted(order) {
    is_targets_first(graph, order) and has_every_node(graph, order)
  }

  claim if result is :cycle(nodes) { is_cycle(graph, nodes) }

  var marks = List.filled(graph.size, Mark.unseen), order = List<Int>(), path = List<Int>()

  // How many of each node's targets have been seen.
  var passed = List.filled(graph.size, 0)
  for root in 0..graph.size {
    invariant marks.size == graph.size and passed.size == graph.size and path.is_empty()
    invariant is_marked(marks, path, :on_path) and is_marked(marks, order, :finished)
    invariant is_targets_first(graph, order) and are_seen(graph, passed, marks)
    invariant every node in 0..root { marks[node] == :finished }

    if marks[root] == :finished { continue }
    marks[root] = :on_path
    path.push(root)
    while path.last() is some(node) {
      invariant marks.size == graph.size and passed.size == graph.size
      invariant is_marked(marks, path, :on_path) and is_marked(marks, order, :finished)
      invariant is_targets_first(graph, order) and are_seen(graph, passed, marks)
      invariant every each in 0..root { marks[each] == :finished }
      invariant is_path(graph, path) and marks[root] != :unseen

      if graph[node].get(passed[node]) is some(target) {
        passed[node] += 1
        if marks[target] == :unseen {
          marks[target] = :on_path
          path.push(target)
        }
      } else if graph[node].first_where(target => marks[target] == :on_path) is some(start) {
        return :cycle(path[path.find(start) else never..])
      } else {
        marks[node] = :finished
        order.push(node)
        path.truncate(path.size - 1)
      }
    }
  }

  :sorted(order)
}

// The claims above are written in these terms.

pub spec fn is_graph(graph: [List<Int>]) -> Bool {
  every targets in graph {
    every target in targets { 0 <= target < graph.size }
  }
}

// Each node has an edge to the next, and none is passed twice.
pub spec fn is_path(graph: [List<Int>], nodes: [Int]) -> Bool {
  (every node in nodes { 0 <= node < graph.size })
    and has_no_repeats(nodes)
    and every at in 1..nodes.size { graph[nodes[at - 1]].has(nodes[at]) }
}

pub spec fn is_cycle(graph: [List<Int>], nodes: [Int]) -> Bool {
  nodes.size > 0 and is_path(graph, nodes) and graph[nodes[nodes.size - 1]].has(nodes[0])
}

pub spec fn is_targets_first(graph: [List<Int>], order: [Int]) -> Bool {
  has_no_repeats(order) and every at, node in order {
    0 <= node < graph.size and every target in graph[node] { order[..at].has(target) }
  }
}

pub spec fn has_every_node(graph: [List<Int>], order: [Int]) -> Bool {
  every node in 0..graph.size { order.has(node) }
}

// Just these nodes have the mark.
spec fn is_marked(marks: [Mark], nodes: [Int], mark: Mark) -> Bool {
  (every node in nodes { 0 <= node < marks.size and marks[node] == mark })
    and every node in 0..marks.size {
      if marks[node] == mark { nodes.has(node) }
    }
}

spec fn are_seen(graph: [List<Int>], passed: [Int], marks: [Mark]) -> Bool {
  require is_graph(graph), passed.size == graph.size, marks.size == graph.size

  every node, targets in graph {
    0 <= passed[node] <= targets.size
      and every at in 0..passed[node] { marks[targets[at]] != :unseen }
  }
}
