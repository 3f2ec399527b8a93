// What the two searches know as they go.
part of cycles

// Just these nodes have the mark.
spec fn is_marked(marks: [Mark], nodes: [Int], mark: Mark) -> Bool {
  (every node in nodes { 0 <= node < marks.size and marks[node] == mark })
    and every node in 0..marks.size {
      if marks[node] == mark { nodes.has(node) }
    }
}

spec fn are_seen(graph: [List<Int>], passed: [Int], marks: [Mark]) -> Bool {
  require is_graph(graph), passed.size == graph.size, marks.size == graph.size

  every node, targets in graph {
    0 <= passed[node] <= targets.size
      and every at in 0..passed[node] { marks[targets[at]] != :unseen }
  }
}

// How many targets of the path's last node haven't been passed.
spec fn targets_left(graph: [List<Int>], passed: [Int], path: [Int]) -> Int {
  require passed.size == graph.size, are_below(path, graph.size)

  node = path.last() else return 0
  graph[node].size - passed[node]
}

// No node is visited twice, and each but the first was reached by an edge from an earlier one.
spec fn is_tree(graph: [List<Int>], queue: [Visit]) -> Bool {
  queue.size > 0
    and (every visit in queue { 0 <= visit.node < graph.size })
    and (every j in 0..queue.size {
      every i in 0..j { queue[i].node != queue[j].node }
    })
    and every at in 1..queue.size {
      0 <= queue[at].from < at and graph[queue[queue[at].from].node].has(queue[at].node)
    }
}

spec fn is_search(graph: [List<Int>], queue: [Visit], is_queued: [Bool]) -> Bool {
  is_tree(graph, queue)
    and is_queued.size == graph.size
    and (every visit in queue { is_queued[visit.node] })
}
