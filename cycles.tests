import graph { Graph }

expect depth_first([]) == Search { order: [], cycle: none }
expect depth_first([[2, 1], [2], []]) == Search { order: [2, 1, 0], cycle: none }

test "a cycle leaves out the nodes that only lead to it or from it" {
  expect depth_first([[0]]).cycle == [0]
  expect depth_first([[1], [4, 2], [3], [1], []]).cycle == [1, 2, 3]
}

test "a short cycle needn't be the one that was met first" {
  expect short_cycle([[1], []]) is none
  expect short_cycle([[1, 3], [2], [3], [0]]) == [0, 3]
  expect short_cycle([[3], [2], [1], [4, 1], [3]]) == [1, 2]
}

test "a short cycle is the one that the package graph finds" (pairs: List<(u8, u8)>) {
  edges = pairs.map(((from, to)) => (Int(from % 8), Int(to % 8))).filter(((from, to)) => from != to)
  reference = Graph.from_edges(8, edges) else panic("the nodes are below 8")
  found = short_cycle(reference.to_lists())
  if reference.cycles().find_where(cycle => cycle is not none) is some(start) {
    expect found is some(cycle)
      and reference.shortest_path(start, id => id == start) == cycle + [start]
  } else {
    expect found is none
  }
}
