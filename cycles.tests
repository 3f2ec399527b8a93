expect targets_first([]) == :sorted([])
expect targets_first([[2, 1], [2], []]) == :sorted([2, 1, 0])

test "a cycle leaves out the nodes that only lead to it or from it" {
  expect targets_first([[0]]) == :cycle([0])
  expect targets_first([[1], [4, 2], [3], [1], []]) == :cycle([1, 2, 3])
}
