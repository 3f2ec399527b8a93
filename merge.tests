expect merge([]) == []
expect merge([[], []]) == []

test "the first list wins a tie, and a shared item waits for all that precede it" {
  expect merge([[1, 2], [3, 4]]) == [1, 2, 3, 4]
  expect merge([[1, 9], [2, 9], [1, 2]]) == [1, 2, 9]
}

test "the search starts again from the first list after each item" {
  expect merge([[2, 3], [1, 2], [4]]) == [1, 2, 3, 4]
  expect merge([[2], [1, 4], [1, 2]]) == [1, 2, 4]
}

test "lists that disagree can't be merged" {
  expect merge([[1, 2], [2, 1]]) is none
  expect merge([[0, 1, 2], [2, 3], [3, 1]]) is none
  expect merge([[1, 1]]) is none
}
