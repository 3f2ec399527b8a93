// The terms that the claims about orders are written in.

part proofs/ordering

pub spec fn comes_before<T: Exact>(order: [T], first: T, second: T) -> Bool {
  any j in 0..order.size {
    order[j] == second and any i in 0..j { order[i] == first }
  }
}

// The order has all of the list's items, and reverses no two of them.
pub spec fn keeps<T: Exact>(order: [T], list: [T]) -> Bool {
  every j in 0..list.size {
    order.has(list[j]) and every i in 0..j { comes_before(order, list[i], list[j]) }
  }
}

pub spec fn has_no_repeats<T: Exact>(order: [T]) -> Bool {
  every j in 0..order.size {
    every i in 0..j { order[i] != order[j] }
  }
}

// The texts are sorted byte for byte, and none is repeated.
pub spec fn is_ascending(texts: [Text]) -> Bool {
  every j in 0..texts.size {
    every i in 0..j { texts[i] < texts[j] }
  }
}

pub spec fn are_neighbors<T: Exact>(list: [T], first: T, second: T) -> Bool {
  any at in 1..list.size { list[at - 1] == first and list[at] == second }
}

pub spec fn has_twice<T: Exact>(list: [T], item: T) -> Bool { comes_before(list, item, item) }

// Each number is from 0 up to the limit.
pub spec fn are_below(numbers: [Int], limit: Int) -> Bool {
  every number in numbers { 0 <= number < limit }
}

// Replaces each number with the name at that position. It means nothing for one that has no name.
pub spec fn renamed<T: Exact>(names: [T], numbers: [Int]) -> [T] {
  claim if are_below(numbers, names.size) {
    result.size == numbers.size and every at, number in numbers { result[at] == names[number] }
  }

  if names.size == 0 { return [] }
  numbers.map(number => names.get(number) else names[0])
}

pub spec fn all_renamed<T: Exact>(names: [T], lists: [[Int]]) -> [[T]] {
  lists.map(list => renamed(names, list))
}

// The list with its items at `at` and `at + 1` in each other's places.
pub spec fn swapped<T: Exact>(list: [T], at: Int) -> [T] {
  require 0 <= at < list.size - 1

  list.with_item_at(at, list[at + 1]).with_item_at(at + 1, list[at])
}
