part of ordering

// An order that keeps each pair of neighbors keeps every pair.
pub proof fn neighbors_suffice<T: Exact>(order: [T], list: [T], count: Int) {
  require has_no_repeats(order), 0 <= count <= list.size
  require every at in 1..list.size { comes_before(order, list[at - 1], list[at]) }
  decreases count
  claim every j in 0..count {
    every i in 0..j { comes_before(order, list[i], list[j]) }
  }

  if count > 0 { neighbors_suffice(order, list, count - 1) }
}

// No order has each of the items before the next, and the last before the first.
pub proof fn no_order_keeps_a_loop<T: Exact>(order: [T], items: [T]) {
  require has_no_repeats(order), items.size > 0
  claim any at, item in items {
    not comes_before(order, item, items.get(at + 1) else items[0])
  }
}

// Neighbors in an order were neighbors in any list that it keeps and that has them both.
pub proof fn were_neighbors<T: Exact>(order: [T], list: [T], at: Int) {
  require has_no_repeats(order), keeps(order, list), 0 < at < order.size
  require list.has(order[at - 1]), list.has(order[at])
  claim are_neighbors(list, order[at - 1], order[at])
}
