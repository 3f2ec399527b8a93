// The terms that the claims about orders are written in.

pub spec fn comes_before<T: Exact>(order: [T], first: T, second: T) -> Bool {
  any j in 0..order.size {
    order[j] == second and any i in 0..j { order[i] == first }
  }
}

// The order has all of the list's items, and reverses no two of them.
pub spec fn keeps<T: Exact>(order: [T], list: [T]) -> Bool {
  every j in 0..list.size {
    order.has(list[j]) and every i in 0..j { comes_before(order, list[i], list[j]) }
  }
}

pub spec fn has_no_repeats<T: Exact>(order: [T]) -> Bool {
  every j in 0..order.size {
    every i in 0..j { order[i] != order[j] }
  }
}

pub spec fn has_twice<T: Exact>(list: [T], item: T) -> Bool { comes_before(list, item, item) }
