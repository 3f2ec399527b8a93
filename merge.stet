// The C3 merge, on lists of numbers.

part proofs/merge

import ./ordering { all_renamed, are_below, are_neighbors, has_no_repeats, keeps, renamed }

// Merges the lists by repeatedly taking the first head that appears in no list's tail. Returns none
// if items remain and every head is in some tail.
pub fn merge(lists: [[Int]]) -> List<Int>? {
  proved require counts_fit(lists)
  claim result == c3(lists)
  claim if result is some(order) { keeps_all(order, lists) and adds_nothing(order, lists) }
  claim if result is none {
    every order: List<Int> { not keeps_all(order, lists) }
  }

  proof c3_keeps_all(lists)
  proof c3_adds_nothing(lists)
  prove every order: List<Int> {
    if keeps_all(order, lists) { c3(lists) is not none }
  } by {
    c3_finds_an_order(lists, order)
  }

  var rest = copy lists, in_tails = count_tails(lists), merged = List<Int>()
  while find_head(rest, in_tails) is some(head) {
    invariant match c3(rest) {
      some(tail) => c3(lists) == merged + tail
      none => c3(lists) is none
    }

    decreases rest.sum(list => list.size)

    merged.push(head)
    remove_head(edit rest, edit in_tails, head)
  }

  if rest.all(list => list.is_empty()) { merged } else { none }
}

// How many times each item appears after a list's head. Keeping these counts saves searching every
// tail for every head.
type TailCounts = Map<Int, Int>

// For importers: this is a constant because `must not panic` can't be proved if a precondition
// calls `Int.max_value` itself.
const max_count = Int.max_value()

fn count_tails(lists: [[Int]]) -> TailCounts {
  proved require counts_fit(lists)
  claim counts_tails(result, lists)

  var in_tails = TailCounts()
  for done, list in lists {
    invariant counts_tails(in_tails, lists[..done])

    if not list.is_empty() { count_items(edit in_tails, list[1..]) }
  }

  in_tails
}

fn count_items(edit counts: TailCounts, items: [Int]) {
  proved require every item: Int {
    (counts.get(item) else 0) + items.count_of(item) <= max_count
  }

  claim every item: Int {
    (counts.get(item) else 0) == ((old counts).get(item) else 0) + items.count_of(item)
  }

  for done, each in items {
    invariant every item: Int {
      (counts.get(item) else 0) == ((old counts).get(item) else 0) + items[..done].count_of(item)
    }

    counts.get_or_insert(each, 0) += 1
  }
}

fn find_head(lists: [[Int]], in_tails: TailCounts) -> Int? {
  proved require counts_tails(in_tails, lists)
  claim result == first_free_head(lists)

  // A count of zero stands in for a search of the tails.
  prove every item: Int {
    ((in_tails.get(item) else 0) == 0) == is_in_no_tail(lists, item)
  }

  at = try lists.find_where(list => list.size > 0 and (in_tails.get(list[0]) else 0) == 0)
  lists[at][0]
}

fn remove_head(edit rest: List<[Int]>, edit in_tails: TailCounts, head: Int) {
  proved require counts_tails(in_tails, rest)
  claim rest == without_head(old rest, head)
  claim counts_tails(in_tails, rest)

  for at in 0..rest.size {
    invariant counts_tails(in_tails, rest)

    list = rest[at]
    if list.first() != head { continue }
    if list.size > 1 {
      proof is_counted(in_tails, rest, at)
      in_tails[list[1]] -= 1
    }

    rest[at] = list[1..]
  }
}

// No item appears so often that its count would overflow.
pub spec fn counts_fit(lists: [[Int]]) -> Bool {
  every item: Int { lists.sum(list => times_in_tail(list, item)) <= max_count }
}

pub spec fn keeps_all<T: Exact>(order: [T], lists: [[T]]) -> Bool {
  has_no_repeats(order) and every list in lists { keeps(order, list) }
}

pub spec fn adds_nothing<T: Exact>(order: [T], lists: [[T]]) -> Bool {
  every item in order {
    any list in lists { list.has(item) }
  }
}

// The merge as the spec words it.
pub spec fn c3<T: Exact>(lists: [[T]]) -> [T]? {
  decreases lists.sum(list => list.size)

  head = first_free_head(lists)
    else return if lists.all(list => list.size == 0) { [] } else { none }
  proof removing_a_head_shrinks(lists, head)
  [head] + try c3(without_head(lists, head))
}

spec fn first_free_head<T: Exact>(lists: [[T]]) -> T? {
  at = try lists.find_where(list => list.size > 0 and is_in_no_tail(lists, list[0]))
  lists[at][0]
}

spec fn is_in_no_tail<T: Exact>(lists: [[T]], item: T) -> Bool {
  every list in lists {
    every at in 1..list.size { list[at] != item }
  }
}

spec fn without_head<T: Exact>(lists: [[T]], head: T) -> [[T]] {
  lists.map(list => if list.size > 0 and list[0] == head { list[1..] } else { list })
}

// A node's order, given those of its parents. An empty one stands for none.
pub spec fn merged_order<T: Exact>(node: T, parents: [T], parent_orders: [[T]]) -> [T] {
  if parent_orders.any(order => order.size == 0) { return [] }
  ancestors = c3(parent_orders + [parents]) else return []
  [node] + ancestors
}
