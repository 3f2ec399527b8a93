// Why the counts of tails are right, and what follows from the definition of C3.
part of merge

spec fn times_in_tail(list: [Int], item: Int) -> Int {
  if list.size == 0 { 0 } else { list[1..].count_of(item) }
}

spec fn counts_tails(in_tails: TailCounts, lists: [[Int]]) -> Bool {
  every item: Int {
    (in_tails.get(item) else 0) == lists.sum(list => times_in_tail(list, item))
  }
}

pub proof fn counts_fit_without_repeats(lists: [[Int]]) {
  require lists.size <= max_count, every list in lists { has_no_repeats(list) }
  claim counts_fit(lists)

  prove every item: Int { lists.sum(list => times_in_tail(list, item)) <= lists.size } by {
    prove every list in lists { times_in_tail(list, item) <= 1 }
  }
}

proof fn is_counted(in_tails: TailCounts, lists: [[Int]], at: Int) {
  require counts_tails(in_tails, lists), 0 <= at < lists.size, lists[at].size > 1
  claim in_tails.get(lists[at][1]) is some(count) and count > 0
}

proof fn removing_a_head_shrinks<T: Exact>(lists: [[T]], head: T) {
  require any list in lists { list.size > 0 and list[0] == head }
  claim without_head(lists, head).sum(list => list.size) < lists.sum(list => list.size)
}

pub proof fn c3_adds_nothing<T: Exact>(lists: [[T]]) {
  decreases lists.sum(list => list.size)
  claim if c3(lists) is some(order) { adds_nothing(order, lists) }

  head = first_free_head(lists) else return
  rest = without_head(lists, head)
  c3_adds_nothing(rest)
}

pub proof fn c3_keeps_all<T: Exact>(lists: [[T]]) {
  decreases lists.sum(list => list.size)
  claim if c3(lists) is some(order) { keeps_all(order, lists) }

  head = first_free_head(lists) else return
  rest = without_head(lists, head)
  tail = c3(rest) else return
  c3_keeps_all(rest)
  c3_adds_nothing(rest)
  prove every at in 0..lists.size { keeps([head] + tail, lists[at]) } by {
    keeps_with_head(tail, rest[at], head)
  }
}

pub proof fn keeps_with_head<T: Exact>(order: [T], list: [T], head: T) {
  require keeps(order, list)
  claim keeps([head] + order, list) and keeps([head] + order, [head] + list)
}

// If any order keeps the lists, the item that's earliest in it is in no tail, so C3 isn't stuck.
pub proof fn c3_finds_an_order<T: Exact>(lists: [[T]], order: [T]) {
  require keeps_all(order, lists)
  decreases lists.sum(list => list.size)
  claim c3(lists) is not none

  if first_free_head(lists) is some(head) {
    rest = without_head(lists, head)
    c3_finds_an_order(rest, order)
  } else if order.find_where(item => lists.any(list => list.has(item))) is some(at) {
    prove every list in lists {
      every j in 1..list.size { list[j] != order[at] }
    }
  }
}

// C3 only asks whether two items are the same, so it doesn't matter what they're called.
pub proof fn c3_ignores_names<T: Exact>(names: [T], lists: [[Int]]) {
  require has_no_repeats(names), every list in lists { are_below(list, names.size) }
  decreases lists.sum(list => list.size)
  claim match c3(lists) {
    some(order) => c3(all_renamed(names, lists)) == renamed(names, order)
    none => c3(all_renamed(names, lists)) is none
  }

  named = all_renamed(names, lists)
  prove every item in 0..names.size {
    is_in_no_tail(named, names[item]) == is_in_no_tail(lists, item)
  }

  prove every at in 0..lists.size {
    (named[at].size > 0 and is_in_no_tail(named, named[at][0]))
      == (lists[at].size > 0 and is_in_no_tail(lists, lists[at][0]))
  }

  if first_free_head(lists) is some(head) {
    prove first_free_head(named) == names[head]
    rest = without_head(lists, head)
    removing_a_head_shrinks(lists, head)
    prove without_head(named, names[head]) == all_renamed(names, rest)
    c3_ignores_names(names, rest)
  } else {
    prove first_free_head(named) is none
  }
}

pub proof fn c3_starts_with_a_head(lists: [[Int]], order: [Int]) {
  require c3(lists) == order, order.size > 0
  claim any list in lists { list.size > 0 and list[0] == order[0] }
}

// If two items come out as neighbors and no list made them so, then both were free heads, and the
// first won by being in an earlier list.
pub proof fn c3_breaks_ties(lists: [[Int]], order: [Int], at: Int) {
  require c3(lists) == order, 0 < at < order.size
  require every list in lists { not are_neighbors(list, order[at - 1], order[at]) }
  decreases at
  claim every j, list in lists {
    if list.has(order[at]) {
      any i in 0..j { lists[i].has(order[at - 1]) }
    }
  }

  head = first_free_head(lists) else return
  rest = without_head(lists, head)
  c3_keeps_all(lists)
  if at == 1 {
    // The second item wasn't right behind the first in any list, so it was already free.
    prove is_in_no_tail(lists, order[1])
  } else {
    c3_breaks_ties(rest, order[1..], at - 1)
  }
}
