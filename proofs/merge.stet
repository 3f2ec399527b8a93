part of merge

spec fn times_in_tail(list: [Int], item: Int) -> Int {
  if list.size == 0 { 0 } else { list[1..].count_of(item) }
}

spec fn counts_tails(in_tails: TailCounts, lists: [[Int]]) -> Bool {
  every item: Int {
    (in_tails.get(item) else 0) == lists.sum(list => times_in_tail(list, item))
  }
}

proof fn no_count_means_no_tail(lists: [[Int]], item: Int) {
  claim (lists.sum(list => times_in_tail(list, item)) == 0) == is_in_no_tail(lists, item)

  prove every list in lists { times_in_tail(list, item) >= 0 }
  prove every list in lists {
    (times_in_tail(list, item) == 0) == every at in 1..list.size { list[at] != item }
  }
}

proof fn removing_a_head_shrinks(lists: [[Int]], head: Int) {
  require any list in lists { list.size > 0 and list[0] == head }
  claim without_head(lists, head).sum(list => list.size) < lists.sum(list => list.size)
}
