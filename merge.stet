// The C3 merge, on lists of numbers.

// Merges the lists by repeatedly taking the first head that appears in no list's tail. Returns none
// if items remain and every head is in some tail.
pub fn merge(lists: [[Int]]) -> List<Int>? {
  var rest = copy lists, in_tails = count_tails(lists), merged = List<Int>()
  while rest.first_where(list => is_ready(list, in_tails)) is some(list) {
    head = list[0]
    merged.push(head)
    remove_head(edit rest, edit in_tails, head)
  }

  if rest.all(list => list.is_empty()) { merged } else { none }
}

// How many times each item appears after a list's head. Keeping these counts saves searching every
// tail for every head.
type TailCounts = Map<Int, Int>

fn count_tails(lists: [[Int]]) -> TailCounts {
  var in_tails = TailCounts()
  for list in lists {
    for at in 1..list.size { in_tails.increment(list[at]) }
  }

  in_tails
}

fn is_ready(list: [Int], in_tails: TailCounts) -> Bool {
  list.size > 0 and (in_tails.get(list[0]) else 0) == 0
}

fn remove_head(edit rest: List<[Int]>, edit in_tails: TailCounts, head: Int) {
  for at in 0..rest.size {
    list = rest[at]
    if list.first() != head { continue }
    if list.size > 1 { in_tails[list[1]] -= 1 }
    rest[at] = list[1..]
  }
}
