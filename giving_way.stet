// The sequence in which the members of a family give way to resolve its conflict.
//
// An id depends on the sequence that the nodes were built in, so nothing here may compare two ids
// or go through them in turn.

import ./chain { parents_are_members }
import ./node { Id, Node, is_family }
import ./ordering { are_below }

// The place of each chosen member, by its id. It comes after its chosen descendants, and any tie
// goes to the one that's met first among the later parents. The others hold nobody up, and get 0.
pub fn rank(family: [Node], chosen: Set<Id>) -> List<Int> {
  proved require is_family(family)
  claim result.size == family.size

  var waiting = later_parents_first(family).filter(id => chosen.has(id))
  var descendants = Map<Id, Set<Id>>()
  for id in waiting {
    for ancestor in family[id].order {
      if ancestor != id and chosen.has(ancestor) {
        descendants.get_or_insert(ancestor, Set()).add(id)
      }
    }
  }

  // The refused node descends from all the others, so it has to be first if it's chosen. But its
  // order is empty, so `descendants` makes nobody wait for it. It's first only because the search
  // meets it first.
  var ranks = List.filled(family.size, 0), placed = 0
  while waiting.find_where(id => descendants.get(id)?.is_empty() else true) is some(at) {
    // For importers: `must not panic` needs this invariant, though the package's own proof doesn't.
    // Only this comment keeps `stet prove --prune` from removing it.
    invariant are_below(waiting, family.size) and ranks.size == family.size
    decreases waiting.size

    id = waiting.remove(at)
    placed += 1
    ranks[id] = placed
    for ancestor in family[id].order {
      if edit descendants.get(ancestor) is some(left) { left.swap_remove(id) }
    }
  }

  ranks
}

// The family as it's met by a depth-first search from the refused node, which takes each node's
// parents from last to first.
fn later_parents_first(family: [Node]) -> List<Id> {
  proved require is_family(family)
  claim are_below(result, family.size)

  proof parents_are_members(family)
  var met = List<Id>(), is_met = List.filled(family.size, false)
  var pending: List<Id> = [family.size - 1]
  while pending.pop() is some(id) {
    invariant is_met.size == family.size
      and are_below(met, family.size)
      and are_below(pending, family.size)
    decreases (is_met.count_of(false), pending.size)

    if is_met[id] { continue }
    is_met[id] = true
    met.push(id)
    pending.extend(family[id].parents)
  }

  met
}
