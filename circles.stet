// Notices when the swaps that mend an edit would go on forever.

part proofs/circles

import ./conflict { Swap }
import ./lineage { Declaration }

// Whether the swaps leave each of their nodes as they had already left it at some earlier point. A
// try depends on nothing else, so the same tries would follow forever. It's not enough that one
// swap is undone, since other nodes may have changed in between.
pub fn go_in_a_circle(swaps: [Swap]) -> Bool {
  claim result == ends_in_a_circle(swaps)

  var latest = Map<Text, List<Text>>()
  for done, swap in swaps {
    invariant every name: Text { latest.get(name) == last_parents(swaps[..done], name) }

    latest[swap.node] = swap.parents
  }

  var different = Set.of(latest.keys())
  for done, swap in swaps {
    invariant every name: Text {
      different.has(name) == (last_parents(swaps[..done], name) != last_parents(swaps, name))
    }

    invariant every at in 0..done { not end_alike(swaps[..at], swaps) }

    if different.is_empty() { return true }
    if swap.parents == latest[swap.node] {
      different.swap_remove(swap.node)
    } else {
      different.add(swap.node)
    }
  }

  false
}

// The claims about circles are written in these terms.

pub spec fn ends_in_a_circle(swaps: [Swap]) -> Bool {
  any at in 0..swaps.size { end_alike(swaps[..at], swaps) }
}

// The parents that the swaps leave a node with, or none if they don't touch it.
pub spec fn last_parents(swaps: [Swap], name: Str) -> [Text]? {
  swap = try swaps.last_where(each => each.node == name)
  swap.parents
}

pub spec fn end_alike(a: [Swap], b: [Swap]) -> Bool {
  every name: Text { last_parents(a, name) == last_parents(b, name) }
}
