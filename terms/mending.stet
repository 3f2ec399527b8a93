// The terms that the claims about mending are written in.
part of lineage

// Any two parents that the edit itself reversed are still reversed once it has been mended.
pub spec fn keeps_reversals(before: Hierarchy, changes: Edit, after: Hierarchy) -> Bool {
  every name: Text, a: Text, b: Text {
    if comes_before(before.stored_parents(name), a, b)
        and declared_after(before.declarations(), changes, changes.swaps, name) is some(asked)
        and comes_before(asked.parents, b, a) {
      comes_before(after.stored_parents(name), b, a)
    }
  }
}

// No swap that was made exchanges the same two parents as one before it, the caller's included. So
// there are no more of them than there are pairs of parents.
pub spec fn are_all_new(own: [Swap], made: [Swap]) -> Bool {
  every at, swap in made { not have_exchanged(own + made[..at], swap) }
}

spec fn have_exchanged(swaps: [Swap], swap: Swap) -> Bool {
  any each in swaps {
    each.node == swap.node
      and ((each.first == swap.first and each.second == swap.second)
        or (each.first == swap.second and each.second == swap.first))
  }
}

// The second edit is the first, with any number of swaps appended.
spec fn is_longer(changes: Edit, retry: Edit) -> Bool {
  retry.declarations == changes.declarations
    and retry.removals == changes.removals
    and changes.swaps.is_prefix_of(retry.swaps)
}

// Each swap that's appended is the first that's allowed, of the conflict that the edit had until
// then.
pub spec fn Hierarchy.is_retry(self, changes: Edit, retry: Edit) -> Bool {
  is_longer(changes, retry) and every at in changes.swaps.size..retry.swaps.size {
    @suggests(up_to(retry, at), retry.swaps[at])
  }
}

// However long such swaps were appended, the edit would never be accepted.
pub spec fn Hierarchy.cannot_be_mended(self, changes: Edit) -> Bool {
  every retry: Edit {
    if @is_retry(changes, retry) { not (@rebuilt(retry) returns _) }
  }
}

spec fn Hierarchy.suggests(self, changes: Edit, swap: Swap) -> Bool {
  if @rebuilt(changes) fails refusal { return @first_allowed(refusal, changes.swaps) == swap }

  false
}

spec fn Hierarchy.first_allowed(self, refusal: Refusal, earlier: [Swap]) -> Swap? {
  :problem(:conflict(found)) = refusal else return none
  try found.swaps.first_where(swap => not @puts_back(swap) and not have_exchanged(earlier, swap))
}

spec fn Hierarchy.puts_back(self, swap: Swap) -> Bool {
  comes_before(@stored_parents(swap.node), swap.second, swap.first)
}

// The edit with only its first few swaps.
spec fn up_to(changes: Edit, count: Int) -> Edit {
  require 0 <= count <= changes.swaps.size

  Edit { ..changes, swaps: changes.swaps[..count] }
}
