// Random histories of edits with mending, compared with a caller who makes the swaps by hand.
import lineage { Declaration, Edit, Hierarchy, Mended, Swap }
import random { Rng }
import ./checks { refusal_with_mending }
import ./model
import ./samples { conflict_in, declare }

// A node only extends those that come before it here. Builds go by name, which is another sequence.
const names: List<Text> = ["X", "Y", "Z", "d", "a", "g", "c", "h", "b", "f", "e"]

// The nodes mostly disagree about the sequence of X, Y and Z, which swaps can often mend.
fn random_edit(edit rng: Rng, current: [Declaration]) -> Edit {
  var changes = Edit {}

  // It takes an edit of many nodes to be refused after many swaps.
  quarters = [1, 1, 2, 3][rng.below(4)]
  for at in 3..names.size {
    if rng.below(4) >= quarters { continue }
    known = current + changes.declarations
    var parents = names[3..at].reversed().filter(name => known.any(each => each.name == name))
    while parents.size > 2 { parents.remove(rng.below(parents.size)) }
    var roots = copy names[..if rng.below(4) == 0 { 3 } else { 2 }]
    rng.shuffle(edit roots)
    if rng.below(3) == 0 { parents.clear() }
    if parents.is_empty() or rng.below(2) == 0 { parents.append(roots) }
    changes.declarations.push(Declaration { name: names[at], parents, keys: ["k"] })
  }

  if rng.below(8) == 0 { changes.removals.push(names[rng.below(names.size)]) }
  swaps = (current + changes.declarations).flat_map(each => model.swaps_in(each))
  while rng.below(5) == 0 and rng.choice(swaps) is some(swap) { changes.swaps.push(swap) }
  changes
}

fn pair_of(swap: Swap) -> (Text, List<Text>) { (swap.node, [swap.first, swap.second].sorted()) }

type Ending = accepted | bad_edit | no_swaps | none_left

// Appends the first swap of each conflict that isn't passed over.
fn by_hand(current: [Declaration], changes: Edit) -> (Ending, List<Swap>) {
  var made = List<Swap>()
  loop {
    earlier = changes.swaps + made
    all = model.edited(current, Edit { ..changes, swaps: earlier }) catch _ {
      return (:bad_edit, made)
    }

    fault = model.first_fault(all) else return (:accepted, made)
    if fault != :conflict { return (:bad_edit, made) }
    var left = (conflict_in(all) else panic("a fresh build missed the conflict")).swaps
    if left.is_empty() { return (:no_swaps, made) }
    left.retain(swap => not model.lists_before(current, swap.node, swap.second, swap.first))
    left.retain(swap => not earlier.map(pair_of).has(pair_of(swap)))
    made.push(left.first() else return (:none_left, made))
  }
}

// Whichever swaps were chosen, none of them took back a part of the edit or repeated another.
fn check_nothing_undone(current: [Declaration], changes: Edit, made: [Swap]) {
  asked = model.edited(current, changes)
  all = changes.swaps + made
  after = model.edited(current, Edit { ..changes, swaps: all })
  for node in current {
    for at, first in node.parents {
      for second in node.parents[at + 1..] {
        if model.lists_before(asked, node.name, second, first) {
          expect model.lists_before(after, node.name, second, first)
        }
      }
    }
  }

  pairs = all.map(pair_of)
  for pair in pairs[changes.swaps.size..] { expect pairs.count(each => each == pair) == 1 }
}

// Returns how each edit ended, and its number of swaps.
fn check_history(seed: u64) -> List<(Ending, Int)> {
  var rng = random.new(seed), endings = List<(Ending, Int)>()
  var current = declare("X / k; Y / k; Z")
  var hierarchy = Hierarchy.of(current)
  for _ in 0..15 {
    changes = random_edit(edit rng, current)
    (ending, swaps) = by_hand(current, changes)
    endings.push((ending, swaps.size))
    if ending == :accepted {
      check_nothing_undone(current, changes, hierarchy.preview_with_mending(changes).swaps)
      after = model.edited(current, Edit { ..changes, swaps: changes.swaps + swaps })
      mended = Mended { swaps, report: model.report(current, after) }
      expect hierarchy.preview_with_mending(changes) == mended
      expect hierarchy.apply_with_mending(changes) == mended
      current = after
    } else {
      _ = refusal_with_mending(hierarchy, changes)
    }

    expect hierarchy == Hierarchy.of(current)
  }

  endings
}

test "mending does what a caller would do by hand" (seed: u64) { _ = check_history(seed) }

test "the histories reach every ending, some of them after many swaps" {
  endings = List.filled_by(200, seed => u64(seed)).flat_map(seed => check_history(seed))
  for ending in Ending.all { expect endings.count(each => each.0 == ending) >= 10 }
  for ending in [Ending.accepted, Ending.no_swaps, Ending.none_left] {
    expect endings.count(each => each.0 == ending and each.1 >= 3) >= 3
  }
}
