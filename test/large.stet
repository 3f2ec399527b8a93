// Runs large hierarchies of several shapes through the package, and prints how long each takes.
// An argument multiplies their sizes.
import lineage { Conflict, Declaration, Hierarchy }
import ./harness { Outcome, node, numbered, read_scale, run, timed }

fn conflict_in(declarations: [Declaration]) -> Conflict {
  _ = Hierarchy.of(declarations) catch :conflict(conflict) { return conflict }
  panic("there's no conflict")
}

// One line of descent, with each child declared before its parent.
fn line(size: Int) -> List<Declaration> {
  List.filled_by(size, i => node("n{i}", if i + 1 < size { ["n{i + 1}"] } else { [] }))
}

fn many_shallow_nodes(size: Int) -> Bool {
  var all: List<Declaration> = [node("base", [], ["font"])]
  for i in 0..100 { all.push(node("mixin{i}", ["base"])) }
  for i in 0..size {
    all.push(node("n{i}", ["mixin{i % 100}", "mixin{(i + 7) % 100}"]))
  }

  hierarchy = Hierarchy.of(all)
  hierarchy.order("n0") == ["n0", "mixin0", "mixin7", "base"]
    and all.all(each => hierarchy.supplier(each.name, "font") == "base")
}

fn deep_line(size: Int) -> Bool {
  all = line(size)
  Hierarchy.of(all).order("n0") == all.map(each => each.name)
}

fn many_parents(size: Int) -> Bool {
  parents = numbered("n", size)
  all = parents.map(name => node(name)) + [node("child", parents)]
  Hierarchy.of(all).order("child")[1..] == parents
}

fn long_cycle(size: Int) -> Bool {
  var all = line(size)
  all[size - 1].parents = ["n0"]
  _ = Hierarchy.of(all) catch :cycle(names) { return names.size == size }
  false
}

fn long_chain(size: Int) -> Bool {
  conflict = conflict_in(line(size) + [node("child", ["n{size - 1}", "n0"])])
  conflict.chain.size == size and conflict.swaps.size == 1
}

// In the next three, many swaps have to be tried. This conflict has a `:merged` link above
// diamonds, and any of their swaps might break it.
fn merged_above_diamonds(size: Int) -> Bool {
  var all: List<Declaration> = [node("top0"), node("other")]
  for i in 0..size {
    all.push(node("left{i}", ["top{i}"]))
    all.push(node("right{i}", ["top{i}"]))
    all.push(node("top{i + 1}", ["left{i}", "right{i}"]))
  }

  all.push(node("merger", ["top{size}", "other"]))
  all.push(node("opposed", ["other", "top0"]))
  all.push(node("child", ["merger", "opposed"]))
  conflict_in(all).swaps.map(swap => swap.node).sorted() == ["merger", "opposed"]
}

// Each layer lists all of those below it, so every trial has many long lists to merge.
fn merged_above_layers(size: Int) -> Bool {
  mixins = numbered("mixin", size)
  var all = mixins.map(name => node(name)) + [node("bundle", mixins), node("other")]
  var below: List<Text> = ["bundle"]
  for i in 0..size {
    all.push(node("layer{i}", below))
    below.insert(0, "layer{i}")
  }

  all.push(node("merger", [below[0], "other"]))
  all.push(node("opposed", ["other", mixins[size - 1]]))
  all.push(node("child", ["merger", "opposed"]))
  conflict_in(all).swaps.map(swap => swap.node).sorted() == ["merger", "opposed"]
}

// There's no `:merged` link here, but each link of a long chain has a swap of its own.
fn ring_of_pairs(size: Int) -> Bool {
  pairs = List.filled_by(size, i => node("pair{i}", ["n{i}", "n{(i + 1) % size}"]))
  child = node("child", pairs.map(pair => pair.name))
  conflict = conflict_in(List.filled_by(size, i => node("n{i}")) + pairs + [child])
  conflict.chain.size == size and conflict.swaps.size == size
}

fn time_shape<E>(shape: Str, size: Int, check: fn(Int) -> Bool fails E) {
  run("{shape}, {size}", () => {
    (is_right, taken) = timed(() => check(size))
    Outcome { is_right, times: "{taken}" }
  })
}

fn main() {
  scale = read_scale()
  time_shape("many shallow nodes", 100_000 * scale, many_shallow_nodes)
  time_shape("a deep line", 2_000 * scale, deep_line)
  time_shape("many parents", 5_000 * scale, many_parents)
  time_shape("a long cycle", 100_000 * scale, long_cycle)
  time_shape("a long chain", 2_000 * scale, long_chain)
  time_shape("a merged link above diamonds", 100 * scale, merged_above_diamonds)
  time_shape("a merged link above layers", 40 * scale, merged_above_layers)
  time_shape("a ring of pairs", 300 * scale, ring_of_pairs)
}
