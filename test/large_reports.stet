// Edits the ancestors of many profiles, with and without many keys whose suppliers stay the same.
// Those keys may only make it a few times slower. An argument sets the number of profiles.
import lineage { Declaration, Edit, Hierarchy, Mended, SupplierChange }

data WrongAnswer { shape: Text }
data TooSlow { shape: Text }

// A hierarchy, and an edit to make to it.
data Trial { declarations: List<Declaration>, changes: Edit }

fn numbered(prefix: Str, count: Int) -> List<Text> { List.filled_by(count, i => "{prefix}{i}") }

fn node(name: Str, parents: [Text] = [], keys: [Text] = []) -> Declaration {
  Declaration { name, parents, keys }
}

fn profiles(count: Int, parent: Text) -> List<Declaration> {
  numbered("profile", count).map(name => node(name, [parent]))
}

fn themes(base: [Text], dark: [Text], compact: [Text]) -> List<Declaration> {
  [
    node("base", [], base + ["color", "margin"]),
    node("dark", ["base"], dark + ["color"]),
    node("compact", ["base"], compact + ["margin"]),
    node("night", ["dark", "compact"]),
    node("phone", ["compact", "dark"]),
  ]
}

fn timed(trial: Trial) -> (Mended, Duration) {
  var hierarchy = Hierarchy.of(trial.declarations)
  start = Clock.monotonic()
  mended = hierarchy.apply_with_mending(trial.changes)
  (mended, Clock.monotonic() - start)
}

// `make` is given the number of further keys, which mustn't change the answer. Whatever else the
// machine is doing may slow one run, so it's only too slow if three are.
fn run(shape: Str, make: fn(Int) -> Trial, is_right: fn(Mended) -> Bool) {
  for _ in 0..3 {
    (expected, without) = timed(make(0))
    (mended, taken) = timed(make(1_000))
    if mended != expected or not is_right(mended) { fail WrongAnswer { shape } }
    Console.print("{shape}: {without} without the keys, {taken} with them")
    if taken <= without * 4 { return }
  }

  fail TooSlow { shape }
}

fn bedside(count: Int, key_count: Int, shared: [Text]) -> Trial {
  (dark, compact) = (numbered("dark.", key_count), numbered("compact.", key_count))
  Trial {
    declarations: themes([], dark + shared, compact + shared) + profiles(count, "phone"),
    changes: Edit { declarations: [node("bedside", ["night", "phone"])] },
  }
}

fn is_swap_in_phone(mended: Mended, count: Int) -> Bool {
  mended.swaps.map(swap => swap.node) == ["phone"]
    and mended.report.added == ["bedside"]
    and mended.report.orders.size == count + 1
}

fn swap_two_ancestors(count: Int) {
  run(
    "two ancestors swapped",
    key_count => bedside(count, key_count, []),
    mended => {
      is_swap_in_phone(mended, count) and mended.report.suppliers.is_empty()
    },
  )

  run(
    "the same, with one key in both",
    key_count => bedside(count, key_count, ["font"]),
    mended => {
      is_swap_in_phone(mended, count)
        and mended.report.suppliers == mended.report.orders.map(each => {
          SupplierChange {
            node: each.node,
            key: "font",
            before: ["compact", "dark"],
            after: ["dark", "compact"],
          }
        })
    },
  )
}

fn surrounded(count: Int, key_count: Int) -> Trial {
  all = themes(numbered("base.", key_count), [], [])
  declarations: List<Declaration> = [
    node("top"),
    node("mid", ["base"]),
    node("base", ["top"], all[0].keys),
    node("dark", ["mid"], all[1].keys),
  ]

  Trial { declarations: all + profiles(count, "dark"), changes: Edit { declarations } }
}

fn surround_an_ancestor(count: Int) {
  run(
    "new ancestors around one",
    key_count => surrounded(count, key_count),
    mended => {
      mended.report.added == ["mid", "top"]
        and mended.report.orders.size == count + 5
        and mended.report.suppliers.is_empty()
    },
  )
}

fn main() {
  count = if Env.args() is [arg] { arg.to_int() else panic("it isn't a number") } else { 100_000 }
  swap_two_ancestors(count)
  surround_an_ancestor(count)
}
