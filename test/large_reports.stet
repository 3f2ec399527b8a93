// Edits the ancestors of many profiles, with and without many keys whose suppliers stay the same.
// Those keys may only make it a few times slower. An argument multiplies the number of profiles.
import lineage { Declaration, Edit, Hierarchy, Mended, SupplierChange }
import random
import ./harness { Outcome, node, numbered, profiles, read_scale, run, themes, timed }

// A hierarchy, and an edit to make to it.
data Trial { declarations: List<Declaration>, changes: Edit }

// The usual five, with these further keys.
fn five_themes(base: [Text], dark: [Text], compact: [Text]) -> List<Declaration> {
  themes(base + ["color", "margin"], dark + ["color"], compact + ["margin"])
    + [node("night", ["dark", "compact"]), node("phone", ["compact", "dark"])]
}

fn time_trial(trial: Trial) -> (Mended, Duration) {
  var hierarchy = Hierarchy.of(trial.declarations)
  timed(() => hierarchy.apply_with_mending(trial.changes))
}

// `make` is given the number of further keys, which mustn't change the answer.
fn compare_times(shape: Str, make: fn(Int) -> Trial, is_right: fn(Mended) -> Bool) {
  run(shape, () => {
    (expected, without) = time_trial(make(0))
    (mended, taken) = time_trial(make(1_000))
    Outcome {
      is_right: mended == expected and is_right(mended),
      times: "{without} without the keys, {taken} with them",
      is_fast_enough: taken <= without * 4,
    }
  })
}

fn bedside(count: Int, key_count: Int, shared: [Text]) -> Trial {
  (dark, compact) = (numbered("dark.", key_count), numbered("compact.", key_count))
  Trial {
    declarations: five_themes([], dark + shared, compact + shared) + profiles(count, ["phone"]),
    changes: Edit { declarations: [node("bedside", ["night", "phone"])] },
  }
}

fn is_swap_in_phone(mended: Mended, count: Int) -> Bool {
  mended.swaps.map(swap => swap.node) == ["phone"]
    and mended.report.added == ["bedside"]
    and mended.report.orders.size == count + 1
}

fn swap_two_ancestors(count: Int) {
  compare_times(
    "two ancestors swapped",
    key_count => bedside(count, key_count, []),
    mended => {
      is_swap_in_phone(mended, count) and mended.report.suppliers.is_empty()
    },
  )

  compare_times(
    "the same, with one key in both",
    key_count => bedside(count, key_count, ["font"]),
    mended => {
      is_swap_in_phone(mended, count)
        and mended.report.suppliers == mended.report.orders.map(each => {
          SupplierChange {
            node: each.node,
            key: "font",
            before: ["compact", "dark"],
            after: ["dark", "compact"],
          }
        })
    },
  )
}

fn surrounded(count: Int, key_count: Int) -> Trial {
  all = five_themes(numbered("base.", key_count), [], [])
  declarations: List<Declaration> = [
    node("top"),
    node("mid", ["base"]),
    node("base", ["top"], all[0].keys),
    node("dark", ["mid"], all[1].keys),
  ]

  Trial { declarations: all + profiles(count, ["dark"]), changes: Edit { declarations } }
}

fn surround_an_ancestor(count: Int) {
  compare_times(
    "new ancestors around one",
    key_count => surrounded(count, key_count),
    mended => {
      mended.report.added == ["mid", "top"]
        and mended.report.orders.size == count + 5
        and mended.report.suppliers.is_empty()
    },
  )
}

// The profiles extend a hub, whose four themes are shuffled, and some themes get new ancestors. The
// further keys may be shared with the base and with profiles, but never by two nodes that change
// places. Each profile may also have a mixin of its own among the themes, so that no two orders
// change alike.
fn drawn(seed: u64, count: Int, key_count: Int) -> Trial {
  var rng = random.new(seed), names = numbered("theme", 4)
  var base = node("base", [], numbered("base.", key_count))
  var all: List<Declaration> = [node("hub", names)], changed = List<Declaration>()
  for name in names {
    keys = numbered("{name}.", key_count)
    all.push(node(name, ["base"], keys))
    if rng.below(2) == 0 { base.keys.extend(keys) }
    if rng.below(3) == 0 {
      changed.append([node(name, ["above {name}"], keys), node("above {name}", ["base"])])
    }
  }

  all.push(base)
  if rng.below(2) == 0 {
    changed.append([node("top"), node("base", ["top"], base.keys)])
  }

  rng.shuffle(edit names)
  changed.push(node("hub", names))

  (has_mixins, overrides) = (rng.below(2) == 0, rng.below(2) == 0)
  for i in 0..count {
    theme = names[rng.below(names.size)]
    var profile = node("profile{i}", ["hub"], if overrides { ["{theme}.{i % 1_000}"] } else { [] })
    if has_mixins {
      all.push(node("mixin{i}", [theme], ["own"]))
      profile.parents.push("mixin{i}")
    }

    all.push(profile)
  }

  Trial { declarations: all, changes: Edit { declarations: changed } }
}

fn draw_edits(count: Int) {
  for seed in 0..12 {
    compare_times(
      "drawn edit {seed}",
      key_count => drawn(u64(seed), count, key_count),
      mended => {
        mended.report.orders.size > count and mended.report.suppliers.is_empty()
      },
    )
  }
}

// This is still slow, so it's only timed. Each profile has its own mixin of more than a few keys,
// which changes places with a large theme.
fn move_many_mixins(count: Int) {
  var trial = bedside(0, 1_000, [])
  for i in 0..count {
    trial.declarations.push(node("mixin{i}", ["dark"], numbered("own.", 10)))
    trial.declarations.push(node("profile{i}", ["phone", "mixin{i}"]))
  }

  run("{count} mixins moved", () => {
    (mended, taken) = time_trial(trial)
    Outcome {
      is_right: is_swap_in_phone(mended, count) and mended.report.suppliers.is_empty(),
      times: "{taken}",
    }
  })
}

fn main() {
  count = 100_000 * read_scale()
  draw_edits(count / 10)
  swap_two_ancestors(count)
  surround_an_ancestor(count)
  move_many_mixins(count / 100)
}
