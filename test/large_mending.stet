// Mends edits of large hierarchies, and compares the time that each try takes with that of a plain
// edit. An argument multiplies their sizes.
import lineage { Declaration, Edit, Hierarchy, Mended }

data WrongAnswer { shape: Text }
data TooSlow { shape: Text }

fn extending(name: Str, parents: [Text]) -> Declaration { Declaration { name, parents } }

// If dark comes to extend compact, each of the phones needs a swap, and none of the profiles does.
fn themes(profiles: Int, phones: Int) -> Hierarchy {
  Hierarchy.of(
    [extending("base", []), extending("dark", ["base"]), extending("compact", ["base"])]
      + List.filled_by(profiles, i => extending("profile{i}", ["compact"]))
      + List.filled_by(phones, i => extending("tall phone{i}", ["compact", "dark"]))
  )
}

// Whatever else the machine is doing may slow one run, so it's only too slow if three are.
fn run(shape: Str, hierarchy: Hierarchy, changes: Edit, tries: Int, is_right: fn(Mended?) -> Bool) {
  for _ in 0..3 {
    start = Clock.monotonic()
    _ = hierarchy.preview(Edit {})
    plain = Clock.monotonic() - start
    if not is_right(mended(hierarchy, changes)) { fail WrongAnswer { shape } }
    taken = Clock.monotonic() - start - plain
    Console.print("{shape}, {tries} tries: plain edit {plain}, with mending {taken}")
    if taken <= plain * tries * 3 { return }
  }

  fail TooSlow { shape }
}

fn mended(hierarchy: Hierarchy, changes: Edit) -> Mended? {
  hierarchy.preview_with_mending(changes) catch :problem(:conflict(_)) { return none }
}

fn mend_phones(profiles: Int, phones: Int) {
  changes = Edit { declarations: [extending("dark", ["compact"])] }
  shape = "{phones} swaps among {profiles} profiles"
  run(shape, themes(profiles, phones), changes, phones + 1, answer => {
    answer is some(found) and found.swaps.size == phones and found.report.orders.size == phones + 1
  })
}

// The last two nodes keep swapping the parents of "wide", which both of them extend.
fn give_up_on_a_circle(profiles: Int) {
  declarations: List<Declaration> = [
    extending("tall", ["compact", "dark"]),
    extending("thin", ["dark", "compact"]),
    extending("wide", ["dark", "compact"]),
    extending("x", ["wide", "tall"]),
    extending("y", ["wide", "thin"]),
  ]

  shape = "a circle among {profiles} profiles"
  run(shape, themes(profiles, 0), Edit { declarations }, 3, answer => answer is none)
}

fn main() {
  scale = if Env.args() is [arg] { arg.to_int() else panic("the scale is a number") } else { 1 }
  mend_phones(100_000 * scale, 10)
  mend_phones(0, 1_000 * scale)
  give_up_on_a_circle(100_000 * scale)
}
