// Mends edits of large hierarchies, and compares the time that each try takes with that of a plain
// edit. An argument multiplies their sizes.
import lineage { Declaration, Edit, Hierarchy, Mended }

data WrongAnswer { shape: Text }
data TooSlow { shape: Text }

fn extending(name: Str, parents: [Text]) -> Declaration { Declaration { name, parents } }

// If dark comes to extend compact, each of the phones needs a swap, and none of the profiles does.
fn themes(profiles: Int, phones: Int) -> Hierarchy {
  Hierarchy.of(
    [extending("base", []), extending("dark", ["base"]), extending("compact", ["base"])]
      + List.filled_by(profiles, i => extending("profile{i}", ["compact"]))
      + List.filled_by(phones, i => extending("tall phone{i}", ["compact", "dark"]))
  )
}

// Whatever else the machine is doing may slow one run, so it's only too slow if three are.
fn run(shape: Str, hierarchy: Hierarchy, changes: Edit, tries: Int, is_right: fn(Mended?) -> Bool) {
  for _ in 0..3 {
    start = Clock.monotonic()
    _ = hierarchy.preview(Edit {})
    plain = Clock.monotonic() - start
    if not is_right(mended(hierarchy, changes)) { fail WrongAnswer { shape } }
    taken = Clock.monotonic() - start - plain
    Console.print("{shape}, {tries} tries: plain edit {plain}, with mending {taken}")
    if taken <= plain * tries * 3 { return }
  }

  fail TooSlow { shape }
}

fn mended(hierarchy: Hierarchy, changes: Edit) -> Mended? {
  hierarchy.preview_with_mending(changes) catch :problem(:conflict(_)) { return none }
}

fn mend_phones(profiles: Int, phones: Int) {
  changes = Edit { declarations: [extending("dark", ["compact"])] }
  shape = "{phones} swaps among {profiles} profiles"
  run(shape, themes(profiles, phones), changes, phones + 1, answer => {
    answer is some(found) and found.swaps.size == phones and found.report.orders.size == phones + 1
  })
}

// x has the parents of "wide" swapped, and then y could only be helped by swapping them back.
fn run_out_of_swaps(profiles: Int) {
  declarations: List<Declaration> = [
    extending("tall", ["compact", "dark"]),
    extending("wide", ["dark", "compact"]),
    extending("extra", []),
    extending("x", ["tall", "wide"]),
    extending("y", ["wide", "dark", "extra", "compact"]),
  ]

  shape = "no swap left among {profiles} profiles"
  run(shape, themes(profiles, 0), Edit { declarations }, 2, answer => answer is none)
}

// A switch is on if it lists its y before its x.
fn switch_parents(switch: Int, is_on: Bool) -> List<Text> {
  if is_on { ["y{switch}", "x{switch}"] } else { ["x{switch}", "y{switch}"] }
}

// A node that has a conflict just when the switches have this setting, and the links that close its
// loop. Each switch is a bit of the setting.
fn forbid(name: Str, switches: [Int], setting: Str) -> List<Declaration> {
  listed = List.filled_by(switches.size, at => switch_parents(switches[at], setting[at] == '1'))
  links = List.filled_by(switches.size, at => {
    extending("a{name}.{at}", [listed[at][1], listed[(at + 1) % listed.size][0]])
  })

  links + [extending(name, switches.map(i => "b{i.zero_pad(2)}") + links.map(link => link.name))]
}

// No two or three switches in a row may have an odd number on.
fn switches(count: Int) -> List<Declaration> {
  var all = List<Declaration>()
  for i in 0..count {
    all.push(extending("b{i.zero_pad(2)}", switch_parents(i, false)))
    all.append([extending("x{i}", []), extending("y{i}", [])])
    if i == 0 { continue }
    row: List<Int> = if i == 1 { [0, 1] } else { [i - 2, i - 1, i] }
    for bits in 0..1 << row.size {
      setting = bits.to_radix(2, row.size)
      if setting.count("1") % 2 == 1 { all.append(forbid("c{99 - i}{setting}", row, setting)) }
    }
  }

  all
}

// If swaps could be undone, turning the first switch on would take thousands of them.
fn turn_a_switch_on() {
  all = switches(20)
  hierarchy = Hierarchy.of(all)
  changes = Edit { declarations: [extending("b00", switch_parents(0, true))] }
  shape = "20 switches, {all.size} nodes"
  for _ in 0..3 {
    start = Clock.monotonic()
    answer = mended(hierarchy, changes)
    taken = Clock.monotonic() - start
    Console.print("{shape}: {if answer is none { "refused" } else { "accepted" }} in {taken}")
    if answer is some(found) {
      nodes = Set.of(found.swaps.map(swap => swap.node))
      if nodes.has("b00") or nodes.size < found.swaps.size { fail WrongAnswer { shape } }
    }

    if taken <= 1s { return }
  }

  fail TooSlow { shape }
}

fn main() {
  scale = if Env.args() is [arg] { arg.to_int() else panic("the scale is a number") } else { 1 }
  mend_phones(100_000 * scale, 10)
  mend_phones(0, 1_000 * scale)
  run_out_of_swaps(100_000 * scale)
  turn_a_switch_on()
}
