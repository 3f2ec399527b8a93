// Mends edits of large hierarchies, and compares the time that each try takes with that of a plain
// edit. An argument multiplies their sizes.
import lineage { Declaration, Edit, Hierarchy, Mended }
import ./harness { Outcome, node, profiles, read_scale, run, themes, timed }

// If dark comes to extend compact, each of the phones needs a swap, and none of the profiles does.
fn devices(profile_count: Int, phones: Int) -> Hierarchy {
  Hierarchy.of(
    themes()
      + profiles(profile_count, ["compact"])
      + List.filled_by(phones, i => node("tall phone{i}", ["compact", "dark"]))
  )
}

fn time_mending(
  shape: Str,
  hierarchy: Hierarchy,
  changes: Edit,
  tries: Int,
  is_right: fn(Mended?) -> Bool,
) {
  run("{shape}, {tries} tries", () => {
    (_, plain) = timed(() => hierarchy.preview(Edit {}))
    (answer, taken) = timed(() => mended(hierarchy, changes))
    Outcome {
      is_right: is_right(answer),
      times: "plain edit {plain}, with mending {taken}",
      is_fast_enough: taken <= plain * tries * 3,
    }
  })
}

fn mended(hierarchy: Hierarchy, changes: Edit) -> Mended? {
  hierarchy.preview_with_mending(changes) catch :problem(:conflict(_)) { return none }
}

fn mend_phones(profile_count: Int, phones: Int) {
  changes = Edit { declarations: [node("dark", ["compact"])] }
  shape = "{phones} swaps among {profile_count} profiles"
  time_mending(shape, devices(profile_count, phones), changes, phones + 1, answer => {
    answer is some(found) and found.swaps.size == phones and found.report.orders.size == phones + 1
  })
}

// x has the parents of "wide" swapped, and then y could only be helped by swapping them back.
fn run_out_of_swaps(profile_count: Int) {
  declarations: List<Declaration> = [
    node("tall", ["compact", "dark"]),
    node("wide", ["dark", "compact"]),
    node("extra"),
    node("x", ["tall", "wide"]),
    node("y", ["wide", "dark", "extra", "compact"]),
  ]

  shape = "no swap left among {profile_count} profiles"
  time_mending(shape, devices(profile_count, 0), Edit { declarations }, 2, answer => answer is none)
}

// A switch is on if it lists its y before its x.
fn switch_parents(switch: Int, is_on: Bool) -> List<Text> {
  if is_on { ["y{switch}", "x{switch}"] } else { ["x{switch}", "y{switch}"] }
}

// A node that has a conflict just when the switches have this setting, and the links that close its
// loop. Each switch is a bit of the setting.
fn forbid(name: Str, switches: [Int], setting: Str) -> List<Declaration> {
  listed = List.filled_by(switches.size, at => switch_parents(switches[at], setting[at] == '1'))
  links = List.filled_by(switches.size, at => {
    node("a{name}.{at}", [listed[at][1], listed[(at + 1) % listed.size][0]])
  })

  links + [node(name, switches.map(i => "b{i.zero_pad(2)}") + links.map(link => link.name))]
}

// No two or three switches in a row may have an odd number on.
fn switches(count: Int) -> List<Declaration> {
  var all = List<Declaration>()
  for i in 0..count {
    all.push(node("b{i.zero_pad(2)}", switch_parents(i, false)))
    all.append([node("x{i}"), node("y{i}")])
    if i == 0 { continue }
    row: List<Int> = if i == 1 { [0, 1] } else { [i - 2, i - 1, i] }
    for bits in 0..1 << row.size {
      setting = bits.to_radix(2, row.size)
      if setting.count("1") % 2 == 1 { all.append(forbid("c{99 - i}{setting}", row, setting)) }
    }
  }

  all
}

// If swaps could be undone, turning the first switch on would take thousands of them.
fn turn_a_switch_on() {
  all = switches(20)
  hierarchy = Hierarchy.of(all)
  changes = Edit { declarations: [node("b00", switch_parents(0, true))] }
  run("20 switches, {all.size} nodes", () => {
    (answer, taken) = timed(() => mended(hierarchy, changes))
    swapped = answer.map(found => found.swaps.map(swap => swap.node)) else []
    Outcome {
      is_right: not swapped.has("b00") and Set.of(swapped).size == swapped.size,
      times: "{if answer is none { "refused" } else { "accepted" }} in {taken}",
      is_fast_enough: taken <= 1s,
    }
  })
}

fn main() {
  scale = read_scale()
  mend_phones(100_000 * scale, 10)
  mend_phones(0, 1_000 * scale)
  run_out_of_swaps(100_000 * scale)
  turn_a_switch_on()
}
