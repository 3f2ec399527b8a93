// Edits large hierarchies, and compares the time that each edit takes with that of a build. An
// argument multiplies their sizes.
import lineage { Declaration, Edit, Hierarchy, Report, SupplierChange }
import ./harness { Outcome, node, numbered, profiles, read_scale, run, themes, timed }

fn time_edit(shape: Str, all: [Declaration], changes: Edit, is_right: fn(Report) -> Bool) {
  run("{shape}, {all.size}", () => {
    var (hierarchy, building) = timed(() => Hierarchy.of(all))
    (report, editing) = timed(() => hierarchy.apply(changes))

    // A report on every node takes time of its own to write.
    limit = if report.orders.size + report.suppliers.size < 10 { 5 } else { 15 }
    Outcome {
      is_right: is_right(report),
      times: "build {building}, edit {editing}",
      is_fast_enough: editing <= building * limit,
    }
  })
}

fn base(key_count: Int) -> Declaration { node("base", [], numbered("key", key_count)) }

fn edit_profiles(count: Int) {
  parents: List<Text> = ["dark", "compact"]
  all = themes(base(1_000).keys, ["color"], ["margin"]) + profiles(count, parents)
  gained = SupplierChange { node: "profile7", key: "new", before: [], after: ["profile7"] }
  time_edit(
    "a key for one profile",
    all,
    Edit { declarations: [node("profile7", parents, ["new"])] },
    report => { report == Report { suppliers: [gained] } },
  )

  // Every profile inherits these three changes, and the 1,000 keys that they leave alone.
  time_edit(
    "the same base again",
    all,
    Edit { declarations: [base(1_000)] },
    report => report == Report {},
  )
  time_edit("a key for the base", all, Edit { declarations: [base(1_001)] }, report => {
    report.suppliers.size == all.size and report.suppliers.all(change => change.key == "key1000")
  })

  declarations: List<Declaration> = [node("dim", ["base"]), node("dark", ["dim"], ["color"])]
  time_edit("a new ancestor for all", all, Edit { declarations }, report => {
    report.orders.size == count + 1 and report.suppliers.is_empty()
  })
}

// Only one node is affected, but every key's supplier moves in its order.
fn reverse_many_parents(count: Int) {
  parents = numbered("n", count)
  all = parents.map(name => node(name, [], [name])) + [node("child", parents)]
  changes = Edit { declarations: [node("child", parents.reversed())] }
  time_edit("many parents reversed", all, changes, report => {
    report.orders.size == 1 and report.suppliers.is_empty()
  })
}

fn edit_deep_line(count: Int) {
  all = List.filled_by(count, i => node("n{i}", if i > 0 { ["n{i - 1}"] } else { [] }, ["key{i}"]))
  changes = Edit { declarations: [Declaration { ..all[count - 1], keys: [] }] }
  time_edit("the end of a deep line", all, changes, report => report.suppliers.size == 1)
}

fn main() {
  scale = read_scale()
  edit_profiles(100_000 * scale)
  reverse_many_parents(5_000 * scale)
  edit_deep_line(2_000 * scale)
}
