// Edits large hierarchies, and compares the time that each edit takes with that of a build. An
// argument multiplies their sizes.
import lineage { Declaration, Edit, Hierarchy, Report, SupplierChange }

data WrongAnswer { shape: Text }
data TooSlow { shape: Text }

fn numbered(prefix: Str, count: Int) -> List<Text> { List.filled_by(count, i => "{prefix}{i}") }

fn base(key_count: Int) -> Declaration {
  Declaration { name: "base", keys: numbered("key", key_count) }
}

fn profile(name: Str, keys: [Text] = []) -> Declaration {
  Declaration { name, parents: ["dark", "compact"], keys }
}

fn profiles(count: Int) -> List<Declaration> {
  [
    base(1_000),
    Declaration { name: "dark", parents: ["base"], keys: ["color"] },
    Declaration { name: "compact", parents: ["base"], keys: ["margin"] },
  ] + numbered("profile", count).map(name => profile(name))
}

// Builds the hierarchy and edits it. Whatever else the machine is doing may slow one try, so it's
// only too slow if three are.
fn run(shape: Str, declarations: [Declaration], changes: Edit, is_right: fn(Report) -> Bool) {
  for _ in 0..3 {
    start = Clock.monotonic()
    var hierarchy = Hierarchy.of(declarations)
    built = Clock.monotonic()
    report = hierarchy.apply(changes)
    edited = Clock.monotonic()
    if not is_right(report) { fail WrongAnswer { shape } }
    Console.print("{shape}, {declarations.size}: build {built - start}, edit {edited - built}")

    // A report on every node takes time of its own to write.
    limit = if report.orders.size + report.suppliers.size < 10 { 5 } else { 15 }
    if edited - built <= (built - start) * limit { return }
  }

  fail TooSlow { shape }
}

fn edit_profiles(count: Int) {
  all = profiles(count)
  gained = SupplierChange { node: "profile7", key: "new", before: [], after: ["profile7"] }
  run(
    "a key for one profile",
    all,
    Edit { declarations: [profile("profile7", ["new"])] },
    report => { report == Report { suppliers: [gained] } },
  )

  // Every profile inherits these three changes, and the 1,000 keys that they leave alone.
  run(
    "the same base again",
    all,
    Edit { declarations: [base(1_000)] },
    report => report == Report {},
  )
  run("a key for the base", all, Edit { declarations: [base(1_001)] }, report => {
    report.suppliers.size == all.size and report.suppliers.all(change => change.key == "key1000")
  })

  declarations: List<Declaration> = [
    Declaration { name: "dim", parents: ["base"] },
    Declaration { name: "dark", parents: ["dim"], keys: ["color"] },
  ]

  run("a new ancestor for all", all, Edit { declarations }, report => {
    report.orders.size == count + 1 and report.suppliers.is_empty()
  })
}

// Only one node is affected, but every key's supplier moves in its order.
fn reverse_many_parents(count: Int) {
  parents = numbered("n", count)
  all = parents.map(name => Declaration { name, keys: [name] })
    + [Declaration { name: "child", parents }]
  changes = Edit { declarations: [Declaration { name: "child", parents: parents.reversed() }] }
  run("many parents reversed", all, changes, report => {
    report.orders.size == 1 and report.suppliers.is_empty()
  })
}

fn edit_deep_line(count: Int) {
  all = List.filled_by(count, i => {
    Declaration { name: "n{i}", parents: if i > 0 { ["n{i - 1}"] } else { [] }, keys: ["key{i}"] }
  })

  changes = Edit { declarations: [Declaration { ..all[count - 1], keys: [] }] }
  run("the end of a deep line", all, changes, report => report.suppliers.size == 1)
}

fn main() {
  scale = if Env.args() is [arg] { arg.to_int() else panic("the scale is a number") } else { 1 }
  edit_profiles(100_000 * scale)
  reverse_many_parents(5_000 * scale)
  edit_deep_line(2_000 * scale)
}
