// How names and keys are printed.
import lineage { Declaration, Edit, Hierarchy }
import ./samples { themes }

fn added(name: Str) -> Text {
  report = themes().preview(Edit { declarations: [Declaration { name }] })
  expect report.added == [name]
  "{report}"
}

test "a name can't forge a line of the report" {
  expect added("x\nremoved base") == `added "x\nremoved base"`
}

test "nor can a key" {
  changes = Edit { declarations: [Declaration { name: "a", keys: ["k\nremoved a"] }] }
  expect "{Hierarchy.of([Declaration { name: "a" }]).preview(changes)}"
    == `suppliers of "k\nremoved a" for a: from none to [a]`
}

test "the empty name can be seen" {
  expect themes().preview(Edit { removals: [""] }) fails refusal
    and "{refusal}" == `"" can't be removed, since it isn't declared`
}

test "other names are printed as they are" {
  name = each("café noir", " ", `a "b" \n`, "\u{200f}א")
  expect added(name) == "added {name}"
}
