// Reading the declarations back.
import lineage { Declaration, Hierarchy }
import ./samples { declare, themes }

test "declarations are sorted by name, and keep their parents' order" {
  expect themes().declarations()
    == declare("base / color margin; compact: base / margin; dark: base / color")
      + declare("night: dark compact; phone: compact dark")
}

test "an added node is read back with its keys sorted, once each" {
  var hierarchy = themes()
  hierarchy.add(declare("alarm: night base / sound color sound")[0])
  expected = declare("alarm: night base / color sound")[0]
  expect hierarchy.declaration("alarm") == expected
  expect hierarchy.declarations() == [expected] + themes().declarations()
}

test "names and keys are sorted byte for byte" {
  sorted: List<Text> = ["", "10", "9", "Z", "a", "a b", "ab", "é", "～", "😀"]
  hierarchy =
    Hierarchy.of(sorted.reversed().map(name => Declaration { name, keys: sorted.reversed() }))
  expect hierarchy.declarations() == sorted.map(name => Declaration { name, keys: sorted })
}

expect themes().declaration("ghost") fails :unknown_node("ghost")
expect Hierarchy.new().declarations() == []
