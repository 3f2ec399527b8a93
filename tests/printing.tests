// How names and keys are printed.
import lineage {
  Conflict, Declaration, Edit, Hierarchy, Link, LookupError, Mended, OrderChange, Problem, Reason,
  Refusal, Report, SupplierChange, Swap,
}
import ./samples { themes }

fn added(name: Str) -> Text {
  report = themes().preview(Edit { declarations: [Declaration { name }] })
  expect report.added == [name]
  "{report}"
}

test "a name can't forge a line of the report" {
  expect added("x\nremoved base") == `added "x\nremoved base"`
}

test "nor can a key" {
  changes = Edit { declarations: [Declaration { name: "a", keys: ["k\nremoved a"] }] }
  expect "{Hierarchy.of([Declaration { name: "a" }]).preview(changes)}"
    == `suppliers of "k\nremoved a" for a: from none to [a]`
}

test "the empty name can be seen" {
  expect themes().preview(Edit { removals: [""] }) fails refusal
    and "{refusal}" == `"" can't be removed, since it isn't declared`
}

test "other names are printed as they are" {
  name = each("café noir", " ", `a "b" \n`, "\u{200f}א")
  expect added(name) == "added {name}"
}

// Every kind of message, with the name in every place that holds a name or a key.
fn messages(name: Text) -> List<Text> {
  names: List<Text> = [name, name]
  swap = Swap { node: name, first: name, second: name, parents: names }
  reasons: List<Reason> = [:extends, :listed, :merged(name, name), :merged("plain", "plain")]
  chain = reasons.map(reason => Link { before: name, after: name, declared_by: name, reason })
    + [Link { before: "plain", after: "plain", declared_by: name, reason: :merged(name, name) }]
  problems: List<Problem> = [
    :duplicate_node(name),
    :unknown_parent(name, name),
    :duplicate_parent(name, name),
    :cycle(names),
    :conflict(Conflict { node: name, chain, swaps: [swap] }),
  ]

  refusals: List<Refusal> = [
    :named_twice(name),
    :unknown_removal(name),
    :swap_without_node(swap),
    :unfit_swap(swap),
  ]
  errors: List<LookupError> = [:unknown_node(name), :not_in_order(name, name)]
  report = Report {
    added: names,
    removed: names,
    orders: [OrderChange { node: name, before: names, after: names }],
    suppliers: [SupplierChange { node: name, key: name, before: names, after: names }],
  }

  problems.map(problem => "{problem}")
    + (refusals + problems.map(problem => Refusal.problem(problem))).map(refusal => "{refusal}")
    + errors.map(error => "{error}")
    + ["{report}", "{Mended { swaps: [swap], report }}"]
}

fn check_messages(name: Text, printed: Str) {
  expect messages(name) == messages("NAME").map(message => message.replace("NAME", printed))
}

// The characters on both sides of each limit, and how they're written between quotes.
const plain: List<(Text, Text)> = [
  ("n", "n"),
  (" ", " "),
  ("~", "~"),
  ("\u{a0}", "\u{a0}"),
  ("é", "é"),
  ("😀", "😀"),
  ("\u{2027}", "\u{2027}"),
  ("\"", `\"`),
  ("\\", `\\`),
]

const controls: List<(Text, Text)> = [
  ("\n", `\n`),
  ("\u{0}", `\u{0}`),
  ("\t", `\u{9}`),
  ("\r", `\u{d}`),
  ("\u{1b}", `\u{1b}`),
  ("\u{1f}", `\u{1f}`),
  ("\u{7f}", `\u{7f}`),
  ("\u{85}", `\u{85}`),
  ("\u{9f}", `\u{9f}`),
  ("\u{2028}", `\u{2028}`),
  ("\u{2029}", `\u{2029}`),
]

test "every message quotes a name just if it's empty or has a control character" (picks: List<u8>) {
  all = plain + each(controls, [])
  chosen = picks.map(pick => all[Int(pick) % all.size])
  name = chosen.map(pair => pair.0).join("")
  is_quoted = chosen.is_empty() or chosen.any(pair => controls.has(pair))
  check_messages(name, if is_quoted { "\"{chosen.map(pair => pair.1).join("")}\"" } else { name })
}

test "no name changes the number of lines in a message" (name: Text) {
  expect messages(name).map(message => message.lines().size)
    == messages("NAME").map(message => message.lines().size)
}
