// A program that uses the package. It looks up a theme's settings, and then adds a theme whose
// parents disagree. It shows the conflict, and repeats the edit with a suggested swap that it
// appends by hand.
import lineage { Declaration, Edit, Hierarchy }

fn declare_themes() -> List<Declaration> {
  [
    Declaration { name: "base", keys: ["color", "font", "margin"] },
    Declaration { name: "dark", parents: ["base"], keys: ["color"] },
    Declaration { name: "compact", parents: ["base"], keys: ["color", "margin"] },
    Declaration { name: "night", parents: ["dark", "compact"] },
    Declaration { name: "phone", parents: ["compact", "dark"] },
  ]
}

// Prints who supplies a key, and whom that overrides.
fn print_suppliers(themes: Hierarchy, name: Str, key: Str) {
  var line = "  {key}:", supplier = themes.supplier(name, key)
  while supplier is some(theme) {
    line.add(" {theme}")
    supplier = themes.next_supplier(name, key, after: theme)
  }

  Console.print(line)
}

fn main() {
  var themes = Hierarchy.of(declare_themes())
  Console.print("night consults {themes.order("night").join(", ")}")
  for key in ["color", "font", "margin"] { print_suppliers(themes, "night", key) }

  var changes = Edit {
    declarations: [Declaration { name: "bedside", parents: ["night", "phone"] }],
  }

  report = themes.apply(changes) catch :problem(:conflict(conflict)) {
    Console.print("{conflict}")
    changes.swaps.push(conflict.swaps.first() else fail conflict)
    themes.apply(changes)
  }

  Console.print("{report}")
  Console.print("bedside consults {themes.order("bedside").join(", ")}")
}
