// The report on what an edit changed.
part of lineage

// Each list is sorted by name. Only a node that's there both before and after can have a change.
pub data Report { added: List<Text> = [], removed: List<Text> = [], orders: List<OrderChange> = [] }

pub data OrderChange { node: Text, before: List<Text>, after: List<Text> }

fn compare(before: Hierarchy, after: Hierarchy) -> Report {
  names = after.sorted_names()
  survivors = names.filter(name => before.has(name))
  Report {
    added: names.filter(name => not before.has(name)),
    removed: before.sorted_names().filter(name => not after.has(name)),
    orders: survivors.filter_map(name => order_change(before, after, name)),
  }
}

fn order_change(before: Hierarchy, after: Hierarchy, node: Str) -> OrderChange? {
  proved require before.has(node), after.has(node)

  change = OrderChange { node, before: before.known_order(node), after: after.known_order(node) }
  if change.before == change.after { none } else { change }
}

fn Hierarchy.known_order(self, name: Str) -> List<Text> {
  proved require @has(name)

  @names(@nodes[@ids[name]].order)
}

// One line for each entry, so an empty report has no text.
Report is Shown {
  fn text(self) -> Text {
    lines = @added.map(name => "added {name}")
      + @removed.map(name => "removed {name}")
      + @orders.map(change => "{change}")
    lines.join("\n")
  }
}

OrderChange is Shown {
  fn text(self) -> Text {
    "order of {@node}: from {listed(@before)} to {listed(@after)}"
  }
}

fn listed(names: [Text]) -> Text { "[{names.join(", ")}]" }
