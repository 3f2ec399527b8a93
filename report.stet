// The report on what an edit changed, and how it's printed. comparison.stet works it out.
part of lineage

// Each list is sorted by name, and then by key. Only a node that's there both before and after can
// have a change.
pub data Report {
  added: List<Text> = [],
  removed: List<Text> = [],
  orders: List<OrderChange> = [],
  suppliers: List<SupplierChange> = [],
}

pub data OrderChange { node: Text, before: List<Text>, after: List<Text> }

// A key's suppliers are all the nodes in the order of `node` that have it. There may be none.
pub data SupplierChange { node: Text, key: Text, before: List<Text>, after: List<Text> }

// One line for each entry, so an empty report has no text.
Report is Shown {
  fn text(self) -> Text {
    lines = @added.map(name => "added {shown(name)}")
      + @removed.map(name => "removed {shown(name)}")
      + @orders.map(change => "{change}")
      + @suppliers.map(change => "{change}")
    lines.join("\n")
  }
}

OrderChange is Shown {
  fn text(self) -> Text {
    "order of {shown(@node)}: from {listed(@before)} to {listed(@after)}"
  }
}

SupplierChange is Shown {
  fn text(self) -> Text {
    "suppliers of {shown(@key)} for {shown(@node)}: from {listed(@before)} to {listed(@after)}"
  }
}

fn listed(names: [Text]) -> Text {
  if names.is_empty() { "none" } else { "[{all_shown(names, ", ")}]" }
}
