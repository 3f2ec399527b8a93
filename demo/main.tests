import system { FakeLog, FakeStdout }

test "the demo looks up keys, and resolves its conflict with a suggested swap" {
  var stdout = FakeStdout.new()
  code = with Console = edit stdout, Log = FakeLog.new() { main() }
  expect code == 0
  expect stdout.out.utf8_lossy() == """
    night consults night, dark, compact, base
      color: dark compact base
      font: base
      margin: compact base
    bedside has no lookup order, since these can't all hold:
      dark comes before compact, because night lists dark before compact
      compact comes before dark, because phone lists compact before dark
    Any one of these swaps resolves it:
      in phone, list dark before compact
      in night, list compact before dark
    added bedside
    order of phone: from [phone, compact, dark, base] to [phone, dark, compact, base]
    suppliers of color for phone: from [compact, dark, base] to [dark, compact, base]
    bedside consults bedside, night, phone, dark, compact, base

    """
}
