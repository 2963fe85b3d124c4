import ./layout { Role }

fn counted(text: Str, roles: [Role], heading_lines: Size = 0) -> List<Int> {
  count_ignored_times(source.from_text("a", text), Layout { heading_lines, roles })
}

test "an ignored column counts any time that the page can read" {
  cell = each("0:01", "5:30 PM", "24:00", "2/11/26 17:30", "2026-11-02T17:30:00Z", "31/11/26 17:30")
  expect counted("7,{cell}", [:badge, :ignored]) == [0, 1]
}

test "an ignored column doesn't count 00:00, however it's written, or what isn't a time" {
  cell = each("0:00", "00:00:00", "12:00 AM", "2026-11-02 00:00", "2026-11-02", "25:00", "1730")
  expect counted("7,{cell}", [:badge, :ignored]) == [0, 0]
}

test "ignored times count in a row that gives no punch, but not above the rows" {
  text = "Printed,,,09:15\n,2/11/2026,08:00,17:30\n\n7,never,08:00,17:30\n7,2/11/2026,,17:30\n7"
  expect counted(text, [:badge, :date, :arrival, :ignored], heading_lines: 1) == [0, 0, 0, 3]
}
