// Overtime that overlaps the day, and pairs that only seem to.
import test_tabs { BrowserTab, css }
import ../page_helpers { ledger, open_rows, shifts, titles, unpaired }

with test_tabs

const with_overtime = "Badge,Date,In,Out,OT In,OT Out"

// The time and the reason of each unpaired punch.
fn reasons(tab: BrowserTab) -> List<Text> {
  unpaired(tab).map(row => row.split('|').list()[2..4].join("|"))
}

test "overtime that overlaps the day doesn't hide it" {
  tab = open_rows(
    ["7,2026-11-02,08:00,17:02,17:00,21:00", "7,2026-11-03,07:55,17:01,,"],
    headings: with_overtime,
  )
  expect tab.has_text(css(".summary"), "· 22h 06m worked")
  expect ledger(tab) == ["6", "2 × 2", "2"]
  expect titles(tab) == ["1 working day over 10h", "1 rest shorter than 11h"]
  expect unpaired(tab) == [
    "7|Mon 2 Nov|17:00 In|Overlapping times|2|7,2026-11-02,08:00,17:02,17:00,21:00",
    "7|Mon 2 Nov|17:02 Out|Overlapping times|2|7,2026-11-02,08:00,17:02,17:00,21:00",
  ]
}

test "overlapping pairs make one shift if they nest, end together or pass midnight" {
  (times, shift, arrival, departure) = each(
    ("08:00,21:04,17:00,21:00", "08:00|21:04|Same day|13h 04m", "17:00", "21:00"),
    ("08:00,21:00,17:00,21:00", "08:00|21:00|Same day|13h", "17:00", "21:00"),
    ("20:00,05:02,05:00,08:00", "20:00|08:00|Overnight|12h", "05:00", "05:02"),
  )
  tab = open_rows(["7,2026-11-02,{times}"], headings: with_overtime)
  expect shifts(tab) == ["7|Mon 2 Nov|{shift}|2"]
  expect reasons(tab) == ["{arrival} In|Overlapping times", "{departure} Out|Overlapping times"]
}

test "pairs that just touch don't overlap" {
  tab = open_rows(["7,2026-11-02,08:00,17:00,17:00,21:00"], headings: with_overtime)
  expect ledger(tab) == ["4", "2 × 2", "0"] and tab.has_text(css(".summary"), "· 13h worked")
}

test "half a pair overlaps nothing, so its departure stays missing" {
  tab = open_rows(["7,2026-11-02,08:00,,17:00,21:00"], headings: with_overtime)
  expect shifts(tab) == ["7|Mon 2 Nov|17:00|21:00|Same day|4h|2"]
  expect reasons(tab) == ["08:00|No departure"]
}

test "pairs in two rows aren't taken to overlap" {
  tab = open_rows(["7,2026-11-02,08:00,17:02", "7,2026-11-02,17:00,21:00"])
  expect shifts(tab) == ["7|Mon 2 Nov|17:00|17:02|Same day|2m|3, 2"]
  expect reasons(tab) == ["08:00|No departure", "21:00|No arrival"]
}

test "a lunch still comes off a day whose overtime overlaps it" {
  (columns, times) = each(
    ("In,Lunch Out,Lunch In,Out", "08:00,12:00,13:00,17:02"),
    ("In,Out,Lunch Out,Lunch In", "08:00,17:02,12:00,13:00"),
  )
  tab = open_rows(
    ["7,2026-11-02,{times},17:00,21:00"],
    headings: "Badge,Date,{columns},OT In,OT Out",
  )
  expect ledger(tab) == ["6", "2 × 2", "2"]
  expect shifts(tab)
    == ["7|Mon 2 Nov|08:00|12:00|Same day|4h|2", "7|Mon 2 Nov|13:00|21:00|Same day|8h|2"]
}

// README.md lists this among what can mislead.
test "overtime that's earlier than the row's first time is the next morning's" {
  tab = open_rows(["7,2026-11-02,08:00,17:00,06:00,08:02"], headings: with_overtime)
  expect shifts(tab)
    == ["7|Mon 2 Nov|08:00|17:00|Same day|9h|2", "7|Tue 3 Nov|06:00|08:02|Same day|2h 02m|2"]
}
