// Nights in a row for each day, and the dates of a row that doesn't begin with an arrival.
import test_tabs { css, role }
import ../page_helpers {
  drop, ledger, open_rows, save_days, search, shifts, table_rows, titles, two_pairs, unpaired,
}

with test_tabs

test "a night shift may be in one row or in two" {
  tab = open_rows(["7,2026-11-02,22:00,06:00", "7,2026-11-03,22:00,", "7,2026-11-04,,06:00"])
  expect ledger(tab) == ["4", "2 × 2", "0"]
  expect tab.has_text(css(".summary"), "· 16h worked")
  expect shifts(tab)
    == ["7|Mon 2 Nov|22:00|06:00|Overnight|8h|2", "7|Tue 3 Nov|22:00|06:00|Overnight|8h|3, 4"]
}

test "a night with no arrival doesn't cut short the night before it" {
  tab = open_rows(["7,2026-11-02,20:00,09:00", "7,2026-11-03,,06:00"])
  expect titles(tab) == ["1 working day over 10h", "1 punch with no partner"]
  expect shifts(tab) == ["7|Mon 2 Nov|20:00|09:00|Overnight|13h|2"]
  expect unpaired(tab) == ["7|Wed 4 Nov|06:00|No arrival|3|7,2026-11-03,,06:00"]
}

test "a night with no arrival goes to the next morning with all of its times" {
  tab = open_rows(
    ["7,2026-11-02,21:00,01:05,01:30,06:04", "7,2026-11-03,,01:00,01:35,06:01"],
    headings: two_pairs,
  )
  expect unpaired(tab) == ["7|Wed 4 Nov|01:00|No arrival|3|7,2026-11-03,,01:00,01:35,06:01"]
  expect shifts(tab) == [
    "7|Mon 2 Nov|21:00|01:05|Overnight|4h 05m|2",
    "7|Tue 3 Nov|01:30|06:04|Same day|4h 34m|2",
    "7|Wed 4 Nov|01:35|06:01|Same day|4h 26m|3",
  ]
}

test "a row with no arrival keeps its date if it isn't inside the row before" {
  tab = open_rows(["7,2026-11-02,20:00,", "7,2026-11-03,,06:00"])
  expect shifts(tab) == ["7|Mon 2 Nov|20:00|06:00|Overnight|10h|2, 3"]
  time = each("06:00", "09:00")
  drop(tab, "Badge,Date,In,Out\n7,2026-11-02,20:00,06:00\n7,2026-11-03,,{time}")
  expect unpaired(tab)[0].starts_with("7|Tue 3 Nov|{time}|")
}

test "nights with no arrival move one after another, though the file has the last first" {
  rows: List<Text> = [
    "7,2026-11-04,,01:10,01:40,06:10", "7,2026-11-03,,01:05,01:35,06:05",
    "7,2026-11-02,21:00,01:00,01:30,06:00",
  ]
  tab = open_rows(rows, headings: two_pairs)
  lone: List<Text> = [
    "7|Wed 4 Nov|01:05|No arrival|3|{rows[1]}",
    "7|Thu 5 Nov|01:10|No arrival|2|{rows[0]}",
  ]
  expect shifts(tab).size == 4 and unpaired(tab) == lone

  // The search goes by the punch's date, and not by the one in its line.
  search(tab, "4 Nov")
  expect table_rows(tab, "main", 6) == [lone[0]]

  tab.click(role(:tab, "Month"))
  expect save_days(tab) == [
    "7,2026-11-02,21:00,06:00,9:00,8:30,0:00,0:30",
    "7,2026-11-03,01:35,06:05,4:30,4:30,0:00,0:00",
    "7,2026-11-04,01:40,06:10,4:30,4:30,0:00,0:00",
  ]
}

test "in a row that begins with its departure, an arrival up to 12 hours before stays on that date" {
  (departure, length) = each(("17:00", "9h"), ("20:00", "12h"))
  tab = open_rows(["7,2026-11-02,{departure},08:00"], headings: "Badge,Date,Out,In")
  expect shifts(tab) == ["7|Mon 2 Nov|08:00|{departure}|Same day|{length}|2"]
}

test "in a row that begins with its departure, an arrival over 12 hours before is the next day's" {
  tab = open_rows(["7,2026-11-02,20:01,08:00"], headings: "Badge,Date,Out,In")
  expect ledger(tab) == ["2", "2 × 0", "2"]
  expect unpaired(tab) == [
    "7|Mon 2 Nov|20:01|No arrival|2|7,2026-11-02,20:01,08:00",
    "7|Tue 3 Nov|08:00|No departure|2|7,2026-11-02,20:01,08:00",
  ]
}
