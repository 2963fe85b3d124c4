// Nights in a row for each day, and the date that one with no arrival is put on.
import test_tabs { css }
import ../page_helpers { drop, ledger, open_rows, shifts, titles, two_pairs, unpaired }

with test_tabs

test "a night shift may be in one row or in two" {
  tab = open_rows(["7,2026-11-02,22:00,06:00", "7,2026-11-03,22:00,", "7,2026-11-04,,06:00"])
  expect ledger(tab) == ["4", "2 × 2", "0"]
  expect tab.has_text(css(".summary"), "· 16h worked")
  expect shifts(tab)
    == ["7|Mon 2 Nov|22:00|06:00|Overnight|8h|2", "7|Tue 3 Nov|22:00|06:00|Overnight|8h|3, 4"]
}

test "a night with no arrival doesn't cut short the night before it" {
  tab = open_rows(["7,2026-11-02,20:00,09:00", "7,2026-11-03,,06:00"])
  expect titles(tab) == ["1 working day over 10h", "1 punch with no partner"]
  expect shifts(tab) == ["7|Mon 2 Nov|20:00|09:00|Overnight|13h|2"]
  expect unpaired(tab) == ["7|Wed 4 Nov|06:00|No arrival|3|7,2026-11-03,,06:00"]
}

test "a night with no arrival goes to the next morning with all of its times" {
  tab = open_rows(
    ["7,2026-11-02,21:00,01:05,01:30,06:04", "7,2026-11-03,,01:00,01:35,06:01"],
    headings: two_pairs,
  )
  expect unpaired(tab) == ["7|Wed 4 Nov|01:00|No arrival|3|7,2026-11-03,,01:00,01:35,06:01"]
  expect shifts(tab) == [
    "7|Mon 2 Nov|21:00|01:05|Overnight|4h 05m|2",
    "7|Tue 3 Nov|01:30|06:04|Same day|4h 34m|2",
    "7|Wed 4 Nov|01:35|06:01|Same day|4h 26m|3",
  ]
}

test "a row with no arrival keeps its date if it isn't inside the row before" {
  tab = open_rows(["7,2026-11-02,20:00,", "7,2026-11-03,,06:00"])
  expect shifts(tab) == ["7|Mon 2 Nov|20:00|06:00|Overnight|10h|2, 3"]
  time = each("06:00", "09:00")
  drop(tab, "Badge,Date,In,Out\n7,2026-11-02,20:00,06:00\n7,2026-11-03,,{time}")
  expect unpaired(tab)[0].starts_with("7|Tue 3 Nov|{time}|")
}
