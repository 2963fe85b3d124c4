// 00:00 in a row for a day, where it may only be filling an empty cell.
import test_tabs { css }
import ../page_helpers { ledger, open_rows, titles, warnings }

with test_tabs

test "12:00 AM in an empty cell isn't taken for a departure" {
  tab = open_rows(["7,2026-11-02,8:00 AM,12:00 AM", "7,2026-11-03,8:00 AM,5:00 PM"])
  expect ledger(tab) == ["3", "2 × 1", "1"] and titles(tab) == ["1 punch with no partner"]
  expect warnings(tab) == ["1 line couldn't be read in full."]
}

test "a date and 00:00 in an empty cell aren't taken for an arrival" {
  tab = open_rows(
    ["7,2026-11-02 00:00,2026-11-02 17:00", "7,2026-11-03 08:00,2026-11-03 17:00"],
    headings: "Badge,In,Out",
  )
  expect ledger(tab) == ["3", "2 × 1", "1"] and titles(tab) == ["1 punch with no partner"]
}

test "00:00 among a day's plain punch times isn't a punch" {
  tab = open_rows(
    ["7,2026-11-02,08:00,00:00", "7,2026-11-03,08:00,17:00"],
    headings: "Badge,Date,Punch 1,Punch 2",
  )
  tab.click("Assume that they alternate in and out")
  expect ledger(tab) == ["3", "2 × 1", "1"] and tab.has_text(css(".summary"), "· 9h worked")
}
