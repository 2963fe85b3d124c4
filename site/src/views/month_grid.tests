import test_tabs { css, role }
import ../page_helpers { long_week, open_export, open_rows, table_rows }

with test_tabs

test "the month has each badge's totals, and a tile for each date" {
  tab = open_export("{long_week}\n7,10/11/2026,22:00,06:00\n9,10/11/2062,08:01,09:01")
  tab.click(role(:tab, "Month"))
  expect table_rows(tab, ".month", 6) == ["7||73h 30m|13h 30m|65h 30m|4", "9||1h|0h|1h|2"]

  // The dates run from the 2nd to the night shift's end on the 11th, and the mistyped year adds
  // one.
  expect tab.count(css(".tile")) == 2 * 11
  expect tab.count(css(".tile.over")) == 2 and tab.count(css(".tile.pattern")) == 0
  expect tab.attribute(css(".tile.over:nth-child(2)"), "aria-label")
    == "Tue 3 Nov: 14h 30m, over the limit"
  expect tab.attribute(css(".tile.regular:nth-child(9)"), "aria-label") == "Tue 10 Nov: 8h"
  expect tab.attribute(css(".tile.unpaired:first-child"), "aria-label")
    == "Mon 2 Nov: no shift, unpaired punch"
}

test "only the days that are in a pattern are marked, and a day at the limit isn't over it" {
  var text = "Badge,Date,In,Out\n7,2026-11-07,07:51,17:51\n"
  for day in 2..=6 { text.add("7,2026-11-0{day},08:00,17:0{day}\n") }
  tab = open_export(text)
  tab.click(role(:tab, "Month"))
  expect tab.count(css(".tile.pattern")) == 5
  expect tab.attribute(css(".tile:last-child"), "aria-label") == "Sat 7 Nov: 10h"
}

test "a longest week is red only if that week is over the limit" {
  var text: Text = long_week
  for day in 2..=12 by 2 { text.add("\n8,{day}/11/2026,08:00,20:00") }
  tab = open_export(text)
  tab.click(role(:tab, "Month"))
  expect table_rows(tab, ".month", 6)[1].starts_with("8||72h|24h|48h|")
  expect tab.texts(css(".month .danger")) == ["65h 30m"]
}

test "a pattern is marked on its tiles even if its punches are unpaired" {
  rows = List.filled_by(12, badge => "{badge},2026-11-02,,17:03")
  tab = open_rows(rows + ["20,2026-11-02,,18:04"])
  tab.click(role(:tab, "Month"))
  expect tab.count(css(".tile.pattern")) == 12 and tab.count(css(".tile.unpaired")) == 13
}

test "the Overtime column sorts by length" {
  tab = open_export("""
    Badge,Date,In,Out
    7,2026-11-02,08:00,18:00
    8,2026-11-02,04:00,22:00
    9,2026-11-02,08:00,16:45
    """)

  tab.click(role(:tab, "Month"))
  tab.click(css("th button", text: "Overtime"))
  expect tab.texts(css(".month td:nth-child(4)")) == ["45m", "2h", "10h"]
}
