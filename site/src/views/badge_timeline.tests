import test_tabs { css, role }
import ../page_helpers { drop, open_export, small_export, table_rows }

with test_tabs

test "a badge's shifts are drawn to scale, and a lone arrival gets no bar" {
  tab = open_export("""
    Badge,Date,In,Out
    7,2026-11-07,08:00,19:00
    7,2026-11-08,23:00,03:00
    7,2026-11-09,13:00,
    9,2026-11-07,06:00,12:00
    """)
  tab.click(role(:tab, "Month"))
  tab.click("Badge 7")

  // The lanes run for twenty hours, from 08:00 to 04:00.
  expect tab.texts(css(".shift")) == ["08:00–19:00", "23:00–03:00"]
  expect tab.attribute(css(".shift", text: "23:00–03:00"), "style") == "left: 75%; width: 20%;"
  expect tab.attribute(css(".lone"), "style") == "left: 25%;"
  expect tab.texts(css(".total")) == ["15h", "11h", "4h", "0h", "–"]
  expect tab.texts(css(".total.danger")) == ["11h"]
  expect tab.texts(css(".tags span")) == ["1 working day over 10h", "1 punch with no partner"]
  expect table_rows(tab, "dialog", 5).size == 5

  tab.click("Close")
  expect tab.count(css(".shift")) == 0
}

test "a new file closes the old one's badge" {
  tab = open_export(small_export)
  tab.click(role(:tab, "Month"))
  tab.click("Badge 9")
  expect tab.count(css("dialog")) == 1
  drop(tab, "Badge,Date,In,Out\n7,2026-11-07,08:00,19:00", onto: "dialog h2")
  expect tab.count(css("dialog")) == 0
}
