// Work, and traces of work, on the timetable's rest days and holidays.
import test_tabs { css, role }
import ./page_helpers {
  file_hours, ledger, open_export, open_finding, open_sample, set_meal, set_timetable, table_rows,
  titles,
}

with test_tabs

const weekend = """
  Badge,Date,In,Out
  7,2026-11-07,21:00,06:00
  8,2026-11-08,07:52,
  9,2026-11-08,08:00,12:00
  9,2026-11-10,08:00,17:00
  """

test "days that begin on a rest day or holiday are reported, and so are lone punches" {
  tab = open_export(weekend)
  set_meal(tab)
  set_timetable(tab, rest_day: "Sunday", holidays: "2026-11-10")
  expect file_hours(tab) == "20h worked · 0h waiting"
  expect titles(tab) == [
    "2 working days on a rest day or holiday",
    "1 unpaired punch on a rest day or holiday",
    "1 punch with no partner",
  ]
  expect table_rows(tab, ".cases", 4) == ["9|Tue 10 Nov|8h|Show rows", "9|Sun 8 Nov|4h|Show rows"]
  open_finding(tab, "1 unpaired punch on a rest day or holiday")
  expect table_rows(tab, ".source-rows", 5) == ["8|Sun 8 Nov|07:52 In|3|8,2026-11-08,07:52,"]

  tab.click(role(:tab, "Month"))
  expect table_rows(tab, ".month", 6) == ["7||8h|0h|8h|0", "8||0h|0h|0h|2", "9||12h|12h|8h|1"]
  expect tab.count(css(`.tile[style*="100%"]`)) == 2
  expect tab.texts(css(".dates .closed")) == ["8", "10"] and tab.count(css(".tile.closed")) == 3 * 2
  expect tab.attribute(css(".tile.unpaired"), "aria-label")
    == "Sun 8 Nov: no shift, rest day or holiday, unpaired punch"
}

test "every sort of unpaired punch counts by its own date, but double taps and overlaps don't" {
  tab = open_export("""
    Badge,Date,In,Out,In,Out
    1,2026-11-08,08:00,17:02,17:00,21:00
    2,2026-11-08,07:51,,,
    2,2026-11-08,07:52,16:00,,
    3,2026-11-08,,13:03,,
    4,2026-11-08,13:04,13:04,,
    5,2026-11-07,08:05,06:05,,
    6,2026-11-09,08:06,,,
    """)

  set_timetable(tab, rest_day: "Sunday")
  open_finding(tab, "3 unpaired punches on a rest day or holiday")
  expect table_rows(tab, ".source-rows", 5).map(row => row.split('|').list()[..3].join("|"))
    == ["3|Sun 8 Nov|13:03 Out", "4|Sun 8 Nov|13:04 In and out", "5|Sun 8 Nov|06:05 Out"]
  expect titles(tab).has("3 punches with no partner")
  expect titles(tab).has("1 departure over 20h after arriving")
}

test "the sample keeps its punches under a timetable, and clearing that brings all else back" {
  set_time_limit(120s)
  tab = open_sample()
  before = titles(tab)
  set_timetable(tab, starts: "08:00, 21:00", finishes: "", rest_day: "Sunday")
  expect ledger(tab) == ["4,528", "2 × 2,259", "10"]

  // These add up to the 9,930h 34m below.
  expect file_hours(tab) == "9,799h 17m worked · 131h 17m waiting"
  open_finding(tab, "3 working days on a rest day or holiday")
  expect tab.texts(css(".cases td:nth-child(2)")) == List.filled(3, "Sun 22 Nov")

  tab.click("Set timetable")
  tab.click("Clear timetable")
  expect file_hours(tab) == "9,930h 34m worked" and titles(tab) == before
}
