// What the page shows once a timetable has bells.
import test_tabs { BrowserTab, css, role }
import ./page_helpers {
  export_of_rows, file_hours, ledger, open_export, open_finding, open_rows, save_days, set_meal,
  set_timetable, shifts, table_rows, titles,
}

with test_tabs

const three_days = """
  Badge,Date,In,Out
  7,2026-11-02,07:50,19:05
  7,2026-11-03,07:50,19:20
  7,2026-11-04,08:00,19:00
  """

fn open_with_bells(text: Str) -> BrowserTab {
  tab = open_export(text)
  set_meal(tab)
  set_timetable(tab)
  tab
}

test "waiting is shown beside the hours worked, and the shift keeps its punches" {
  (row, hours, shift) = each(
    ("07:45,17:15", "8h worked · 30m waiting", "07:45|17:15|Same day|9h 30m"),
    ("07:44,17:16", "8h 32m worked · 0h waiting", "07:44|17:16|Same day|9h 32m"),
  )

  tab = open_with_bells("Badge,Date,In,Out\n7,2026-11-02,{row}")
  expect file_hours(tab) == hours
  expect shifts(tab) == ["7|Mon 2 Nov|{shift}|2"]
}

test "each long day is in one of the two findings, which open onto their rows" {
  tab = open_export(three_days)
  set_meal(tab)
  expect file_hours(tab) == "30h 45m worked" and titles(tab) == ["2 working days over 10h"]
  set_timetable(tab)
  expect file_hours(tab) == "30h 20m worked · 25m waiting"
  expect titles(tab) == ["1 working day over 10h", "1 working day over 10h only if waiting counts"]
  expect table_rows(tab, ".cases", 4) == ["7|Tue 3 Nov|10h 20m|Show rows"]

  open_finding(tab, "1 working day over 10h only if waiting counts")
  expect table_rows(tab, ".cases", 4) == ["7|Mon 2 Nov|10h 15m|Show rows"]
  expect tab.texts(css(".source-rows samp")) == List.filled(2, "7,2026-11-02,07:50,19:05")
  expect tab.has_text(css(".question"), "work, or attend meetings, before the start bell")
}

test "Month and the timeline go by the totals, and the timeline gives each day's waiting" {
  tab = open_with_bells(three_days)
  tab.click(role(:tab, "Month"))
  expect table_rows(tab, ".month", 6) == ["7||30h 20m|6h 20m|30h 20m|2"]
  expect tab.attribute(css(".tile.over"), "aria-label") == "Tue 3 Nov: 10h 20m, over the limit"

  tab.click("Badge 7")
  expect tab.texts(css(":is(.total, .waiting)"))
    == ["30h 20m", "10h", "15m waiting", "10h 20m", "10m waiting", "10h"]
  expect tab.texts(css(".total.danger")) == ["10h 20m"]
}

test "a week that's over only with its waiting isn't red" {
  rows = List.filled_by(6, i => "7,2026-11-0{2 + i},07:5{1 + i},19:0{1 + i}")
  tab = open_with_bells(export_of_rows(rows))
  expect file_hours(tab) == "60h worked · 1h waiting"
  tab.click(role(:tab, "Month"))
  tab.click("Badge 7")
  expect tab.texts(css("b.total")) == ["60h"] and tab.count(css("main .danger")) == 0
}

test "a day that's all waiting is still shown as a shift" {
  tab = open_export("Badge,Date,In,Out\n7,2026-11-02,07:50,08:05")
  set_timetable(tab, finishes: "07:55")
  expect file_hours(tab) == "0h worked · 15m waiting"
  tab.click(role(:tab, "Month"))
  expect tab.attribute(css(".tile.regular"), "aria-label") == "Mon 2 Nov: 0h"
  tab.click("Badge 7")
  expect tab.texts(css(":is(.total, .waiting)")) == ["0h", "0h", "15m waiting"]
}

test "a day whose breaks are out of order waits only at its first arrival and last departure" {
  tab = open_rows(
    ["7,2026-11-02,07:50,12:01,12:31,10:02,10:17,19:05"],
    headings: "Badge,Date,In,Lunch Out,Lunch In,Tea Out,Tea In,Out",
  )
  set_meal(tab)
  set_timetable(tab, finishes: "19:00")
  expect ledger(tab) == ["6", "2 × 3", "0"] and file_hours(tab) == "10h worked · 15m waiting"
  expect titles(tab) == ["1 working day over 10h only if waiting counts"]
  tab.click(role(:tab, "Month"))
  expect save_days(tab) == ["7,2026-11-02,07:50,19:05,11:15,10:00,0:15,2:00"]
}
