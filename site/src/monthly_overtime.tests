import test_tabs { BrowserTab, css, open_tab, role }
import ./page_helpers {
  drop, open_export, open_finding, set_meal, set_monthly_limit, set_timetable, table_rows, titles,
}

with test_tabs

const month_end = """
  Badge,Date,In,Out
  7,2026-11-29,08:00,10:00
  7,2026-11-30,07:50,19:00
  7,2026-12-01,08:00,19:00
  """

fn monthly_titles(tab: BrowserTab) -> List<Text> {
  titles(tab).filter(title => title.contains("of overtime"))
}

fn overtime_column(tab: BrowserTab) -> List<Text> {
  tab.click(role(:tab, "Month"))
  cells = tab.texts(css(".month td:nth-child(4)"))
  tab.click(role(:tab, "Findings"))
  cells
}

test "a month is over its limit, over it only if waiting counts, or not checked" {
  set_time_limit(120s)
  tab = open_export(month_end)
  set_meal(tab)
  set_timetable(tab, rest_day: "Sunday")
  for (hours, title, amount) in [
    ("3.5", "1 badge over 3h 30m of overtime in Nov 2026", "4h"),
    ("4", "1 badge over 4h of overtime in Nov 2026 only if waiting counts", "4h 10m"),
  ] {
    set_monthly_limit(tab, hours)
    expect monthly_titles(tab) == [title]
    open_finding(tab, title)
    expect table_rows(tab, ".cases", 4) == ["7|Sun 29 Nov to Mon 30 Nov|{amount}|Show rows"]
    expect tab.count(css(".source-rows samp")) == 4
    expect overtime_column(tab) == ["6h"]
  }

  set_monthly_limit(tab, "")
  expect monthly_titles(tab) == [] and not tab.has_text(css(".limits"), "a month")
  expect overtime_column(tab) == ["6h"]
}

test "each month lists its own badges, largest first, and a limit of 0 isn't blank" {
  tab = open_export("""
    Badge,Date,In,Out
    7,2026-12-02,08:01,16:02
    7,2027-11-02,08:01,16:31
    8,2026-11-02,08:01,17:01
    8,2026-11-03,08:01,16:01
    9,2026-11-30,22:01,08:01
    """)

  set_monthly_limit(tab, "0")
  expect titles(tab) == [
    "2 badges over 0h of overtime in Nov 2026",
    "1 badge over 0h of overtime in Dec 2026",
    "1 badge over 0h of overtime in Nov 2027",
  ]
  expect table_rows(tab, ".cases", 4) == ["9|Mon 30 Nov|2h|Show rows", "8|Mon 2 Nov|1h|Show rows"]
}

test "the monthly limit outlasts a reload, is on the questions, and can't be over 300" {
  tab = open_export(month_end)
  set_monthly_limit(tab, "300")
  tab.reload()
  drop(tab, month_end)
  tab.click("Set limits")
  expect tab.value("Most overtime hours a month").to_float() == 300.0
  tab.type("Most overtime hours a month", each("301", "-1", "many"))
  tab.click("Apply")
  expect tab.count(css("dialog")) == 1
  tab.click("Cancel")

  tab.click(role(:tab, "Questions"))
  tab.click("Save them as text")
  for text in [tab.texts(css("article")).join(" "), tab.downloads()[0].body.utf8_lossy()] {
    expect text.contains("6 days in a row · 300h overtime a month.")
  }
}

test "limits that were saved before there was a monthly one open with it blank" {
  tab = open_tab("/")
  tab.store(
    :local,
    "limits",
    `{"regular_day":540,"daily_overtime":120,"week":3600,"rest":660,"days_in_a_row":6,"meal_break":30,"longest_shift":1200,"week_start":"saturday"}`,
  )
  tab.reload()
  drop(tab, month_end)
  expect tab.texts(css(".limits > span")) == [
    "Your limits: 9h a day plus 2h overtime · 60h a week from Saturday · 11h rest · 6 days in a row · 30m unpaid meal",
  ]
  tab.click("Set limits")
  expect tab.value("Most overtime hours a month") == ""
}

test "a badge's timeline fits a phone, though the month's title is long" {
  tab = open_export(month_end)
  set_timetable(tab)
  set_monthly_limit(tab, "3.1")
  tab.resize(390, 800)
  tab.click(role(:tab, "Month"))
  tab.click("Badge 7")
  expect tab.has_text(css(".tags"), "of overtime in Nov 2026 only if waiting counts")
  expect not tab.overflows_horizontally(css("dialog"))
}
