import test_tabs { css }
import ../page_helpers { drop, long_week, open_export, table_rows, titles }

with test_tabs

test "the findings follow the auditor's limits, which outlast a reload as the file doesn't" {
  tab = open_export(long_week)
  tab.click("Show rows of 7, Wed 4 Nov")
  tab.click("Set limits")
  tab.type("Regular hours a day", "9")
  tab.type("Most overtime hours a day", "2.5")
  tab.type("Most hours a week", "72")
  tab.type("The week begins on", "Saturday")
  tab.type("Hours of rest between days", "8")
  tab.type("Most days in a row", "13")
  tab.type("Unpaid meal, in minutes", "30")
  tab.type("Longest shift, in hours", "22")
  tab.click("Apply")
  expect titles(tab) == ["2 working days over 11h 30m", "1 punch with no partner"]
  expect table_rows(tab, ".cases", 4)
    == ["9|Tue 3 Nov|21h 30m|Show rows", "7|Tue 3 Nov|14h|Show rows"]
  expect tab.texts(css("#source-rows")) == ["Source rows"]

  tab.reload()
  expect tab.is_visible("Try a sample month")
  drop(tab, long_week)
  expect tab.texts(css(".limits > span")) == [
    "Your limits: 9h a day plus 2h 30m overtime · 72h a week from Saturday · 8h rest · 13 days in a row · 30m unpaid meal",
  ]
}

test "limits that are blank, out of range or canceled change nothing" {
  tab = open_export(long_week)
  before = titles(tab)
  tab.click("Set limits")
  tab.type("Most hours a week", "")
  tab.click("Apply")
  expect tab.is_visible("Fill in every limit.")
  tab.type("Most hours a week", "999")
  tab.click("Apply")
  tab.type("Most hours a week", "80")
  tab.type("Longest shift, in hours", "10")
  tab.click("Apply")
  expect tab.has_text(css("dialog .alert"), "The longest shift has to be more")
  tab.click("Cancel")
  expect titles(tab) == before and tab.has_text(css(".limits"), "Example limits")
  tab.click("Set limits")
  expect tab.value("Most hours a week").to_float() == 60.0
}

test "a stray click beside the form doesn't lose the limits that were typed" {
  tab = open_export(long_week)
  tab.click("Set limits")
  tab.type("Most hours a week", "72")
  tab.point_at(css("dialog"), -20.0, 20.0)
  tab.pointer_down()
  tab.pointer_up()
  expect tab.count(css("dialog")) == 1 and tab.value("Most hours a week").to_float() == 72.0
  tab.press("escape")
  expect tab.count(css("dialog")) == 0
}
