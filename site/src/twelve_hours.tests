// What the page says of times that may be on a 12-hour clock.
import test_tabs { BrowserTab, css, role }
import ./page_helpers { ledger, open_export, warnings }

with test_tabs

const warning =
  "Every punch is from 1:00 to 12:59. If these are 12-hour times, the hours are wrong."

test "times from 1:00 to 12:59 are read as they stand, with a warning" {
  (times, worked) = each(("7:30,3:15", "19h 45m"), ("1:00,12:59", "11h 59m"))
  tab = open_export("Badge,Date,In,Out\n7,2026-11-02,{times}")
  expect tab.has_text(css(".summary"), "· {worked} worked") and warnings(tab) == [warning]
}

test "one punch outside 1:00 to 12:59 is enough for no warning" {
  times = each("7:30 AM,3:15 PM", "7:30,13:00", "0:59,9:00")
  tab = open_export("Badge,Date,In,Out\n7,2026-11-02,{times}")
  expect ledger(tab) == ["2", "2 × 1", "0"] and warnings(tab) == []
}

const separate_halves = "Badge,Date,In,AM/PM,Out,AM/PM\n7,2026-11-02,8:00,AM,10:00,PM"

test "AM and PM in columns of their own aren't read, so the page and the sheet warn" {
  tab = open_export(separate_halves)
  expect tab.has_text(css(".summary"), "· 2h worked") and warnings(tab) == [warning]
  expect tab.is_visible("These checks found nothing")
  tab.click(role(:tab, "Questions"))
  expect tab.texts(css("article p")).has(warning)
}

test "the warning can be printed and saved though there's no finding" {
  tab = open_export(separate_halves)
  tab.click(role(:tab, "Questions"))
  expect not tab.is_disabled("Print the questions") and tab.is_disabled("Save their source rows")
  tab.click("Save them as text")
  saved = tab.downloads()[0].body.utf8_lossy()
  expect saved.lines() == [
    "Questions for factory management",
    "",
    "About punches.csv, checked against 8h a day plus 2h overtime · 60h a week from Monday · 11h rest · 6 days in a row.",
    "A finding is a reason to ask a question. It is not proof of fraud.",
    warning,
    "",
    "There are no questions on this sheet.",
  ]

  tab.click("Print the questions")
  tab.set_printing(true)
  for line in saved.lines()[1..] {
    expect line.is_empty() or tab.is_visible(css("article p", text: line))
  }
}
