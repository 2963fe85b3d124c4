// What the page says of times that may be on a 12-hour clock.
import test_tabs { BrowserTab, css, role }
import ./page_helpers { open_export }

with test_tabs

const warning =
  "Every punch is from 1:00 to 12:59. If these are 12-hour times, the hours are wrong."

fn warnings(tab: BrowserTab) -> List<Text> { tab.texts(css(".caveats p")) }

test "times from 1:00 to 12:59 are read as they stand, with a warning" {
  (times, worked) = each(("7:30,3:15", "19h 45m"), ("1:00,12:59", "11h 59m"))
  tab = open_export("Badge,Date,In,Out\n7,2026-11-02,{times}")
  expect tab.has_text(css(".summary"), "· {worked} worked") and warnings(tab) == [warning]
}

test "one punch outside those hours is enough for no warning" {
  times = each("7:30 AM,3:15 PM", "7:30,13:00", "0:59,9:00")
  tab = open_export("Badge,Date,In,Out\n7,2026-11-02,{times}")
  expect tab.texts(css(".ledger b")) == ["2", "2 × 1", "0"] and warnings(tab) == []
}

const separate_halves = "Badge,Date,In,AM/PM,Out,AM/PM\n7,2026-11-02,8:00,AM,10:00,PM"

test "AM and PM in columns of their own aren't read, so the page and the sheet warn" {
  tab = open_export(separate_halves)
  expect tab.has_text(css(".summary"), "· 2h worked") and warnings(tab) == [warning]
  expect tab.is_visible("These checks found nothing")
  tab.click(role(:tab, "Questions"))
  expect tab.texts(css("article p")).has(warning)
}
