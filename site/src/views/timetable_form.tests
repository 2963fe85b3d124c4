import test_tabs { css, role }
import ../page_helpers { drop, open_export, set_timetable, titles }

with test_tabs

const early_day = "Badge,Date,In,Out\n7,2026-11-02,07:50,18:00"
const stated = "start bell at 08:00 · finish bells at 17:00, 19:00 · 15 minutes' grace"

test "the timetable outlasts another file, but not a reload" {
  tab = open_export(early_day)
  expect titles(tab) == ["1 working day over 10h"] and tab.count(css(".timetable")) == 0
  set_timetable(tab)
  expect titles(tab) == ["1 working day over 10h only if waiting counts"]

  drop(tab, early_day, name: "other.csv")
  expect titles(tab) == ["1 working day over 10h only if waiting counts"]
  expect tab.texts(css(".timetable")) == ["Timetable: {stated} · no rest days · no holidays"]

  tab.reload()
  drop(tab, early_day)
  expect titles(tab) == ["1 working day over 10h"] and tab.count(css(".timetable")) == 0
}

test "a bad entry is refused with the reason, and the timetable stays as it was" {
  set_time_limit(120s)
  (field, entry, reason) = each(
    ("Start bells", "25:00", "“25:00” isn't a time of day."),
    ("Finish bells", "25:00", "“25:00” isn't a time of day."),
    ("Holidays", "2026-02-30", "“2026-02-30” isn't a date that exists"),
    ("Grace, in minutes", "61", "from 0 to 60"),
  )

  tab = open_export(early_day)
  set_timetable(tab)
  before = tab.texts(css(".timetable"))
  tab.click("Set timetable")
  tab.click("Monday")
  tab.type(field, entry)
  tab.click("Apply")
  expect tab.has_text(css("dialog .alert"), reason)
  tab.click("Cancel")
  expect tab.texts(css(".timetable")) == before
}

test "clearing the timetable empties its lists, and puts the grace back to 15" {
  tab = open_export(early_day)
  tab.click("Set timetable")
  expect tab.value("Grace, in minutes") == "15" and tab.count(css(".chip")) == 0
  tab.type("Start bells", "08:00")
  tab.type("Grace, in minutes", "10")
  tab.click("Apply")
  tab.click("Set timetable")
  expect tab.value("Grace, in minutes") == "10" and tab.count(css(".chip")) == 1
  tab.click("Clear timetable")
  expect titles(tab) == ["1 working day over 10h"] and tab.count(css(".timetable")) == 0
  tab.click("Set timetable")
  expect tab.value("Grace, in minutes") == "15" and tab.count(css(".chip")) == 0
}

test "the printed and saved questions state the timetable, with each entry once" {
  tab = open_export(early_day)
  set_timetable(tab, starts: "08:00, 8:00", rest_day: "Sunday", holidays: "2026-11-10, 2026-11-10")
  tab.click(role(:tab, "Questions"))
  tab.click("Save them as text")
  line = "The factory's timetable: {stated} · rest day on Sunday · holiday on 10 Nov 2026."
  expect tab.texts(css("article > p"))[1] == line
  expect tab.downloads()[0].body.utf8_lossy().lines().has(line)
}
