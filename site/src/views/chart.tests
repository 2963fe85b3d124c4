import test_tabs { css }
import ../page_helpers { export_of_punches, open_export, open_finding, table_rows, titles }
import ../troubled_month { troubled_month }

with test_tabs

fn bar(description: Str) -> Text { ".slot[aria-label='{description}']" }

test "a pile-up is drawn against the limit" {
  // Twelve days last from 9h 55m to 9h 58m, three of each. One lasts 9h 50m, and two 10h 01m.
  var text = "Badge,Date,In,Out\n20,2026-11-02,08:00,17:50\n21,2026-11-02,08:00,18:01\n22,2026-11-02,08:00,18:01\n"
  for i in 0..12 { text.add("{i},2026-11-{10 + i},08:00,17:{55 + i % 4}\n") }
  tab = open_export(text)

  expect titles(tab) == ["Departures pile up just below 10h", "2 working days over 10h"]
  expect tab.texts(css(".account")) == [
    "12 working days end in the last 10 minutes up to the daily overtime limit. That compares with 1 in the 10 minutes before, and 2 in the 10 minutes after.",
  ]
  expect tab.texts(css(".bar b")) == ["3", "9"] and tab.count(css(".bar")) == 4
  expect tab.attribute(css(".slot.limit"), "aria-label") == "9h 56m to 10h: 9"
  expect tab.attribute(css("{bar("9h 51m to 9h 55m: 3")} .bar"), "style") == "height: 33.3%;"
  expect tab.count(css(".limit + {bar("10h 01m to 10h 05m: 2")}")) == 1
}

test "a fixed minute is drawn among everyone's arrivals" {
  var text = "Badge,Date,In,Out\n9,2026-11-02,08:00,17:01\n9,2026-11-03,07:57,17:02\n"
  for day in 2..=6 { text.add("7,2026-11-0{day},08:00,17:{5 * day}\n") }
  tab = open_export(text)

  expect titles(tab)
    == ["Day after day, arrivals at exactly 08:00", "Times that keep ending in 0 or 5"]
  expect tab.has_text(css(".account"), "For 1 badge, 5 of 5 working days begin at 08:00")
  expect tab.texts(css(".rule")) == ["07:40", "07:50", "08:00", "08:10", "08:20"]
  expect tab.count(css(".dot.flagged[style*='bottom: 50%']")) == 5
  expect tab.attribute(css(".dot:not(.flagged)"), "style") == "left: 30%; bottom: 42.5%;"
  expect table_rows(tab, ".source-rows", 5)[4] == "7|Fri 6 Nov|08:00 In|8|7,2026-11-06,08:00,17:30"

  open_finding(tab, "Times that keep ending in 0 or 5")
  expect tab.has_text(css(".account"), "For 1 badge, 10 of 10 punches")
  expect tab.texts(css(".bar b")) == ["5", "1", "1", "1", "1", "1"]
}

test "a crowd at midnight is drawn with the minutes on both sides of it" {
  var text = "Badge,Date,In,Out\n20,2026-11-02,15:00,23:58\n20,2026-11-03,15:00,23:58\n"
  for i in 0..12 { text.add("{i},2026-11-02,15:{10 + i},24:00\n") }

  // An arrival in the same minutes isn't drawn among the departures.
  text.add("21,2026-11-02,23:58,06:01\n")
  tab = open_export(text)

  expect titles(tab) == ["12 departures in one minute, at 00:00"]
  expect tab.has_text(css(".account"), "On Tue 3 Nov, 12 badges punched at 00:00")
  expect tab.count(css(bar("23:58: 1"))) == 1 and tab.count(css(bar("00:00: 12"))) == 1
}

test "the queue beside a crowd can be counted without a mouse" {
  var text = "Badge,Date,In,Out\n20,2026-11-02,08:00,17:01\n"
  for i in 0..12 { text.add("{i},2026-11-02,08:{10 + i},17:03\n") }
  tab = open_export(text)

  tab.press_in("Show the counts", "enter")
  expect tab.texts(css("figure li")) == ["17:01: 1", "17:03: 12"]
}

test "in every kind of finding, the keyboard reaches each count that a tooltip gives" {
  set_time_limit(120s)
  tab = open_export(export_of_punches(troubled_month()))
  for title in titles(tab) {
    open_finding(tab, title)
    tips = List.filled_by(tab.count(css("figure [data-tip]")), i => {
      tab.attribute(css("figure [data-tip]:nth-child({i + 1})"), "data-tip")
        else panic("it has one")
    })

    if not tips.is_empty() { tab.press_in("Show the counts", "enter") }
    expect tab.texts(css("figure li")) == tips.filter(tip => not tip.ends_with(": 0"))
  }
}
