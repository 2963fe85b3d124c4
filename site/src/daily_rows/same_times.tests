// A row that gives the same time as an arrival and as its departure.
import test_tabs { css, role }
import ../page_helpers { ledger, open_rows, table_rows, titles, two_pairs, unpaired }

with test_tabs

test "two days with one punch each don't make a night shift" {
  tab = open_rows([
    "7,2026-11-02,17:03,17:03", "7,2026-11-03,07:51,07:51", "7,2026-11-04,07:55,17:01",
  ])
  expect ledger(tab) == ["4", "2 × 1", "2"]
  expect tab.has_text(css(".summary"), "· 9h 06m worked")
  expect tab.count(css(".warnings")) == 0
  expect titles(tab) == ["2 punches with no partner"]
  expect table_rows(tab, ".source-rows", 5) == [
    "7|Mon 2 Nov|17:03 In and out|2|7,2026-11-02,17:03,17:03",
    "7|Tue 3 Nov|07:51 In and out|3|7,2026-11-03,07:51,07:51",
  ]
  expect unpaired(tab) == [
    "7|Mon 2 Nov|17:03|Same time in and out|2|7,2026-11-02,17:03,17:03",
    "7|Tue 3 Nov|07:51|Same time in and out|3|7,2026-11-03,07:51,07:51",
  ]
}

test "two mornings with one punch each aren't a departure long after arriving" {
  tab = open_rows(["7,2026-11-02,07:58,07:58", "7,2026-11-03,07:51,07:51"])
  expect ledger(tab) == ["2", "2 × 0", "2"]
  tab.click(role(:tab, "Findings"))
  expect titles(tab) == ["2 punches with no partner"]
}

test "the same time in and out doesn't end the day before's shift" {
  tab = open_rows(["7,2026-11-02,14:00,", "7,2026-11-03,07:51,07:51"])
  expect ledger(tab) == ["2", "2 × 0", "2"]
  expect unpaired(tab) == [
    "7|Mon 2 Nov|14:00|No departure|2|7,2026-11-02,14:00,",
    "7|Tue 3 Nov|07:51|Same time in and out|3|7,2026-11-03,07:51,07:51",
  ]
}

test "the same time in and out doesn't begin the next day's shift" {
  tab = open_rows(["7,2026-11-02,17:03,17:03", "7,2026-11-03,,12:00"])
  expect ledger(tab) == ["2", "2 × 0", "2"]
  expect unpaired(tab) == [
    "7|Mon 2 Nov|17:03|Same time in and out|2|7,2026-11-02,17:03,17:03",
    "7|Tue 3 Nov|12:00|No arrival|3|7,2026-11-03,,12:00",
  ]
}

test "a row can have both a shift and the same time in and out" {
  tab = open_rows(
    ["7,2026-11-02,08:00,12:00,13:00,13:00", "7,2026-11-03,07:51,07:51,,"],
    headings: two_pairs,
  )
  expect ledger(tab) == ["4", "2 × 1", "2"]
  expect tab.has_text(css(".summary"), "· 4h worked")
  expect unpaired(tab) == [
    "7|Mon 2 Nov|13:00|Same time in and out|2|7,2026-11-02,08:00,12:00,13:00,13:00",
    "7|Tue 3 Nov|07:51|Same time in and out|3|7,2026-11-03,07:51,07:51,,",
  ]
}

test "clocking out and straight back in makes two shifts" {
  tab = open_rows(["7,2026-11-02,08:00,17:00,17:00,19:00"], headings: two_pairs)
  expect ledger(tab) == ["4", "2 × 2", "0"]
  expect tab.has_text(css(".summary"), "· 11h worked")
}

test "the same time on two dates is two punches" {
  tab = open_rows(["7,2026-11-02 08:00,2026-11-03 08:00"], headings: "Badge,In,Out")
  expect ledger(tab) == ["2", "2 × 0", "2"]
  expect unpaired(tab) == [
    "7|Mon 2 Nov|08:00|Too far apart to pair|2|7,2026-11-02 08:00,2026-11-03 08:00",
    "7|Tue 3 Nov|08:00|Too far apart to pair|2|7,2026-11-02 08:00,2026-11-03 08:00",
  ]
}

test "the finding on lone punches counts same times apart from arrivals and departures" {
  tab = open_rows([
    "1,2026-11-02,08:01,17:01", "2,2026-11-02,08:02,", "3,2026-11-02,,17:03",
    "4,2026-11-03,,17:04", "5,2026-11-03,08:05,08:05", "6,2026-11-03,17:06,17:06",
    "7,2026-11-04,17:07:05,17:07:50",
  ])
  expect titles(tab) == ["6 punches with no partner"]
  expect tab.texts(css(".account")) == [
    "The file has 3 punches with the same time in and out, 1 arrival with no departure, and 2 departures with no arrival. Tue 3 Nov has 3 of them. They add no hours, so the real totals may be higher.",
  ]
}

test "the finding on lone punches doesn't mention a sort that the file doesn't have" {
  (row, opening) = each(
    ("7,2026-11-02,08:00,", "The file has 1 arrival with no departure."),
    ("7,2026-11-02,17:03,17:03", "The file has 1 punch with the same time in and out."),
  )
  tab = open_rows([row])
  tab.click(role(:tab, "Findings"))
  expect tab.texts(css(".account"))[0].starts_with(opening)
}

test "a crowd of same times is one finding, and isn't called arrivals or departures" {
  rows = List.filled_by(12, badge => "{badge},2026-11-02,17:03,17:03")
  tab = open_rows(rows)
  tab.click(role(:tab, "Findings"))
  expect titles(tab) == ["12 lone punches in one minute, at 17:03", "12 punches with no partner"]
}
