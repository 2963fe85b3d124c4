// Searching the tables for a date, as the page writes it.
import random
import test_tabs { BrowserTab, css, role }
import ./page_helpers { open_finding, open_rows, open_sample, search }

with test_tabs

// The table's footer says how many rows there are on all of its pages.
fn has_rows(tab: BrowserTab, count: Int, within: Str = "main") -> Bool {
  tab.texts(css(within))[0].contains(" of {count.with_commas()} ")
}

fn open_shifts() -> BrowserTab {
  tab = open_sample()
  tab.click(role(:tab, "Shifts"))
  tab
}

test "the sample's shifts are found by their date, and other words narrow that" {
  tab = open_shifts()
  for (words, count) in [
    ("Sun 22 Nov", 10), ("22 nov", 10), ("2026-11-22", 10), ("2 Nov", 92), ("3101 22 Nov", 2),
    ("sunday 22 november", 10), ("02 Nov", 92), ("22 Nov 3101", 2), ("Sat Overnight", 16),
  ] {
    search(tab, words)
    expect (words, has_rows(tab, count)) == (words, true)
  }
}

test "Sun finds the shifts that began on a Sunday" {
  tab = open_shifts()
  search(tab, "Sun")
  dates = tab.texts(css("main td:nth-child(2)"))
  expect Set.of(dates).keys().sorted() == ["Sun 15 Nov", "Sun 22 Nov", "Sun 29 Nov", "Sun 8 Nov"]
  expect has_rows(tab, 22)
}

test "an unpaired punch is found by its date" {
  tab = open_sample()
  tab.click(role(:tab, "Unpaired"))
  search(tab, "Tue 3 Nov")
  expect tab.texts(css("main td:nth-child(2)")) == ["Tue 3 Nov"]
}

test "a finding's source rows are found by the date that they show" {
  tab = open_sample()
  open_finding(tab, "24 working days over 10h")
  search(tab, "Wed 18 Nov", within: ".source-rows")
  expect tab.texts(css(".source-rows td:nth-child(2)")) == List.filled(10, "Wed 18 Nov")
  expect has_rows(tab, 24, within: ".source-rows")
}

// The digits of these dates are in each other, in the year, in the badges and in the times.
const alike_dates: List<Text> = [
  "2026-10-02", "2026-11-01", "2026-11-02", "2026-11-12", "2026-11-20", "2026-11-22", "2026-12-02",
]

test "in every table, a date that's shown finds just the rows that show it" {
  set_time_limit(120s)
  (place, within) = each(
    ("Shifts", "main"),
    ("Unpaired", "main"),
    ("Findings", ".source-rows"),
    ("Badge 12", ".badge-timeline .source-rows"),
  )
  var rng = random.new(each(0, 1))
  rows = rng.sample(alike_dates, 5).flat_map(date => ["2,{date},22:12,02:20", "12,{date},,12:22"])
  tab = open_rows(rows)
  if place == "Badge 12" {
    tab.click(role(:tab, "Month"))
    tab.click(place)
  } else {
    tab.click(role(:tab, place))
  }

  if place == "Findings" { open_finding(tab, "5 punches with no partner") }
  column = css("{within} td:nth-child(2)")
  shown = tab.texts(column)
  expect shown.size == 5
  for date in shown {
    for words in [date[..], date[4..], date[..3]] {
      search(
        tab,
        [words.upper_ascii(), words.lower_ascii(), "{words}"][rng.below(3)],
        within: within,
      )
      expect (words, tab.texts(column))
        == (words, shown.filter(it => " {it} ".contains(" {words} ")))
    }
  }
}

test "a date that no row has gives no results, and clearing the search brings them all back" {
  tab = open_shifts()
  search(tab, each("Mon 22 Nov", "Sat Sun"))
  expect tab.is_visible("Try other words, or fewer filters.")
  tab.click("Clear filters")
  expect has_rows(tab, 2259) and tab.value(css("main input[type=search]")) == ""
}
