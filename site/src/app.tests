import test_tabs { css, role }
import ./page_helpers { drop, ledger, long_week, open_export, open_sample, shifts, small_export }

with test_tabs

test "every punch of a dropped file is in a shift or listed as unpaired" {
  tab = open_export(small_export)
  expect tab.texts(css(".summary hgroup p"))
    == ["2 Nov 2026 to 4 Nov 2026 · 2 badges · 27h 35m worked"]
  expect ledger(tab) == ["7", "2 × 3", "1"]

  expect shifts(tab) == [
    "7|Mon 2 Nov|08:00|18:30|Same day|10h 30m|2, 3",
    "7|Wed 4 Nov|08:01|17:01|Same day|9h|7, 8",
    "9|Mon 2 Nov|22:00|06:05|Overnight|8h 05m|4, 5",
  ]

  tab.click(role(:tab, "Unpaired"))
  expect tab.texts(css("tbody td"))
    == ["7", "Tue 3 Nov", "07:58", "No departure", "6", "7,2026-11-03,07:58,IN"]
}

test "a file that can't be used is refused, and the open one stays" {
  tab = open_export(small_export)
  drop(tab, "%PDF-1.7", name: "scan.pdf")
  expect tab.has_text(css(".toast"), "That isn't a text export.")
  expect tab.texts(css("h1")) == ["punches.csv"]
}

test "two files that are dropped at once are refused, and the open one stays" {
  tab = open_sample()
  for name in ["a.csv", "b.csv"] { tab.add_file(name, "text/csv", small_export.bytes) }
  tab.drop_files(css(".wordmark"), ["a.csv", "b.csv"])
  expect tab.has_text(css(".toast"), "Open one export at a time.")
  expect tab.texts(css("h1")) == ["sample-factory-november.csv"]
}

test "a short file can replace the sample" {
  tab = open_sample()
  tab.click(role(:tab, "Unpaired"))
  drop(tab, small_export)
  expect ledger(tab) == ["7", "2 × 3", "1"]
}

test "every section of the sample fits a phone" {
  set_time_limit(120s)
  tab = open_sample()
  tab.resize(390, 800)
  for name in tab.texts(role(:tab)) {
    tab.click(role(:tab, name))
    expect not tab.overflows_horizontally(css("html"))
  }
}

test "clicking and typing at random breaks nothing" {
  set_time_limit(120s)
  tab = open_export(long_week)
  tab.click(role(:tab, each("Findings", "File")))
  tab.run_random_steps(30)
}
