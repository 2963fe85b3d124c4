// The example in README.md, and all that it says the page shows.
import test_tabs { css }
import ./page_helpers { open_export, open_finding, shifts, titles, unpaired, warnings }

with test_tabs

const example = """
  Badge,Date,In,Out
  7,2026-11-02,07:58,17:03
  7,2026-11-03,07:56,19:31
  8,2026-11-02,21:57,06:04
  8,2026-11-03,22:01,
  """

test "README.md's example shows the totals, findings and shifts that are given there" {
  tab = open_export("{example}\n")
  expect tab.texts(css(".summary p")) == [
    "2 Nov 2026 to 3 Nov 2026 · 2 badges · 28h 47m worked",
    "7 punches = 2 × 3 shifts + 1 unpaired",
  ]
  expect warnings(tab) == []

  expect titles(tab) == ["1 working day over 10h", "1 punch with no partner"]
  expect tab.texts(css(".account"))
    == ["The longest was 11h 35m, on Tue 3 Nov. The limit is 8h plus 2h of overtime."]
  open_finding(tab, "1 punch with no partner")
  expect tab.texts(css(".account")) == [
    "The file has 1 arrival with no departure. Tue 3 Nov has 1 of them. They add no hours, so the real totals may be higher.",
  ]

  expect shifts(tab) == [
    "7|Mon 2 Nov|07:58|17:03|Same day|9h 05m|2",
    "7|Tue 3 Nov|07:56|19:31|Same day|11h 35m|3",
    "8|Mon 2 Nov|21:57|06:04|Overnight|8h 07m|4",
  ]
  expect tab.texts(css("main th"))
    == ["Badge", "Date", "In", "Out", "Kind", "Length", "Lines in the file"]
  expect unpaired(tab) == ["8|Tue 3 Nov|22:01|No departure|5|8,2026-11-03,22:01,"]
}
