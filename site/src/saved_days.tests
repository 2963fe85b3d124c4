// What "Save the days" saves, read back from the page.
import csv
import test_tabs { BrowserTab, css, role }
import ./page_helpers {
  one_pair, open_export, open_rows, save_days, set_meal, set_timetable, small_export, titles,
  two_pairs,
}

with test_tabs

fn open_month(rows: [Text], headings: Str = one_pair, has_meal: Bool = true) -> BrowserTab {
  tab = open_rows(rows, headings: headings)
  if has_meal { set_meal(tab) }
  tab.click(role(:tab, "Month"))
  tab
}

test "a day is saved with the current limits and timetable" {
  tab = open_month(["7,2026-11-02,07:50,19:05"])
  expect tab.is_visible("The file names badges, so keep it to yourself.")
  expect save_days(tab) == ["7,2026-11-02,07:50,19:05,11:15,10:15,0:00,2:15"]
  set_timetable(tab, finishes: "19:00")
  expect save_days(tab) == ["7,2026-11-02,07:50,19:05,11:15,10:00,0:15,2:00"]
}

test "a break counts as time on site, but not as worked" {
  expect save_days(open_month(["7,2026-11-02,08:00,12:00,13:30,18:00"], headings: two_pairs))
    == ["7,2026-11-02,08:00,18:00,10:00,8:30,0:00,0:30"]
}

test "a day with overlapping times runs from the earliest to the latest" {
  expect save_days(open_month(["7,2026-11-02,08:00,17:02,17:00,21:00"], headings: two_pairs))
    == ["7,2026-11-02,08:00,21:00,13:00,12:00,0:00,4:00"]
}

test "a night is under the date on which it began, and a rest day is all overtime" {
  tab = open_month(["7,2026-11-07,21:00,06:00", "9,2026-11-08,08:00,12:00"])
  set_timetable(tab, starts: "", finishes: "", rest_day: "Sunday")
  expect save_days(tab) == [
    "7,2026-11-07,21:00,06:00,9:00,8:00,0:00,0:00",
    "9,2026-11-08,08:00,12:00,4:00,4:00,0:00,4:00",
  ]
}

test "times that overlap after midnight make no row for the morning" {
  expect save_days(open_month(["7,2026-11-02,21:00,05:02,05:00,08:00"], headings: two_pairs))
    == ["7,2026-11-02,21:00,08:00,11:00,10:00,0:00,2:00"]
}

test "two working days that begin on one date share a row" {
  expect save_days(open_month(["7,2026-11-02,01:00,06:00", "7,2026-11-02,18:00,23:30"]))
    == ["7,2026-11-02,01:00,23:30,22:30,10:30,0:00,0:00"]
}

test "double taps give the first In and the last Out" {
  taps = ["07:58,IN", "07:59,IN", "17:00,OUT", "17:01,OUT"].map(tap => "7,2026-11-02,{tap}")
  expect save_days(open_month(taps, headings: "Badge,Date,Time,Direction"))
    == ["7,2026-11-02,07:58,17:01,9:03,8:01,0:00,0:01"]
}

test "a missing departure is said in words, and never given a time" {
  tab = open_month(
    [
      "7,2026-11-02,08:00,,,",
      "7,2026-11-03,08:00,12:00,13:00,",
      "7,2026-11-04,08:00,12:00,13:00,13:00",
      "7,2026-11-05,08:00,12:00,,17:00",
    ],
    headings: two_pairs,
  )
  expect save_days(tab) == [
    "7,2026-11-02,08:00,No departure,Unknown,0:00,0:00,0:00",
    "7,2026-11-03,08:00,No departure,Unknown,4:00,0:00,0:00",
    "7,2026-11-04,08:00,No departure,Unknown,4:00,0:00,0:00",
    "7,2026-11-05,08:00,17:00,9:00,4:00,0:00,0:00",
  ]
}

test "searching or sorting Month doesn't change the file" {
  tab = open_month([
    "10,2026-11-03,08:00,17:00", "9,2026-11-02,08:00,17:00", "10,2026-11-02,08:00,17:00",
  ])
  expected = ["9,2026-11-02", "10,2026-11-02", "10,2026-11-03"].map(
    day => "{day},08:00,17:00,9:00,8:00,0:00,0:00"
  )
  expect save_days(tab) == expected

  for _ in 0..2 {
    tab.click(css("th button", text: "Worked"))
    expect save_days(tab) == expected
  }

  expect tab.texts(css(".month td:first-child")) == ["10", "9"]
  tab.type(css(".month input[type=search]"), "9")
  expect test_tabs.becomes_true(2s, () => tab.texts(css(".month td:first-child")) == ["9"])
  expect save_days(tab) == expected
}

test "badges are in Month's own order, however they're written" {
  badges = ["b2", "10", "7", "007", "07", "B2", "a10", "A9", "é1", "e1", "1.25", "-3", "_z"]
  tab = open_month(badges.map(badge => "{badge},2026-11-02,08:00,17:00"))
  expect csv.rows(save_days(tab).join("\n"), ',').map(cells => cells[0])
    == tab.texts(css(".month td:first-child"))
}

test "a spreadsheet can't run a badge as a formula" {
  expect save_days(open_month(["=1+1,2026-11-02,08:00,17:00"]))[0].contains("'=1+1")
}

test "the button is disabled just if there's no arrival" {
  (row, is_disabled) = each(
    ("7,2026-02-30,08:00,17:00", true),
    ("7,2026-11-02,,17:00", true),
    ("7,2026-11-02,08:00,08:00", true),
    ("7,2026-11-02,08:00,", false),
  )
  expect open_month([row]).is_disabled("Save the days") == is_disabled
}

test "saving changes no figure or finding, and needs no network" {
  tab = open_export(small_export)
  findings = titles(tab)
  tab.click(role(:tab, "Month"))
  before = tab.screen()
  tab.set_network(:offline)
  expect save_days(tab).size == 4
  expect tab.screen() == before
  tab.click(role(:tab, "Findings"))
  expect titles(tab) == findings and findings.size == 2
}

test "a night with a punch missing is saved whole, and leaves the next night alone" {
  (times, saved) = each(
    ("21:00,01:00,01:30,", "21:00,No departure,Unknown,4:00,0:00,0:00"),
    ("21:00,01:00,,06:00", "21:00,06:00,9:00,4:00,0:00,0:00"),
    ("21:00,,01:30,06:00", "21:00,06:00,9:00,4:30,0:00,0:00"),
    ("08:00,17:00,,01:00", "08:00,01:00,17:00,9:00,0:00,1:00"),
  )
  rows: List<Text> = ["7,2026-11-02,{times}", "7,2026-11-03,21:00,01:00,01:30,06:00"]
  expect save_days(open_month(rows, headings: two_pairs, has_meal: false))
    == ["7,2026-11-02,{saved}", "7,2026-11-03,21:00,06:00,9:00,8:30,0:00,0:30"]
}

test "a night that went to the next morning is saved under its row's date" {
  rows: List<Text> = ["7,2026-11-02,21:00,01:05,01:30,06:04", "7,2026-11-03,,01:00,01:35,06:01"]
  expect save_days(open_month(rows, headings: two_pairs, has_meal: false)) == [
    "7,2026-11-02,21:00,06:04,9:04,8:39,0:00,0:39",
    "7,2026-11-03,01:35,06:01,4:26,4:26,0:00,0:00",
  ]
}

test "the next row's lone departure is a night's Out only if it's paired with it" {
  (times, departure, saved) = each(
    ("20:00,09:00", "06:00", "20:00,09:00,13:00,13:00,0:00,5:00"),
    ("20:00,", "06:00", "20:00,06:00,10:00,10:00,0:00,2:00"),
    ("20:00,06:00", "09:00", "20:00,06:00,10:00,10:00,0:00,2:00"),
  )
  tab = open_month(["7,2026-11-02,{times}", "7,2026-11-03,,{departure}"], has_meal: false)
  expect save_days(tab) == ["7,2026-11-02,{saved}"]
}

test "with a row for each punch, a night keeps an unpaired punch that's close to it" {
  (lone, saved): (Text, List<Text>) = each(
    ("01:30,IN", ["7,2026-11-02,21:00,No departure,Unknown,4:00,0:00,0:00"]),
    ("06:00,OUT", ["7,2026-11-02,21:00,06:00,9:00,4:00,0:00,0:00"]),
    (
      "04:00,IN",
      [
        "7,2026-11-02,21:00,01:00,4:00,4:00,0:00,0:00",
        "7,2026-11-03,04:00,No departure,Unknown,0:00,0:00,0:00",
      ],
    ),
  )
  rows: List<Text> = ["7,2026-11-02,21:00,IN", "7,2026-11-03,01:00,OUT", "7,2026-11-03,{lone}"]
  tab = open_month(rows, headings: "Badge,Date,Time,Direction", has_meal: false)
  expect save_days(tab) == saved
}

test "a night's overtime goes by the date on which its work began, as in Month" {
  tab = open_month(["7,2026-11-07,21:00,,01:30,06:00"], headings: two_pairs, has_meal: false)
  set_timetable(tab, starts: "", finishes: "", rest_day: "Sunday")
  expect save_days(tab) == ["7,2026-11-07,21:00,06:00,9:00,4:30,0:00,4:30"]
}
