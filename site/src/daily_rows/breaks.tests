// Breaks that are written out of order, or after the day's departure.
import test_tabs { css }
import ../page_helpers { ledger, open_rows, shifts, titles }

with test_tabs

const lunch_after_out = "Badge,Date,In,Out,Lunch Out,Lunch In"
const tea_after_lunch = "Badge,Date,In,Lunch Out,Lunch In,Tea Out,Tea In,Out"

test "a lunch that's written after the departure isn't a pair" {
  tab = open_rows(["7,2026-11-02,08:00,17:00,12:00,13:00"], headings: lunch_after_out)
  expect ledger(tab) == ["4", "2 × 2", "0"] and tab.has_text(css(".summary"), "· 8h worked")
}

test "a lunch that's written after the departure doesn't end the next day's shift" {
  tab = open_rows(
    ["7,2026-11-02,08:00,17:00,12:00,13:00", "7,2026-11-03,08:00,,,"],
    headings: lunch_after_out,
  )
  expect shifts(tab)
    == ["7|Mon 2 Nov|08:00|12:00|Same day|4h|2", "7|Mon 2 Nov|13:00|17:00|Same day|4h|2"]
}

test "in a row with no arrival, a lunch after the departure doesn't end the next day's shift" {
  tab = open_rows(
    ["7,2026-11-02,,17:00,12:00,13:00", "7,2026-11-03,08:00,,,"],
    headings: lunch_after_out,
  )
  expect shifts(tab) == ["7|Mon 2 Nov|13:00|17:00|Same day|4h|2"]
}

test "the time between two breaks that are written after the departure is worked" {
  tab = open_rows(
    ["7,2026-11-02,08:00,17:00,12:00,13:00,15:00,15:15"],
    headings: "Badge,Date,In,Out,Lunch Out,Lunch In,Tea Out,Tea In",
  )
  expect tab.has_text(css(".summary"), "· 7h 45m worked")
  expect ledger(tab) == ["6", "2 × 3", "0"]
}

test "a morning break that's written after lunch is on the same day" {
  rows = ["02", "03"].map(day => "7,2026-11-{day},08:00,12:00,13:00,10:00,10:15,21:00")
  tab = open_rows(rows, headings: tea_after_lunch)
  expect ledger(tab) == ["12", "2 × 6", "0"]
  expect tab.has_text(css(".summary"), "· 23h 30m worked")
  expect titles(tab) == ["Times that keep ending in 0 or 5", "2 working days over 10h"]
}

test "a night's breaks may be written out of order, on both sides of midnight" {
  tab = open_rows(["7,2026-11-02,20:00,01:00,01:30,22:30,22:45,06:00"], headings: tea_after_lunch)
  expect tab.has_text(css(".summary"), "· 9h 15m worked")
  expect shifts(tab) == [
    "7|Mon 2 Nov|20:00|22:30|Same day|2h 30m|2",
    "7|Mon 2 Nov|22:45|01:00|Overnight|2h 15m|2",
    "7|Tue 3 Nov|01:30|06:00|Same day|4h 30m|2",
  ]
}

test "breaks that just touch are separate" {
  tab = open_rows(["7,2026-11-02,08:00,12:00,13:00,11:45,12:00,17:00"], headings: tea_after_lunch)
  expect tab.has_text(css(".summary"), "· 7h 45m worked")
}

// README.md lists this among what can mislead.
test "with a punch missing, a break that's written out of order still loses hours" {
  tab = open_rows(["7,2026-11-02,08:00,12:00,13:00,10:00,10:15,"], headings: tea_after_lunch)
  expect shifts(tab) == ["7|Mon 2 Nov|10:15|12:00|Same day|1h 45m|2"]
}
