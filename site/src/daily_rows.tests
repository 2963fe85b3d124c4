// What the page shows for exports that have a row for each day.
import test_tabs { BrowserTab, css, role }
import ./page_helpers {
  drop, ledger, open_rows, shifts, table_rows, titles, two_pairs, unpaired, warnings,
}

with test_tabs

test "two days with one punch each don't make a night shift" {
  tab = open_rows([
    "7,2026-11-02,17:03,17:03", "7,2026-11-03,07:51,07:51", "7,2026-11-04,07:55,17:01",
  ])
  expect ledger(tab) == ["4", "2 × 1", "2"]
  expect tab.has_text(css(".summary"), "· 9h 06m worked")
  expect tab.count(css(".caveats")) == 0
  expect titles(tab) == ["2 punches with no partner"]
  expect table_rows(tab, ".source-rows", 5) == [
    "7|Mon 2 Nov|17:03 In and out|2|7,2026-11-02,17:03,17:03",
    "7|Tue 3 Nov|07:51 In and out|3|7,2026-11-03,07:51,07:51",
  ]
  expect unpaired(tab) == [
    "7|Mon 2 Nov|17:03|Same time in and out|2|7,2026-11-02,17:03,17:03",
    "7|Tue 3 Nov|07:51|Same time in and out|3|7,2026-11-03,07:51,07:51",
  ]
}

test "two mornings with one punch each aren't a departure long after arriving" {
  tab = open_rows(["7,2026-11-02,07:58,07:58", "7,2026-11-03,07:51,07:51"])
  expect ledger(tab) == ["2", "2 × 0", "2"]
  tab.click(role(:tab, "Findings"))
  expect titles(tab) == ["2 punches with no partner"]
}

test "the same time in and out doesn't end the day before's shift" {
  tab = open_rows(["7,2026-11-02,14:00,", "7,2026-11-03,07:51,07:51"])
  expect ledger(tab) == ["2", "2 × 0", "2"]
  expect unpaired(tab) == [
    "7|Mon 2 Nov|14:00|No departure|2|7,2026-11-02,14:00,",
    "7|Tue 3 Nov|07:51|Same time in and out|3|7,2026-11-03,07:51,07:51",
  ]
}

test "the same time in and out doesn't begin the next day's shift" {
  tab = open_rows(["7,2026-11-02,17:03,17:03", "7,2026-11-03,,12:00"])
  expect ledger(tab) == ["2", "2 × 0", "2"]
  expect unpaired(tab) == [
    "7|Mon 2 Nov|17:03|Same time in and out|2|7,2026-11-02,17:03,17:03",
    "7|Tue 3 Nov|12:00|No arrival|3|7,2026-11-03,,12:00",
  ]
}

test "a row can have both a shift and the same time in and out" {
  tab = open_rows(
    ["7,2026-11-02,08:00,12:00,13:00,13:00", "7,2026-11-03,07:51,07:51,,"],
    headings: two_pairs,
  )
  expect ledger(tab) == ["4", "2 × 1", "2"]
  expect tab.has_text(css(".summary"), "· 4h worked")
  expect unpaired(tab) == [
    "7|Mon 2 Nov|13:00|Same time in and out|2|7,2026-11-02,08:00,12:00,13:00,13:00",
    "7|Tue 3 Nov|07:51|Same time in and out|3|7,2026-11-03,07:51,07:51,,",
  ]
}

test "clocking out and straight back in makes two shifts" {
  tab = open_rows(["7,2026-11-02,08:00,17:00,17:00,19:00"], headings: two_pairs)
  expect ledger(tab) == ["4", "2 × 2", "0"]
  expect tab.has_text(css(".summary"), "· 11h worked")
}

test "a night shift may be in one row or in two" {
  tab = open_rows(["7,2026-11-02,22:00,06:00", "7,2026-11-03,22:00,", "7,2026-11-04,,06:00"])
  expect ledger(tab) == ["4", "2 × 2", "0"]
  expect tab.has_text(css(".summary"), "· 16h worked")
  expect shifts(tab)
    == ["7|Mon 2 Nov|22:00|06:00|Overnight|8h|2", "7|Tue 3 Nov|22:00|06:00|Overnight|8h|3, 4"]
}

test "the same time on two dates is two punches" {
  tab = open_rows(["7,2026-11-02 08:00,2026-11-03 08:00"], headings: "Badge,In,Out")
  expect ledger(tab) == ["2", "2 × 0", "2"]
  expect unpaired(tab) == [
    "7|Mon 2 Nov|08:00|Too far apart to pair|2|7,2026-11-02 08:00,2026-11-03 08:00",
    "7|Tue 3 Nov|08:00|Too far apart to pair|2|7,2026-11-02 08:00,2026-11-03 08:00",
  ]
}

test "the finding counts same times apart from arrivals and departures" {
  tab = open_rows([
    "1,2026-11-02,08:01,17:01", "2,2026-11-02,08:02,", "3,2026-11-02,,17:03",
    "4,2026-11-03,,17:04", "5,2026-11-03,08:05,08:05", "6,2026-11-03,17:06,17:06",
    "7,2026-11-04,17:07:05,17:07:50",
  ])
  expect titles(tab) == ["6 punches with no partner"]
  expect tab.texts(css(".account")) == [
    "The file has 3 punches with the same time in and out, 1 arrival with no departure, and 2 departures with no arrival. Tue 3 Nov has 3 of them. They add no hours, so the real totals may be higher.",
  ]
}

test "the finding doesn't mention a sort of lone punch that the file doesn't have" {
  (row, opening) = each(
    ("7,2026-11-02,08:00,", "The file has 1 arrival with no departure."),
    ("7,2026-11-02,17:03,17:03", "The file has 1 punch with the same time in and out."),
  )
  tab = open_rows([row])
  tab.click(role(:tab, "Findings"))
  expect tab.texts(css(".account"))[0].starts_with(opening)
}

test "a crowd of same times is one finding, and isn't called arrivals or departures" {
  rows = List.filled_by(12, badge => "{badge},2026-11-02,17:03,17:03")
  tab = open_rows(rows)
  tab.click(role(:tab, "Findings"))
  expect titles(tab) == ["12 lone punches in one minute, at 17:03", "12 punches with no partner"]
}

test "a rare row with more times than the sampled rows isn't cut short in silence" {
  set_time_limit(120s)
  var rows = List.filled_by(3000, badge => "{badge},2026-11-02,08:01,17:02")
  rows[1500] += ",18:03,22:04"
  tab = open_rows(rows)
  expect ledger(tab) == ["6,000", "2 × 3,000", "0"]
  expect warnings(tab) == ["1 line couldn't be read in full."]
  tab.click(role(:tab, "File"))
  expect table_rows(tab, ".unread", 3)
    == ["More cells than there are columns|1502|1500,2026-11-02,08:01,17:02,18:03,22:04"]
}

test "12:00 AM in an empty cell isn't taken for a departure" {
  tab = open_rows(["7,2026-11-02,8:00 AM,12:00 AM", "7,2026-11-03,8:00 AM,5:00 PM"])
  expect ledger(tab) == ["3", "2 × 1", "1"] and titles(tab) == ["1 punch with no partner"]
  expect warnings(tab) == ["1 line couldn't be read in full."]
}

test "a date and 00:00 in an empty cell aren't taken for an arrival" {
  tab = open_rows(
    ["7,2026-11-02 00:00,2026-11-02 17:00", "7,2026-11-03 08:00,2026-11-03 17:00"],
    headings: "Badge,In,Out",
  )
  expect ledger(tab) == ["3", "2 × 1", "1"] and titles(tab) == ["1 punch with no partner"]
}

test "00:00 among a day's plain punch times isn't a punch" {
  tab = open_rows(
    ["7,2026-11-02,08:00,00:00", "7,2026-11-03,08:00,17:00"],
    headings: "Badge,Date,Punch 1,Punch 2",
  )
  tab.click("Assume that they alternate in and out")
  expect ledger(tab) == ["3", "2 × 1", "1"] and tab.has_text(css(".summary"), "· 9h worked")
}

test "a lunch that's written after the departure doesn't end the next day's shift" {
  tab = open_rows(
    ["7,2026-11-02,08:00,17:00,12:00,13:00", "7,2026-11-03,08:00,,,"],
    headings: "Badge,Date,In,Out,Lunch Out,Lunch In",
  )
  expect shifts(tab)
    == ["7|Mon 2 Nov|08:00|12:00|Same day|4h|2", "7|Mon 2 Nov|13:00|17:00|Same day|4h|2"]
}

test "nor does it if its own day has no arrival" {
  tab = open_rows(
    ["7,2026-11-02,,17:00,12:00,13:00", "7,2026-11-03,08:00,,,"],
    headings: "Badge,Date,In,Out,Lunch Out,Lunch In",
  )
  expect shifts(tab) == ["7|Mon 2 Nov|13:00|17:00|Same day|4h|2"]
}

test "a night whose dates follow its times doesn't end the night before's shift" {
  tab = open_rows(
    ["7,22:00,2026-11-01,,", "7,22:00,2026-11-02,06:00,2026-11-03"],
    headings: "Badge,In Time,In Date,Out Time,Out Date",
  )
  expect shifts(tab) == ["7|Mon 2 Nov|22:00|06:00|Overnight|8h|3"]
}

test "a night doesn't begin on its departure's date" {
  tab = open_rows(
    ["7,2026-11-02,2026-11-03,22:00,06:00"],
    headings: "Badge,In Date,Out Date,In Time,Out Time",
  )
  expect shifts(tab) == ["7|Mon 2 Nov|22:00|06:00|Overnight|8h|2"]
}

test "a row's ID isn't taken for its badge, which would hide every long week" {
  rows = List.filled_by(7, i => "{i + 1},7,2026-11-0{i + 2},08:0{i},17:1{i}")
  tab = open_rows(rows, headings: "ID,Employee No,Date,In,Out")
  expect titles(tab) == ["1 working week over 60h", "1 stretch with no day off"]
}

const with_overtime = "Badge,Date,In,Out,OT In,OT Out"

test "overtime that overlaps the day doesn't hide it" {
  tab = open_rows(
    ["7,2026-11-02,08:00,17:02,17:00,21:00", "7,2026-11-03,07:55,17:01,,"],
    headings: with_overtime,
  )
  expect tab.has_text(css(".summary"), "· 22h 06m worked")
  expect ledger(tab) == ["6", "2 × 2", "2"]
  expect titles(tab) == ["1 working day over 10h", "1 rest shorter than 11h"]
  expect unpaired(tab) == [
    "7|Mon 2 Nov|17:00 In|Overlapping times|2|7,2026-11-02,08:00,17:02,17:00,21:00",
    "7|Mon 2 Nov|17:02 Out|Overlapping times|2|7,2026-11-02,08:00,17:02,17:00,21:00",
  ]
}

// The time and the reason of each unpaired punch.
fn reasons(tab: BrowserTab) -> List<Text> {
  unpaired(tab).map(row => row.split('|').list()[2..4].join("|"))
}

test "overlapping pairs make one shift if they nest, end together or pass midnight" {
  (times, shift, arrival, departure) = each(
    ("08:00,21:04,17:00,21:00", "08:00|21:04|Same day|13h 04m", "17:00", "21:00"),
    ("08:00,21:00,17:00,21:00", "08:00|21:00|Same day|13h", "17:00", "21:00"),
    ("20:00,05:02,05:00,08:00", "20:00|08:00|Overnight|12h", "05:00", "05:02"),
  )
  tab = open_rows(["7,2026-11-02,{times}"], headings: with_overtime)
  expect shifts(tab) == ["7|Mon 2 Nov|{shift}|2"]
  expect reasons(tab) == ["{arrival} In|Overlapping times", "{departure} Out|Overlapping times"]
}

test "pairs that just touch don't overlap" {
  tab = open_rows(["7,2026-11-02,08:00,17:00,17:00,21:00"], headings: with_overtime)
  expect ledger(tab) == ["4", "2 × 2", "0"] and tab.has_text(css(".summary"), "· 13h worked")
}

test "half a pair overlaps nothing, so its departure stays missing" {
  tab = open_rows(["7,2026-11-02,08:00,,17:00,21:00"], headings: with_overtime)
  expect shifts(tab) == ["7|Mon 2 Nov|17:00|21:00|Same day|4h|2"]
  expect reasons(tab) == ["08:00|No departure"]
}

test "pairs in two rows aren't taken to overlap" {
  tab = open_rows(["7,2026-11-02,08:00,17:02", "7,2026-11-02,17:00,21:00"])
  expect shifts(tab) == ["7|Mon 2 Nov|17:00|17:02|Same day|2m|3, 2"]
  expect reasons(tab) == ["08:00|No departure", "21:00|No arrival"]
}

test "a lunch still comes off a day whose overtime overlaps it" {
  (columns, times) = each(
    ("In,Lunch Out,Lunch In,Out", "08:00,12:00,13:00,17:02"),
    ("In,Out,Lunch Out,Lunch In", "08:00,17:02,12:00,13:00"),
  )
  tab = open_rows(
    ["7,2026-11-02,{times},17:00,21:00"],
    headings: "Badge,Date,{columns},OT In,OT Out",
  )
  expect ledger(tab) == ["6", "2 × 2", "2"]
  expect shifts(tab)
    == ["7|Mon 2 Nov|08:00|12:00|Same day|4h|2", "7|Mon 2 Nov|13:00|21:00|Same day|8h|2"]
}

test "a lunch that's written after the departure isn't a pair" {
  tab = open_rows(
    ["7,2026-11-02,08:00,17:00,12:00,13:00"],
    headings: "Badge,Date,In,Out,Lunch Out,Lunch In",
  )
  expect ledger(tab) == ["4", "2 × 2", "0"] and tab.has_text(css(".summary"), "· 8h worked")
}

test "the time between two breaks that are written after the departure is worked" {
  tab = open_rows(
    ["7,2026-11-02,08:00,17:00,12:00,13:00,15:00,15:15"],
    headings: "Badge,Date,In,Out,Lunch Out,Lunch In,Tea Out,Tea In",
  )
  expect tab.has_text(css(".summary"), "· 7h 45m worked")
  expect ledger(tab) == ["6", "2 × 3", "0"]
}

// README.md gives this as a limit.
test "overtime that's earlier than the row's first time is the next morning's" {
  tab = open_rows(["7,2026-11-02,08:00,17:00,06:00,08:02"], headings: with_overtime)
  expect shifts(tab)
    == ["7|Mon 2 Nov|08:00|17:00|Same day|9h|2", "7|Tue 3 Nov|06:00|08:02|Same day|2h 02m|2"]
}

const tea_after_lunch = "Badge,Date,In,Lunch Out,Lunch In,Tea Out,Tea In,Out"

test "a morning break that's written after lunch is on the same day" {
  rows = ["02", "03"].map(day => "7,2026-11-{day},08:00,12:00,13:00,10:00,10:15,21:00")
  tab = open_rows(rows, headings: tea_after_lunch)
  expect ledger(tab) == ["12", "2 × 6", "0"]
  expect tab.has_text(css(".summary"), "· 23h 30m worked")
  expect titles(tab) == ["Times that keep ending in 0 or 5", "2 working days over 10h"]
}

test "a night's breaks may be written out of order, on both sides of midnight" {
  tab = open_rows(["7,2026-11-02,20:00,01:00,01:30,22:30,22:45,06:00"], headings: tea_after_lunch)
  expect tab.has_text(css(".summary"), "· 9h 15m worked")
  expect shifts(tab) == [
    "7|Mon 2 Nov|20:00|22:30|Same day|2h 30m|2",
    "7|Mon 2 Nov|22:45|01:00|Overnight|2h 15m|2",
    "7|Tue 3 Nov|01:30|06:00|Same day|4h 30m|2",
  ]
}

test "breaks that just touch are separate" {
  tab = open_rows(["7,2026-11-02,08:00,12:00,13:00,11:45,12:00,17:00"], headings: tea_after_lunch)
  expect tab.has_text(css(".summary"), "· 7h 45m worked")
}

// README.md gives this as a limit.
test "with a punch missing, a break that's written out of order still loses hours" {
  tab = open_rows(["7,2026-11-02,08:00,12:00,13:00,10:00,10:15,"], headings: tea_after_lunch)
  expect shifts(tab) == ["7|Mon 2 Nov|10:15|12:00|Same day|1h 45m|2"]
}

test "a night with no arrival doesn't cut short the night before it" {
  tab = open_rows(["7,2026-11-02,20:00,09:00", "7,2026-11-03,,06:00"])
  expect titles(tab) == ["1 working day over 10h", "1 punch with no partner"]
  expect shifts(tab) == ["7|Mon 2 Nov|20:00|09:00|Overnight|13h|2"]
  expect unpaired(tab) == ["7|Wed 4 Nov|06:00|No arrival|3|7,2026-11-03,,06:00"]
}

test "the whole of such a night is on the next morning" {
  tab = open_rows(
    ["7,2026-11-02,21:00,01:05,01:30,06:04", "7,2026-11-03,,01:00,01:35,06:01"],
    headings: two_pairs,
  )
  expect unpaired(tab) == ["7|Wed 4 Nov|01:00|No arrival|3|7,2026-11-03,,01:00,01:35,06:01"]
  expect shifts(tab) == [
    "7|Mon 2 Nov|21:00|01:05|Overnight|4h 05m|2",
    "7|Tue 3 Nov|01:30|06:04|Same day|4h 34m|2",
    "7|Wed 4 Nov|01:35|06:01|Same day|4h 26m|3",
  ]
}

test "a row with no arrival keeps its date if it isn't inside the row before" {
  tab = open_rows(["7,2026-11-02,20:00,", "7,2026-11-03,,06:00"])
  expect shifts(tab) == ["7|Mon 2 Nov|20:00|06:00|Overnight|10h|2, 3"]
  time = each("06:00", "09:00")
  drop(tab, "Badge,Date,In,Out\n7,2026-11-02,20:00,06:00\n7,2026-11-03,,{time}")
  expect unpaired(tab)[0].starts_with("7|Tue 3 Nov|{time}|")
}
