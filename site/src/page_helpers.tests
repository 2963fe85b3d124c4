// What the page's tests share: ways to open an export, to work the forms and to read the page back.
import test_tabs { BrowserTab, css, open_tab, role, wait }
import ./shifts/clock { date_of, day_of, time_text }
import ./shifts/punch { Punch }

pub const one_pair = "Badge,Date,In,Out"
pub const two_pairs = "Badge,Date,In,Out,In,Out"

pub const small_export = """
  Badge,Date,Time,Direction
  7,2026-11-02,08:00,IN
  7,2026-11-02,18:30,OUT
  9,2026-11-02,22:00,IN
  9,2026-11-03,06:05,OUT
  7,2026-11-03,07:58,IN
  7,2026-11-04,08:01,IN
  7,2026-11-04,17:01,OUT
  """

// Badge 7 works for seven days running, 65h 30m in all. Badge 9's punches can't be paired.
pub const long_week = """
  Badge,Date,In,Out
  7,02/11/2026,08:01,17:01
  7,03/11/2026,08:02,22:32
  7,04/11/2026,07:03,18:03
  7,05/11/2026,08:04,17:04
  7,06/11/2026,08:06,17:06
  7,07/11/2026,08:07,17:07
  7,08/11/2026,08:08,12:08
  9,02/11/2026,08:01,
  9,03/11/2026,08:02,06:02
  """

pub fn export_of_rows(rows: [Text], headings: Str = one_pair) -> Text {
  "{headings}\n{rows.join("\n")}"
}

// In and Out columns can't hold a punch with no direction, so its row is listed as unread.
pub fn export_of_punches(punches: [Punch]) -> Text {
  rows = punches.map(punch => {
    time = time_text(punch.at)
    time_in = if punch.direction is :arrival | :in_and_out { time } else { "" }
    time_out = if punch.direction is :departure | :in_and_out { time } else { "" }
    "{punch.badge},{date_of(day_of(punch.at))},{time_in},{time_out}"
  })

  export_of_rows(rows)
}

pub fn drop(tab: BrowserTab, text: Str, name: Str = "punches.csv", onto: Str = ".wordmark") {
  tab.add_file(name, "text/csv", text.bytes)
  tab.drop_files(css(onto), [name])
}

pub fn open_export(text: Str) -> BrowserTab {
  tab = open_tab("/")
  drop(tab, text)
  tab
}

pub fn open_rows(rows: [Text], headings: Str = one_pair) -> BrowserTab {
  open_export(export_of_rows(rows, headings: headings))
}

pub fn open_sample() -> BrowserTab {
  tab = open_tab("/")
  tab.click("Try a sample month")
  tab
}

pub fn set_meal(tab: BrowserTab) {
  tab.click("Set limits")
  tab.type("Unpaid meal, in minutes", "60")
  tab.click("Apply")
}

pub fn set_monthly_limit(tab: BrowserTab, hours: Str) {
  tab.click("Set limits")
  tab.type("Most overtime hours a month", hours)
  tab.click("Apply")
}

// Fills in the timetable's form, which has to be empty.
pub fn set_timetable(
  tab: BrowserTab,
  starts: Str = "08:00",
  finishes: Str = "17:00, 19:00",
  rest_day: Str? = none,
  holidays: Str = "",
) {
  tab.click("Set timetable")
  tab.type("Start bells", starts)
  tab.type("Finish bells", finishes)
  if rest_day is some(day) { tab.click(day) }
  tab.type("Holidays", holidays)
  tab.click("Apply")
}

pub fn search(tab: BrowserTab, words: Str, within: Str = "main") {
  tab.type(css("{within} input[type=search]"), words)
  wait(1s)
}

// Returns the rows of the table inside `within`, each with bars between its `width` cells.
pub fn table_rows(tab: BrowserTab, within: Str, width: Int) -> List<Text> {
  tab.texts(css("{within} tbody td")).chunks(width).list().map(row => row.join("|"))
}

// What the page gives as the whole file's hours.
pub fn file_hours(tab: BrowserTab) -> Text {
  tab.texts(css(".summary hgroup p"))[0].split_text(" · ").list()[2..].join(" · ")
}

// The counts of punches, of shifts and of unpaired punches.
pub fn ledger(tab: BrowserTab) -> List<Text> { tab.texts(css(".ledger b")) }

pub fn warnings(tab: BrowserTab) -> List<Text> { tab.texts(css(".warnings p")) }

// Goes to Shifts, and returns its rows.
pub fn shifts(tab: BrowserTab) -> List<Text> {
  tab.click(role(:tab, "Shifts"))
  table_rows(tab, "main", 7)
}

// Goes to Unpaired, and returns its rows.
pub fn unpaired(tab: BrowserTab) -> List<Text> {
  tab.click(role(:tab, "Unpaired"))
  table_rows(tab, "main", 6)
}

// Month has to be open. Returns the saved rows below the headings.
pub fn save_days(tab: BrowserTab) -> List<Text> {
  tab.click("Save the days")
  file = tab.downloads().last() else panic("nothing was saved")
  lines = file.body.utf8_lossy().lines()
  expect file.name == "days.csv"
  expect lines[0] == "Badge,Date,In,Out,On site,Worked,Waiting,Overtime"
  lines[1..].map(line => "{line}")
}

// What File shows of a column's cells. Columns are counted from 1.
pub fn column_examples(tab: BrowserTab, column: Int) -> List<Text> {
  tab.texts(css(".file-column:nth-child({column}) samp"))
}

pub fn titles(tab: BrowserTab) -> List<Text> { tab.texts(css(".findings nav b")) }

pub fn open_finding(tab: BrowserTab, title: Str) { tab.click(css(".findings nav b", text: title)) }
