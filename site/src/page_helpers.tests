import test_tabs { BrowserTab, css, open_tab }

pub fn drop(tab: BrowserTab, text: Str, name: Str = "punches.csv", onto: Str = ".wordmark") {
  tab.add_file(name, "text/csv", text.bytes)
  tab.drop_files(css(onto), [name])
}

pub fn open_export(text: Str) -> BrowserTab {
  tab = open_tab("/")
  drop(tab, text)
  tab
}

pub const small_export = """
  Badge,Date,Time,Direction
  7,2026-11-02,08:00,IN
  7,2026-11-02,18:30,OUT
  9,2026-11-02,22:00,IN
  9,2026-11-03,06:05,OUT
  7,2026-11-03,07:58,IN
  7,2026-11-04,08:01,IN
  7,2026-11-04,17:01,OUT
  """

pub fn open_sample() -> BrowserTab {
  tab = open_tab("/")
  tab.click("Try a sample month")
  tab
}

pub fn set_meal(tab: BrowserTab) {
  tab.click("Set limits")
  tab.type("Unpaid meal, in minutes", "60")
  tab.click("Apply")
}

pub fn set_monthly_limit(tab: BrowserTab, hours: Str) {
  tab.click("Set limits")
  tab.type("Most overtime hours a month", hours)
  tab.click("Apply")
}

// What the page gives as the whole file's hours.
pub fn file_hours(tab: BrowserTab) -> Text {
  tab.texts(css(".summary hgroup p"))[0].split_text(" · ").list()[2..].join(" · ")
}

// Fills in the timetable's form, which has to be empty.
pub fn set_timetable(
  tab: BrowserTab,
  starts: Str = "08:00",
  finishes: Str = "17:00, 19:00",
  rest_day: Str? = none,
  holidays: Str = "",
) {
  tab.click("Set timetable")
  tab.type("Start bells", starts)
  tab.type("Finish bells", finishes)
  if rest_day is some(day) { tab.click(day) }
  tab.type("Holidays", holidays)
  tab.click("Apply")
}

// Returns the rows of the table inside `within`, each with bars between its `width` cells.
pub fn table_rows(tab: BrowserTab, within: Str, width: Int) -> List<Text> {
  tab.texts(css("{within} tbody td")).chunks(width).list().map(row => row.join("|"))
}

// What File shows of a column's cells. Columns are counted from 1.
pub fn column_examples(tab: BrowserTab, column: Int) -> List<Text> {
  tab.texts(css(".file-column:nth-child({column}) samp"))
}

pub fn titles(tab: BrowserTab) -> List<Text> { tab.texts(css(".findings nav b")) }

pub fn open_finding(tab: BrowserTab, title: Str) { tab.click(css(".findings nav b", text: title)) }

// Badge 7 works for seven days running, 65h 30m in all. Badge 9's punches can't be paired.
pub const long_week = """
  Badge,Date,In,Out
  7,02/11/2026,08:01,17:01
  7,03/11/2026,08:02,22:32
  7,04/11/2026,07:03,18:03
  7,05/11/2026,08:04,17:04
  7,06/11/2026,08:06,17:06
  7,07/11/2026,08:07,17:07
  7,08/11/2026,08:08,12:08
  9,02/11/2026,08:01,
  9,03/11/2026,08:02,06:02
  """
