// What the page says of times in the columns that it ignores.
import random
import test_tabs { BrowserTab, css, role }
import ./page_helpers { column_examples, drop, ledger, open_export, titles, warnings }
import ./shifts/clock { time_text }

with test_tabs

const two_times = "2 ignored columns hold 2 times that weren't read."
const one_time = "1 ignored column holds 1 time that wasn't read."

const overtime = """
  Badge,Date,In,Out,OT Start,OT End
  7,2026-11-02,08:00,17:00,17:30,22:00
  7,2026-11-03,07:55,17:02,,
  """

fn flagged(tab: BrowserTab) -> List<Text> { tab.texts(css(".file-column.flagged b")) }

// The box that says "These times aren't punches". Columns are counted from 1.
fn mark(column: Int) -> Text { css(".file-column:nth-child({column}) input") }

test "overtime in ignored columns adds no hours, and is warned of" {
  tab = open_export(overtime)
  expect ledger(tab) == ["4", "2 × 2", "0"]
  expect tab.has_text(css(".summary"), "· 18h 07m worked")
  expect warnings(tab) == [two_times]
}

test "the warning follows the columns' roles, whoever set them" {
  tab = open_export(overtime)
  tab.click(role(:tab, "File"))
  tab.type("Column 5 holds", "Arrival time")
  expect warnings(tab) == [one_time]
  tab.type("Column 6 holds", "Departure time")
  expect ledger(tab) == ["6", "2 × 3", "0"] and warnings(tab) == []
  expect tab.has_text(css(".summary"), "· 22h 37m worked")
  tab.click(role(:tab, "Findings"))
  expect titles(tab) == ["1 working day over 10h", "1 rest shorter than 11h"]

  tab.click(role(:tab, "File"))
  tab.type("Column 5 holds", "Ignore")
  tab.type("Column 6 holds", "Ignore")
  expect warnings(tab) == [two_times]
}

test "the warning is on the sheet of questions, and in their saved text" {
  tab = open_export("Badge,Date,In,Break,Resume,Out\n7,2026-11-02,08:00,12:00,13:00,19:00")
  expect tab.has_text(css(".summary"), "· 11h worked")
  expect titles(tab) == ["1 working day over 10h"] and warnings(tab) == [two_times]
  tab.click(role(:tab, "Questions"))
  expect tab.texts(css("article p")).has(two_times)
  tab.click("Save them as text")
  expect tab.downloads()[0].body.utf8_lossy().contains("\n{two_times}\n")

  tab.click(role(:tab, "File"))
  tab.type("Column 4 holds", "Departure time")
  tab.type("Column 5 holds", "Arrival time")
  tab.click(role(:tab, "Findings"))
  expect tab.has_text(css(".summary"), "· 10h worked")
  expect tab.is_visible("These checks found nothing") and warnings(tab) == []
}

test "words, numbers, blanks and 00:00 raise no warning" {
  tab = open_export("""
    Badge,Date,In,Out,Line,Late,Hours
    7,2026-11-02,08:00,17:00,Sewing 2,00:00,9.0
    7,2026-11-03,08:00,17:00,Sewing 2,--:--,9.0
    """)
  expect ledger(tab) == ["4", "2 × 2", "0"] and warnings(tab) == []
}

test "overtime on just the last of 2,000 rows is warned of, and shown under File" {
  set_time_limit(120s)
  rows = List.filled_by(1999, i => "{i + 1},2026-11-02,08:00,17:00,,\n").join("")
  tab = open_export(
    "Badge,Date,In,Out,OT Start,OT End\n{rows}2000,2026-11-02,08:00,17:00,17:30,22:00"
  )
  expect warnings(tab) == [two_times]
  tab.click(role(:tab, "File"))
  expect column_examples(tab, 5) == ["17:30"] and column_examples(tab, 6) == ["22:00"]
}

test "times in columns with no heading are warned of" {
  tab = open_export("Badge,Date,In,Out\n7,2026-11-02,08:00,17:00,17:30,22:00")
  expect warnings(tab) == [two_times]
  tab.click("See how it was read")
  expect flagged(tab) == ["Column 5", "Column 6"]
}

test "ignored times are warned of even if no punch was read" {
  tab = open_export("Badge,Date,Shift Start,Shift End\n7,2026-11-02,08:00,17:00")
  expect warnings(tab)
    == ["No punches could be read from this file, so nothing was checked.", two_times]
}

const totals = "Badge,Date,In,Out,Late,Total\n7,2026-11-02,08:05,17:00,0:05,8:55"

test "a mark takes its column out of the warning, until it's undone or a file is opened" {
  tab = open_export(totals)
  tab.click(role(:tab, "File"))
  always(
    () => ledger(tab)[0] == "2" and tab.has_text(css(".summary"), "· 8h 55m worked"),
    () => {
      expect warnings(tab) == [two_times] and flagged(tab) == ["Late", "Total"]
      tab.click(mark(6))
      expect warnings(tab) == [one_time] and flagged(tab) == ["Late"]
      tab.click(mark(5))
      expect warnings(tab) == [] and flagged(tab) == []
      tab.click(mark(6))
      expect warnings(tab) == [one_time] and flagged(tab) == ["Total"]
      drop(tab, totals)
      expect warnings(tab) == [two_times]
    },
  )
}

test "changing a column's role clears its mark, and no other" {
  tab = open_export(totals)
  tab.click(role(:tab, "File"))
  tab.click(mark(5))
  tab.click(mark(6))
  tab.type("Column 6 holds", "Punch time")
  tab.type("Column 6 holds", "Ignore")
  expect tab.is_checked(mark(5)) and not tab.is_checked(mark(6)) and warnings(tab) == [one_time]

  // Column 5 goes back to Ignore by losing its role to another.
  tab.type("Column 5 holds", "Badge")
  tab.type("Column 1 holds", "Badge")
  expect warnings(tab) == [two_times]
}

test "a marked column keeps its count under File, and leaves the sheet of questions" {
  tab = open_export("""
    Badge,Date,In,Out,Line,Total
    7,2026-11-02,08:00,19:00,Sewing 2,11:00
    7,2026-11-03,08:00,17:00,Sewing 2,9:00
    """)
  tab.click(role(:tab, "Questions"))
  expect tab.has_text(css("article"), "1 ignored column holds 2 times")
  tab.click(role(:tab, "File"))
  expect flagged(tab) == ["Total"]
  tab.click("These times aren't punches")
  expect tab.texts(css(".unread-times")) == ["2 times weren't read."]
  tab.click(role(:tab, "Questions"))
  expect not tab.has_text(css("article"), "ignored column")
}

// The headings and roles that a drawn column may have.
const headings: List<Text> = ["In", "Out", "OT Start", "Break", "Total", "Shift In", "Note", ""]
const roles: List<Text> = ["Ignore", "Ignore", "Punch time", "Arrival time", "Departure time"]

// Returns an export with a badge, a date and more columns, and how many times each of those has. No
// two of a row's times are the same, so none are joined.
fn draw_export(edit rng: random.Rng) -> (Text, List<Int>) {
  var times = List.filled(1 + rng.below(5), 0)
  var text = "Printed,,09:15\nBadge,Date"
  for _ in times { text.add(",{headings[rng.below(headings.size)]}") }
  for badge in 0..=rng.below(6) {
    text.add("\n{badge},2026-11-02")
    for i in 0..min(times.size, 1 + rng.below(10)) {
      time = time_text(480 + 120 * i + rng.below(60))
      is_time = rng.chance(0.6)
      forms: List<Text> = if is_time {
        [time, "{time}:30", "\"{time}\"", "2026-11-02 {time}"]
      } else {
        ["", "--:--", "9.0", "Sewing 2"]
      }

      text.add(",{forms[rng.below(forms.size)]}")
      if is_time { times[i] += 1 }
    }
  }

  (text, times)
}

// Returns the numbers of columns and of times that the warning gives.
fn warned(tab: BrowserTab) -> List<Int> {
  warning = warnings(tab).first_where(text => text.contains("ignored")) else return [0, 0]
  warning.words().list().filter_map(word => word.to_int())
}

test "whatever the headings and roles, each time is a punch or is in the warning" {
  set_time_limit(120s)
  var rng = random.new(each(0..20))
  (text, times) = draw_export(edit rng)
  tab = open_export(text)
  tab.click(role(:tab, "File"))
  selects = List.filled_by(times.size, i => "Column {i + 3} holds")
  with_times = List.filled_by(times.size, i => i).filter(i => times[i] > 0)
  for _ in 0..6 {
    ignored = with_times.filter(i => tab.value(selects[i]) == "ignored")
    expect warned(tab) == [ignored.size, ignored.sum(i => times[i])]

    // If the guess finds no arrival or departure, it takes "Out" for the direction's column.
    directions = with_times.filter(i => tab.value(selects[i]) == "direction").sum(i => times[i])
    expect ledger(tab)[0] == "{times.sum() - warned(tab)[1] - directions}"

    tab.type(selects[rng.below(selects.size)], roles[rng.below(roles.size)])
  }
}

// All that the page shows of the punches, the shifts and the findings. It's left on File.
fn results(tab: BrowserTab) -> List<Text> {
  var shown = tab.texts(css(".summary"))
  for section in ["Shifts", "Unpaired", "Questions"] {
    tab.click(role(:tab, section))
    shown += tab.texts(css("tbody td, article li"))
  }

  tab.click(role(:tab, "File"))
  shown
}

test "a mark takes just its own times out of the warning, and changes nothing else" {
  set_time_limit(120s)
  var rng = random.new(each(0..10))
  (text, times) = draw_export(edit rng)
  tab = open_export(text)
  unmarked = results(tab)
  for i, count in times {
    if count == 0 or tab.value("Column {i + 3} holds") != "ignored" { continue }
    expect tab.texts(css(".file-column:nth-child({i + 3}) p"))[0].starts_with("{count} time")
    earlier = warned(tab)
    tab.click(mark(i + 3))
    expect results(tab) == unmarked and warned(tab) == [earlier[0] - 1, earlier[1] - count]
  }

  expect warned(tab) == [0, 0]
}

test "an upload time is ignored and warned of, until the auditor says that it's a punch" {
  tab = open_export("""
    Badge,Date,Time,Direction,Upload Time
    7,2026-11-02,08:00,IN,12:00
    7,2026-11-02,20:00,OUT,23:00
    """)
  expect ledger(tab) == ["2", "2 × 1", "0"] and tab.has_text(css(".summary"), "· 12h worked")
  expect titles(tab) == ["1 working day over 10h"]
  expect warnings(tab) == ["1 ignored column holds 2 times that weren't read."]

  tab.click(role(:tab, "File"))
  tab.type("Column 5 holds", "Punch time")
  expect ledger(tab) == ["4", "2 × 1", "2"] and warnings(tab) == []
}

test "a status that means neither in nor out leaves a row both of its punches" {
  tab = open_export("Badge,Date,Punch 1,Punch 2,Status\n7,2026-11-02,08:00,17:00,Present")
  expect ledger(tab) == ["2", "2 × 0", "2"]
}
