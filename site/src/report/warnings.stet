import ../reading/rows { Reading }
import ../shifts/clock { minute_of_day }
import ../shifts/punch { Punch }

const twelve_hour_warning: Text =
  "Every punch is from 1:00 to 12:59. If these are 12-hour times, the hours are wrong."

// What a reader has to know about the way that the file was read, before trusting the findings.
// `examined` is the reading's punches, with any directions that were assumed. `ignored_times` has a
// count for each column, and `marked` has the columns whose times the auditor says aren't punches.
pub fn warnings_of(
  reading: Reading,
  examined: [Punch],
  ignored_times: [Int],
  marked: Set<Int>,
) -> List<Text> {
  // Whatever else is wrong, the warning has every ignored time that isn't marked, and no others.
  spec unmarked = range_list(0, ignored_times.size).filter(column => not marked.has(column))
  spec columns = unmarked.count(column => ignored_times[column] != 0)
  spec times = unmarked.sum(column => ignored_times[column])
  claim if columns > 0 {
    Int.min_value() <= times <= Int.max_value()
      and result.has(ignored_times_warning(columns, times))
  }

  // A file is warned of exactly when a 12-hour clock could have written all of its punches.
  claim result.has(twelve_hour_warning)
    == (reading.punches.size > 0
      and every punch in reading.punches { 1 <= punch.at / 60 % 24 <= 12 })

  punch_warnings(reading, examined) + column_warnings(ignored_times, marked)
}

fn punch_warnings(reading: Reading, examined: [Punch]) -> List<Text> {
  if reading.punches.is_empty() {
    return ["No punches could be read from this file, so nothing was checked."]
  }

  var found = List<Text>()
  if not reading.unread.is_empty() {
    found.push("{reading.unread.size.with_noun("line", "lines")} couldn't be read in full.")
  }

  unstated = examined.count(punch => punch.direction == :unknown)
  assumed = reading.punches.count(punch => punch.direction == :unknown) - unstated
  if assumed > 0 {
    found.push(
      "In and out were assumed for {assumed.with_noun("punch", "punches")}, so some shifts may be wrong."
    )
  }

  if unstated > 0 {
    found.push(
      "In or out isn't stated for {unstated.with_noun("punch", "punches")}, which can't be paired."
    )
  }

  if reading.punches.all(punch => 60 <= minute_of_day(punch.at) < 13 * 60) {
    found.push(twelve_hour_warning)
  }

  found
}

fn column_warnings(ignored_times: [Int], marked: Set<Int>) -> List<Text> {
  var columns = 0, times = 0
  for column, count in ignored_times {
    invariant times
      == range_list(0, column).filter(i => not marked.has(i)).sum(i => ignored_times[i])

    if count == 0 or marked.has(column) { continue }
    columns += 1
    times += count
  }

  if columns == 0 { [] } else { [ignored_times_warning(columns, times)] }
}

fn ignored_times_warning(columns: Int, times: Int) -> Text {
  columns_hold = columns.with_noun("ignored column holds", "ignored columns hold")
  "{columns_hold} {times.with_noun("time that wasn't", "times that weren't")} read."
}

test ignored_times_warning {
  1, 1    => "1 ignored column holds 1 time that wasn't read."
  1, 2    => "1 ignored column holds 2 times that weren't read."
  2, 2902 => "2 ignored columns hold 2,902 times that weren't read."
}
