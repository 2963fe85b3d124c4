// A day's breaks may be written in any order, and before or after its arrival and departure.
import ../shifts/clock { Minute, last_minute, minutes_a_day }
import ./layout { Role }
import ./meaning { goes_out_and_in, is_day_with_breaks, time_from }
import ./row_time { RowTime }

// If a row is an arrival, a departure and separate breaks between them, this dates each of its
// times by the arrival alone, and returns true. Any other row is left as it is.
pub fn date_by_arrival(edit row: List<RowTime>, roles: [Role]) -> Bool {
  claim result == meaning.has_breaks(old row, roles)
  claim if result {
    meaning.is_read_with_breaks(old row, roles, row.map(time => time.at))
      and every i in 0..row.size { RowTime { ..row[i], at: (old row)[i].at } == (old row)[i] }
  } else {
    identical(row, old row)
  }

  times = day_with_breaks(row, roles) else return false
  for i, at in times { row[i].at = at }
  true
}

// Returns each of the row's times, if it's a day and its breaks.
fn day_with_breaks(row: [RowTime], roles: [Role]) -> List<Minute>? {
  claim (result is not none) == meaning.has_breaks(row, roles)
  claim if result is some(times) { meaning.is_read_with_breaks(row, roles, times) }

  if row.size <= 2 { return none }
  begins_break = List.filled_by(row.size, i => has_break_columns(i, row, roles))

  // Whatever is in no break has to be the day's arrival, and then its departure.
  is_end = List.filled_by(row.size, i => not (begins_break[i] or i > 0 and begins_break[i - 1]))
  prove every i in 0..row.size {
    is_end[i] == not (goes_out_and_in(i, row, roles) or goes_out_and_in(i - 1, row, roles))
  }

  arrival = try is_end.find(true)
  departure = try is_end.find_last(true)

  // No other two times could be the day's ends, so only these have to be tried.
  prove meaning.has_breaks(row, roles) == is_day_with_breaks(arrival, departure, row, roles)
  if row[arrival].direction != :arrival or row[departure].direction != :departure { return none }
  if is_end[arrival + 1..departure].has(true) { return none }

  times = try times_from(arrival, row)
  for i in 0..row.size {
    invariant every done in 0..i {
      meaning.is_separate_break(done, arrival, departure, row, roles)
    }

    if not begins_break[i] { continue }
    if not (times[arrival] <= times[i] < times[i + 1] <= times[departure]) { return none }
    for other in 0..i {
      invariant every done in 0..other {
        if begins_break[done] { times[done + 1] <= times[i] or times[i + 1] <= times[done] }
      }

      if begins_break[other] and times[other] < times[i + 1] and times[i] < times[other + 1] {
        return none
      }
    }
  }

  times
}

// True of a departure that has an arrival in the next column of punches.
fn has_break_columns(i: Size, row: [RowTime], roles: [Role]) -> Bool {
  claim result == goes_out_and_in(i, row, roles)

  i + 1 < row.size
    and row[i].direction == :departure
    and row[i + 1].direction == :arrival
    and not roles[row[i].column + 1..row[i + 1].column].any(role => role.has_time)
}

// Returns none if a time would be past the end of the calendar.
fn times_from(arrival: Int, row: [RowTime]) -> List<Minute>? {
  proved require 0 <= arrival < row.size
  claim (result is none) == any i in 0..row.size { time_from(arrival, i, row) > last_minute }
  claim if result is some(times) {
    times.size == row.size and every i in 0..row.size { times[i] == time_from(arrival, i, row) }
  }

  var times = List<Minute>()
  for time in row {
    is_overnight = not time.is_dated and time.written < row[arrival].written
    times.push(
      try Minute.of(if is_overnight { time.written + minutes_a_day } else { time.written })
    )
  }

  times
}
