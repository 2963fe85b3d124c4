// A day's breaks may be written in any order, and before or after its arrival and departure.
import ../shifts/clock { Minute, minutes_a_day }
import ./layout { Role }
import ./meaning
import ./written { Written }

// If a row is an arrival, a departure and separate breaks between them, returns each of its times.
pub fn day_with_breaks(row: [Written], roles: [Role]) -> List<Minute>? {
  claim (result is not none) == meaning.has_breaks(row, roles)
  claim if result is some(times) {
    times.size == row.size
      and meaning.is_read_with_breaks(
        row,
        roles,
        range_list(0, row.size).map(i => (times[i], row[i].direction)),
      )
  }

  if row.size <= 2 { return none }
  var breaks = List<Size>(), ends = List<Size>()
  for i in 0..row.size {
    if has_break_columns(i, row, roles) {
      breaks.push(i)
    } else if not has_break_columns(i - 1, row, roles) {
      ends.push(i)
    }
  }

  [arrival, departure] = ends[..] else return none
  if row[arrival].direction != :arrival or row[departure].direction != :departure { return none }

  var times = List<Minute>()
  for time in row {
    is_overnight = not time.is_dated and time.at < row[arrival].at
    times.push(try Minute.of(if is_overnight { time.at + minutes_a_day } else { time.at }))
  }

  for i in breaks {
    if not (times[arrival] <= times[i] < times[i + 1] <= times[departure]) { return none }
    if breaks.any(other => other != i and times[i] <= times[other] < times[i + 1]) { return none }
  }

  times
}

// True of a departure that has an arrival in the next column of punches.
fn has_break_columns(i: Int, row: [Written], roles: [Role]) -> Bool {
  0 <= i < row.size - 1
    and row[i].direction == :departure
    and row[i + 1].direction == :arrival
    and not roles[row[i].column + 1..row[i + 1].column].any(role => role.has_time)
}
