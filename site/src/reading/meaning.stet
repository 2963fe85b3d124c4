// What a row's cells say, for the claims on reading. None of this runs, and it shares only
// stamps.stet with the code.
import ../shifts/clock { Minute }
import ../shifts/punch { Direction, Punch }
import ./layout { Layout, Role }
import ./row_time { RowTime }
import ./stamps { DateOrder }

const end_of_9999 = 4_223_371_679

// True if these are the punches that a row should give. `is_listed` says that it's listed as
// unread, and `is_doubtful` that it may yet go to the next morning.
pub spec fn is_reading_of(
  cells: [Text],
  layout: Layout,
  punches: [Punch],
  is_listed: Bool,
  is_doubtful: Bool,
) -> Bool {
  opaque
  punches.all(punch => punch.badge == first_cell(:badge, cells, layout) and punch.badge != "")
    and (not is_listed or punches.size == 0 or has_a_fault(cells, layout))
    and any used: Used {
      leaves_nothing_out(columns_of(used.row), cells.size, cells, layout, is_listed)
        and is_doubtful == has_doubtful_date(used.row, layout)
        and are_times_of(
          used.row,
          cells,
          layout,
          punches.flat_map(as_written),
          punches.flat_map(marks_of),
        )
    }
}

// True if these are the times of the cells in `row`, and their marks. A day with its breaks
// outranks the other rules on the next morning and on overlaps.
pub spec fn are_times_of(
  row: [RowTime],
  cells: [Text],
  layout: Layout,
  times: [(Minute, Direction)],
  marks: [Bool],
) -> Bool {
  opaque
  are_written(row, cells, layout)
    and if has_breaks(row, layout.roles) {
      is_read_with_breaks(row, layout.roles, times.map(time => time.0))
        and (every i in 0..row.size { times[i].1 == row[i].direction })
        and not marks.has(true)
    } else {
      are_read_from(columns_of(row), cells, layout, times)
        and are_overlaps(marks, times, columns_of(row), layout.roles)
    }
}

// The cell that each of a row's times came from.
spec data Used { row: [RowTime] }

// True if each is what its cell says, and no column is used twice.
pub spec fn are_written(row: [RowTime], cells: [Text], layout: Layout) -> Bool {
  every i in 0..row.size {
    (i == 0 or row[i - 1].column < row[i].column) and is_written(row[i], cells, layout)
  }
}

pub spec fn is_written(time: RowTime, cells: [Text], layout: Layout) -> Bool {
  opaque
  gives(time.column, cells, layout, 0, (time.written, time.direction))
    and time.is_dated
      == (has_own_date(cells[time.column]) or is_redated(time.column, cells, layout))
}

pub spec fn columns_of(row: [RowTime]) -> [Int] { row.map(time => Int(time.column)) }

pub spec fn times_of(row: [RowTime]) -> [(Minute, Direction)] {
  row.map(time => (time.at, time.direction))
}

pub spec fn marks_in(row: [RowTime]) -> [Bool] { row.map(time => time.is_overlapping) }

// True of a row that has times, if none is its first arrival and none is dated.
pub spec fn has_doubtful_date(row: [RowTime], layout: Layout) -> Bool {
  row.size > 0
    and layout.roles.find(:arrival) is some(first)
    and not columns_of(row).has(first)
    and every time in row { not time.is_dated }
}

// True if the column is under a further date, which stands after a column of punches.
pub spec fn is_redated(column: Int, cells: [Text], layout: Layout) -> Bool {
  any left in 0..date_change(column, cells, layout) { layout.roles[left].has_time }
}

pub spec fn has_breaks(row: [RowTime], roles: [Role]) -> Bool {
  any arrival in 0..row.size {
    any departure in 0..row.size { is_day_with_breaks(arrival, departure, row, roles) }
  }
}

pub spec fn is_read_with_breaks(row: [RowTime], roles: [Role], times: [Minute]) -> Bool {
  times.size == row.size and any arrival in 0..row.size {
    any departure in 0..row.size {
      is_day_with_breaks(arrival, departure, row, roles)
        and every i in 0..row.size { times[i] == time_from(arrival, i, row) }
    }
  }
}

// True if the row is this arrival, this departure, and one or more separate breaks between them.
pub spec fn is_day_with_breaks(
  arrival: Int,
  departure: Int,
  row: [RowTime],
  roles: [Role],
) -> Bool {
  0 <= arrival < departure < row.size
    and row.size > 2
    and row[arrival].direction == :arrival
    and row[departure].direction == :departure
    and every i in 0..row.size {
      (i == arrival or i == departure)
          != (goes_out_and_in(i, row, roles) or goes_out_and_in(i - 1, row, roles))
        and is_separate_break(i, arrival, departure, row, roles)
        and time_from(arrival, i, row) <= end_of_9999
    }
}

// True unless a break begins here that's outside the day, or overlaps one on its left.
pub spec fn is_separate_break(
  i: Int,
  arrival: Int,
  departure: Int,
  row: [RowTime],
  roles: [Role],
) -> Bool {
  if goes_out_and_in(i, row, roles) {
    (from, to) = (time_from(arrival, i, row), time_from(arrival, i + 1, row))
    row[arrival].written <= from < to <= time_from(arrival, departure, row)
      and every other in 0..i {
        if goes_out_and_in(other, row, roles) {
          time_from(arrival, other + 1, row) <= from or to <= time_from(arrival, other, row)
        }
      }
  }
}

// True of a departure that has an arrival in the next column of punches.
pub spec fn goes_out_and_in(i: Int, row: [RowTime], roles: [Role]) -> Bool {
  0 <= i < row.size - 1
    and row[i].direction == :departure
    and row[i + 1].direction == :arrival
    and every column in 0..roles.size {
      if row[i].column < column < row[i + 1].column { not roles[column].has_time }
    }
}

// A time that's earlier than the arrival is on the next morning, unless the row gives its date.
pub spec fn time_from(arrival: Int, i: Int, row: [RowTime]) -> Int {
  row[i].written
    + if row[i].written < row[arrival].written and not row[i].is_dated { 1440 } else { 0 }
}

// Up to `end`, each time that can be read is among `columns`. If any other is filled in, or any
// cell beyond the layout's last column, the row is listed.
pub spec fn leaves_nothing_out(
  columns: [Int],
  end: Int,
  cells: [Text],
  layout: Layout,
  is_listed: Bool,
) -> Bool {
  every column in 0..end {
    if is_readable(column, cells, layout) and first_cell(:badge, cells, layout) != "" {
      columns.has(column)
    } else if is_filled_time(column, cells, layout) {
      columns.has(column) or is_listed
    } else if column >= layout.roles.size {
      stamps.is_placeholder(cells[column]) or is_listed
    }
  }
}

// True if the row has a filled cell that can't be read.
pub spec fn has_a_fault(cells: [Text], layout: Layout) -> Bool {
  any column in 0..cells.size {
    is_filled_time(column, cells, layout) and not is_readable(column, cells, layout)
      or column >= layout.roles.size and not stamps.is_placeholder(cells[column])
  }
}

// True if a column for times has one that can be read, whatever the rest of the row is like.
pub spec fn has_a_time(cells: [Text], layout: Layout) -> Bool {
  any column in 0..min(cells.size, layout.roles.size) {
    layout.roles[column].has_time and stamps.read_time(stamps.split(cells[column]).time) is not none
  }
}

// A punch that's both in and out stands for two cells.
pub spec fn as_written(punch: Punch) -> [(Minute, Direction)] {
  if punch.direction != :in_and_out { return [(punch.at, punch.direction)] }
  [(punch.at, :arrival), (punch.at, :departure)]
}

// Whether each of a punch's cells is marked as overlapping.
pub spec fn marks_of(punch: Punch) -> [Bool] {
  if punch.direction != :in_and_out { return [punch.is_overlapping] }
  [punch.is_overlapping, punch.is_overlapping]
}

pub spec fn are_overlaps(
  marks: [Bool],
  times: [(Minute, Direction)],
  columns: [Int],
  roles: [Role],
) -> Bool {
  marks.size == times.size
    and every i in 0..times.size { marks[i] == is_overlapping(i, times, columns, roles) }
}

// True of a pair's time whose minute another pair covers: it lies inside that pair, or repeats the
// same end of one on its left.
pub spec fn is_overlapping(
  i: Int,
  times: [(Minute, Direction)],
  columns: [Int],
  roles: [Role],
) -> Bool {
  (begins_pair(i, times, columns, roles) or begins_pair(i - 1, times, columns, roles))
    and any other in 0..times.size {
      begins_pair(other, times, columns, roles)
        and (times[other].0 < times[i].0 < times[other + 1].0
          or other + 1 < i and (times[i] == times[other] or times[i] == times[other + 1]))
    }
}

// True of an arrival that has a later departure in the next column of punches.
pub spec fn begins_pair(
  i: Int,
  times: [(Minute, Direction)],
  columns: [Int],
  roles: [Role],
) -> Bool {
  0 <= i < min(times.size, columns.size) - 1
    and times[i].1 == :arrival
    and times[i + 1].1 == :departure
    and times[i].0 < times[i + 1].0
    and every column in 0..roles.size {
      if columns[i] < column < columns[i + 1] { not roles[column].has_time }
    }
}

pub spec fn is_filled_time(column: Int, cells: [Text], layout: Layout) -> Bool {
  0 <= column < min(cells.size, layout.roles.size)
    and layout.roles[column].has_time
    and not stamps.is_placeholder(cells[column])
}

pub spec fn first_cell(role: Role, cells: [Text], layout: Layout) -> Str {
  if layout.roles.find(role) is some(column) and column < cells.size { cells[column] } else { "" }
}

pub spec fn direction_in(column: Int, cells: [Text], layout: Layout) -> Direction {
  if layout.roles[column] == :arrival { return :arrival }
  if layout.roles[column] == :departure { return :departure }
  layout.words.get(first_cell(:direction, cells, layout)) else :unknown
}

// The nearest filled date on a column's left, or -1.
pub spec fn date_column(column: Int, cells: [Text], layout: Layout) -> Int {
  decreases column
  claim -1 <= result < max(column, 0)
  claim result == -1 or layout.roles.get(result) == :date

  if not (0 < column <= min(cells.size, layout.roles.size)) { return -1 }
  if layout.roles[column - 1] == :date and not stamps.is_placeholder(cells[column - 1]) {
    return column - 1
  }

  date_column(column - 1, cells, layout)
}

// The column where the row last went on to another date than its first, or -1.
pub spec fn date_change(column: Int, cells: [Text], layout: Layout) -> Int {
  left = date_column(column, cells, layout)
  if layout.roles.find(:date) == left { -1 } else { left }
}

pub spec fn date_for(column: Int, cells: [Text], layout: Layout) -> Str {
  left = date_column(column, cells, layout)
  if left >= 0 { cells[left] } else { first_cell(:date, cells, layout) }
}

pub spec fn has_own_date(cell: Str) -> Bool {
  opaque
  not stamps.split(cell).date.is_empty()
}

// A cell's time, on its own date or else on the row's.
pub spec fn minute_in(cell: Str, row_date: Str, order: DateOrder) -> Int? {
  opaque
  date = stamps.split(if has_own_date(cell) { cell } else { row_date }).date
  1440 * (try stamps.read_day(date, order)) + try stamps.read_time(stamps.split(cell).time)
}

// True if the column gives this time and direction. A time that's before `earliest` is on the next
// morning.
pub spec fn gives(
  column: Int,
  cells: [Text],
  layout: Layout,
  earliest: Int,
  time: (Minute, Direction),
) -> Bool {
  if not is_filled_time(column, cells, layout) or is_doubtful_zero(column, cells, layout) {
    return false
  }

  written =
    minute_in(cells[column], date_for(column, cells, layout), layout.date_order) else return false
  is_overnight = written < earliest and not has_own_date(cells[column])
  written >= 0
    and time.0 == (if is_overnight { written + 1440 } else { written })
    and time.1 == direction_in(column, cells, layout)
}

// In a row for a day, the stroke of midnight may only be filling an empty cell.
pub spec fn is_doubtful_zero(column: Int, cells: [Text], layout: Layout) -> Bool {
  (layout.roles[column] is :arrival | :departure or layout.roles.count(role => role.has_time) > 1)
    and not layout.zero_is_midnight
    and stamps.read_time(stamps.split(cells[column]).time) == 0
    and stamps.is_on_the_hour(cells[column])
}

// A filled time that can be read, on a date from 1970 to the last day but one of 9999.
pub spec fn is_readable(column: Int, cells: [Text], layout: Layout) -> Bool {
  if not is_filled_time(column, cells, layout) or is_doubtful_zero(column, cells, layout) {
    return false
  }

  written =
    minute_in(cells[column], date_for(column, cells, layout), layout.date_order) else return false
  0 <= written <= end_of_9999 - 1440
}

// True if each time is the one in its column, and no column is used twice.
pub spec fn are_read_from(
  columns: [Int],
  cells: [Text],
  layout: Layout,
  times: [(Minute, Direction)],
) -> Bool {
  columns.size == times.size and every i in 0..times.size {
    first = columns[..i].count(done => done < date_change(columns[i], cells, layout))
    (i == 0 or columns[i - 1] < columns[i])
      and gives(columns[i], cells, layout, time_to_follow(times, first, i), times[i])
  }
}

// A plain time follows the one before it, and so does the departure of someone who had come back
// in. Any other follows the first time under its date, or may be 12 hours before one that's a
// departure.
pub spec fn time_to_follow(times: [(Minute, Direction)], first: Int, i: Int) -> Int {
  if first == i { return 0 }
  if times[i].1 == :unknown { return times[i - 1].0 }
  ends_return = first < i - 1
    and times[i - 2].1 == :departure
    and times[i - 1].1 == :arrival
    and times[i].1 == :departure
  if ends_return { return times[i - 1].0 }
  times[first].0 - if times[first].1 == :departure { 720 } else { 0 }
}
