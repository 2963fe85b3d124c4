// Reads a row's times from left to right, and dates each by those before it. This is the first of
// the steps that rows.stet lists.
import ../shifts/clock { Minute, last_minute, minutes_a_day }
import ../shifts/punch { Direction }
import ./layout { Layout, Role }
import ./meaning { columns_of, times_of }
import ./row_time { RowTime }
import ./stamps

pub table Fault  | label: Str {
  stray_quote    | "A quotation mark is out of place"
  no_badge       | "No badge"
  no_time        | "No time"
  bad_date       | "Can't read the date"
  bad_time       | "Can't read a time"
  zero_time      | "00:00 may mean no punch"
  extra_cells    | "More cells than there are columns"
  above_headings | "Among the lines before the punches"
}

// A row that has one unreadable time still gives its others.
pub data Row { times: List<RowTime> = [], fault: Fault? = none }

pub fn read_cells(cells: [Text], layout: Layout) -> Row {
  claim every time in result.times { time.direction != :in_and_out and not time.is_overlapping }
  claim result.times.size <= range_list(0, min(cells.size, layout.roles.size)).count(column => {
    layout.roles[column].has_time and not cells[column].is_empty()
  })

  claim meaning.are_written(result.times, cells, layout)
  claim meaning.are_read_from(columns_of(result.times), cells, layout, times_of(result.times))
  claim meaning.leaves_nothing_out(
    columns_of(result.times),
    cells.size,
    cells,
    layout,
    result.fault is not none,
  )

  claim result.fault is none or meaning.has_a_fault(cells, layout)

  // The columns are guessed from a sample, so a rare row may be longer than any that was seen.
  var row = Row {}
  if cells[min(cells.size, layout.roles.size)..].any(cell => not stamps.is_placeholder(cell)) {
    row.fault = :extra_cells
  }

  // A time takes the nearest date on its left, or else the row's first. The times from `first` on
  // were read under that date.
  var date = layout.cell(cells, :date) else "", first = 0, is_redated = false
  for column in 0..min(cells.size, layout.roles.size) {
    // Each cell so far has given its time, or has put the row on the unread list.
    invariant meaning.leaves_nothing_out(
      columns_of(row.times),
      column,
      cells,
      layout,
      row.fault is not none,
    )
    invariant date == meaning.date_for(column, cells, layout)
    invariant meaning.are_read_from(columns_of(row.times), cells, layout, times_of(row.times))
    invariant meaning.are_written(row.times, cells, layout)
    invariant is_redated == meaning.is_redated(column, cells, layout)
    invariant row.fault is none or meaning.has_a_fault(cells, layout)
    invariant every done in columns_of(row.times) { done < column }
    invariant first
      == columns_of(row.times).count(done => done < meaning.date_change(column, cells, layout))

    prove columns_of(row.times).count(done => done < column) == row.times.size
    prove meaning.date_change(column + 1, cells, layout)
      == if layout.roles[column] == :date
          and not stamps.is_placeholder(cells[column])
          and layout.roles.find(:date) != column {
            column
          } else {
            meaning.date_change(column, cells, layout)
          }

    role = layout.roles[column]
    cell = cells[column]
    if stamps.is_placeholder(cell) { continue }
    if role == :date {
      date = cell[..]
      if layout.roles.find(:date) != column {
        first = row.times.size
        is_redated = layout.roles[..column].any(other => other.has_time)
      }
    }

    if not role.has_time { continue }
    prove may_be_filler(cell, layout) == meaning.is_doubtful_zero(column, cells, layout)
    if may_be_filler(cell, layout) {
      row.fault = :zero_time
      continue
    }

    direction = direction_of(role, cells, layout)
    earliest = earliest_after(row.times[first..], direction)
    spec before = row
    var time = read_cell(cell, column, direction, date, earliest, layout.date_order) catch fault {
      row.fault = fault
      continue
    }

    if is_redated { time.is_dated = true }
    row.times.push(time)
    prove columns_of(row.times) == columns_of(before.times) + [column]
    prove meaning.is_written(row.times[before.times.size], cells, layout)
    prove earliest == meaning.time_to_follow(times_of(row.times), first, before.times.size)
  }

  row
}

// A time that's earlier than this is on the next morning. A lunch may be written after the day's
// departure, so most times only have to follow the day's first.
fn earliest_after(day: [RowTime], direction: Direction) -> Int {
  last = day.last() else return 0
  is_back_in =
    day.size > 1 and day[day.size - 2].direction == :departure and last.direction == :arrival
  if direction == :unknown or direction == :departure and is_back_in { return last.at }

  // With no arrival, the first time may be the day's last, so another takes the nearer date.
  if day[0].direction == :departure { day[0].at - minutes_a_day / 2 } else { day[0].at }
}

// A row for a day may fill an empty cell with 00:00, in any of the ways that it writes a time.
fn may_be_filler(cell: Str, layout: Layout) -> Bool {
  layout.has_daily_rows() and not layout.zero_is_midnight and stamps.is_midnight(cell)
}

fn read_cell(
  cell: Str,
  column: Size,
  direction: Direction,
  row_date: Str,
  earliest: Int,
  order: stamps.DateOrder,
) -> RowTime {
  spec given = meaning.minute_in(cell, row_date, order)
  claim if succeeds {
    given is some(minute)
      and result.written == minute
      and result.is_dated == meaning.has_own_date(cell)
      and result.at
        == if minute < earliest and not meaning.has_own_date(cell) { minute + 1440 } else { minute }
  }

  claim if given is some(minute) and 0 <= minute <= last_minute - 1440 { succeeds }

  stamp = stamps.split(cell)
  has_own_date = not stamp.date.is_empty()
  minutes = stamps.read_time(stamp.time) else fail Fault.bad_time
  date = if has_own_date { stamp.date } else { stamps.split(row_date).date }
  day = stamps.read_day(date, order) else fail Fault.bad_date

  // In a row such as "2 Nov, 22:00, 06:00", the second time is on the next morning.
  written = Minute.of(day * minutes_a_day + minutes) else fail Fault.bad_date
  is_overnight = not has_own_date and written < earliest
  at = Minute.of(if is_overnight { written + minutes_a_day } else { written })
    else fail Fault.bad_date
  RowTime { column, direction, written, date: day, is_dated: has_own_date, at }
}

fn direction_of(role: Role, cells: [Text], layout: Layout) -> Direction {
  match role {
    :arrival => :arrival
    :departure => :departure
    else => layout.words.get(layout.cell(cells, :direction) else "") else :unknown
  }
}
