// Turns an export's rows into punches.
import ../shifts/clock { Day, Minute, last_minute, minutes_a_day }
import ../shifts/punch { Direction, Punch }
import ./breaks { day_with_breaks }
import ./layout { Layout, Role }
import ./meaning { as_written, columns_of, marks_of }
import ./nights { is_moved_from, move_nights }
import ./overlaps { mark_overlaps }
import ./source { Source }
import ./stamps
import ./written { Written }

pub table Fault  | label: Str {
  stray_quote    | "A quotation mark is out of place"
  no_badge       | "No badge"
  no_time        | "No time"
  bad_date       | "Can't read the date"
  bad_time       | "Can't read a time"
  zero_time      | "00:00 may mean no punch"
  extra_cells    | "More cells than there are columns"
  above_headings | "Among the lines before the punches"
}

pub data Unread { line: Size, fault: Fault }
pub data Reading { punches: List<Punch> = [], unread: List<Unread> = [] }

pub fn read_rows(source: Source, layout: Layout) -> Reading {
  // No line below the headings is passed over in silence, unless it's blank.
  claim every i in layout.heading_lines..source.lines.size {
    source.lines[i].is_blank() or accounts_for(result, i + 1)
  }

  // Nor is one above them that has a time where the punches do, since the headings are a guess.
  claim every i in 0..min(layout.heading_lines, source.lines.size) {
    if meaning.has_a_time(source.cells(source.lines[i]) else [], layout) {
      accounts_for(result, i + 1)
    }
  }

  // It's what each line gives by itself, but for nights that have gone to the next morning.
  spec alone = read_lines(source, layout)
  claim result.unread == alone.unread and is_moved_from(result.punches, alone.punches)

  var reading = read_lines(source, layout)
  move_nights(edit reading.punches)
  reading
}

// Reads each line by itself.
fn read_lines(source: Source, layout: Layout) -> Reading {
  claim every i in layout.heading_lines..source.lines.size {
    source.lines[i].is_blank() or accounts_for(result, i + 1)
  }

  claim every i in 0..min(layout.heading_lines, source.lines.size) {
    if meaning.has_a_time(source.cells(source.lines[i]) else [], layout) {
      accounts_for(result, i + 1)
    }
  }

  // A line's punches are just what its cells say, and none of its times is dropped in silence.
  claim every punch in result.punches { layout.heading_lines < punch.line <= source.lines.size }
  claim every i in layout.heading_lines..source.lines.size {
    has_read(result, source, layout, i + 1)
  }

  var reading = Reading { unread: rows_above_headings(source, layout) }
  spec above = reading.unread
  for i in layout.heading_lines..source.lines.size {
    invariant every done in layout.heading_lines..i {
      source.lines[done].is_blank() or accounts_for(reading, done + 1)
    }

    invariant every punch in reading.punches { layout.heading_lines < punch.line <= i }
    invariant every unread in reading.unread { unread.line <= i }
    invariant every unread in above { reading.unread.has(unread) }
    invariant every done in layout.heading_lines..i { has_read(reading, source, layout, done + 1) }

    if source.lines[i].is_blank() { continue }
    row = match source.cells(source.lines[i]) {
      some(cells) => read_row(cells, i + 1, layout)
      none => Row { fault: :stray_quote }
    }

    if row.is_unread() {
      reading.unread.push(Unread { line: i + 1, fault: row.fault else :no_time })
    }

    prove identical(row.punches.filter(punch => punch.line == i + 1), row.punches)
    prove reading.punches.filter(punch => punch.line == i + 1).size == 0
    prove every done in layout.heading_lines..i {
      row.punches.filter(punch => punch.line == done + 1).size == 0
    }

    reading.punches.extend(row.punches)
  }

  reading
}

fn rows_above_headings(source: Source, layout: Layout) -> List<Unread> {
  claim every unread in result { unread.line <= layout.heading_lines }
  claim every i in 0..min(layout.heading_lines, source.lines.size) {
    if source.cells(source.lines[i]) is some(cells) and meaning.has_a_time(cells, layout) {
      result.any(unread => unread.line == i + 1)
    }
  }

  var found = List<Unread>()
  for i in 0..min(layout.heading_lines, source.lines.size) {
    cells = source.cells(source.lines[i]) else continue
    if holds_a_time(cells, layout) { found.push(Unread { line: i + 1, fault: :above_headings }) }
  }

  found
}

fn holds_a_time(cells: [Text], layout: Layout) -> Bool {
  claim result == meaning.has_a_time(cells, layout)

  for column in 0..min(cells.size, layout.roles.size) {
    if layout.roles[column].has_time and stamps.time_in(cells[column]) is not none { return true }
  }

  false
}

spec fn accounts_for(reading: Reading, line: Int) -> Bool {
  reading.punches.any(punch => punch.line == line)
    or reading.unread.any(unread => unread.line == line)
}

spec fn has_read(reading: Reading, source: Source, layout: Layout, line: Int) -> Bool {
  punches = reading.punches.filter(punch => punch.line == line)
  if source.lines[line - 1].is_blank() { return punches.size == 0 }
  cells = source.cells(source.lines[line - 1]) else return punches.size == 0
  meaning.is_reading_of(cells, layout, punches, reading.unread.any(unread => unread.line == line))
}

// A row that has one unreadable time still gives its other punches. `written` has the cell that
// each came from.
data Row { punches: List<Punch> = [], fault: Fault? = none, written: List<Written> = [] }

fn Row.is_unread(self) -> Bool { @fault is not none or @punches.is_empty() }

fn read_row(cells: [Text], line: Size, layout: Layout) -> Row {
  claim every punch in result.punches { punch.line == line }

  // Each punch needs a filled cell of its own, so a blank departure stays missing.
  claim result.punches.size <= range_list(0, min(cells.size, layout.roles.size)).count(column => {
    layout.roles[column].has_time and not cells[column].is_empty()
  })

  // An arrival and its departure in one minute can't pair with each other, so each would be free to
  // make a shift with some other day's punch.
  claim has_no_same_times(result.punches)

  claim meaning.is_reading_of(cells, layout, result.punches, result.is_unread())

  var row = read_cells(cells, line, layout)
  if day_with_breaks(row.written, layout.roles) is some(times) {
    row.punches = List.filled_by(times.size, i => Punch { ..row.punches[i], at: times[i] })
    prove row.punches.flat_map(as_written) == row.punches.map(it => (it.at, it.direction))
    prove row.punches.flat_map(marks_of) == row.punches.map(it => it.is_overlapping)
    prove row.punches.flat_map(as_written).map(time => time.0) == times
  } else {
    mark_overlaps(edit row.punches, row.written.map(time => Int(time.column)), layout.roles)
    prove row.punches.flat_map(as_written) == row.punches.map(it => (it.at, it.direction))
    prove row.punches.flat_map(marks_of) == row.punches.map(it => it.is_overlapping)
    prove marks_no_same_times(row.punches)
  }

  prove meaning.are_times_of(
    row.written,
    cells,
    layout,
    row.punches.flat_map(as_written),
    row.punches.flat_map(marks_of),
  )
  prove marks_no_same_times(row.punches)
  if layout.has_daily_rows() { note_date(edit row.punches, row.written, layout) }
  prove marks_no_same_times(row.punches)
  row.punches = join_same_times(row.punches)
  prove meaning.are_times_of(
    row.written,
    cells,
    layout,
    row.punches.flat_map(as_written),
    row.punches.flat_map(marks_of),
  )
  row
}

// `written` has the cell that each of a row's punches came from.
fn note_date(edit punches: List<Punch>, written: [Written], layout: Layout) {
  claim every punch in punches {
    punch.has_doubtful_date == meaning.has_doubtful_date(written, layout)
  }

  claim punches.map(without_date) == (old punches).map(without_date)
  claim punches.flat_map(as_written) == (old punches).flat_map(as_written)
  claim punches.flat_map(marks_of) == (old punches).flat_map(marks_of)

  first = punches.find_min_by(punch => punch.at) else return
  is_doubtful = layout.roles.find(:arrival) is some(arrival)
    and written.all(time => time.column != arrival and not time.is_dated)
  for edit punch in punches {
    punch.row_date = written[first].date
    punch.has_doubtful_date = is_doubtful
  }
}

spec fn without_date(punch: Punch) -> Punch {
  Punch { ..punch, row_date: none, has_doubtful_date: false }
}

fn read_cells(cells: [Text], line: Size, layout: Layout) -> Row {
  claim every punch in result.punches {
    punch.line == line
      and punch.badge == meaning.first_cell(:badge, cells, layout)
      and punch.badge != ""
      and punch.direction != :in_and_out
      and not punch.is_overlapping
      and not punch.has_doubtful_date
  }

  claim result.punches.size <= range_list(0, min(cells.size, layout.roles.size)).count(column => {
    layout.roles[column].has_time and not cells[column].is_empty()
  })

  claim meaning.are_written(result.written, cells, layout)
  claim result.punches.map(punch => punch.direction) == result.written.map(time => time.direction)
  claim meaning.are_read_from(
    columns_of(result.written),
    cells,
    layout,
    result.punches.flat_map(as_written),
  )
  claim meaning.leaves_nothing_out(
    columns_of(result.written),
    cells.size,
    cells,
    layout,
    result.fault is not none,
  )

  claim result.fault is none or result.punches.is_empty() or meaning.has_a_fault(cells, layout)

  badge = layout.cell(cells, :badge) else ""
  if badge.is_empty() { return Row { fault: :no_badge } }

  // The columns are guessed from a sample, so a rare row may be longer than any that was seen.
  var row = Row {}
  if cells[min(cells.size, layout.roles.size)..].any(cell => not stamps.is_placeholder(cell)) {
    row.fault = :extra_cells
  }

  // A time takes the nearest date on its left, or else the row's first. The punches from
  // `first` on were read under that date.
  var date = layout.cell(cells, :date) else "", first = 0, is_redated = false
  for column in 0..min(cells.size, layout.roles.size) {
    // Each cell so far has given its punch, or has put the row on the unread list.
    invariant meaning.leaves_nothing_out(
      columns_of(row.written),
      column,
      cells,
      layout,
      row.fault is not none,
    )
    invariant date == meaning.date_for(column, cells, layout)
    invariant meaning.are_read_from(
      columns_of(row.written),
      cells,
      layout,
      row.punches.flat_map(as_written),
    )
    invariant meaning.are_written(row.written, cells, layout)
    invariant row.punches.map(punch => punch.direction) == row.written.map(time => time.direction)
    invariant is_redated == meaning.is_redated(column, cells, layout)
    invariant row.fault is none or meaning.has_a_fault(cells, layout)
    invariant every done in columns_of(row.written) { done < column }
    invariant first
      == columns_of(row.written).count(done => done < meaning.date_change(column, cells, layout))
    invariant row.punches.flat_map(as_written) == row.punches.map(it => (it.at, it.direction))

    prove columns_of(row.written).count(done => done < column) == row.punches.size
    prove meaning.date_change(column + 1, cells, layout)
      == if layout.roles[column] == :date
          and not stamps.is_placeholder(cells[column])
          and layout.roles.find(:date) != column {
            column
          } else {
            meaning.date_change(column, cells, layout)
          }

    role = layout.roles[column]
    cell = cells[column]
    if stamps.is_placeholder(cell) { continue }
    if role == :date {
      date = cell[..]
      if layout.roles.find(:date) != column {
        first = row.punches.size
        is_redated = layout.roles[..column].any(other => other.has_time)
      }
    }

    if not role.has_time { continue }
    prove may_be_filler(cell, layout) == meaning.is_doubtful_zero(column, cells, layout)
    if may_be_filler(cell, layout) {
      row.fault = :zero_time
      continue
    }

    direction = direction_of(role, cells, layout)
    earliest = earliest_after(row.punches[first..], direction)
    spec before = row
    time = read_minute(cell, date, earliest, layout.date_order) catch fault {
      row.fault = fault
      continue
    }

    row.punches.push(Punch { badge, at: time.at, direction, line })
    is_dated = time.has_own_date or is_redated
    row.written.push(Written { column, direction, at: time.written, date: time.date, is_dated })
    prove columns_of(row.written) == columns_of(before.written) + [column]
    prove meaning.is_written(row.written[before.written.size], cells, layout)
    prove earliest
      == meaning.time_to_follow(row.punches.flat_map(as_written), first, before.punches.size)
  }

  row
}

// A time that's earlier than this is on the next morning. A lunch may be written after the day's
// departure, so most times only have to follow the day's first.
fn earliest_after(day: [Punch], direction: Direction) -> Int {
  last = day.last() else return 0
  is_back_in =
    day.size > 1 and day[day.size - 2].direction == :departure and last.direction == :arrival
  if direction == :unknown or direction == :departure and is_back_in { return last.at }

  // With no arrival, the first time may be the day's last, so another takes the nearer date.
  if day[0].direction == :departure { day[0].at - minutes_a_day / 2 } else { day[0].at }
}

// A row for a day may fill an empty cell with 00:00, in any of the ways that it writes a time.
fn may_be_filler(cell: Str, layout: Layout) -> Bool {
  layout.has_daily_rows() and not layout.zero_is_midnight and stamps.is_midnight(cell)
}

// Many exports give a day's first and last punch, so a worker's only punch stands in both cells.
fn join_same_times(written: [Punch]) -> List<Punch> {
  // The same time in and out isn't a pair, so joining loses no mark.
  proved require marks_no_same_times(written)

  // Nothing is lost or changed, and nothing is joined but an arrival and the departure after it.
  claim result.flat_map(as_written) == written.flat_map(as_written)
  claim result.flat_map(marks_of) == written.flat_map(marks_of)
  claim result.size <= written.size and has_no_same_times(result)
  claim every punch in result {
    written.any(
      given => given.line == punch.line
        and given.badge == punch.badge
        and given.has_doubtful_date == punch.has_doubtful_date
    )
  }

  var joined = List<Punch>()
  for i, punch in written {
    invariant joined.flat_map(as_written) == written[..i].flat_map(as_written)
    invariant joined.flat_map(marks_of) == written[..i].flat_map(marks_of)
    invariant joined.size <= i and has_no_same_times(joined)

    if joined.last() is some(previous)
        and previous.direction == :arrival
        and punch.direction == :departure
        and previous.at == punch.at {
      joined[joined.size - 1].direction = :in_and_out
    } else {
      joined.push(punch)
    }
  }

  joined
}

spec fn marks_no_same_times(punches: [Punch]) -> Bool {
  every i in 1..punches.size {
    if punches[i - 1].direction == :arrival
        and punches[i].direction == :departure
        and punches[i - 1].at == punches[i].at {
      not punches[i - 1].is_overlapping and not punches[i].is_overlapping
    }
  }
}

spec fn has_no_same_times(punches: [Punch]) -> Bool {
  every i in 1..punches.size {
    if punches[i - 1].direction == :arrival and punches[i].direction == :departure {
      punches[i - 1].at != punches[i].at
    }
  }
}

// `at` is a day later than `written` if the time is on the next morning.
data Time { at: Minute, written: Minute, date: Day, has_own_date: Bool }

fn read_minute(cell: Str, row_date: Str, earliest: Int, order: stamps.DateOrder) -> Time {
  spec written = meaning.minute_in(cell, row_date, order)
  claim if succeeds {
    written is some(minute)
      and result.written == minute
      and result.has_own_date == meaning.has_own_date(cell)
      and result.at
        == if minute < earliest and not meaning.has_own_date(cell) { minute + 1440 } else { minute }
  }

  claim if written is some(minute) and 0 <= minute <= last_minute - 1440 { succeeds }

  stamp = stamps.split(cell)
  has_own_date = not stamp.date.is_empty()
  minutes = stamps.read_time(stamp.time) else fail Fault.bad_time
  date = if has_own_date { stamp.date } else { stamps.split(row_date).date }
  day = stamps.read_day(date, order) else fail Fault.bad_date

  // In a row such as "2 Nov, 22:00, 06:00", the second time is on the next morning.
  given = Minute.of(day * minutes_a_day + minutes) else fail Fault.bad_date
  is_overnight = not has_own_date and given < earliest
  at = Minute.of(if is_overnight { given + minutes_a_day } else { given }) else fail Fault.bad_date
  Time { at, written: given, date: day, has_own_date }
}

fn direction_of(role: Role, cells: [Text], layout: Layout) -> Direction {
  match role {
    :arrival => :arrival
    :departure => :departure
    else => layout.words.get(layout.cell(cells, :direction) else "") else :unknown
  }
}
