// Turns an export's rows into punches.
import ../shifts/clock { Minute, minutes_a_day }
import ../shifts/punch { Direction, Punch }
import ./layout { Layout, Role }
import ./source { Source }
import ./stamps

pub table Fault | label: Str {
  stray_quote   | "A quotation mark is out of place"
  no_badge      | "No badge"
  no_time       | "No time"
  bad_date      | "Can't read the date"
  bad_time      | "Can't read a time"
  zero_time     | "00:00 may mean no punch"
  extra_cells   | "More cells than there are columns"
}

pub data Unread { line: Size, fault: Fault }
pub data Reading { punches: List<Punch> = [], unread: List<Unread> = [] }

pub fn read_rows(source: Source, layout: Layout) -> Reading {
  // No line below the headings is passed over in silence, unless it's blank.
  claim every i in layout.heading_lines..source.lines.size {
    source.lines[i].is_blank() or accounts_for(result, i + 1)
  }

  var reading = Reading {}
  for i in layout.heading_lines..source.lines.size {
    invariant every done in layout.heading_lines..i {
      source.lines[done].is_blank() or accounts_for(reading, done + 1)
    }

    if source.lines[i].is_blank() { continue }
    row = match source.cells(source.lines[i]) {
      some(cells) => read_row(cells, i + 1, layout)
      none => Row { fault: :stray_quote }
    }

    if row.fault is not none or row.punches.is_empty() {
      reading.unread.push(Unread { line: i + 1, fault: row.fault else :no_time })
    }

    reading.punches.extend(row.punches)
  }

  reading
}

spec fn accounts_for(reading: Reading, line: Int) -> Bool {
  reading.punches.any(punch => punch.line == line)
    or reading.unread.any(unread => unread.line == line)
}

// A row that has one unreadable time still gives its other punches.
data Row { punches: List<Punch> = [], fault: Fault? = none }

fn read_row(cells: [Text], line: Size, layout: Layout) -> Row {
  claim every punch in result.punches { punch.line == line }

  // Each punch needs a filled cell of its own, so a blank departure stays missing.
  claim result.punches.size <= range_list(0, min(cells.size, layout.roles.size)).count(column => {
    layout.roles[column].has_time and not cells[column].is_empty()
  })

  // An arrival and its departure in one minute can't pair with each other, so each would be free to
  // make a shift with some other day's punch.
  claim has_no_same_times(result.punches)

  badge = layout.cell(cells, :badge) else ""
  if badge.is_empty() { return Row { fault: :no_badge } }

  // The columns are guessed from a sample, so a rare row may be longer than any that was seen.
  var row = Row {}
  if cells[min(cells.size, layout.roles.size)..].any(cell => not stamps.is_placeholder(cell)) {
    row.fault = :extra_cells
  }

  // A time takes the nearest date on its left, or else the row's first. `earliest` is the last
  // punch that was read under that date.
  var date = layout.cell(cells, :date) else "", earliest = 0
  for column in 0..min(cells.size, layout.roles.size) {
    role = layout.roles[column]
    cell = cells[column]
    if stamps.is_placeholder(cell) { continue }
    if role == :date { (date, earliest) = (cell[..], 0) }
    if not role.has_time { continue }
    if role != :time and not layout.zero_is_midnight and stamps.is_all_zeros(cell) {
      row.fault = :zero_time
      continue
    }

    at = read_minute(cell, date, earliest, layout.date_order) catch fault {
      row.fault = fault
      continue
    }

    row.punches.push(Punch { badge, at, direction: direction_of(role, cells, layout), line })
    earliest = at
  }

  row.punches = join_same_times(row.punches)
  row
}

// Many exports give a day's first and last punch, so a worker's only punch stands in both cells.
fn join_same_times(written: [Punch]) -> List<Punch> {
  // Nothing is lost or changed, and nothing is joined but an arrival and the departure after it.
  claim result.flat_map(as_written) == written.flat_map(as_written)
  claim result.size <= written.size and has_no_same_times(result)
  claim every punch in result { written.any(given => given.line == punch.line) }

  var joined = List<Punch>()
  for i, punch in written {
    invariant joined.flat_map(as_written) == written[..i].flat_map(as_written)
    invariant joined.size <= i and has_no_same_times(joined)

    if joined.last() is some(previous)
        and previous.direction == :arrival
        and punch.direction == :departure
        and previous.at == punch.at {
      joined[joined.size - 1].direction = :in_and_out
    } else {
      joined.push(punch)
    }
  }

  joined
}

spec fn has_no_same_times(punches: [Punch]) -> Bool {
  every i in 1..punches.size {
    if punches[i - 1].direction == :arrival and punches[i].direction == :departure {
      punches[i - 1].at != punches[i].at
    }
  }
}

spec fn as_written(punch: Punch) -> [(Minute, Direction)] {
  if punch.direction != :in_and_out { return [(punch.at, punch.direction)] }
  [(punch.at, :arrival), (punch.at, :departure)]
}

fn read_minute(cell: Str, row_date: Str, earliest: Int, order: stamps.DateOrder) -> Minute {
  stamp = stamps.split(cell)
  has_own_date = not stamp.date.is_empty()
  minutes = stamps.read_time(stamp.time) else fail Fault.bad_time
  date = if has_own_date { stamp.date } else { stamps.split(row_date).date }
  day = stamps.read_day(date, order) else fail Fault.bad_date

  // In a row such as "2 Nov, 22:00, 06:00", the second time is on the next morning.
  at = day * minutes_a_day + minutes
  is_overnight = not has_own_date and 0 <= at < earliest
  Minute.of(if is_overnight { at + minutes_a_day } else { at }) else fail Fault.bad_date
}

fn direction_of(role: Role, cells: [Text], layout: Layout) -> Direction {
  match role {
    :arrival => :arrival
    :departure => :departure
    else => layout.words.get(layout.cell(cells, :direction) else "") else :unknown
  }
}
