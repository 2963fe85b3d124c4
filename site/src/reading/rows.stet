// Turns an export's rows into punches. A time gets its date in three steps, and each overrules
// those before it.
// 1. `read_cells` dates each time by those on its left, so an earlier one is the next morning's.
// 2. `date_by_arrival` dates all of a row's times afresh, if the row is a day and its breaks. Any
//    other row keeps its dates, and has its overlaps marked. The times then become punches.
// 3. `move_nights` puts a whole row on the next morning, if it `has_doubtful_date` and would begin
//    inside the row before. That depends on other rows, so it's done once they're all read.
import ../shifts/clock { Day }
import ../shifts/punch { Punch }
import ./breaks { date_by_arrival }
import ./cells { Fault, Row, read_cells }
import ./layout { Layout }
import ./meaning { as_written, marks_in, marks_of, times_of }
import ./nights { has_doubtful_date, is_moved_from, move_nights }
import ./overlaps { mark_overlaps }
import ./row_time { RowTime }
import ./source { Source }
import ./stamps

pub data Unread { line: Size, fault: Fault }
pub data Reading { punches: List<Punch> = [], unread: List<Unread> = [] }

pub fn read_rows(source: Source, layout: Layout) -> Reading {
  // No line below the headings is passed over in silence, unless it's blank.
  claim every i in layout.heading_lines..source.lines.size {
    source.lines[i].is_blank() or accounts_for(result, i + 1)
  }

  // Nor is one above them that has a time where the punches do, since the headings are a guess.
  claim every i in 0..min(layout.heading_lines, source.lines.size) {
    if meaning.has_a_time(source.cells(source.lines[i]) else [], layout) {
      accounts_for(result, i + 1)
    }
  }

  // It's what each line gives by itself, but for nights that have gone to the next morning.
  spec alone = read_lines(source, layout)
  claim result.unread == alone.reading.unread
  claim is_moved_from(result.punches, alone.reading.punches, alone.doubtful)

  var draft = read_lines(source, layout)
  move_nights(edit draft.reading.punches, draft.doubtful)
  take draft.reading
}

// What the lines give before any night is moved. `doubtful` has the lines whose date is doubtful.
data Draft { reading: Reading, doubtful: Set<Size> }

// Reads each line by itself.
fn read_lines(source: Source, layout: Layout) -> Draft {
  claim every i in layout.heading_lines..source.lines.size {
    source.lines[i].is_blank() or accounts_for(result.reading, i + 1)
  }

  claim every i in 0..min(layout.heading_lines, source.lines.size) {
    if meaning.has_a_time(source.cells(source.lines[i]) else [], layout) {
      accounts_for(result.reading, i + 1)
    }
  }

  // A line's punches are just what its cells say, and none of its times is dropped in silence.
  claim every punch in result.reading.punches {
    layout.heading_lines < punch.line <= source.lines.size
  }

  claim every i in layout.heading_lines..source.lines.size {
    has_read(result.reading, result.doubtful, source, layout, i + 1)
  }

  var reading = Reading { unread: rows_above_headings(source, layout) }
  var doubtful = Set<Size>()
  spec above = reading.unread
  for i in layout.heading_lines..source.lines.size {
    invariant every done in layout.heading_lines..i {
      source.lines[done].is_blank() or accounts_for(reading, done + 1)
    }

    invariant every punch in reading.punches { layout.heading_lines < punch.line <= i }
    invariant every unread in reading.unread { unread.line <= i }
    invariant every line in doubtful { line <= i }
    invariant every unread in above { reading.unread.has(unread) }
    invariant every done in layout.heading_lines..i {
      has_read(reading, doubtful, source, layout, done + 1)
    }

    if source.lines[i].is_blank() { continue }
    row = match source.cells(source.lines[i]) {
      some(cells) => read_row(cells, i + 1, layout)
      none => RowReading { fault: :stray_quote }
    }

    if row.is_unread() {
      reading.unread.push(Unread { line: i + 1, fault: row.fault else :no_time })
    }

    if row.has_doubtful_date { doubtful.add(i + 1) }

    prove identical(row.punches.filter(punch => punch.line == i + 1), row.punches)
    prove reading.punches.filter(punch => punch.line == i + 1).size == 0
    prove every done in layout.heading_lines..i {
      row.punches.filter(punch => punch.line == done + 1).size == 0
    }

    reading.punches.extend(row.punches)
  }

  Draft { reading, doubtful }
}

fn rows_above_headings(source: Source, layout: Layout) -> List<Unread> {
  claim every unread in result { unread.line <= layout.heading_lines }
  claim every i in 0..min(layout.heading_lines, source.lines.size) {
    if source.cells(source.lines[i]) is some(cells) and meaning.has_a_time(cells, layout) {
      result.any(unread => unread.line == i + 1)
    }
  }

  var found = List<Unread>()
  for i in 0..min(layout.heading_lines, source.lines.size) {
    cells = source.cells(source.lines[i]) else continue
    if holds_a_time(cells, layout) { found.push(Unread { line: i + 1, fault: :above_headings }) }
  }

  found
}

fn holds_a_time(cells: [Text], layout: Layout) -> Bool {
  claim result == meaning.has_a_time(cells, layout)

  for column in 0..min(cells.size, layout.roles.size) {
    if layout.roles[column].has_time and stamps.time_in(cells[column]) is not none { return true }
  }

  false
}

spec fn accounts_for(reading: Reading, line: Int) -> Bool {
  reading.punches.any(punch => punch.line == line)
    or reading.unread.any(unread => unread.line == line)
}

spec fn has_read(
  reading: Reading,
  doubtful: Set<Size>,
  source: Source,
  layout: Layout,
  line: Int,
) -> Bool {
  punches = reading.punches.filter(punch => punch.line == line)
  if source.lines[line - 1].is_blank() { return punches.size == 0 }
  cells = source.cells(source.lines[line - 1]) else return punches.size == 0
  is_listed = reading.unread.any(unread => unread.line == line)
  meaning.is_reading_of(cells, layout, punches, is_listed, doubtful.has(line))
}

data RowReading { punches: List<Punch> = [], fault: Fault? = none, has_doubtful_date: Bool = false }

fn RowReading.is_unread(self) -> Bool { @fault is not none or @punches.is_empty() }

fn read_row(cells: [Text], line: Size, layout: Layout) -> RowReading {
  claim every punch in result.punches { punch.line == line }

  // Each punch needs a filled cell of its own, so a blank departure stays missing.
  claim result.punches.size <= range_list(0, min(cells.size, layout.roles.size)).count(column => {
    layout.roles[column].has_time and not cells[column].is_empty()
  })

  // An arrival and its departure in one minute can't pair with each other, so each would be free to
  // make a shift with some other day's punch.
  claim has_no_same_times(result.punches)

  claim meaning.is_reading_of(
    cells,
    layout,
    result.punches,
    result.is_unread(),
    result.has_doubtful_date,
  )

  badge = layout.cell(cells, :badge) else ""
  var row = if badge.is_empty() { Row { fault: :no_badge } } else { read_cells(cells, layout) }
  spec as_read = row.times
  is_doubtful = has_doubtful_date(row.times, layout)
  if not date_by_arrival(edit row.times, layout.roles) {
    mark_overlaps(edit row.times, layout.roles)
  }

  punches = join_same_times(punches_from(row.times, badge, line, layout))

  // `is_reading_of` asks for the cells that the punches came from, and this says which they are.
  prove meaning.are_times_of(
    as_read,
    cells,
    layout,
    punches.flat_map(as_written),
    punches.flat_map(marks_of),
  )
  RowReading { punches, fault: row.fault, has_doubtful_date: is_doubtful }
}

fn punches_from(times: [RowTime], badge: Str, line: Size, layout: Layout) -> List<Punch> {
  proved require every time in times { time.direction != :in_and_out }
  claim result.flat_map(as_written) == times_of(times)
  claim result.flat_map(marks_of) == marks_in(times)

  row_date: Day? = if layout.has_daily_rows() { times.min_by(time => time.at)?.date } else { none }
  times.map(time => Punch {
    badge,
    at: time.at,
    direction: time.direction,
    line,
    is_overlapping: time.is_overlapping,
    row_date,
  })
}

// Many exports give a day's first and last punch, so a worker's only punch stands in both cells.
fn join_same_times(written: [Punch]) -> List<Punch> {
  // The same time in and out isn't a pair, so joining loses no mark.
  proved require marks_no_same_times(written)

  // Nothing is lost or changed, and nothing is joined but an arrival and the departure after it.
  claim result.flat_map(as_written) == written.flat_map(as_written)
  claim result.flat_map(marks_of) == written.flat_map(marks_of)
  claim result.size <= written.size and has_no_same_times(result)
  claim every punch in result {
    written.any(given => given.line == punch.line and given.badge == punch.badge)
  }

  var joined = List<Punch>()
  for i, punch in written {
    invariant joined.flat_map(as_written) == written[..i].flat_map(as_written)
    invariant joined.flat_map(marks_of) == written[..i].flat_map(marks_of)
    invariant joined.size <= i and has_no_same_times(joined)

    if joined.last() is some(previous)
        and previous.direction == :arrival
        and punch.direction == :departure
        and previous.at == punch.at {
      joined[joined.size - 1].direction = :in_and_out
    } else {
      joined.push(punch)
    }
  }

  joined
}

spec fn marks_no_same_times(punches: [Punch]) -> Bool {
  every i in 1..punches.size {
    if punches[i - 1].direction == :arrival
        and punches[i].direction == :departure
        and punches[i - 1].at == punches[i].at {
      not punches[i - 1].is_overlapping and not punches[i].is_overlapping
    }
  }
}

spec fn has_no_same_times(punches: [Punch]) -> Bool {
  every i in 1..punches.size {
    if punches[i - 1].direction == :arrival and punches[i].direction == :departure {
      punches[i - 1].at != punches[i].at
    }
  }
}
