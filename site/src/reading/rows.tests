import random
import ../helpers { at }
import ../shifts/alternation { assume_alternation }
import ../shifts/clock { Minute, last_minute }
import ../shifts/pairing { pair }
import ../shifts/punch { Direction }
import ./layout { Role }

const daily = Layout { roles: [:badge, :date, :arrival, :departure, :arrival, :departure] }

fn times(text: Str, layout: Layout) -> List<(Direction, Minute)> {
  read_rows(source.from_text("a", text), layout).punches.map(punch => (punch.direction, punch.at))
}

test "a row's times run on past midnight" {
  expect times("7,2/11/2026,22:00,02:00,02:30,06:00", daily) == [
    (:arrival, at(2, 2200)), (:departure, at(3, 200)), (:arrival, at(3, 230)),
    (:departure, at(3, 600)),
  ]
}

test "a row that's in order may run for over 24 hours" {
  layout = each(daily, Layout { roles: [:badge, :date, :time, :time, :time, :time] })
  expect times("7,2/11/2026,08:00,17:00,18:00,09:00", layout)[3].1 == at(3, 900)
}

test "a departure that has its own date is never moved" {
  expect times("7,2/11/2026,22:00,2/11/2026 06:00", daily)[1].1 == at(2, 600)
  two_dates = Layout { roles: [:badge, :date, :arrival, :date, :departure] }
  expect times("7,2/11/2026,22:00,2/11/2026,06:00", two_dates)[1].1 == at(2, 600)
  expect times("7,2/11/2026,22:00,3/11/2026,06:00", two_dates)[1].1 == at(3, 600)
}

test "a missing or unreadable departure leaves just the arrival" {
  departure = each("", "--:--", "?", "25:00")
  expect times("7,2/11/2026,08:00,{departure}", daily) == [(:arrival, at(2, 800))]
}

test "in a row for a day, no spelling of 00:00 is a punch until the auditor says so" {
  zero = each("0:00", "00:00:00.000", "12:00:00 a.m.", "3/11/2026 0:00", "2026-11-03T00:00+05:30")
  roles = each([Role.badge, :date, :arrival, :departure], [Role.badge, :date, :time, :time])
  row = "7,2/11/2026,08:00,{zero}"
  expect times(row, Layout { roles }).map(time => time.1) == [at(2, 800)]
  expect times(row, Layout { roles, zero_is_midnight: true }).map(time => time.1)
    == [at(2, 800), at(3, 0)]
}

test "midnight is a punch if it has seconds, is written 24:00, or has a row of its own" {
  expect times("7,2/11/2026,08:00,{each("00:00:37", "12:00:37 AM", "24:00")}", daily)[1].1
    == at(3, 0)
  expect times("7,3/11/2026,00:00", Layout { roles: [:badge, :date, :time] })[0].1 == at(3, 0)
}

test "each line that can't be read is listed by its number" {
  text = """
    Badge,Date,In,Out
    ,2/11/2026,08:00,17:00

    7,31/11/2026,08:00,17:00
    7,"2/11/2026,08:00,17:00
    7,2/11/2026,,
    7,2/11/2026,08:00,late
    "7","3/11/2026","08:00","17:00"
    7,2/11/1926,08:00,17:00
    """
  reading = read_rows(source.from_text("a", text), Layout { ..daily, heading_lines: 1 })
  expect reading.unread.map(unread => (unread.line, unread.fault)) == [
    (2, :no_badge), (4, :bad_date), (5, :stray_quote), (6, :no_time), (7, :bad_time),
    (9, :bad_date),
  ]
  expect reading.punches.map(punch => punch.line) == [7, 8, 8]
}

test "a line above the headings is listed only if it has a time where the punches do" {
  text = "Printed,1/12/2026 09:15\n7,smudged,,17:00\nBadge,Date,In,Out"
  reading = read_rows(source.from_text("a", text), Layout { ..daily, heading_lines: 3 })
  expect reading == Reading { unread: [Unread { line: 2, fault: :above_headings }] }
}

test "a filled cell beyond the last column lists its line, and an empty one doesn't" {
  layout = Layout { roles: [:badge, :date, :time, :time] }
  text = "7,2/11/2026,08:00,17:00,,--\n7,3/11/2026,08:00,17:00,,22:00"
  reading = read_rows(source.from_text("a", text), layout)
  expect reading.punches.size == 4 and reading.unread.map(unread => unread.line) == [2]
}

test "a time on the last day of 1969 isn't moved to the next morning" {
  expect times("7,31/12/1969,19:00", daily) == []
}

test "a time whose next morning is past the calendar's end is unread, and the others are kept" {
  (last_cell, fault) = each(("23:30", Fault.bad_date), ("late", Fault.bad_time))
  file = source.from_text("a", "7,31/12/9999,22:00,06:00,23:00,{last_cell}")
  reading = read_rows(file, daily)
  expect reading.unread == [Unread { line: 1, fault }]
  expect reading.punches.first_items(2).map(punch => last_minute - punch.at) == [119, 59]
}

test "punches read back from their lines, whatever the columns' order and separator" (seed: u32) {
  var rng = random.new(seed)
  var layout = Layout { roles: [:badge, :date, :time, :direction, :ignored] }
  rng.shuffle(edit layout.roles)
  layout.words["In"] = :arrival
  layout.words["Out"] = :departure
  (separator, quote) = ([",", ";", "\t"][rng.below(3)], ["", `"`][rng.below(2)])

  var text = "", expected = Reading {}
  for line in 1..=10 {
    punch = Punch {
      badge: ["7", "007", "A 12"][rng.below(3)],
      at: at(1, 0) + rng.below(90 * 1440),
      direction: [Direction.arrival, :departure, :unknown][rng.below(3)],
      line,
    }

    is_smudged = rng.chance(0.2)
    cells = layout.roles.map(role => match role {
      :badge => punch.badge
      :date => clock.format_day(clock.day_of(punch.at), "%d/%m/%Y")
      :time if is_smudged => "8h"
      :time => clock.time_text(punch.at)
      :direction => "{punch.direction.label}"
      else => "09:30"
    })

    text.add("{cells.map(cell => "{quote}{cell}{quote}").join(separator)}\n")
    if is_smudged {
      expected.unread.push(Unread { line, fault: :bad_time })
    } else {
      expected.punches.push(punch)
    }
  }

  expect read_rows(source.from_text("a", text), layout) == expected
}

// What a worker punched in one spell of work, and how the export fills its In and Out cells.
type Spell = nothing | start_and_end | start_alone | end_alone | start_in_both | end_in_both
type Lateness = Int where 0 <= it < 30
type Hour = Int where 0 <= it < 24
data DiaryDay { late: Lateness, has_break: Bool, first: Spell, second: Spell }

fn written(spell: Spell, start: Int) -> (Int?, Int?) {
  end = start + 240
  match spell {
    :nothing => (none, none)
    :start_and_end => (start, end)
    :start_alone => (start, none)
    :end_alone => (none, end)
    :start_in_both => (start, start)
    :end_in_both => (end, end)
  }
}

// One visit to the clock, and the cells that it was written in.
data Visit { at: Int, is_in: Bool, is_out: Bool }

test "each visit to the clock is one punch, and only a plain in and out make a shift" (
  diary: List<DiaryDay>,
  bell: Hour,
) {
  var text = "", visits = List<Visit>()
  for i, day in diary {
    start = at(2 + i, bell * 100) + day.late
    restart = start + if day.has_break { 300 } else { 240 }
    var cells = List<Text>(), today = List<Visit>()
    for (time_in, time_out) in [written(day.first, start), written(day.second, restart)] {
      cells += [time_in, time_out].map(cell => cell.map(clock.time_text) else "")
      for time in Set.of([time_in, time_out].filter_map(cell => cell)) {
        today.push(Visit { at: time, is_in: time_in == time, is_out: time_out == time })
      }
    }

    first = today.first() else continue
    text.add("7,{clock.date_of(clock.day_of(first.at))},{cells.join(",")}\n")
    visits += today
  }

  var expected = List<(Int, Int)>()
  for i in 1..visits.size {
    (from, to) = (visits[i - 1], visits[i])
    if not from.is_out and not to.is_in and from.at < to.at <= from.at + 1200 {
      expected.push((from.at, to.at))
    }
  }

  read = read_rows(source.from_text("a", text), Layout { ..daily, zero_is_midnight: true }).punches
  for punches in [read, assume_alternation(read, 1200)] {
    paired = pair(punches, 1200)
    expect paired.shifts.map(shift => (Int(shift.arrival.at), Int(shift.departure.at))) == expected
    expect paired.unpaired.size == visits.size - 2 * expected.size
  }
}
