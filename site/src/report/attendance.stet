// Each badge's dates, as an attendance sheet would give them.
import ../shifts/clock { Day, day_of }
import ../shifts/limits { Limits }
import ../shifts/overtime { overtime_in, overtime_of }
import ../shifts/punch { Punch }
import ../shifts/timesheet { Timesheet }
import ../shifts/timetable { Timetable }
import ../shifts/workdays { Workday, punches_of, shortest_rest }

// `departure` is none if the punches don't say when the badge left.
pub data Attendance {
  badge: Text,
  date: Day,
  arrival: Punch,
  departure: Punch?,
  worked: Int,
  waiting: Int,
  overtime: Int,
}

pub fn has_attendance(sheet: Timesheet) -> Bool {
  not sheet.days.is_empty()
    or sheet.pairing.unpaired.any(
      it => it.punch.direction == :arrival and not it.punch.is_overlapping
    )
}

// Returns the rows of each of `badges` in turn.
pub fn attendance(
  badges: [Text],
  sheet: Timesheet,
  limits: Limits,
  timetable: Timetable,
) -> List<Attendance> {
  // No minute is lost, counted twice or given to another badge.
  claim every badge: Text {
    if badges.count(other => other == badge) == 1 {
      adds_up(
        result.filter(row => row.badge == badge),
        sheet.days.filter(day => day.badge == badge),
        limits,
        timetable,
      )
    }
  }

  // Nobody is said to have come or gone at a time when they didn't punch that way.
  claim every row in result {
    is_as_punched(row, sheet.days, sheet.pairing.unpaired.map(it => it.punch))
  }

  days = sheet.days.group_by(day => day.badge)
  lone = sheet.pairing.unpaired
    .map(it => it.punch)
    .filter(punch => not punch.is_overlapping)
    .group_by(punch => punch.badge)
  var rows = List<Attendance>()
  for i, badge in badges {
    invariant every row in rows { badges[..i].has(row.badge) }
    invariant every done: Text {
      if badges[..i].count(other => other == done) == 1 {
        adds_up(
          rows.filter(row => row.badge == done),
          sheet.days.filter(day => day.badge == done),
          limits,
          timetable,
        )
      }
    }

    invariant every row in rows {
      is_as_punched(row, sheet.days, sheet.pairing.unpaired.map(it => it.punch))
    }

    own = rows_of(badge, days.get(badge) else [], lone.get(badge) else [], limits, timetable)
    proof filter_all(own, row => row.badge == badge)
    prove every other: Text {
      other == badge or own.filter(row => row.badge == other).size == 0
    }

    prove identical(days.get(badge) else [], sheet.days.filter(day => day.badge == badge))
    prove badges[..i].has(badge) or rows.filter(row => row.badge == badge).size == 0
    prove every other: Text {
      other == badge
        or identical(
          (rows + own).filter(row => row.badge == other),
          rows.filter(row => row.badge == other),
        )
    }

    prove badges[..i].has(badge) or identical((rows + own).filter(row => row.badge == badge), own)
    prove every row in own {
      is_as_punched(row, sheet.days, sheet.pairing.unpaired.map(it => it.punch))
    }

    rows.append(own)
  }

  rows
}

// `days` and `lone` are the badge's working days and unpaired punches.
fn rows_of(
  badge: Str,
  days: [Workday],
  lone: [Punch],
  limits: Limits,
  timetable: Timetable,
) -> List<Attendance> {
  proved require every day in days { day.badge == badge }
  proved require every punch in lone { punch.badge == badge }
  claim adds_up(result, days, limits, timetable)
  claim every later in 1..result.size { result[later - 1].date < result[later].date }
  claim every row in result { row.badge == badge and is_as_punched(row, days, lone) }

  days_on = days.group_by(day => date_of_first_row(day))
  lone_on = lone.group_by(punch => date_of_lone(punch, days, limits))
  var rows = List<Attendance>()
  dates = Set.of(days_on.keys() + lone_on.keys()).keys().sorted()
  prove every day in days { dates.has(date_of_first_row(day)) }
  for i, date in dates {
    invariant adds_up(
      rows,
      days.filter(day => dates[..i].has(date_of_first_row(day))),
      limits,
      timetable,
    )
    invariant every row in rows { row.badge == badge and is_as_punched(row, days, lone) }
    invariant every row in rows { dates[..i].has(row.date) }

    spec earlier = dates[..i]
    spec through = dates[..i + 1]
    prove not earlier.has(date)
    proof sum_of_parts(
      days,
      day => through.has(date_of_first_row(day)),
      day => earlier.has(date_of_first_row(day)),
      day => date_of_first_row(day) == date,
      day => day.minutes,
    )
    proof sum_of_parts(
      days,
      day => through.has(date_of_first_row(day)),
      day => earlier.has(date_of_first_row(day)),
      day => date_of_first_row(day) == date,
      day => overtime_of(day, day.minutes, limits, timetable),
    )
    prove identical(days_on.get(date) else [], days.filter(day => date_of_first_row(day) == date))
    found =
      row_of(badge, date, days_on.get(date) else [], lone_on.get(date) else [], limits, timetable)
    if found is some(row) { rows.push(row) }
  }

  proof filter_all(days, day => dates.has(date_of_first_row(day)))
  rows
}

// A working day is saved under the date that its first arrival's row gives. That's the day before
// its `start_date`, by which Month goes, if the arrival is on that row's next morning.
fn date_of_first_row(day: Workday) -> Day { day.shifts[0].arrival.row_date else day.start_date() }

// An unpaired punch goes with a working day that it's inside, and otherwise with its row. If that
// has just the one punch, it's left to how close the working day before it is.
fn date_of_lone(lone: Punch, days: [Workday], limits: Limits) -> Day {
  own_date = lone.row_date else day_of(lone.at)
  day = days.last_where(day => day.start < lone.at) else return own_date
  is_close = lone.at < day.end + shortest_rest
    or lone.direction == :departure and lone.at <= day.start + limits.longest_shift
  if lone.at < day.end or lone.row_date is none and is_close {
    date_of_first_row(day)
  } else {
    own_date
  }
}

// Returns none if the date has no arrival.
fn row_of(
  badge: Str,
  date: Day,
  days: [Workday],
  lone: [Punch],
  limits: Limits,
  timetable: Timetable,
) -> Attendance? {
  proved require every day in days { day.badge == badge and date_of_first_row(day) == date }
  proved require every punch in lone { punch.badge == badge }
  claim (result is none)
    == (days.is_empty() and every punch in lone { punch.direction != :arrival })
  claim if result is some(row) {
    row.badge == badge and row.date == date and adds_up([row], days, limits, timetable)
  }

  claim if result is some(row) { is_as_punched(row, days, lone) }

  punches = punches_of(days) + lone
  prove every punch in punches { punch.badge == badge and is_among(punch, days, lone) }
  first = try punches.filter(punch => punch.direction == :arrival).min_by(punch => punch.at)
  Attendance {
    badge,
    date,
    arrival: first,
    departure: final_departure(punches),
    worked: days.sum(day => day.minutes),
    waiting: days.sum(day => day.waiting.minutes()),
    overtime: days.sum(day => overtime_in(day.minutes, day.start_date(), limits, timetable)),
  }
}

// Only a departure says when a badge left, and only if the badge wasn't seen again. As in pairing,
// an arrival in the same minute is coming back in.
fn final_departure(punches: [Punch]) -> Punch? {
  claim if result is some(found) { punches.has(found) and is_final(found, punches) }
  claim (result is none) == (every punch in punches { not is_final(punch, punches) })

  last = try punches.filter(punch => punch.direction == :departure).max_by(punch => punch.at)
  is_seen_again = punches.any(punch => {
    punch.at > last.at or punch.at == last.at and punch.direction == :arrival
  })

  if is_seen_again { none } else { last }
}

pub spec fn adds_up(
  rows: [Attendance],
  days: [Workday],
  limits: Limits,
  timetable: Timetable,
) -> Bool {
  rows.sum(row => row.worked) == days.sum(day => day.minutes)
    and rows.sum(row => row.overtime)
      == days.sum(day => overtime_of(day, day.minutes, limits, timetable))
}

spec fn is_final(last: Punch, punches: [Punch]) -> Bool {
  last.direction == :departure and every punch in punches {
    punch.at < last.at or punch.at == last.at and punch.direction != :arrival
  }
}

spec fn is_as_punched(row: Attendance, days: [Workday], lone: [Punch]) -> Bool {
  first = row.arrival
  first.direction == :arrival
    and first.badge == row.badge
    and is_among(first, days, lone)
    and if row.departure is some(last) {
      last.direction == :departure
        and last.badge == row.badge
        and is_among(last, days, lone)
        and first.at < last.at
    }
}

spec fn is_among(punch: Punch, days: [Workday], lone: [Punch]) -> Bool {
  lone.has(punch) or any day in days {
    any shift in day.shifts { shift.arrival == punch or shift.departure == punch }
  }
}

// A sum over two parts of a list is the sum of their sums.
proof fn sum_of_parts<T: Exact>(
  items: [T],
  both: fn(T) -> Bool,
  one: fn(T) -> Bool,
  other: fn(T) -> Bool,
  amount: fn(T) -> Int,
) {
  require every item in items {
    both(item) == (one(item) or other(item)) and not (one(item) and other(item))
  }

  claim items.filter(both).sum(amount)
    == items.filter(one).sum(amount) + items.filter(other).sum(amount)
}
