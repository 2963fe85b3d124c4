// Each badge's dates, as an attendance sheet would give them.
import ../shifts/clock { Day, Minute, day_of }
import ../shifts/limits { Limits }
import ../shifts/overtime { overtime_in }
import ../shifts/punch { Punch }
import ../shifts/timesheet { Timesheet }
import ../shifts/timetable { Timetable }
import ../shifts/workdays { Workday, punches_of }

// `left` is none if the punches don't say when the badge left.
pub data Attendance {
  badge: Text,
  date: Day,
  arrived: Minute,
  left: Minute?,
  worked: Int,
  waiting: Int,
  overtime: Int,
}

pub fn has_attendance(sheet: Timesheet) -> Bool {
  not sheet.days.is_empty()
    or sheet.pairing.unpaired.any(
      it => it.punch.direction == :arrival and not it.punch.is_overlapping
    )
}

// Returns the rows of each of `badges` in turn.
pub fn attendance(
  badges: [Text],
  sheet: Timesheet,
  limits: Limits,
  timetable: Timetable,
) -> List<Attendance> {
  days = sheet.days.group_by(day => day.badge)
  lone = sheet.pairing.unpaired
    .map(it => it.punch)
    .filter(punch => not punch.is_overlapping)
    .group_by(punch => punch.badge)
  badges.flat_map(badge => {
    rows_of(badge, days.get(badge) else [], lone.get(badge) else [], limits, timetable)
  })
}

// `days` and `lone` are the badge's working days and unpaired punches.
fn rows_of(
  badge: Str,
  days: [Workday],
  lone: [Punch],
  limits: Limits,
  timetable: Timetable,
) -> List<Attendance> {
  days_on = days.group_by(day => day.day())
  lone_on = lone.group_by(punch => date_for(punch, days))
  dates = Set.of(days_on.keys() + lone_on.keys()).keys().sorted()
  dates.filter_map(date => {
    row_of(badge, date, days_on.get(date) else [], lone_on.get(date) else [], limits, timetable)
  })
}

// An unpaired punch that's inside a night, or a second tap at its end, stays with that night.
fn date_for(lone: Punch, days: [Workday]) -> Day {
  for day in days {
    departure = day.shifts[day.shifts.size - 1].departure
    if day.start <= lone.at and (lone.at < day.end or lone.repeats(departure)) { return day.day() }
  }

  day_of(lone.at)
}

// Returns none if the date has no arrival.
fn row_of(
  badge: Str,
  date: Day,
  days: [Workday],
  lone: [Punch],
  limits: Limits,
  timetable: Timetable,
) -> Attendance? {
  punches = punches_of(days) + lone
  first = try punches.filter(punch => punch.direction == :arrival).min_by(punch => punch.at)
  Attendance {
    badge,
    date,
    arrived: first.at,
    left: time_left(punches),
    worked: days.sum(day => day.minutes),
    waiting: days.sum(day => day.waiting.minutes()),
    overtime: days.sum(day => overtime_in(day.minutes, date, limits, timetable)),
  }
}

// Only a departure says when a badge left, and only if the badge wasn't seen again. As in pairing,
// an arrival in the same minute is coming back in.
fn time_left(punches: [Punch]) -> Minute? {
  last = try punches.filter(punch => punch.direction == :departure).max_by(punch => punch.at)
  is_seen_again = punches.any(punch => {
    punch.at > last.at or punch.at == last.at and punch.direction == :arrival
  })

  if is_seen_again { none } else { last.at }
}
