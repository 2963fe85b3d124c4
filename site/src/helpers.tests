// Short ways to write punches in tests. Days are days of November 2026, whose 2nd is a Monday.
import ./shifts/clock { Day, Minute }
import ./shifts/limits { Limits }
import ./shifts/punch { Direction, Punch }
import ./shifts/timesheet { Timesheet, rebuild }
import ./shifts/timetable { Timetable }

pub fn november(day: Int) -> Day { 20_757 + day }

// `time` is written as 745 for 07:45.
pub fn at(day: Int, time: Int) -> Minute { november(day) * 1440 + time / 100 * 60 + time % 100 }

pub fn punched(badge: Str, direction: Direction, day: Int, time: Int) -> Punch {
  Punch { badge, at: at(day, time), direction, line: 1 }
}

// A shift that ends earlier in the day than it began runs overnight.
pub fn worked(badge: Str, day: Int, from: Int, to: Int) -> List<Punch> {
  [
    punched(badge, :arrival, day, from),
    punched(badge, :departure, if to < from { day + 1 } else { day }, to),
  ]
}

pub fn worked_days(badge: Str, first: Int, last: Int, from: Int, to: Int) -> List<Punch> {
  List.filled_by(last - first + 1, i => worked(badge, first + i, from, to)).flatten()
}

pub fn sheet(punches: [Punch]) -> Timesheet { rebuild(punches, Limits {}, Timetable {}) }

// Work begins at 08:00, and ends at 17:00 or 19:00.
pub const bells = Timetable { start_bells: [8 * 60], finish_bells: [17 * 60, 19 * 60] }
pub const with_meal = Limits { meal_break: 60 }
