// The whole file at a glance: a tile for each badge and date.
import ../shifts/clock { Day, day_of }
import ../shifts/limits { Limits }
import ../shifts/overtime { overtime_in }
import ../shifts/punch { Punch }
import ../shifts/timesheet { Timesheet }
import ../shifts/timetable { Timetable }
import ./finding { Finding }

pub data Tile {
  // A shift that's all waiting has no minutes.
  has_shift: Bool = false,
  minutes: Int = 0,
  is_over: Bool = false,
  is_in_pattern: Bool = false,
  has_unpaired: Bool = false,
}

pub data BadgeMonth {
  minutes: Int = 0,
  overtime: Int = 0,
  longest_week: Int = 0,
  findings: Int = 0,
  tiles: Map<Day, Tile> = Map(),
}

pub fn months_by_badge(
  sheet: Timesheet,
  findings: [Finding],
  limits: Limits,
  timetable: Timetable,
) -> Map<Text, BadgeMonth> {
  var months = Map<Text, BadgeMonth>(), in_pattern = Set<Punch>()
  for found in findings {
    for badge in found.badges() { months.get_or_insert(badge, BadgeMonth {}).findings += 1 }
    if found.kind is :copied | :typed | :trimmed {
      for punch in found.punches { in_pattern.add(punch) }
    }
  }

  for week in sheet.weeks {
    edit month = months.get_or_insert(week.badge, BadgeMonth {})
    month.minutes += week.minutes()
    month.longest_week = max(month.longest_week, week.minutes())
    for day in week.days {
      month.overtime += overtime_in(day.minutes, day.day(), limits, timetable)
      edit tile = month.tiles.get_or_insert(day.day(), Tile {})
      tile.has_shift = true
      tile.minutes += day.minutes
      if day.minutes > limits.day() { tile.is_over = true }
      if day.punches().any(punch => in_pattern.has(punch)) { tile.is_in_pattern = true }
    }
  }

  for lone in sheet.pairing.unpaired {
    edit month = months.get_or_insert(lone.punch.badge, BadgeMonth {})
    edit tile = month.tiles.get_or_insert(day_of(lone.punch.at), Tile {})
    tile.has_unpaired = true
    if in_pattern.has(lone.punch) { tile.is_in_pattern = true }
  }

  months
}

// Returns the dates to draw. A gap of over a week is skipped, so that one mistyped year doesn't
// make thousands of them.
pub fn calendar(punches: [Punch]) -> List<Day> {
  var days = List<Day>()
  for day in Set.of(punches.map(punch => day_of(punch.at))).keys().sorted() {
    previous = days.last() else day
    if day - previous <= 7 {
      for day_off in previous + 1..day { days.push(day_off) }
    }

    days.push(day)
  }

  days
}
