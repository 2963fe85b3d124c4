// The whole file at a glance: a tile for each badge and date.
import ../shifts/clock { Day, day_of }
import ../shifts/limits { Limits }
import ../shifts/overtime { overtime_in, overtime_of }
import ../shifts/punch { Punch }
import ../shifts/timesheet { Timesheet }
import ../shifts/timetable { Timetable }
import ../shifts/workdays { Week, Workday }
import ./finding { Finding }

pub data Tile {
  // A shift that's all waiting has no minutes.
  has_shift: Bool = false,
  minutes: Int = 0,
  is_over: Bool = false,
  is_in_pattern: Bool = false,
  has_unpaired: Bool = false,
}

pub data BadgeMonth {
  minutes: Int = 0,
  overtime: Int = 0,
  longest_week: Int = 0,
  findings: Int = 0,
  tiles: Map<Day, Tile> = Map(),
}

pub fn months_by_badge(
  sheet: Timesheet,
  findings: [Finding],
  limits: Limits,
  timetable: Timetable,
) -> Map<Text, BadgeMonth> {
  claim has_totals(result, sheet.weeks.flat_map(week => week.days), limits, timetable)

  var months = Map<Text, BadgeMonth>(), in_pattern = Set<Punch>()
  for found in findings {
    invariant every _, month in months { month.minutes == 0 and month.overtime == 0 }

    for badge in found.badges() {
      invariant every _, month in months { month.minutes == 0 and month.overtime == 0 }

      months.get_or_insert(badge, BadgeMonth {}).findings += 1
    }

    if found.kind is :copied | :typed | :trimmed {
      for punch in found.punches { in_pattern.add(punch) }
    }
  }

  for i, week in sheet.weeks {
    invariant has_totals(months, sheet.weeks[..i].flat_map(it => it.days), limits, timetable)

    spec before = months
    months.get_or_insert(week.badge, BadgeMonth {}).add(week, in_pattern, limits, timetable)
    proof keeps_totals(
      before,
      months,
      sheet.weeks[..i].flat_map(it => it.days),
      week,
      limits,
      timetable,
    )
    prove identical(
      sheet.weeks[..i + 1].flat_map(it => it.days),
      sheet.weeks[..i].flat_map(it => it.days) + week.days,
    )
  }

  for lone in sheet.pairing.unpaired {
    invariant has_totals(months, sheet.weeks.flat_map(week => week.days), limits, timetable)

    edit month = months.get_or_insert(lone.punch.badge, BadgeMonth {})
    edit tile = month.tiles.get_or_insert(day_of(lone.punch.at), Tile {})
    tile.has_unpaired = true
    if in_pattern.has(lone.punch) { tile.is_in_pattern = true }
  }

  months
}

fn BadgeMonth.add(
  edit self,
  week: Week,
  in_pattern: Set<Punch>,
  limits: Limits,
  timetable: Timetable,
) {
  claim has_gained(old self, self, week.days, limits, timetable)

  @minutes += week.minutes()
  @longest_week = max(@longest_week, week.minutes())
  for day in week.days {
    @overtime += overtime_in(day.minutes, day.start_date(), limits, timetable)
    edit tile = @tiles.get_or_insert(day.start_date(), Tile {})
    tile.has_shift = true
    tile.minutes += day.minutes
    if day.minutes > limits.day() { tile.is_over = true }
    if day.punches().any(punch => in_pattern.has(punch)) { tile.is_in_pattern = true }
  }
}

spec fn has_gained(
  before: BadgeMonth,
  after: BadgeMonth,
  days: [Workday],
  limits: Limits,
  timetable: Timetable,
) -> Bool {
  after.minutes == before.minutes + days.sum(day => day.minutes)
    and after.overtime
      == before.overtime + days.sum(day => overtime_of(day, day.minutes, limits, timetable))
}

// Each badge that worked has a month, with all of its minutes and overtime and nobody else's.
spec fn has_totals(
  months: Map<Text, BadgeMonth>,
  days: [Workday],
  limits: Limits,
  timetable: Timetable,
) -> Bool {
  (every day in days { months.has(day.badge) }) and every badge, month in months {
    own = days.filter(day => day.badge == badge)
    month.minutes == own.sum(day => day.minutes)
      and month.overtime == own.sum(day => overtime_of(day, day.minutes, limits, timetable))
  }
}

// Adding a week to its own badge's month keeps everyone's totals right.
proof fn keeps_totals(
  before: Map<Text, BadgeMonth>,
  after: Map<Text, BadgeMonth>,
  done: [Workday],
  week: Week,
  limits: Limits,
  timetable: Timetable,
) {
  require has_totals(before, done, limits, timetable)
  require after.get(week.badge) is some(month)
    and has_gained(before.get(week.badge) else BadgeMonth {}, month, week.days, limits, timetable)
  require every other: Text {
    other == week.badge or identical(after.get(other), before.get(other))
  }

  claim has_totals(after, done + week.days, limits, timetable)

  prove identical(
    (done + week.days).filter(day => day.badge == week.badge),
    done.filter(day => day.badge == week.badge) + week.days,
  )
  prove every other: Text {
    other == week.badge
      or identical(
        (done + week.days).filter(day => day.badge == other),
        done.filter(day => day.badge == other),
      )
  }

  prove before.has(week.badge) or done.filter(day => day.badge == week.badge).size == 0

  sum_join(done.filter(day => day.badge == week.badge), week.days, day => day.minutes)
  sum_join(
    done.filter(day => day.badge == week.badge),
    week.days,
    day => overtime_of(day, day.minutes, limits, timetable),
  )
}

// Returns the dates to draw. A gap of over a week is skipped, so that one mistyped year doesn't
// make thousands of them.
pub fn calendar(punches: [Punch]) -> List<Day> {
  var days = List<Day>()
  for day in Set.of(punches.map(punch => day_of(punch.at))).keys().sorted() {
    previous = days.last() else day
    if day - previous <= 7 {
      for day_off in previous + 1..day { days.push(day_off) }
    }

    days.push(day)
  }

  days
}
