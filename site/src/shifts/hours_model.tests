// Compares the hours with a plain model of README.md's rules, which shares no code with them.
import random
import ../helpers { at, november }
import ./breaches { Breach }
import ./clock { Weekday }
import ./limits { Limits }
import ./overtime
import ./punch { Punch }
import ./timesheet { rebuild }
import ./timetable { Bell, Grace, Timetable }

// One badge's time from an arrival to a departure, and what that came to.
data Span { badge: Text, start: Int, end: Int, amount: Int }

// These fall on both sides of each threshold.
const lengths = [1, 240, 360, 361, 480, 600, 601, 660, 900]
const gaps = [0, 20, 60, 179, 180, 479, 480, 659, 660, 900, 960, 1439, 1440, 3000]

fn draw_shifts(badge: Str, edit rng: random.Rng) -> List<Span> {
  var shifts = List<Span>(), start = at(2, 0) + rng.below(7 * 24) * 60
  for _ in 0..rng.between(0, 24) {
    amount = lengths[rng.below(lengths.size)]
    shifts.push(Span { badge, start, end: start + amount, amount })
    start += amount + gaps[rng.below(gaps.size)]
  }

  shifts
}

fn plain_days(shifts: [Span], meal_break: Int) -> List<Span> {
  var days = List<Span>()
  for shift in shifts {
    if days.last() is some(day)
        and (shift.start - day.end < 180
          or shift.start - day.end < 480 and shift.start / 1440 == day.start / 1440) {
      days[days.size - 1] = Span { ..day, end: shift.end, amount: day.amount + shift.amount }
    } else {
      days.push(shift)
    }
  }

  for edit day in days {
    if day.amount > 360 {
      day.amount = min(day.amount, day.end - day.start - meal_break)
    }
  }

  days
}

// The bells are close to the hour, as many of the shifts' ends are.
fn draw_bells(edit rng: random.Rng) -> List<Bell> {
  List.filled_by(rng.below(30), _ => (60 * rng.below(24) + rng.between(-20, 20)).floor_mod(1440))
}

// Lists each minute that's waiting, by walking in from the two ends of the day to the first bell.
fn plain_waiting(day: Span, shifts: [Span], timetable: Timetable) -> Set<Int> {
  var minutes = Set<Int>()
  for shift in shifts {
    if shift.start == day.start {
      for bell in shift.start..=min(shift.end, shift.start + timetable.grace) {
        if not timetable.start_bells.has(bell % 1440) { continue }
        for minute in shift.start..bell { minutes.add(minute) }
        break
      }
    }

    if shift.end == day.end {
      for bell in reverse max(shift.start, shift.end - timetable.grace)..=shift.end {
        if not timetable.finish_bells.has(bell % 1440) { continue }
        for minute in bell..shift.end { minutes.add(minute) }
        break
      }
    }
  }

  minutes
}

fn less_waiting(day: Span, shifts: [Span], timetable: Timetable) -> Span {
  Span { ..day, amount: day.amount - plain_waiting(day, shifts, timetable).size }
}

fn plain_weeks(days: [Span], week_start: Weekday) -> List<Span> {
  var weeks = List<Span>()
  for first in november(2) - 7 + Int(week_start)..november(100) by 7 {
    within = days.filter(day => first <= day.start / 1440 < first + 7)
    last = within.last() else continue
    weeks.push(Span { ..within[0], end: last.end, amount: within.sum(day => day.amount) })
  }

  weeks
}

fn plain_rests(days: [Span]) -> List<Span> {
  days.filter_map(day => {
    next = try days.first_where(other => other.start > day.start)
    Span { ..day, end: next.end, amount: next.start - day.end }
  })
}

fn plain_streaks(days: [Span]) -> List<Span> {
  firsts = days.filter(day => not days.any(other => 0 < day.start - other.end < 1440))
  lasts = days.filter(day => not days.any(other => 0 < other.start - day.end < 1440))
  List.filled_by(firsts.size, i => Span {
    ..firsts[i],
    end: lasts[i].end,
    amount: days.count(day => firsts[i].start <= day.start < lasts[i].end),
  })
}

// Returns the spans that were over the limit before their waiting came off, and aren't after.
fn newly_within(before: [Span], after: [Span], limit: Int) -> List<Span> {
  var found = List<Span>()
  for i, span in before {
    if span.amount > limit and after[i].amount <= limit { found.push(span) }
  }

  found
}

// Returns the month's first date. Shifts are drawn from November 2026, and may last into February.
fn plain_month(day: Span) -> Int {
  [1, 31, 62, 93].map(november).last_where(first => first <= day.start / 1440)
    else panic("too early")
}

fn plain_overtime(days: [Span], month: Int, timetable: Timetable) -> Int {
  days.filter(day => plain_month(day) == month).sum(day => {
    date = day.start / 1440
    weekday = Weekday.all[(date - november(2)) % 7]
    is_closed = timetable.rest_days.has(weekday) or timetable.holidays.has(date)
    if is_closed { day.amount } else { max(0, day.amount - 480) }
  })
}

fn punches_at_ends(shifts: [Span]) -> List<Punch> {
  shifts.flat_map(shift => [
    Punch { badge: shift.badge, at: shift.start, direction: :arrival, line: 1 },
    Punch { badge: shift.badge, at: shift.end, direction: :departure, line: 1 },
  ])
}

fn spans(found: [Breach]) -> List<Span> {
  found.map(breach => {
    (first, last) = (breach.days[0], breach.days[breach.days.size - 1])
    Span { badge: first.badge, start: first.start, end: last.end, amount: breach.amount }
  })
}

test "days, weeks, rests and days in a row agree with a plain model" (
  seed: u32,
  week_start: Weekday,
  grace: Grace,
) {
  var rng = random.new(seed)
  limits = Limits {
    daily_overtime: u16(60 * rng.below(4)),
    week: u16(600 * (1 + rng.below(6))),
    rest: u16([0, 480, 660, 1440][rng.below(4)]),
    days_in_a_row: u16(1 + rng.below(7)),
    meal_break: u16(30 * rng.below(3)),
    week_start,
  }

  rosters = ["10", "7", "9"].map(badge => draw_shifts(badge, edit rng))
  var punches = punches_at_ends(rosters.flatten())
  rng.shuffle(edit punches)
  timetable = each(
    Timetable {},
    Timetable { start_bells: draw_bells(edit rng), finish_bells: draw_bells(edit rng), grace },
  )
  sheet = rebuild(punches, limits, timetable)

  untimed = rosters.map(shifts => plain_days(shifts, limits.meal_break))
  by_badge = rosters.map(shifts => {
    plain_days(shifts, limits.meal_break).map(day => less_waiting(day, shifts, timetable))
  })

  days = by_badge.flatten()
  weeks = by_badge.flat_map(own => plain_weeks(own, week_start))
  expect spans(sheet.days.map(day => Breach { days: [day], amount: day.minutes })) == days
  expect spans(sheet.weeks.map(week => Breach { days: week.days, amount: week.minutes() })) == weeks
  long_days = breaches.long_days(sheet.days, limits)
  long_weeks = breaches.long_weeks(sheet.weeks, limits)
  expect spans(long_days.filter(it => not it.is_by_waiting))
    == days.filter(day => day.amount > 480 + limits.daily_overtime)
  expect spans(long_weeks.filter(it => not it.is_by_waiting))
    == weeks.filter(week => week.amount > limits.week)
  expect spans(long_days.filter(it => it.is_by_waiting))
    == newly_within(untimed.flatten(), days, 480 + limits.daily_overtime)
  expect spans(long_weeks.filter(it => it.is_by_waiting))
    == newly_within(untimed.flat_map(own => plain_weeks(own, week_start)), weeks, limits.week)
  expect spans(breaches.short_rests(sheet.days, limits))
    == by_badge.flat_map(own => plain_rests(own)).filter(rest => rest.amount < limits.rest)
  expect spans(breaches.long_streaks(sheet.days, limits))
    == by_badge
      .flat_map(own => plain_streaks(own))
      .filter(streak => streak.amount > limits.days_in_a_row)
}

test "monthly overtime agrees with a plain model" (seed: u32, grace: Grace) {
  var rng = random.new(seed)
  timetable = Timetable {
    start_bells: draw_bells(edit rng),
    finish_bells: draw_bells(edit rng),
    grace,
    rest_days: Weekday.all.filter(_ => rng.chance(0.2)),
    holidays: List.filled_by(3, _ => november(rng.between(25, 35))),
  }

  // The shifts are put off by three weeks, so that they run past the end of November.
  later = 21 * 1440
  rosters = ["10", "7", "9"].map(badge => {
    draw_shifts(badge, edit rng)
      .map(it => Span { ..it, start: it.start + later, end: it.end + later })
  })

  var totals = List<(Text, Int, Int, Int)>()
  for shifts in rosters {
    untimed = plain_days(shifts, 60)
    days = untimed.map(day => less_waiting(day, shifts, timetable))
    for month in Set.of(days.map(plain_month)) {
      worked = plain_overtime(days, month, timetable)
      totals.push((days[0].badge, month, worked, plain_overtime(untimed, month, timetable)))
    }
  }

  // The limit is at one of the totals, or a minute under it.
  near = rng.sample(totals, min(1, totals.size)).sum(total => each(total.2, total.3))
  limit = max(0, near - rng.below(2))
  limits = Limits { meal_break: 60, monthly_overtime: u16(limit) }
  sheet = rebuild(punches_at_ends(rosters.flatten()), limits, timetable)
  found = overtime.long_months(sheet.days, limits, timetable)
  expect found.map(it => (it.badge, it.month, it.breach.is_by_waiting, it.breach.amount))
    == totals.filter_map(((badge, month, worked, with_waiting)) => {
      if worked > limit { return some((badge, month, false, worked)) }
      if with_waiting > limit { (badge, month, true, with_waiting) } else { none }
    })
}
