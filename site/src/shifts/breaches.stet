// Checks working days against the auditor's limits, and the factory's rest days and holidays.
// Reaching a limit exactly doesn't break it.
import ./clock { day_of, minutes_a_day }
import ./limits { Limits }
import ./pairing { Unpaired }
import ./punch { Punch }
import ./runs { runs }
import ./timetable { Timetable }
import ./workdays { Week, Workday }

// The working days that break a limit together.
pub data Breach {
  days: List<Workday>,
  // What they came to, in the limit's unit.
  amount: Int,
  // They're over the limit only if waiting counts, so the amount has their waiting left in.
  is_by_waiting: Bool = false,
}

pub fn long_days(days: [Workday], limits: Limits) -> List<Breach> {
  spec limit = limits.regular_day + limits.daily_overtime
  claim every day in days {
    has_breach(result, [day], is_by_waiting: false) == (day.minutes > limit)
      and has_breach(result, [day], is_by_waiting: true)
        == (day.minutes <= limit < total_and_waiting(day))
  }

  claim every breach in result {
    breach.days is [day]
      and days.has(day)
      and is_as_counted(breach, day.minutes, total_and_waiting(day), limit)
  }

  days.filter_map(day => breach_of([day], day.minutes, day.with_waiting(), limits.day()))
}

pub fn long_weeks(weeks: [Week], limits: Limits) -> List<Breach> {
  claim every week in weeks {
    worked = week.days.sum(day => day.minutes)
    has_breach(result, week.days, is_by_waiting: false) == (worked > limits.week)
      and has_breach(result, week.days, is_by_waiting: true)
        == (worked <= limits.week < week.days.sum(total_and_waiting))
  }

  claim every breach in result {
    is_as_counted(
      breach,
      breach.days.sum(day => day.minutes),
      breach.days.sum(total_and_waiting),
      limits.week,
    )
  }

  weeks.filter_map(week => breach_of(week.days, week.minutes(), week.with_waiting(), limits.week))
}

fn breach_of(days: [Workday], worked: Int, with_waiting: Int, limit: Int) -> Breach? {
  is_by_waiting = worked <= limit
  amount = if is_by_waiting { with_waiting } else { worked }
  if amount > limit { Breach { days, amount, is_by_waiting } } else { none }
}

pub spec fn has_breach(found: [Breach], days: [Workday], is_by_waiting: Bool) -> Bool {
  found.any(breach => breach.days == days and breach.is_by_waiting == is_by_waiting)
}

// True if a breach is over the limit, has the right amount, and counts waiting only if it has to.
pub spec fn is_as_counted(breach: Breach, worked: Int, with_waiting: Int, limit: Int) -> Bool {
  if breach.is_by_waiting {
    worked <= limit < with_waiting and breach.amount == with_waiting
  } else {
    limit < worked and breach.amount == worked
  }
}

pub spec fn total_and_waiting(day: Workday) -> Int {
  day.minutes + day.waiting.before + day.waiting.after
}

pub fn days_when_closed(days: [Workday], timetable: Timetable) -> List<Breach> {
  claim every day in days {
    result.any(breach => breach.days == [day]) == timetable.is_closed_on(day.start / 1440)
  }

  claim every breach in result {
    breach.days is [day] and days.has(day) and breach.amount == day.minutes
  }

  days
    .filter(day => timetable.is_closed_on(day.start_date()))
    .map(day => Breach { days: [day], amount: day.minutes })
}

// One of these may be all that's left of a day's work, if its partner was deleted.
pub fn lone_punches_when_closed(unpaired: [Unpaired], timetable: Timetable) -> List<Punch> {
  claim every punch: Punch {
    result.has(punch)
      == (timetable.is_closed_on(punch.at / 1440) and any lone in unpaired {
        lone.punch == punch and lone.reason != :double_tap and lone.reason != :overlapping
      })
  }

  unpaired
    .filter(lone => {
      timetable.is_closed_on(day_of(lone.punch.at))
        and lone.reason is not :double_tap | :overlapping
    })
    .map(lone => lone.punch)
}

pub fn short_rests(days: [Workday], limits: Limits) -> List<Breach> {
  // Every short rest is picked out, just once, and nothing else is.
  claim result.size
    == range_list(1, days.size).count(i => is_back_within(limits.rest, days[i - 1], days[i]))
  claim every i in 1..days.size {
    if is_back_within(limits.rest, days[i - 1], days[i]) {
      result.any(breach => breach.days == [days[i - 1], days[i]])
    }
  }

  claim every breach in result {
    breach.days is [first, second]
      and is_back_within(limits.rest, first, second)
      and breach.amount == second.start - first.end
  }

  var found = List<Breach>()
  for i in 1..days.size {
    rest = days[i].start - days[i - 1].end
    if days[i].badge == days[i - 1].badge and rest < limits.rest {
      found.push(Breach { days: days[i - 1..i + 1], amount: rest })
    }
  }

  found
}

spec fn is_back_within(minutes: Int, first: Workday, second: Workday) -> Bool {
  first.badge == second.badge and second.start < first.end + minutes
}

// A day off is 24 hours off the clock, so that night work is judged as day work is.
pub fn long_streaks(days: [Workday], limits: Limits) -> List<Breach> {
  // Nobody who had a day off in time is picked out.
  claim every breach in result {
    has_no_day_off(breach.days)
      and breach.amount == breach.days.size
      and breach.amount > limits.days_in_a_row
  }

  // Any day that's one too many in a row is picked out.
  claim every i in limits.days_in_a_row..days.size {
    if has_no_day_off(days[i - limits.days_in_a_row..i + 1]) {
      result.any(breach => breach.days.has(days[i]))
    }
  }

  streaks = runs(days, (streak, day) => {
    previous = streak[streak.size - 1]
    day.badge == previous.badge and day.start - previous.end < minutes_a_day
  })

  proof no_streak_is_cut_short(streaks, limits.days_in_a_row)
  streaks
    .filter(streak => streak.size > limits.days_in_a_row)
    .map(streak => Breach { days: streak, amount: streak.size })
}

spec fn has_no_day_off(days: [Workday]) -> Bool {
  every i in 1..days.size { is_back_within(24 * 60, days[i - 1], days[i]) }
}

// Days with no day off between them are all in one streak.
proof fn no_streak_is_cut_short(streaks: [List<Workday>], most: u16) {
  require every streak in streaks { streak.size > 0 }
  require every i in 1..streaks.size {
    not is_back_within(24 * 60, streaks[i - 1][streaks[i - 1].size - 1], streaks[i][0])
  }

  spec days = streaks.flat_map(streak => streak)
  claim every i in most..days.size {
    if has_no_day_off(days[i - most..i + 1]) {
      streaks.any(streak => streak.size > most and streak.has(days[i]))
    }
  }

  if streaks.size > 0 { no_streak_is_cut_short(streaks[..streaks.size - 1], most) }
}
