// Adds up each badge's overtime by calendar month, and checks it against the monthly limit.
import ./breaches { Breach, is_as_counted, total_and_waiting }
import ./clock { Day, month_of }
import ./limits { Limits }
import ./timetable { Timetable }
import ./workdays { Workday }

// Returns how much of `minutes` is overtime, in a working day that began on `date`.
pub fn overtime_in(minutes: Int, date: Day, limits: Limits, timetable: Timetable) -> Int {
  max(0, if timetable.is_closed_on(date) { minutes } else { minutes - limits.regular_day })
}

// `month` is the month's first date. The breach has just the days that had overtime.
pub data LongMonth { badge: Text, month: Day, breach: Breach }

pub fn long_months(days: [Workday], limits: Limits, timetable: Timetable) -> List<LongMonth> {
  // Each month that's over the limit is picked out, even if that's only with its waiting.
  claim every day in days {
    month = month_of(day.start / 1440)
    if limits.monthly_overtime is some(most)
        and is_over(days_of(day.badge, month, days), most, limits, timetable) {
      result.any(long => long.badge == day.badge and long.month == month)
    }
  }

  // Each has all of its badge's overtime in that month, and counts waiting only if it has to.
  claim every long in result {
    own = days_of(long.badge, long.month, days)
    worked = own.sum(it => overtime_of(it, it.minutes, limits, timetable))
    with_waiting = own.sum(it => overtime_of(it, total_and_waiting(it), limits, timetable))
    limits.monthly_overtime is some(most) and is_as_counted(long.breach, worked, with_waiting, most)
  }

  limit = limits.monthly_overtime else return []
  var found = List<LongMonth>()
  months = days.group_by(day => (day.badge, month_of(day.start_date())))
  for (badge, month), own in months {
    invariant every done, theirs in months {
      if not _rest.has(done) and is_over(theirs, limit, limits, timetable) {
        found.any(long => long.badge == done.0 and long.month == done.1)
      }
    }

    prove identical(own, days_of(badge, month, days))
    worked = add_up(own, limits, timetable, counts_waiting: false)
    breach = if worked.amount <= limit {
      add_up(own, limits, timetable, counts_waiting: true)
    } else {
      worked
    }

    if breach.amount > limit { found.push(LongMonth { badge, month, breach }) }
  }

  found
}

fn add_up(days: [Workday], limits: Limits, timetable: Timetable, counts_waiting: Bool) -> Breach {
  claim result.is_by_waiting == counts_waiting
  claim if counts_waiting {
    result.amount == days.sum(it => overtime_of(it, total_and_waiting(it), limits, timetable))
  } else {
    result.amount == days.sum(it => overtime_of(it, it.minutes, limits, timetable))
  }

  var breach = Breach { days: [], amount: 0, is_by_waiting: counts_waiting }
  for day in days {
    minutes = if counts_waiting { day.with_waiting() } else { day.minutes }
    extra = overtime_in(minutes, day.start_date(), limits, timetable)
    breach.amount += extra
    if extra > 0 { breach.days.push(day) }
  }

  breach
}

spec fn days_of(badge: Text, month: Day, days: [Workday]) -> [Workday] {
  days.filter(day => day.badge == badge and month_of(day.start / 1440) == month)
}

spec fn is_over(days: [Workday], most: Int, limits: Limits, timetable: Timetable) -> Bool {
  days.sum(day => overtime_of(day, day.minutes, limits, timetable)) > most
    or days.sum(day => overtime_of(day, total_and_waiting(day), limits, timetable)) > most
}

pub spec fn overtime_of(day: Workday, total: Int, limits: Limits, timetable: Timetable) -> Int {
  regular = if timetable.is_closed_on(day.start / 1440) { 0 } else { limits.regular_day }
  if total > regular { total - regular } else { 0 }
}
