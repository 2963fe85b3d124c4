// Adds up each badge's overtime by calendar month, and checks it against the monthly limit.
import ./breaches { Breach }
import ./clock { Day, month_of }
import ./limits { Limits }
import ./timetable { Timetable }
import ./workdays { Workday }

// Returns how much of `minutes` is overtime, in a working day that began on `date`.
pub fn overtime_in(minutes: Int, date: Day, limits: Limits, timetable: Timetable) -> Int {
  if timetable.is_closed_on(date) { minutes } else { max(0, minutes - limits.regular_day) }
}

// `month` is the month's first date. The breach has just the days that had overtime.
pub data LongMonth { badge: Text, month: Day, is_by_waiting: Bool, breach: Breach }

pub fn long_months(days: [Workday], limits: Limits, timetable: Timetable) -> List<LongMonth> {
  limit = limits.monthly_overtime else return []
  var found = List<LongMonth>()
  for (badge, month), own in days.group_by(day => (day.badge, month_of(day.day()))) {
    worked = add_up(own, limits, timetable, counts_waiting: false)
    is_by_waiting = worked.amount <= limit
    breach = if is_by_waiting { add_up(own, limits, timetable, counts_waiting: true) } else { worked }
    if breach.amount > limit { found.push(LongMonth { badge, month, is_by_waiting, breach }) }
  }

  found
}

fn add_up(days: [Workday], limits: Limits, timetable: Timetable, counts_waiting: Bool) -> Breach {
  var breach = Breach { days: [], amount: 0 }
  for day in days {
    minutes = if counts_waiting { day.with_waiting() } else { day.minutes }
    extra = overtime_in(minutes, day.day(), limits, timetable)
    breach.amount += extra
    if extra > 0 { breach.days.push(day) }
  }

  breach
}
