// The timetable is only the factory's word. These compare any file's hours with it and without it.
import ./breaches { has_breach, long_days, long_weeks, total_and_waiting }
import ./limits { Limits }
import ./punch { Punch }
import ./timesheet { rebuild }
import ./timetable { Timetable }
import ./workdays { Week }

pub proof fn only_moves_time_to_waiting(punches: [Punch], limits: Limits, given: Timetable) {
  spec plain = rebuild(punches, limits, Timetable {})
  spec timed = rebuild(punches, limits, given)
  claim timed.pairing == plain.pairing
  claim every day in plain.days { day.waiting.before == 0 and day.waiting.after == 0 }
  claim timed.days.size == plain.days.size
  claim every i in 0..plain.days.size {
    timed.days[i].shifts == plain.days[i].shifts
      and total_and_waiting(timed.days[i]) == plain.days[i].minutes
  }

  workdays.same_days(plain.pairing.shifts, limits.meal_break, given)
}

pub proof fn hides_no_long_day(punches: [Punch], limits: Limits, given: Timetable) {
  spec plain = rebuild(punches, limits, Timetable {}).days
  spec timed = rebuild(punches, limits, given).days
  claim timed.size == plain.size and every i in 0..plain.size {
    if plain[i].minutes > limits.regular_day + limits.daily_overtime {
      has_breach(long_days(timed, limits), [timed[i]], is_by_waiting: false)
        != has_breach(long_days(timed, limits), [timed[i]], is_by_waiting: true)
    }
  }

  // A day that's long without the timetable is as long with its waiting left in.
  only_moves_time_to_waiting(punches, limits, given)
}

// A day's total and waiting are its total without a timetable, so `untimed` is the week's.
pub proof fn hides_no_long_week(weeks: [Week], limits: Limits) {
  claim every week in weeks {
    untimed = week.days.sum(total_and_waiting)
    if untimed > limits.week {
      has_breach(long_weeks(weeks, limits), week.days, is_by_waiting: false)
        != has_breach(long_weeks(weeks, limits), week.days, is_by_waiting: true)
    }
  }
}
