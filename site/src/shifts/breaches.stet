// Checks working days against the auditor's limits. Reaching a limit exactly doesn't break it.
import ./clock { minutes_a_day }
import ./limits { Limits }
import ./runs { runs }
import ./workdays { Week, Workday }

// The working days that break a limit together. `amount` is what they came to, in the limit's unit.
pub data Breach { days: List<Workday>, amount: Int }

pub fn long_days(days: [Workday], limits: Limits) -> List<Breach> {
  claim every day in days {
    if day.minutes > limits.regular_day + limits.daily_overtime {
      result.any(breach => breach.days.has(day))
    }
  }

  claim every breach in result { breach.amount > limits.regular_day + limits.daily_overtime }
  claim every breach in result {
    breach.days.size == 1 and breach.amount == breach.days[0].minutes
  }

  days
    .filter(day => day.minutes > limits.day())
    .map(day => Breach { days: [day], amount: day.minutes })
}

pub fn long_weeks(weeks: [Week], limits: Limits) -> List<Breach> {
  claim every week in weeks {
    if week.days.sum(day => day.minutes) > limits.week {
      result.any(breach => breach.days == week.days)
    }
  }

  claim every breach in result {
    breach.amount == breach.days.sum(day => day.minutes) and breach.amount > limits.week
  }

  weeks
    .filter(week => week.minutes() > limits.week)
    .map(week => Breach { days: week.days, amount: week.minutes() })
}

pub fn short_rests(days: [Workday], limits: Limits) -> List<Breach> {
  var found = List<Breach>()
  for i in 1..days.size {
    rest = days[i].start - days[i - 1].end
    if days[i].badge == days[i - 1].badge and rest < limits.rest {
      found.push(Breach { days: days[i - 1..i + 1], amount: rest })
    }
  }

  found
}

// A day off is 24 hours off the clock, so that night work is judged as day work is.
pub fn long_streaks(days: [Workday], limits: Limits) -> List<Breach> {
  streaks = runs(days, (streak, day) => {
    previous = streak[streak.size - 1]
    day.badge == previous.badge and day.start - previous.end < minutes_a_day
  })

  streaks
    .filter(streak => streak.size > limits.days_in_a_row)
    .map(streak => Breach { days: streak, amount: streak.size })
}
