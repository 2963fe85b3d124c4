import ./limits { Limits }
import ./pairing { Pairing, pair }
import ./punch { Punch }
import ./timetable { Timetable }
import ./workdays { Week, Workday }

// All that's rebuilt from an export's punches. Each list goes badge by badge, in order of time.
pub data Timesheet { pairing: Pairing, days: List<Workday>, weeks: List<Week> }

pub fn rebuild(punches: [Punch], limits: Limits, timetable: Timetable) -> Timesheet {
  claim every punch: Punch {
    pairing.uses(result.pairing.shifts, result.pairing.unpaired, punch)
      == punches.count(given => given == punch)
  }

  // The hours come from those shifts, each counted once, and so never from an unpaired punch.
  claim identical(result.days.flat_map(day => day.shifts), result.pairing.shifts)

  // Each working day counts toward exactly one week, and a badge has just one week for any date.
  claim identical(result.weeks.flat_map(week => week.days), result.days)
  claim every week in result.weeks {
    every day in result.days {
      week.days.has(day)
        == (day.badge == week.badge and week.start <= day.start / 1440 < week.start + 7)
    }
  }

  paired = pair(punches, limits.longest_shift)
  days = workdays.workdays(paired.shifts, limits.meal_break, timetable)
  weeks = workdays.weeks(days, limits.week_start)
  Timesheet { pairing: paired, days, weeks }
}
