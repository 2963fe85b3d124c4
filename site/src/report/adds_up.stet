// Compares the saved days with Month, which works out its figures by itself.
import ../shifts/limits { Limits }
import ../shifts/punch { Punch }
import ../shifts/timesheet { rebuild }
import ../shifts/timetable { Timetable }
import ./attendance { attendance }
import ./finding { Finding }
import ./month { months_by_badge }

// `badges` are Month's, in any order.
pub proof fn saved_days_add_up(
  punches: [Punch],
  findings: [Finding],
  badges: [Text],
  limits: Limits,
  given: Timetable,
) {
  claim if rebuild(punches, limits, given) returns sheet
      and months_by_badge(sheet, findings, limits, given) returns months
      and attendance(badges, sheet, limits, given) returns rows {
    every badge, month in months {
      if badges.count(other => other == badge) == 1 {
        own = rows.filter(row => row.badge == badge)
        own.sum(row => row.worked) == month.minutes
          and own.sum(row => row.overtime) == month.overtime
      }
    }
  }
}
