import ../shifts/limits { Limits }
import ../shifts/punch { Punch }
import ../shifts/timesheet { Timesheet }
import ../shifts/timetable { Timetable }
import ./copy_findings { copy_findings }
import ./finding { Finding }
import ./gap_findings { gap_findings }
import ./limit_findings { limit_findings }
import ./minute_findings { minute_findings }
import ./pileup_findings { pileup_findings }

// Runs every check. The findings come in the order of their kinds.
pub fn all_findings(
  punches: [Punch],
  sheet: Timesheet,
  limits: Limits,
  timetable: Timetable,
) -> List<Finding> {
  copy_findings(sheet.weeks)
    + minute_findings(punches, sheet.days)
    + pileup_findings(sheet, limits)
    + limit_findings(sheet, limits, timetable)
    + gap_findings(sheet, limits, timetable)
}
