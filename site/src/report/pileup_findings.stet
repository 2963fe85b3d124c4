// Puts pile-ups into words. "The overtime limit" may be where overtime begins or where it has to
// end, so both are checked, and so is the weekly limit.
import ../patterns/pileups { pile_ratio, pileup, smallest_pile }
import ../shifts/clock { length_text }
import ../shifts/limits { Limits }
import ../shifts/timesheet { Timesheet }
import ../shifts/workdays { punches_of }
import ./charts
import ./finding { Finding }

// `window` is how many minutes count as "just below".
table Line       | label: Str                 | unit: Str | window: Int {
  overtime_start | "the start of overtime"    | "days"    | 10
  daily_limit    | "the daily overtime limit" | "days"    | 10
  weekly_limit   | "the weekly limit"         | "weeks"   | 60
}

pub fn pileup_findings(sheet: Timesheet, limits: Limits) -> List<Finding> {
  var found = pile_below(:daily_limit, limits.day(), sheet)
  if limits.daily_overtime > 0 {
    found += pile_below(:overtime_start, limits.regular_day, sheet)
  }

  found + pile_below(:weekly_limit, limits.week, sheet)
}

fn pile_below(line: Line, limit: Int, sheet: Timesheet) -> List<Finding> {
  is_weekly = line == :weekly_limit
  lengths = if is_weekly {
    sheet.weeks.map(week => week.minutes())
  } else {
    sheet.days.map(day => day.minutes)
  }

  pile = pileup(lengths, limit, line.window) else return []
  days = if is_weekly {
    sheet.weeks.filter(week => pile.holds(week.minutes())).flat_map(week => week.days)
  } else {
    sheet.days.filter(day => pile.holds(day.minutes))
  }

  (limit_text, window) = (length_text(limit), "{line.window} minutes")
  [
    Finding {
      id: "pile-{line.name}",
      kind: :trimmed,
      title: "{if is_weekly { "Weeks" } else { "Departures" }} pile up just below {limit_text}",
      summary: "{pile.piled.with_commas()} working {line.unit} end in the last {window} up to {line.label}. That compares with {pile.earlier.with_commas()} in the {window} before, and {pile.over.with_commas()} in the {window} after.",
      question: "Many working {line.unit} end just short of {limit_text}. Does anyone go on working after punching out, and who can change a departure? May we see the edit log and the production records?",
      other_explanation: "A factory that watches the limit may really send people home just before it, or its timetable may end there.",
      method: "A pile counts if it has at least {smallest_pile} {line.unit}, and {pile_ratio} times as many as the {window} on either side.",
      evidence: :chart(
        charts.around_limit("Working {line.unit} near {line.label}, by their length", pile, lengths)
      ),
      punches: punches_of(days),
    },
  ]
}
