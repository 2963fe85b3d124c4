// Puts pile-ups into words. "The overtime limit" may be where overtime begins or where it has to
// end, so both are checked, and so is the weekly limit.
import ../patterns/pileups { Pileup, pile_ratio, pileup, smallest_pile }
import ../shifts/breaches { total_and_waiting }
import ../shifts/clock { length_text }
import ../shifts/limits { Limits }
import ../shifts/timesheet { Timesheet }
import ../shifts/workdays { Workday, punches_of }
import ./charts
import ./finding { Finding }

// `window` is how many minutes count as "just below".
table LimitKind  | label: Str                 | unit: Str | window: Int {
  overtime_start | "the start of overtime"    | "days"    | 10
  daily_limit    | "the daily overtime limit" | "days"    | 10
  weekly_limit   | "the weekly limit"         | "weeks"   | 60
}

// Where a day's length is counted from. Either way, it runs to the last departure.
table Start | id_ending: Str | title_ending: Str {
  punch     | ""             | ""
  bell      | "-from-bell"   | ", counted from the bell"
}

fn Start.length_of(self, day: Workday) -> Int {
  match self {
    :punch => day.with_waiting()
    :bell => day.with_waiting() - day.waiting.before
  }
}

fn Start.total_of(self, days: [Workday]) -> Int {
  claim if self == :punch { result == days.sum(total_and_waiting) }

  days.sum(day => @length_of(day))
}

pub fn pileup_findings(sheet: Timesheet, limits: Limits) -> List<Finding> {
  var found = pile_below(:daily_limit, limits.day(), sheet)
  if limits.daily_overtime > 0 {
    found += pile_below(:overtime_start, limits.regular_day, sheet)
  }

  found + pile_below(:weekly_limit, limits.week, sheet)
}

fn lengths_from(start: Start, which: LimitKind, sheet: Timesheet) -> List<Int> {
  claim if start == :punch { result == untimed_lengths(which, sheet) }

  if which == :weekly_limit {
    sheet.weeks.map(week => start.total_of(week.days))
  } else {
    sheet.days.map(day => start.length_of(day))
  }
}

fn find_pile(which: LimitKind, limit: Int, sheet: Timesheet) -> (Start, Pileup)? {
  // The first look leaves waiting in, so that no timetable can hide a pile.
  claim is_piled(untimed_lengths(which, sheet), limit, which.window)
    == (result is some((:punch, _)))

  if pileup(lengths_from(:punch, which, sheet), limit, which.window) is some(pile) {
    return (:punch, pile)
  }

  (:bell, try pileup(lengths_from(:bell, which, sheet), limit, which.window))
}

spec fn untimed_lengths(which: LimitKind, sheet: Timesheet) -> [Int] {
  if which == :weekly_limit {
    sheet.weeks.map(week => week.days.sum(total_and_waiting))
  } else {
    sheet.days.map(total_and_waiting)
  }
}

spec fn is_piled(lengths: [Int], limit: Int, window: Int) -> Bool {
  piled = lengths.count(length => limit - window < length <= limit)
  piled >= 10
    and piled >= 3 * lengths.count(length => limit - 2 * window < length <= limit - window)
    and piled >= 3 * lengths.count(length => limit < length <= limit + window)
}

fn pile_below(which: LimitKind, limit: Int, sheet: Timesheet) -> List<Finding> {
  (start, pile) = find_pile(which, limit, sheet) else return []
  is_weekly = which == :weekly_limit
  lengths = lengths_from(start, which, sheet)
  days = if is_weekly {
    sheet.weeks.filter(week => pile.holds(start.total_of(week.days))).flat_map(week => week.days)
  } else {
    sheet.days.filter(day => pile.holds(start.length_of(day)))
  }

  (limit_text, window) = (length_text(limit), "{which.window} minutes")
  [
    Finding {
      id: "pile-{which.name}{start.id_ending}",
      kind: :trimmed,
      title: "{if is_weekly { "Weeks" } else { "Departures" }} pile up just below {limit_text}{start.title_ending}",
      summary: "{pile.piled.with_commas()} working {which.unit} end in the last {window} up to {which.label}. That compares with {pile.earlier.with_commas()} in the {window} before, and {pile.over.with_commas()} in the {window} after.",
      question: "Many working {which.unit} end just short of {limit_text}. Does anyone go on working after punching out, and who can change a departure? May we see the edit log and the production records?",
      other_explanation: "A factory that watches the limit may really send people home just before it, or its timetable may end there.",
      method: "A pile counts if it has at least {smallest_pile} {which.unit}, and {pile_ratio} times as many as the {window} on either side.{waiting_note(start, sheet.days)}",
      evidence: :chart(
        charts.around_limit(
          "Working {which.unit} near {which.label}, by their length",
          pile,
          lengths,
        )
      ),
      punches: punches_of(days),
    },
  ]
}

// These lengths aren't the totals that the rest of the page shows, so the finding has to say so.
fn waiting_note(start: Start, days: [Workday]) -> Str {
  match start {
    :bell =>
      " Waiting before a start bell is taken off, and waiting after a finish bell is left in."
    :punch if days.any(day => day.waiting.minutes() > 0) => " Waiting is left in."
    :punch => ""
  }
}
