// Puts broken limits into words, along with work on rest days and holidays. shifts/ picks them out.
import ../shifts/breaches { Breach }
import ../shifts/clock { Day, day_text, format_day, length_text }
import ../shifts/limits { Limits }
import ../shifts/overtime
import ../shifts/timesheet { Timesheet }
import ../shifts/timetable { Timetable }
import ../shifts/workdays { punches_of }
import ./finding { Case, Finding }

pub fn limit_findings(sheet: Timesheet, limits: Limits, timetable: Timetable) -> List<Finding> {
  days = split_by_waiting(breaches.long_days(sheet.days, limits))
  weeks = split_by_waiting(breaches.long_weeks(sheet.weeks, limits))
  days.map(group => word_long_days(group, limits))
    + weeks.map(group => word_long_weeks(group, limits))
    + word_long_months(sheet, limits, timetable)
    + word_short_rests(sheet, limits)
    + word_long_streaks(sheet, limits)
    + word_days_when_closed(sheet, timetable)
}

fn largest_first(found: [Breach]) -> List<Breach> { found.sorted_by(breach => -breach.amount) }

fn cases_of(found: [Breach], describe: fn(Int) -> Text) -> List<Case> {
  found.map(breach => Case {
    badge: breach.days[0].badge,
    first: breach.days[0].start_date(),
    last: breach.days[breach.days.size - 1].start_date(),
    amount: breach.amount,
    amount_text: describe(breach.amount),
    punches: punches_of(breach.days),
  })
}

// Days, weeks and months can each be over a limit in two ways, which have a finding each. Returns
// the breaches of each way that has any, and those that need their waiting come second.
fn split_by_waiting(found: [Breach]) -> List<List<Breach>> {
  [false, true]
    .map(way => found.filter(it => it.is_by_waiting == way))
    .filter(group => not group.is_empty())
}

fn word_long_days(group: [Breach], limits: Limits) -> Finding {
  cases = cases_of(largest_first(group), length_text)
  (worst, limit) = (cases[0], length_text(limits.day()))
  id = "long-days"
  title = "{cases.size.with_noun("working day", "working days")} over {limit}"
  if group[0].is_by_waiting {
    summary = "The longest was {worst.amount_text} with its waiting, on {day_text(worst.first)}."
    return word_by_waiting(id, title, summary, cases)
  }

  Finding {
    id,
    kind: :over_limit,
    title,
    summary: "The longest was {worst.amount_text}, on {day_text(worst.first)}. The limit is {length_text(limits.regular_day)} plus {length_text(limits.daily_overtime)} of overtime.",
    question: "Some working days ran past {limit}, as on {day_text(worst.first)}. Who approved that overtime, could workers decline it, and may we see how it was paid?",
    other_explanation: "Time on the clock can include a meal that wasn't punched, or a wait for transport. You can allow for a meal in your limits.",
    method: "The shifts of one working day are added up, and work past midnight counts toward the day on which it began.",
    evidence: :cases("Worked", cases),
    punches: cases.flat_map(case => case.punches),
  }
}

fn word_long_weeks(group: [Breach], limits: Limits) -> Finding {
  cases = cases_of(largest_first(group), length_text)
  (worst, limit) = (cases[0], length_text(limits.week))
  id = "long-weeks"
  title = "{cases.size.with_noun("working week", "working weeks")} over {limit}"
  if group[0].is_by_waiting {
    summary = "The longest was {worst.amount_text} with its waiting, from {day_text(worst.first)} to {day_text(worst.last)}."
    return word_by_waiting(id, title, summary, cases)
  }

  Finding {
    id,
    kind: :over_limit,
    title,
    summary: "The longest was {worst.amount_text}, from {day_text(worst.first)} to {day_text(worst.last)}.",
    question: "Which orders were due around {day_text(worst.last)}, and what is done when a worker's week is about to pass {limit}?",
    other_explanation: "Some codes allow longer weeks in exceptional circumstances, and the factory's week may begin on another day.",
    method: "Each badge's working days are added up in weeks that begin on {limits.week_start.label}. A week at either end of the file may be incomplete.",
    evidence: :cases("Worked", cases),
    punches: cases.flat_map(case => case.punches),
  }
}

// Each month has findings of its own, and the earliest comes first.
fn word_long_months(sheet: Timesheet, limits: Limits, timetable: Timetable) -> List<Finding> {
  limit = limits.monthly_overtime else return []
  found = overtime.long_months(sheet.days, limits, timetable)
  found.sorted_by(it => it.month).chunks_by(it => it.month).flat_map(own => {
    split_by_waiting(own.map(it => it.breach))
      .map(group => word_long_month(group, own[0].month, limit, limits))
  })
}

fn word_long_month(group: [Breach], first_date: Day, limit: Int, limits: Limits) -> Finding {
  cases = cases_of(largest_first(group), length_text)
  (month, most) = (format_day(first_date, "%b %Y"), cases[0].amount_text)
  id = "long-month-{first_date}"
  title =
    "{cases.size.with_noun("badge", "badges")} over {length_text(limit)} of overtime in {month}"
  if group[0].is_by_waiting {
    summary = "The most overtime was {most}, with waiting left in."
    return word_by_waiting(id, title, summary, cases)
  }

  Finding {
    id,
    kind: :over_limit,
    title,
    summary: "The most overtime was {most}.",
    question: "Who keeps count of each worker's overtime, and what was done in {month} when it was about to pass {length_text(limit)}? May we see how it was paid?",
    other_explanation: "The factory may have a permit to average its hours over several months, or may have given time off instead.",
    method: "A day's overtime is its total beyond {length_text(limits.regular_day)}, or all of it on a rest day or holiday. It counts toward the calendar month of its first arrival. A month at either end of the file may be incomplete.",
    evidence: :cases("Overtime", cases),
    punches: cases.flat_map(case => case.punches),
  }
}

// The second finding of a limit. `id` and `title` are written as the first's are.
fn word_by_waiting(id: Str, title: Str, summary: Str, cases: [Case]) -> Finding {
  Finding {
    id: "{id}-with-waiting",
    kind: :over_limit,
    title: "{title} only if waiting counts",
    summary: "{summary} Without the waiting, it's within the limit.",
    question: "Do people work, or attend meetings, before the start bell or after the finish bell? Is that time paid, and may we watch a shift begin and end?",
    other_explanation: "People may only be queuing at the clock, or may choose to come in early and be free until the bell.",
    method: "Waiting runs from a day's first arrival to a start bell, and from a finish bell to its last departure, if that's within the grace. Only the factory's timetable says that it isn't work.",
    evidence: :cases("With waiting", cases),
    punches: cases.flat_map(case => case.punches),
  }
}

fn word_short_rests(sheet: Timesheet, limits: Limits) -> List<Finding> {
  shortest_first = breaches.short_rests(sheet.days, limits).sorted_by(breach => breach.amount)
  cases = cases_of(shortest_first, length_text)
  worst = cases.first() else return []
  [
    Finding {
      id: "short-rests",
      kind: :over_limit,
      title: "{cases.size.with_noun("rest", "rests")} shorter than {length_text(limits.rest)}",
      summary: "The shortest was {worst.amount_text}, before work began on {day_text(worst.last)}.",
      question: "After a late finish, is the next start put back? What happened before {day_text(worst.last)}?",
      other_explanation: "A change from nights to days, or a swap between workers, can shorten a single rest.",
      method: "A rest runs from the last departure of one working day to the first arrival of the next.",
      evidence: :cases("Rest", cases),
      // A day can be in two cases, with a short rest on each side.
      punches: Set.of(cases.flat_map(case => case.punches)).keys(),
    },
  ]
}

fn word_long_streaks(sheet: Timesheet, limits: Limits) -> List<Finding> {
  streaks = largest_first(breaches.long_streaks(sheet.days, limits))
  cases = cases_of(streaks, days => days.with_noun("day", "days"))
  worst = cases.first() else return []
  [
    Finding {
      id: "long-streaks",
      kind: :over_limit,
      title: "{cases.size.with_noun("stretch", "stretches")} with no day off",
      summary: "The longest was {worst.amount_text} in a row, and the limit is {limits.days_in_a_row}.",
      question: "The records show work with no day off from {day_text(worst.first)} to {day_text(worst.last)}. Was that agreed with the workers, and when was the rest day made up?",
      other_explanation: "A rest day may have been moved to join a holiday, which some laws allow.",
      method: "Working days are counted until the badge has been off the clock for 24 hours.",
      evidence: :cases("In a row", cases),
      punches: cases.flat_map(case => case.punches),
    },
  ]
}

fn word_days_when_closed(sheet: Timesheet, timetable: Timetable) -> List<Finding> {
  cases = cases_of(largest_first(breaches.days_when_closed(sheet.days, timetable)), length_text)
  worst = cases.first() else return []
  dates = Set.of(cases.map(case => case.first)).size.with_noun("such date", "such dates")
  [
    Finding {
      id: "closed-days",
      kind: :over_limit,
      title: "{cases.size.with_noun("working day", "working days")} on a rest day or holiday",
      summary: "Work began on {dates}. The longest day was {worst.amount_text}, on {day_text(worst.first)}.",
      question: "The records show work on a rest day or holiday, as on {day_text(worst.first)}. Could workers decline it, was another day given instead, and may we see how it was paid?",
      other_explanation: "A rest day may have been swapped by agreement, and guards or mechanics may have other rest days.",
      method: "A working day counts if its first arrival is on one of the timetable's rest days or holidays. A night that only ends on one doesn't.",
      evidence: :cases("Worked", cases),
      punches: cases.flat_map(case => case.punches),
    },
  ]
}
