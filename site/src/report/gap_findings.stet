// Puts gaps in the record into words. Each is about punches that were left unpaired.
import ../shifts/breaches
import ../shifts/clock { Day, day_of, day_text, length_text }
import ../shifts/limits { Limits }
import ../shifts/pairing { Reason, Unpaired }
import ../shifts/punch { Punch }
import ../shifts/timesheet { Timesheet }
import ../shifts/timetable { Timetable }
import ./finding { Finding, count_badges }

pub fn gap_findings(sheet: Timesheet, limits: Limits, timetable: Timetable) -> List<Finding> {
  word_lone_punches_when_closed(sheet, timetable)
    + word_missing_punches(sheet)
    + word_distant_punches(sheet, limits)
}

fn word_lone_punches_when_closed(sheet: Timesheet, timetable: Timetable) -> List<Finding> {
  punches = breaches.lone_punches_when_closed(sheet.pairing.unpaired, timetable)
  (most, worst_day) = busiest_date(punches) else return []
  [
    Finding {
      id: "closed-punches",
      kind: :missing,
      title: "{punches.size.with_noun("unpaired punch", "unpaired punches")} on a rest day or holiday",
      summary: "{day_text(worst_day)} has {most} of them. They add no hours and no working days, but each may be all that's left of a day's work.",
      question: "Who came in on {day_text(worst_day)}, and why? Can a punch be deleted, and may we see the gate log and the production records for that day?",
      other_explanation: "Someone may have called in without working, or be leaving a night shift whose arrival wasn't punched.",
      method: "An unpaired punch counts if its own date is one of the timetable's rest days or holidays. Double taps and overlapping times aren't counted here.",
      evidence: :rows_alone,
      punches,
    },
  ]
}

// Returns the most punches that one date has, and that date.
fn busiest_date(punches: [Punch]) -> (Size, Day)? {
  punches.group_by(punch => day_of(punch.at)).map((day, group) => (group.size, day)).max()
}

fn word_missing_punches(sheet: Timesheet) -> List<Finding> {
  lone = sheet.pairing.unpaired.filter(it => it.reason is :no_departure | :no_arrival | :same_time)
  punches = lone.map(it => it.punch)
  (most, worst_day) = busiest_date(punches) else return []
  sorts = count_sort(lone, :same_time, "punch", "punches", "the same time in and out")
    + count_sort(lone, :no_departure, "arrival", "arrivals", "no departure")
    + count_sort(lone, :no_arrival, "departure", "departures", "no arrival")

  [
    Finding {
      id: "missing-punches",
      kind: :missing,
      title: "{lone.size.with_noun("punch", "punches")} with no partner",
      summary: "The file has {joined_with_and(sorts)}. {day_text(worst_day)} has {most} of them. They add no hours, so the real totals may be higher.",
      question: "When a punch is missing, as on {day_text(worst_day)}, how are the hours worked out for pay? May we see the gate log and the payslips for that day?",
      other_explanation: "People forget to punch, clocks lose power, and an export can begin or end in the middle of a night shift.",
      method: "An arrival is paired only if the badge's very next punch, apart from overlapping times, is a departure. A time that a row gives as both in and out is one punch, which is never paired. Double taps and overlapping times aren't counted here.",
      evidence: :rows_alone,
      punches,
    },
  ]
}

// A sort of which there are none is left out.
fn count_sort(lone: [Unpaired], reason: Reason, one: Str, many: Str, detail: Str) -> List<Text> {
  count = lone.count(it => it.reason == reason)
  if count == 0 { [] } else { ["{count.with_noun(one, many)} with {detail}"] }
}

fn joined_with_and(parts: [Text]) -> Text {
  last = parts.size - 1
  if last == 0 { parts[0] } else { "{parts[..last].join(", ")}, and {parts[last]}" }
}

// These could be the longest shifts of all, so they get a finding of their own.
fn word_distant_punches(sheet: Timesheet, limits: Limits) -> List<Finding> {
  punches = sheet.pairing.unpaired.filter(it => it.reason == :too_far_apart).map(it => it.punch)
  first = punches.first() else return []
  longest = length_text(limits.longest_shift)
  [
    Finding {
      id: "distant-punches",
      kind: :missing,
      title: "{(punches.size / 2).with_noun("departure", "departures")} over {longest} after arriving",
      summary: "For {count_badges(punches)}, an arrival and the next departure are too far apart to pair. They add no hours.",
      question: "Did anyone who arrived on {day_text(day_of(first.at))} work on for more than {longest}? May we see the gate log?",
      other_explanation: "A missed departure and then a missed arrival look like one very long shift. If these were real, raise the longest shift in your limits.",
      method: "An arrival and a departure are paired only if they're at most {longest} apart.",
      evidence: :rows_alone,
      punches,
    },
  ]
}
