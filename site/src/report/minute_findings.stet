// Puts identical minutes into words.
import ../patterns/minutes { SameMinute }
import ../shifts/clock { day_of, day_text, minutes_a_day, time_text }
import ../shifts/punch { Direction, Punch }
import ../shifts/workdays { Workday }
import ./charts
import ./dot_plot { plot_around }
import ./finding { Finding, badges_of, count_badges }

table plural(direction: Direction) -> Str {
  :arrival    => "arrivals"
  :departure  => "departures"
  :in_and_out => "lone punches"
  :unknown    => "punches"
}

pub fn minute_findings(punches: [Punch], days: [Workday]) -> List<Finding> {
  minutes.fixed_minutes(days).map(same => fixed_minute(same, punches, days))
    + minutes.crowds(punches).map(same => crowd(same, punches))
    + round_minutes(punches)
}

fn fixed_minute(same: SameMinute, punches: [Punch], days: [Workday]) -> Finding {
  (time, nouns) = (time_text(same.time), plural(same.direction))
  badges = Set.of(badges_of(same.punches))
  their_days = days.count(day => badges.has(day.badge))
  verb = if same.direction == :arrival { "begin" } else { "end" }
  Finding {
    id: "fixed-{nouns}-{time}",
    kind: :typed,
    title: "Day after day, {nouns} at exactly {time}",
    summary: "For {count_badges(same.punches)}, {same.punches.size.with_commas()} of {their_days.with_commas()} working days {verb} at {time} to the minute. People who walk up to a clock usually vary by several minutes.",
    question: "Does the system ever fill in or round a punch to {time}? May we watch someone punch, and then see that punch in the clock's own log?",
    other_explanation: "Some systems move an early or late punch to the scheduled time, and some staff aren't required to punch.",
    method: "A badge counts if at least {minutes.fewest_fixed_days} of its working days, and {minutes.fixed_percent}% of them, {verb} on one minute.",
    evidence: :dots(plot_around("Everyone's {nouns} near {time}, day by day", same, punches)),
    punches: same.punches,
  }
}

fn crowd(same: SameMinute, punches: [Punch]) -> Finding {
  (time, nouns) = (time_text(same.time), plural(same.direction))
  by_day = same.punches.group_by(punch => day_of(punch.at))
  (most, busiest) =
    by_day.map((day, group) => (badges_of(group).size, day)).max() else panic("a crowd has punches")
  dates = by_day.size.with_noun("date", "dates")

  // The days are counted from an hour before the crowd, in case it was close to midnight.
  on_those_days = punches.filter(punch => by_day.has((punch.at - same.time + 60) / minutes_a_day))
  Finding {
    id: "crowd-{nouns}-{time}",
    kind: :typed,
    title: "{most.with_commas()} {nouns} in one minute, at {time}",
    summary: "On {day_text(busiest)}, {most.with_commas()} badges punched at {time}, with little sign of a queue before or after. The file has {dates} like that.",
    question: "How many clocks are there, and how many people can each take in a minute? How did {most.with_commas()} people punch at {time} on {day_text(busiest)}?",
    other_explanation: "A bell and several clocks can do this, and so can a supervisor who enters a whole line after a power cut.",
    method: "A minute counts if at least {minutes.smallest_crowd} badges share it, and that's {minutes.crowd_ratio} times as many as in any of the {minutes.crowd_neighborhood} minutes on either side.",
    evidence: :chart(
      charts.around_minute(
        "All {nouns} near {time}, on the {dates} in question",
        same,
        on_those_days,
      )
    ),
    punches: same.punches,
  }
}

fn round_minutes(punches: [Punch]) -> List<Finding> {
  round = minutes.round_minutes(punches)
  if round.is_empty() { return [] }
  badges = Set.of(badges_of(round))
  theirs = punches.filter(punch => badges.has(punch.badge))
  [
    Finding {
      id: "round-minutes",
      kind: :typed,
      title: "Times that keep ending in 0 or 5",
      summary: "For {count_badges(round)}, {round.size.with_commas()} of {theirs.size.with_commas()} punches fall on a multiple of five minutes. By chance, about one in five would.",
      question: "Are anyone's hours kept on paper and entered later? Who enters them, and may we see the original sheets?",
      other_explanation: "A clock may be set to round its times. If so, everyone who uses that clock should show the same pattern.",
      method: "A badge counts if at least {minutes.fewest_round_punches} of its punches, and {minutes.round_percent}% of them, are round.",
      evidence: :chart(
        charts.past_the_hour("These badges' punches, by minutes past the hour", round, theirs)
      ),
      punches: round,
    },
  ]
}
