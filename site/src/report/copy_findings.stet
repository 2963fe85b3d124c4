// Puts copied weeks into words.
import ../patterns/copies { copied_weeks }
import ../patterns/side_by_side { SideBySide, fewest_matching_days }
import ../shifts/clock { day_text }
import ../shifts/workdays { Week }
import ./finding { Finding, badges_of }

// The largest group comes first.
pub fn copy_findings(weeks: [Week]) -> List<Finding> {
  copied_weeks(weeks).sorted_by(group => -group.size).map(group => copy_finding(group))
}

fn copy_finding(group: [SideBySide]) -> Finding {
  first = group[0].left
  twins = group.flat_map(pair => pair.days)
  punches = Set.of(twins.flat_map(it => it.left.punches())).keys()
    + twins.flat_map(it => it.right.punches())
  badges = badges_of(punches).size
  whose = if badges > 1 { "{badges.with_commas()} badges" } else { "one badge" }
  Finding {
    id: "copy-{first.badge}-{first.start}",
    kind: :copied,
    title: if badges > 1 {
      "The same week under {whose}"
    } else {
      "One badge repeats its own week"
    },
    summary: "The week of {day_text(first.start)} matches {group.size.with_noun("other week", "other weeks")} in the file, punch for punch and to the minute, on {matching_days(group)}. The file can't say which came first.",
    question: "The times in the week of {day_text(first.start)} appear {group.size + 1} times, under {whose}. Can records be copied in your system, or can one person punch for another? May we see the clock's own log?",
    other_explanation: "People who travel and eat together can punch together, and a fault in an export can repeat rows.",
    method: "Two weeks count if at least {fewest_matching_days} working days match in every punch, at times too rare in this file for chance to be a likely cause.",
    evidence: :side_by_side(group),
    punches,
  }
}

fn matching_days(group: [SideBySide]) -> Text {
  counts = group.map(pair => pair.days.size).sorted()
  (fewest, most) = (counts[0], counts[counts.size - 1])
  if fewest == most { "{most} days" } else { "{fewest} to {most} days" }
}
