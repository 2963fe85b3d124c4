// Puts copied weeks into words.
import ../patterns/copies { copied_weeks }
import ../patterns/side_by_side { SideBySide, fewest_matching_days }
import ../shifts/clock { format_day }
import ../shifts/punch { Punch }
import ../shifts/workdays { Week }
import ./finding { Finding, count_badges }

const method: Text = "Two weeks count if at least {fewest_matching_days} working days match in every shift, at times too rare in this file for chance to be a likely cause. Unpaired punches aren't compared."

// The largest group comes first. Badges that only repeat themselves share one finding, since a
// whole factory may do that.
pub fn copy_findings(weeks: [Week]) -> List<Finding> {
  var found = List<Finding>(), repeats = List<SideBySide>()
  for group in copied_weeks(weeks).sorted_by(group => -group.size) {
    if group.any(pair => pair.left.badge != pair.right.badge) {
      found.push(shared_week(group))
    } else {
      repeats.extend(group)
    }
  }

  if not repeats.is_empty() { found.push(repeated_weeks(repeats)) }
  found
}

fn shared_week(group: [SideBySide]) -> Finding {
  first = group[0].left
  week = "week of {format_day(first.start, "%-d %b")}"
  punches = matching_punches(group)
  badges = count_badges(punches)
  Finding {
    id: "copy-{first.badge}-{first.start}",
    kind: :copied,
    title: "{badges} share the {week}",
    summary: "One badge's {week} matches {group.size.with_noun("other week", "other weeks")} in the file, shift for shift and to the minute, on {matching_days(group)}. The file can't say which came first.",
    question: "Times from the {week} appear under {badges}. Can records be copied in your system, or can one person punch for another? May we see the clock's own log?",
    other_explanation: "People who travel and eat together can punch together, and a fault in an export can repeat rows.",
    method,
    evidence: :side_by_side(group),
    punches,
  }
}

fn repeated_weeks(pairs: [SideBySide]) -> Finding {
  punches = matching_punches(pairs)
  Finding {
    id: "repeated-weeks",
    kind: :copied,
    title: "Weeks repeated under the same badge",
    summary: "For {count_badges(punches)}, an earlier week's times come round again, shift for shift and to the minute, on {matching_days(pairs)}.",
    question: "Can a week's attendance be carried forward from an earlier week? May we see the clock's own log?",
    other_explanation: "A system may fill in a personal timetable for staff who aren't required to punch.",
    method,
    evidence: :side_by_side(pairs),
    punches,
  }
}

// A week can be in several pairs, but its punches are listed once.
fn matching_punches(pairs: [SideBySide]) -> List<Punch> {
  twins = pairs.flat_map(pair => pair.days)
  Set.of(twins.flat_map(it => it.left.punches()) + twins.flat_map(it => it.right.punches())).keys()
}

fn matching_days(pairs: [SideBySide]) -> Text {
  counts = pairs.map(pair => pair.days.size).sorted()
  (fewest, most) = (counts[0], counts[counts.size - 1])
  if fewest == most { "{most} days" } else { "{fewest} to {most} days" }
}
