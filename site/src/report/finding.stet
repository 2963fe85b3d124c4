import ../patterns/side_by_side { SideBySide }
import ../shifts/clock { Day }
import ../shifts/punch { Punch }
import ./charts { Chart }
import ./dot_plot { DotPlot }

// The only sentence about fraud that a finding ever comes with.
pub const caution = "A finding is a reason to ask a question. It is not proof of fraud."

pub table Kind | heading: Str {
  copied       | "May have been copied"
  typed        | "May have been typed in"
  trimmed      | "May have been trimmed"
  over_limit   | "Outside your limits"
  missing      | "Gaps in the record"
}

// One instance of a broken limit. `amount_text` says what `amount` is, with its unit.
pub data Case {
  badge: Text,
  first: Day,
  last: Day,
  amount: Int,
  amount_text: Text,
  punches: List<Punch>,
}

pub type Evidence =
  | side_by_side(List<SideBySide>)
  | chart(Chart)
  | dots(DotPlot)
  | cases(heading: Text, cases: List<Case>)
  | rows_alone

// None of the wording names a badge, since the factory can tell whose each one is. Every finding
// has source rows, and one about copying has weeks to show side by side.
pub data Finding {
  // This stays the same when a change of limits leaves the finding standing.
  key id: Text,
  kind: Kind,
  title: Text,
  summary: Text,
  question: Text,
  other_explanation: Text,
  method: Text,
  evidence: Evidence,
  punches: List<Punch>,
}
  where punches.size > 0
    and (kind != :copied or evidence is :side_by_side([_, ..]))
    and question.has('?')
    and not other_explanation.is_blank()
    and is_silent_on_fraud("{title} {summary} {question} {other_explanation} {method}")

// `caution` says all that may be said of it.
fn is_silent_on_fraud(wording: Str) -> Bool {
  lower = wording.lower_ascii()
  not lower.contains("fraud") and not lower.contains("proof")
}

expect not is_silent_on_fraud(each("Fraudulent hours", "This is proof."))

pub fn Finding.badges(self) -> List<Text> { badges_of(@punches) }

pub fn badges_of(punches: [Punch]) -> List<Text> {
  Set.of(punches.map(punch => punch.badge)).keys().sorted_by(badge => (badge.size, badge[..]))
}

pub fn count_badges(punches: [Punch]) -> Text {
  badges_of(punches).size.with_noun("badge", "badges")
}
