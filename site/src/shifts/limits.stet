import json { Json }
import ./clock { Weekday, length_text }

// The limits that the auditor supplies. Every length is in minutes.
pub data Limits {
  // Overtime begins after this much work in a day.
  regular_day: u16 = 8 * 60,
  daily_overtime: u16 = 2 * 60,
  week: u16 = 60 * 60,
  rest: u16 = 11 * 60,
  days_in_a_row: u16 = 6,
  // The unpaid break that a long day is taken to include, whether or not it was punched.
  meal_break: u16 = 0,
  // An arrival and a departure that are further apart than this aren't paired.
  longest_shift: u16 = 20 * 60,
  week_start: Weekday = :monday,
  // The most overtime in a calendar month. If it's none, months aren't checked.
  monthly_overtime: u16? = none,
}

pub Limits is Json

pub fn Limits.day(self) -> Int { Int(@regular_day) + @daily_overtime }

pub fn Limits.summary(self) -> Text {
  var parts: List<Text> = [
    "{length_text(@regular_day)} a day plus {length_text(@daily_overtime)} overtime",
    "{length_text(@week)} a week from {@week_start.label}",
    "{length_text(@rest)} rest",
    "{Int(@days_in_a_row).with_noun("day", "days")} in a row",
  ]
  if @monthly_overtime is some(most) { parts.push("{length_text(most)} overtime a month") }
  if @meal_break > 0 { parts.push("{length_text(@meal_break)} unpaid meal") }
  parts.join(" · ")
}
