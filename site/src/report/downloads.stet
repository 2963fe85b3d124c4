// What the auditor takes away: questions to hand over, and evidence to keep.
import csv
import ../reading/source { Source }
import ../shifts/clock { date_of, day_of, hours_and_minutes, time_text }
import ../shifts/limits { Limits }
import ../shifts/timetable { Timetable }
import ./attendance { Attendance }
import ./finding { Finding, caution }

pub const no_questions = "There are no questions on this sheet."

// These lines head the questions, on paper and in the download.
pub fn preamble(
  file_name: Str,
  limits: Limits,
  timetable: Timetable,
  warnings: [Text],
) -> List<Text> {
  var lines: List<Text> = ["About {file_name}, checked against {limits.summary()}."]
  if timetable.is_set() {
    lines.push("The factory's timetable: {timetable.summary()}.")
  }

  lines + ["{caution}"] + warnings
}

pub fn questions_text(preamble: [Text], findings: [Finding]) -> Text {
  var text = "Questions for factory management\n\n{preamble.join("\n")}\n"
  for i, found in findings {
    text.add("\n{i + 1}. {found.title}\n{found.summary}\nQuestion: {found.question}\n")
  }

  if findings.is_empty() { text.add("\n{no_questions}\n") }
  text
}

pub fn evidence_csv(file: Source, findings: [Finding]) -> Text {
  var sheet = csv.Writer.for_people(',')
  sheet.write_row([
    "Question", "Finding", "Badge", "Date", "Time", "Direction", "Line", "As written",
  ])
  for i, found in findings {
    for punch in found.punches {
      sheet.write_row([
        "{i + 1}", found.title, punch.badge, "{date_of(day_of(punch.at))}", time_text(punch.at),
        punch.direction.label, "{punch.line}", file.line(punch.line),
      ])
    }
  }

  sheet.take_text()
}

// A blank would be read as something lost, so what the punches don't say is put in words.
pub fn days_csv(rows: [Attendance]) -> Text {
  var sheet = csv.Writer.for_people(',')
  sheet.write_row(["Badge", "Date", "In", "Out", "On site", "Worked", "Waiting", "Overtime"])
  for row in rows {
    sheet.write_row([
      row.badge,
      "{date_of(row.date)}",
      time_text(row.arrival.at),
      row.departure.map(last => time_text(last.at)) else "No departure",
      row.departure.map(last => hours_and_minutes(last.at - row.arrival.at)) else "Unknown",
      hours_and_minutes(row.worked),
      hours_and_minutes(row.waiting),
      hours_and_minutes(row.overtime),
    ])
  }

  sheet.take_text()
}
