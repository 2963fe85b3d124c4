import random
import ../helpers { at }
import ../shifts/clock { time_text }
import ../shifts/punch { Punch }
import ./columns { count_ignored_times }
import ./rows

fn guessed(text: Str) -> Layout { guess_layout(source.from_text("a", text)) }

test "the columns and their words are guessed in an export with a row for each punch" {
  found = guessed(
    "No.;Name;User ID;DateTime;Status\n1;A;7;2026-11-02 08:00;C/In\n2;A;7;2026-11-02 17:00;C/Out"
  )
  expect found.roles == [:ignored, :ignored, :badge, :time, :direction]
  expect found.words.get("C/In") == :arrival and found.words.get("C/Out") == :departure
}

test "rows for days are found under a title, and their timetable isn't taken for punches" {
  found = guessed("""
    Printed,01/12/2026 09:00
    Card,Date,Scheduled Out,TimeIn,TimeOut,OT,Status
    7,11/13/2026 00:00,17:00,08:01,--:--,1:00,P
    7,11/14/2026 00:00,17:00,07:58,18:02,1:00,P
    """)
  expect found.heading_lines == 2 and found.date_order == :month_first
  expect found.roles == [:badge, :date, :ignored, :arrival, :departure, :ignored, :ignored]
}

test "the columns are guessed in an export with no headings" {
  found = guessed("1\t7\t2026-11-02\t08:00\tIN\n2\t7\t2026-11-02\t17:00\tOUT")
  expect found.heading_lines == 0
  expect found.roles == [:ignored, :badge, :date, :time, :direction]
}

test "0 and 1 are in and out, and other codes are left for the auditor" {
  found = guessed(
    "USERID,CHECKTIME,CHECKTYPE\n7,2026-11-02 08:00,0\n7,2026-11-02 17:00,1\n7,2026-11-02 18:00,4"
  )
  expect found.words.values() == [:arrival, :departure, :unknown]
}

test "dates that read either way are taken to be close together" {
  expect guessed("7,02/11/2026,08:00\n7,03/11/2026,08:00").date_order == :day_first
  expect guessed("7,11/02/26,08:00\n7,11/03/26,08:00").date_order == :month_first
}

test "no text makes the reader panic" (text: Text) {
  file = source.from_text("a", text)
  _ = rows.read_rows(file, guess_layout(file))
}

test "start and end are punches if nothing else is" {
  expect guessed("ID,Date,Start,End\n7,2026-11-02,08:00,17:00").roles[2..] == [:arrival, :departure]
  with_break = guessed("ID,Date,In,Break start,Break end,Out\n7,2026-11-02,08:00,12:00,13:00,17:00")
  expect with_break.roles[2..] == [:arrival, :ignored, :ignored, :departure]
}

test "a long file's dates are sampled from more than one of each badge's rows" {
  expect guessed("7,11/12/2026,08:00\n7,11/13/2026,08:00\n".repeat(300)).date_order == :month_first
}

test "a row for 31 November doesn't turn a month's days into years" {
  month = List.filled_by(31, i => "7,{(i + 1).zero_pad(2)}/11/26,08:00\n").join("")
  expect guessed(month).date_order == :day_first
}

test "dates of printing and of joining don't outweigh the month's own" {
  lines = List.filled_by(
    300,
    i => "7,05/08/26,{1 + i % 28}/{1 + i % 12}/{10 + i % 13},{1 + i % 30}/03/26,08:00\n",
  )
  expect guessed(lines.join("")).date_order == :day_first
}

test "a column whose only punch is seconds after midnight isn't ignored" {
  expect guessed("Badge,Date,In,Out\n7,2026-11-02,20:17:30,00:00:30").roles[3] == :departure
}

test "the worker's number is the badge, whichever side of it another ID is on" {
  worker =
    each("Employee No.", "EmpCode", "User ID", "USERID", "PIN", "AC-No.", "Badge", "Card Number")
  (other, cell) = each(
    ("ID", "1"),
    ("Dept ID", "12"),
    ("DeviceID", "3"),
    ("Employee Grade", "4"),
    ("Employee", "Rina"),
    ("Card Reader", "2"),
    ("Card No", ""),
  )
  expect guessed("{other},{worker},Date,In\n{cell},A7,2026-11-02,08:00").roles.find(:badge) == 1
  expect guessed("{worker},{other},Date,In\nA7,{cell},2026-11-02,08:00").roles.find(:badge) == 0
}

test "a row that says in or out gives one punch, and its other times are counted" (seed: u32) {
  var rng = random.new(seed)
  extras = rng.sample(["Upload Time", "Synced", "Time 2", "Punch", ""], 1 + rng.below(3))
  var headings: List<Text> = ["Time"]
  for extra in extras { headings.push(extra) }
  for other in ["Badge", "Date", "Status"] { headings.insert(rng.below(headings.size + 1), other) }
  words = [["IN", "OUT"], ["C/In", "C/Out"], ["I", "O"], ["0", "1"]][rng.below(4)]

  // Codes are only guessed to be directions under a heading.
  var text = if words[0] == "0" or rng.chance(0.7) { headings.join(",") } else { "Report" }
  var punched = List<Punch>()
  for i in 0..4 {
    direction = [Direction.arrival, :departure][i % 2]
    punch = Punch { badge: "7", at: at(2, 600) + 240 * i + rng.below(60), direction, line: i + 2 }
    cells = headings.map(heading => match heading {
      "Badge" => "7"
      "Date" => "2026-11-02"
      "Time" => time_text(punch.at)
      "Status" => words[i % 2]
      else => "{["", "2026-11-03 "][rng.below(2)]}{time_text(1 + rng.below(1439))}"
    })

    text.add("\n{cells.join(",")}")
    punched.push(punch)
  }

  file = source.from_text("a", text)
  expect rows.read_rows(file, guess_layout(file)).punches == punched
  expect count_ignored_times(file, guess_layout(file)).sum() == 4 * extras.size
}

test "one word that means in or out is enough, however rare it is" {
  present = "7,2026-11-02,08:00,17:00,Present\n".repeat(2000)
  found = guessed(
    "Badge,Date,Time,Time,Status\n{present}7,2026-11-03,08:00,17:00,{each("In", "Out", "W/O")}"
  )
  expect found.roles == [:badge, :date, :time, :ignored, :direction]
}
