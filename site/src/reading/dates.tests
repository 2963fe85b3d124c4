// Writes known punches as exports do, and checks that each is read on its own date.
import random
import ../helpers { at }
import ../shifts/clock { date_of, day_of, time_text }
import ./guess { guess_layout }
import ./rows { read_rows }
import ./source

fn minutes_read(text: Str) -> List<Int> {
  file = source.from_text("a", text)
  read_rows(file, guess_layout(file)).punches.map(punch => Int(punch.at)).sorted()
}

// Each heading comes with the punch whose date or time it holds, of a day's four.
const daily_layouts: List<List<(Text, Int)>> = [
  [("Date", 0), ("In", 0), ("Out", 1), ("In", 2), ("Out", 3)],
  [("Date", 0), ("In", 0), ("Out", 3), ("Lunch Out", 1), ("Lunch In", 2)],
  [("Date", 0), ("In 1", 0), ("In 2", 2), ("Out 1", 1), ("Out 2", 3)],
  [("Date", 0), ("Time 1", 0), ("Time 2", 1), ("Time 3", 2), ("Time 4", 3)],
  [("In", 0), ("Out", 3), ("Date", 0)],
  [("In Date", 0), ("In", 0), ("Out Date", 3), ("Out", 3)],
  [("In", 0), ("In Date", 0), ("Out", 3), ("Out Date", 3)],
  [("In Date", 0), ("Out Date", 3), ("In", 0), ("Out", 3)],
]

test "a day of under 24 hours reads back, whatever the order of its columns" (seed: u32) {
  var rng = random.new(seed), punched: List<Int> = [at(2, 0) + rng.below(1440)]
  for i in 0..3 { punched.push(punched[i] + 1 + rng.below(479)) }

  for columns in daily_layouts {
    var headings = "Badge", row = "7", written = List<Int>()
    for (heading, i) in columns {
      headings.add(",{heading}")
      if heading.contains("Date") {
        row.add(",{date_of(day_of(punched[i]))}")
      } else {
        // The seconds keep a punch at 00:00 from being doubted.
        row.add(",{time_text(punched[i])}:30")
        written.push(punched[i])
      }
    }

    expect (headings, minutes_read("{headings}\n{row}")) == (headings, written.sorted())
  }
}

test "a day with no arrival reads back, if the rest of it spans under 12 hours" (seed: u32) {
  var rng = random.new(seed), punched: List<Int> = [at(2, 0) + rng.below(1440)]
  for i in 0..2 { punched.push(punched[i] + 1 + rng.below(359)) }

  for (headings, order) in [
    ("In,Out,In,Out", [0, 1, 2]),
    ("In,Out,Lunch Out,Lunch In", [2, 0, 1]),
  ] {
    // With no arrival, nothing in a row can say that its first time is on the next morning.
    if day_of(punched[order[0]]) != day_of(punched[0]) { continue }
    times = order.map(i => "{time_text(punched[i])}:30").join(",")
    row = "7,{date_of(day_of(punched[0]))},,{times}"
    expect minutes_read("Badge,Date,{headings}\n{row}") == punched
  }
}

test "a month's dates read back in any order, whatever one more row has for a date" (seed: u32) {
  var rng = random.new(seed)
  pattern = ["%d/%m/%y", "%m/%d/%y", "%y-%m-%d", "%d.%m.%Y", "%m/%d/%Y"][rng.below(5)]
  start = at(rng.below(1000), 800)
  punched = List.filled_by(rng.between(7, 31), i => start + 1440 * i)
  rows = punched.map(minute => "7,{clock.format_day(day_of(minute), pattern)},08:00\n")

  // The last row has a slip in its day or its month.
  slip = pattern.replace(["%d", "%m"][rng.below(2)], rng.between(13, 32).zero_pad(2))
  read = minutes_read("{rows.join("")}7,{clock.format_day(day_of(start), slip)},")
  expect read == punched
}
