// Compares the saved file with each badge's punches, copied out by hand as README.md says.
import csv
import random
import ../helpers { at, november, with_meal }
import ../reading/guess { guess_layout }
import ../reading/rows { read_rows }
import ../reading/source
import ../shifts/punch { Direction, Punch }
import ../shifts/timesheet { rebuild }
import ../shifts/timetable { Timetable }
import ../shifts/workdays { Workday }
import ./attendance { attendance, has_attendance }
import ./downloads { days_csv }
import ./month { months_by_badge }

const gaps = [0, 1, 1, 2, 3, 50, 179, 180, 240, 480, 545, 700, 1250]

const many_bells = Timetable {
  start_bells: [0, 120, 240, 480, 600, 840, 1080, 1260],
  finish_bells: [60, 360, 720, 1020, 1200],
  grace: 60,
  rest_days: [:tuesday],
}

// Most punches alternate, and the rest are slips of every kind. They often fall near midnight.
// In a row for a day, a punch may be on the morning after its row's date.
fn draw_punches(badge: Str, has_daily_rows: Bool, edit rng: random.Rng) -> List<Punch> {
  var punches = List<Punch>(), time = at(2, [800, 2100, 2358][rng.below(3)])
  for i in 0..rng.below(20) {
    usual: Direction = if i % 2 == 0 { :arrival } else { :departure }
    direction = if rng.chance(0.3) { Direction.all[rng.below(4)] } else { usual }
    row_date = if has_daily_rows { some(time / 1440 - rng.below(2)) } else { none }
    is_overlapping = rng.chance(0.05)
    punches.push(Punch { badge, at: time, direction, line: i, is_overlapping, row_date })
    time += gaps[rng.below(gaps.size)]
  }

  punches
}

fn clock(minutes: Int, width: Int) -> Text {
  "{(minutes / 60).zero_pad(width)}:{(minutes % 60).zero_pad(2)}"
}

// Returns the row's cells up to Waiting. `own` are all of the badge's punches that belong to it.
fn plain_row(badge: Str, date: Int, days: [Workday], own: [Punch]) -> List<Text>? {
  ordered = own.sorted_by(it => (it.at, it.direction == :arrival, it.direction == :departure))
  first = try ordered.first_where(punch => punch.direction == :arrival)
  last = ordered[ordered.size - 1]
  has_left = last.direction == :departure
  [
    "{badge}",
    "2026-11-{(date - november(0)).zero_pad(2)}",
    clock(first.at % 1440, 2),
    if has_left { clock(last.at % 1440, 2) } else { "No departure" },
    if has_left { clock(last.at - first.at, 1) } else { "Unknown" },
    clock(days.sum(day => day.minutes), 1),
    clock(days.sum(day => day.waiting.minutes()), 1),
  ]
}

fn plain_rows(badge: Str, punches: [Punch]) -> List<List<Text>> {
  days = rebuild(punches, with_meal, many_bells).days
  var date_of = Map.of(punches, punch => (punch, punch.row_date else (punch.at / 1440)))

  // Each working day takes its punches, though a later one may take some away again.
  for day in days {
    date = day.punches()[0].row_date else (day.start / 1440)
    for punch in punches {
      is_close =
        punch.at - day.end < 180 or punch.direction == :departure and punch.at - day.start <= 1200
      is_its = day.start < punch.at and (punch.at < day.end or punch.row_date is none and is_close)
      if is_its or day.punches().has(punch) { date_of[punch] = date }
    }
  }

  Set.of(date_of.values()).keys().sorted().filter_map(date => {
    plain_row(
      badge,
      date,
      days.filter(day => date_of.get(day.punches()[0]) == date),
      punches.filter(it => not it.is_overlapping and date_of.get(it) == date),
    )
  })
}

fn minutes_in(cell: Str) -> Int {
  [hours, minutes] =
    cell.split(':').list().filter_map(part => part.to_int())[..] else panic("no length")
  60 * hours + minutes
}

test "the saved file agrees with a plain copy, and adds up to Month's figures" (seed: u32) {
  var rng = random.new(seed)
  badges: List<Text> = ["9", "7", "10"]
  has_daily_rows = rng.chance(0.5)
  var punches = badges.flat_map(badge => draw_punches(badge, has_daily_rows, edit rng))
  rng.shuffle(edit punches)
  sheet = rebuild(punches, with_meal, many_bells)
  saved = csv.rows(days_csv(attendance(badges, sheet, with_meal, many_bells)), ',')[1..].list()

  expect saved.map(cells => cells[..7].list())
    == badges.flat_map(badge => plain_rows(badge, punches.filter(punch => punch.badge == badge)))
  expect has_attendance(sheet) == not saved.is_empty()
  for badge, month in months_by_badge(sheet, [], with_meal, many_bells) {
    own = saved.filter(cells => cells[0] == badge)
    expect own.sum(cells => minutes_in(cells[5])) == month.minutes
    expect own.sum(cells => minutes_in(cells[7])) == month.overtime
  }
}

test "a day or a night in one row is saved from that row alone, whatever it lacks" (seed: u32) {
  var rng = random.new(seed), text = "Badge,Date,In,Out,In,Out\n", expected = List<List<Text>>()
  bell = rng.below(1440)
  for day in 2..9 {
    var times: List<Int> = [bell]
    for i in 0..3 { times.push(times[i] + 1 + rng.below(300)) }
    kept = List.filled_by(4, i => i == 0 or rng.chance(0.7))
    cells = List.filled_by(4, i => if kept[i] { "{clock(times[i] % 1440, 2)}:30" } else { "" })
    text.add("7,2026-11-0{day},{cells.join(",")}\n")

    last = kept.find_last(true) else panic("the arrival is kept")
    out: Text = if last % 2 == 1 { clock(times[last] % 1440, 2) } else { "No departure" }
    expected.push(["2026-11-0{day}", clock(bell, 2), out])
  }

  file = source.from_text("a", text)
  sheet = rebuild(read_rows(file, guess_layout(file)).punches, with_meal, many_bells)
  saved = csv.rows(days_csv(attendance(["7"], sheet, with_meal, many_bells)), ',')[1..].list()
  expect saved.map(cells => cells[1..4].list()) == expected
}
