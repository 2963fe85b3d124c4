// Compares the saved file with each badge's timeline, copied out by hand as README.md says.
import csv
import random
import ../helpers { at, november, with_meal }
import ../shifts/punch { Direction, Punch }
import ../shifts/timesheet { rebuild }
import ../shifts/timetable { Timetable }
import ./attendance { attendance, has_attendance }
import ./downloads { days_csv }
import ./month { months_by_badge }
import ./timeline { Lane, timeline_of }

const gaps = [0, 1, 1, 2, 3, 50, 179, 240, 480, 545, 700, 1250]

const many_bells = Timetable {
  start_bells: [0, 120, 240, 480, 600, 840, 1080, 1260],
  finish_bells: [60, 360, 720, 1020, 1200],
  grace: 60,
  rest_days: [:tuesday],
}

// Most punches alternate, and the rest are slips of every kind. They often fall near midnight.
fn draw_punches(badge: Str, edit rng: random.Rng) -> List<Punch> {
  var punches = List<Punch>(), time = at(2, [800, 2100, 2358][rng.below(3)])
  for i in 0..rng.below(20) {
    usual: Direction = if i % 2 == 0 { :arrival } else { :departure }
    direction = if rng.chance(0.3) { Direction.all[rng.below(4)] } else { usual }
    punches.push(Punch { badge, at: time, direction, line: i, is_overlapping: rng.chance(0.05) })
    time += gaps[rng.below(gaps.size)]
  }

  punches
}

fn clock(minutes: Int, width: Int) -> Text {
  "{(minutes / 60).zero_pad(width)}:{(minutes % 60).zero_pad(2)}"
}

// Returns the row's cells up to Waiting. `own` are all of the badge's punches that belong to it.
fn plain_row(badge: Str, lane: Lane, own: [Punch]) -> List<Text>? {
  ordered = own.sorted_by(it => (it.at, it.direction == :arrival, it.direction == :departure))
  first = try ordered.first_where(punch => punch.direction == :arrival)
  last = ordered[ordered.size - 1]
  has_left = last.direction == :departure
  [
    "{badge}",
    "2026-11-{(lane.day - november(0)).zero_pad(2)}",
    clock(first.at % 1440, 2),
    if has_left { clock(last.at % 1440, 2) } else { "No departure" },
    if has_left { clock(last.at - first.at, 1) } else { "Unknown" },
    clock(lane.minutes, 1),
    clock(lane.waiting, 1),
  ]
}

fn plain_rows(badge: Str, punches: [Punch]) -> List<List<Text>> {
  sheet = rebuild(punches, with_meal, many_bells)
  lanes = timeline_of(punches, sheet, with_meal).weeks.flat_map(week => week.lanes)
  var date_of = Map.of(punches, punch => (punch, punch.at / 1440))
  for day in sheet.days {
    for punch in punches {
      is_second_tap = punch.direction == :departure and day.end <= punch.at <= day.end + 2
      if day.start <= punch.at < day.end or is_second_tap { date_of[punch] = day.start / 1440 }
    }
  }

  lanes.filter_map(lane => {
    plain_row(
      badge,
      lane,
      punches.filter(it => not it.is_overlapping and date_of.get(it) == lane.day),
    )
  })
}

fn minutes_in(cell: Str) -> Int {
  [hours, minutes] =
    cell.split(':').list().filter_map(part => part.to_int())[..] else panic("no length")
  60 * hours + minutes
}

test "the saved file agrees with the timelines, and adds up to Month's figures" (seed: u32) {
  var rng = random.new(seed)
  badges: List<Text> = ["9", "7", "10"]
  rosters = badges.map(badge => draw_punches(badge, edit rng))
  var punches = rosters.flatten()
  rng.shuffle(edit punches)
  sheet = rebuild(punches, with_meal, many_bells)
  saved = csv.rows(days_csv(attendance(badges, sheet, with_meal, many_bells)), ',')[1..].list()

  expect saved.map(cells => cells[..7].list())
    == List.filled_by(3, i => plain_rows(badges[i], rosters[i])).flatten()
  expect has_attendance(sheet) == not saved.is_empty()
  for badge, month in months_by_badge(sheet, [], with_meal, many_bells) {
    own = saved.filter(cells => cells[0] == badge)
    expect own.sum(cells => minutes_in(cells[5])) == month.minutes
    expect own.sum(cells => minutes_in(cells[7])) == month.overtime
  }
}
