// Runs of nights, each in a row under its evening's date, with punches missing.
import random
import ../helpers { at, november }
import ../shifts/clock { date_of, last_minute, time_text }
import ../shifts/pairing { pair }
import ../shifts/punch { Punch }
import ./layout { Layout, Role }
import ./rows { read_rows }
import ./source

// Each column's role comes with the punch that it holds, of a night's four.
const layouts: List<List<(Role, Int)>> = [
  [(:arrival, 0), (:departure, 3)],
  [(:arrival, 0), (:departure, 1), (:arrival, 2), (:departure, 3)],
  [(:arrival, 0), (:departure, 3), (:departure, 1), (:arrival, 2)],
]

// `cells` are in the order of the columns.
data Night { badge: Text, day: Int, cells: List<Int?> }

// The times are on few minutes, so that ties are common.
fn draw_night(
  badge: Str,
  day: Int,
  columns: [(Role, Int)],
  missing: F64,
  edit rng: random.Rng,
) -> Night {
  var times: List<Int> = [at(day, 1900) + 60 * rng.below(4)]
  for i in 0..3 { times.push(times[i] + 60 * rng.between(1, 6)) }
  Night {
    badge,
    day,
    cells: columns.map(((_, i)) => if rng.chance(missing) { none } else { times[i] }),
  }
}

fn read_nights(nights: [Night], columns: [(Role, Int)]) -> List<Punch> {
  rows = nights.map(night => {
    cells = night.cells.map(cell => cell.map(time_text) else "")
    "{night.badge},{date_of(november(night.day))},{cells.join(",")}"
  })

  roles = [Role.badge, :date] + columns.map(column => column.0)
  read_rows(source.from_text("a", rows.join("\n")), Layout {
    roles,
    zero_is_midnight: true,
  }).punches
}

test "a row with no first arrival never shortens the whole night before it" (seed: u32) {
  var rng = random.new(seed)
  columns = layouts[rng.below(layouts.size)]
  whole = draw_night("7", 2, columns, 0.0, edit rng)
  var rows: List<Night> = [whole, draw_night("7", 3, columns, 0.3, edit rng)]
  rows[1].cells[0] = none
  rng.shuffle(edit rows)

  shifts = pair(read_nights(rows, columns), 1200).shifts
  for ends in whole.cells.filter_map(cell => cell).sorted().chunks(2) {
    expect shifts.any(shift => shift.arrival.at == ends[0] and shift.departure.at == ends[1])
  }
}

test "a row goes to the next morning just if it begins inside the row before" (seed: u32) {
  var rng = random.new(seed), nights = List<Night>(), expected = Map<Night, List<Int>>()
  columns = layouts[rng.below(layouts.size)]
  for badge in ["7", "9"] {
    var before = List<Int>()
    for day in 2..8 {
      night = draw_night(badge, day, columns, [0.0, 0.4, 1.0][rng.below(3)], edit rng)
      alone = read_nights([night], columns).map(punch => Int(punch.at)).sorted()
      is_inside = alone.first() is some(first)
        and before.any(time => time < first)
        and before.any(time => time > first)
      before =
        alone.map(time => if night.cells[0] is none and is_inside { time + 1440 } else { time })
      nights.push(night)
      expected[night] = before
    }
  }

  rng.shuffle(edit nights)
  punches = read_nights(nights, columns)
  for i, night in nights {
    times = punches.filter(punch => punch.line == i + 1).map(punch => Int(punch.at)).sorted()
    expect (night, expected.get(night) == times) == (night, true)
  }
}

fn last_time(text: Str, roles: List<Role> = [:badge, :date, :arrival, :departure]) -> Int? {
  read_rows(source.from_text("a", text), Layout { roles }).punches.last().map(punch => punch.at)
}

test "an arrival that can't be read is as good as blank" {
  arrival = each("--:--", "00:00", "?")
  expect last_time("7,2/11/2026,20:00,09:00\n7,3/11/2026,{arrival},06:00") == at(4, 600)
}

test "a night that begins at 24:00 is its own row's date's" {
  expect last_time("7,2/11/2026,24:00,09:00\n7,3/11/2026,,06:00") == at(4, 600)
}

// README.md lists this among what can mislead.
test "a time whose date is stated isn't moved" {
  expect last_time("7,2/11/2026,20:00,09:00\n7,3/11/2026,,3/11/2026 06:00") == at(3, 600)
  expect last_time("7,2/11/2026,20:00,3/11/2026,09:00\n7,3/11/2026,,3/11/2026,06:00", roles: [
    :badge, :date, :arrival, :date, :departure,
  ]) == at(3, 600)
}

test "no row goes past the end of the calendar" {
  expect last_time("7,30/12/9999,20:00,09:00\n7,31/12/9999,,06:00") == last_minute - 1079
}
