// Writes a known day with its breaks in any columns, and checks that just its work is read back.
import random
import ../helpers { at }
import ../shifts/clock { date_of, day_of, time_text }
import ../shifts/pairing { pair }
import ./layout { Layout, Role }
import ./rows { read_rows }
import ./source

data Column { role: Role, at: Int? }

// `times` are a day's punches, in order. Each break's two columns stay together.
fn draw_columns(times: [Int], edit rng: random.Rng) -> List<Column> {
  var groups: List<List<Column>> = [
    [Column { role: :arrival, at: times[0] }],
    [Column { role: :departure, at: times[times.size - 1] }],
  ]
  var others: List<List<Column>> = [
    [Column { role: :departure, at: none }, Column { role: :arrival, at: none }],
    [Column { role: :ignored, at: times[0] + 1 }],
  ]
  for i in 1..times.size - 1 by 2 {
    others.push([
      Column { role: :departure, at: times[i] },
      Column { role: :arrival, at: times[i + 1] },
    ])
  }

  for group in others { groups.insert(rng.below(groups.size + 1), group) }
  groups.flatten()
}

test "a day's shifts are just the time between its breaks, wherever those are written" (seed: u32) {
  var rng = random.new(seed), times: List<Int> = [at(2, 0) + rng.below(1440)]
  count = 1 + 2 * rng.below(5)
  for i in 0..count { times.push(times[i] + 1 + rng.below(1439 / count)) }

  // The seconds keep a punch at 00:00 from being doubted.
  has_dates = rng.chance(0.3)
  columns = draw_columns(times, edit rng)
  cells = columns.map(column => {
    time = column.at else return ""
    "{if has_dates { "{date_of(day_of(time))} " } else { "" }}{time_text(time)}:30"
  })

  layout = Layout { roles: [Role.badge, :date] + columns.map(column => column.role) }
  file = source.from_text("a", "7,2026-11-02,{cells.join(",")}")
  paired = pair(read_rows(file, layout).punches, 1440)
  expect paired.unpaired == []
  expect paired.shifts.flat_map(shift => [Int(shift.arrival.at), Int(shift.departure.at)]) == times
}
