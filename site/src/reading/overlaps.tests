// Draws rows whose times overlap in every way. Each time has its own date, so none is moved.
import random
import ../helpers { at }
import ../shifts/clock { date_of, day_of, time_text }
import ../shifts/pairing { Pairing, pair }
import ../shifts/punch { Punch }
import ./layout { Layout, Role }
import ./rows { read_rows }
import ./source

data Cell { role: Role, at: Int? }

// With so few times, ties are common. They lie on both sides of a midnight.
fn hour(number: Int) -> Int { at(2, 2030) + 60 * number }

fn paired_row(cells: [Cell]) -> Pairing {
  written =
    cells.map(cell => cell.at.map(time => "{date_of(day_of(time))} {time_text(time)}") else "")
  file = source.from_text("a", "7,{written.join(",")}")
  pair(read_rows(file, Layout { roles: [Role.badge] + cells.map(cell => cell.role) }).punches, 1200)
}

test "the time in a row's pairs is counted once, and no other time is" (seed: u32) {
  var rng = random.new(seed), spells = List<(Int, Int)>()
  for _ in 0..=rng.below(4) {
    from = rng.below(8)
    spells.push((hour(from), hour(from + 1 + rng.below(4))))
  }

  cells = spells.flat_map(((from, to)) => [
    Cell { role: :arrival, at: from },
    Cell { role: :departure, at: to },
  ])
  shifts = paired_row(cells).shifts
  for minute in hour(-1)..hour(12) by 30 {
    is_worked = spells.any(((from, to)) => from <= minute < to)
    counted = shifts.count(shift => shift.arrival.at <= minute < shift.departure.at)
    expect counted == if is_worked { 1 } else { 0 }
  }
}

// A pair of the model's. `column` is its arrival's place among the columns of punches.
data Spell { column: Int, from: Int, to: Int }

// True if the row is an arrival, a departure, and separate breaks between them.
fn is_day_with_breaks(cells: [Cell]) -> Bool {
  var rest = cells.list(), breaks = List<(Int, Int)>()
  for column in 0..cells.size - 1 {
    (some(from), some(to)) = (cells[column].at, cells[column + 1].at) else continue
    if cells[column].role == :departure and cells[column + 1].role == :arrival and from < to {
      breaks.push((from, to))
      rest[column].at = none
      rest[column + 1].at = none
    }
  }

  ends = rest.filter(cell => cell.at is not none)
  if ends.map(cell => cell.role) != [:arrival, :departure] { return false }
  times = ends.filter_map(cell => cell.at)
  in_turn = [times[0]] + breaks.sorted().flat_map(((from, to)) => [from, to]) + [times[1]]
  in_turn == in_turn.sorted()
}

// The model gathers each pair's whole group, and keeps the group's two ends.
fn overlapping_columns(cells: [Cell]) -> List<Int> {
  var spells = List<Spell>(), found = List<Int>()
  for column in 0..cells.size - 1 {
    (some(from), some(to)) = (cells[column].at, cells[column + 1].at) else continue
    if cells[column].role == :arrival and cells[column + 1].role == :departure and from < to {
      spells.push(Spell { column, from, to })
    }
  }

  for spell in spells {
    var group: List<Spell> = [spell]
    for _ in spells {
      group =
        spells.filter(other => group.any(it => max(it.from, other.from) < min(it.to, other.to)))
    }

    if group.min_by(it => (it.from, it.column)) != spell { found.push(spell.column) }
    if group.min_by(it => (-it.to, it.column)) != spell { found.push(spell.column + 1) }
  }

  found
}

fn draw_row(edit rng: random.Rng) -> List<Cell> {
  var cells = List<Cell>()
  for i in 0..rng.between(4, 10) {
    if rng.chance(0.15) {
      role = [Role.ignored, :time, :arrival, :departure][rng.below(4)]
      cells.push(Cell { role, at: if rng.chance(0.5) { hour(rng.below(8)) } else { none } })
    }

    cells.push(Cell {
      role: if i % 2 == 0 { :arrival } else { :departure },
      at: if rng.chance(0.85) { hour(rng.below(6) + 2 * (i % 2)) } else { none },
    })
  }

  cells
}

test "rows with gaps, ties and same times agree with a plain model" (seed: u32) {
  var rng = random.new(seed)
  for _ in 0..10 {
    row = draw_row(edit rng)
    cells = row.filter(cell => cell.role != :ignored)
    set_aside = if is_day_with_breaks(cells) { [] } else { overlapping_columns(cells) }

    var kept = List<Punch>(), listed = List<Text>()
    for column, cell in cells {
      punch = Punch {
        badge: "7",
        at: cell.at else continue,
        direction: match cell.role {
          :arrival => :arrival
          :departure => :departure
          else => :unknown
        },
        line: 1,
        row_date: cells.filter_map(other => other.at).min().map(first => first / 1440),
      }

      previous = cells[..column].last_where(other => other.at is not none)
      if set_aside.has(column) {
        listed.push(listing(punch, "Overlapping times"))
      } else if cell.role == :departure and previous == Cell { ..cell, role: :arrival } {
        kept[kept.size - 1].direction = :in_and_out
      } else {
        kept.push(punch)
      }
    }

    (found, expected) = (paired_row(row), pair(kept, 1200))
    listed += expected.unpaired.map(lone => listing(lone.punch, lone.reason.label))
    expect found.shifts == expected.shifts
    expect found.unpaired.map(lone => listing(lone.punch, lone.reason.label)).sorted()
      == listed.sorted()
    expect found.unpaired == found.unpaired.sorted_by(lone => lone.punch.at)
  }
}

fn listing(punch: Punch, reason: Str) -> Text {
  "{time_text(punch.at)} {punch.direction.label}: {reason}"
}
