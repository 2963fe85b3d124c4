// Overtime is often written as beginning a little before the day's departure. This marks the
// times in such an overlap, so that pairing can pass over them.
import ../shifts/clock { Minute }
import ./layout { Role }
import ./meaning { columns_of, marks_in, times_of }
import ./row_time { RowTime }

// An arrival, and a later departure in the next column of punches. `position` is the arrival's,
// among its row's times.
data Pair { position: Size, from: Minute, to: Minute }

pub fn mark_overlaps(edit row: List<RowTime>, roles: [Role]) {
  claim meaning.are_overlaps(marks_in(row), times_of(row), columns_of(row), roles)

  // Nothing changes but the marks.
  claim row.size == (old row).size and every i in 0..row.size {
    RowTime { ..row[i], is_overlapping: (old row)[i].is_overlapping } == (old row)[i]
  }

  claim identical(times_of(row), times_of(old row))
    and identical(columns_of(row), columns_of(old row))

  pairs = pairs_in(row, roles)
  for i in 0..row.size {
    invariant every done in 0..i { row[done].is_overlapping == is_passed_over(done, pairs) }

    row[i].is_overlapping = is_passed_over(i, pairs)
  }

  prove every i in 0..row.size {
    is_passed_over(i, pairs)
      == meaning.is_overlapping(i, times_of(old row), columns_of(old row), roles)
  }
}

// Of two pairs that overlap, the later arrival and the earlier departure are passed over, or on a
// tie the one on the right. However many pairs there are, that leaves the earliest and the latest.
fn is_passed_over(position: Int, pairs: [Pair]) -> Bool {
  own = pairs.first_where(pair => pair.position <= position <= pair.position + 1) else return false
  pairs.any(other => {
    if other.to <= own.from or own.to <= other.from { return false }
    lead = if position == own.position { own.from - other.from } else { other.to - own.to }
    lead > 0 or lead == 0 and other.position < own.position
  })
}

fn pairs_in(row: [RowTime], roles: [Role]) -> List<Pair> {
  spec times = times_of(row)
  spec columns = columns_of(row)
  claim every pair in result {
    meaning.begins_pair(pair.position, times, columns, roles)
      and pair.from == times[pair.position].0
      and pair.to == times[pair.position + 1].0
  }

  claim every i in 0..times.size {
    if meaning.begins_pair(i, times, columns, roles) { result.any(pair => pair.position == i) }
  }

  var pairs = List<Pair>()
  for i in 0..row.size - 1 {
    if row[i].direction == :arrival
        and row[i + 1].direction == :departure
        and row[i].at < row[i + 1].at
        and not roles[row[i].column + 1..row[i + 1].column].any(role => role.has_time) {
      pairs.push(Pair { position: i, from: row[i].at, to: row[i + 1].at })
    }
  }

  pairs
}
