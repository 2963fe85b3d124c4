// Overtime is often written as beginning a little before the day's departure. This marks the
// punches in such an overlap, so that pairing can pass over them.
import ../shifts/clock { Minute }
import ../shifts/punch { Punch }
import ./layout { Role }
import ./meaning { as_written, marks_of }

// An arrival, and a later departure in the next column of punches. `position` is the arrival's,
// among its row's punches.
data Pair { position: Size, from: Minute, to: Minute }

// `punches` are one row's, and `columns` says which cell each came from.
pub fn mark_overlaps(edit punches: List<Punch>, columns: [Int], roles: [Role]) {
  proved require columns.size == punches.size
  proved require every punch in punches {
    not punch.is_overlapping and punch.direction != :in_and_out
  }

  claim meaning.are_overlaps(
    punches.flat_map(marks_of),
    punches.flat_map(as_written),
    columns,
    roles,
  )

  // Nothing changes but the marks.
  claim punches.map(punch => Punch { ..punch, is_overlapping: false }) == old punches
  claim punches.flat_map(as_written) == (old punches).flat_map(as_written)

  pairs = pairs_in(punches, columns, roles)
  for i in 0..punches.size {
    invariant every done in 0..i { punches[done].is_overlapping == is_passed_over(done, pairs) }

    punches[i].is_overlapping = is_passed_over(i, pairs)
  }

  spec times = (old punches).map(punch => (punch.at, punch.direction))
  prove punches.flat_map(as_written) == times
  prove punches.flat_map(marks_of) == punches.map(punch => punch.is_overlapping)
  prove every i in 0..times.size {
    is_passed_over(i, pairs) == meaning.is_overlapping(i, times, columns, roles)
  }
}

// Of two pairs that overlap, the later arrival and the earlier departure are passed over, or on a
// tie the one on the right. However many pairs there are, that leaves the earliest and the latest.
fn is_passed_over(position: Int, pairs: [Pair]) -> Bool {
  own = pairs.first_where(pair => pair.position <= position <= pair.position + 1) else return false
  pairs.any(other => {
    if other.to <= own.from or own.to <= other.from { return false }
    lead = if position == own.position { own.from - other.from } else { other.to - own.to }
    lead > 0 or lead == 0 and other.position < own.position
  })
}

fn pairs_in(punches: [Punch], columns: [Int], roles: [Role]) -> List<Pair> {
  proved require columns.size == punches.size
  spec times = punches.map(punch => (punch.at, punch.direction))
  claim every pair in result {
    meaning.begins_pair(pair.position, times, columns, roles)
      and pair.from == times[pair.position].0
      and pair.to == times[pair.position + 1].0
  }

  claim every i in 0..times.size {
    if meaning.begins_pair(i, times, columns, roles) { result.any(pair => pair.position == i) }
  }

  var pairs = List<Pair>()
  for i in 0..punches.size - 1 {
    if punches[i].direction == :arrival
        and punches[i + 1].direction == :departure
        and punches[i].at < punches[i + 1].at
        and not roles[columns[i] + 1..columns[i + 1]].any(role => role.has_time) {
      pairs.push(Pair { position: i, from: punches[i].at, to: punches[i + 1].at })
    }
  }

  pairs
}
