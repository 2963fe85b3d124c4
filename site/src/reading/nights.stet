// With no arrival, nothing in a night's row says that its times are on the next morning. Left on
// the row's own date, they would fall inside the night before, and cut it short.
import ../shifts/clock { Day, Minute, minutes_a_day }
import ../shifts/punch { Punch }
import ./layout { Layout }
import ./meaning
import ./row_time { RowTime }

// The first and last times of a row for a day.
data Span { line: Size, badge: Text, date: Day, first: Int, last: Int, may_move: Bool }

// With no first arrival and no dated time, a row's times may be the next morning's.
pub fn has_doubtful_date(row: [RowTime], layout: Layout) -> Bool {
  claim result == meaning.has_doubtful_date(row, layout)

  arrival = layout.roles.find(:arrival) else return false
  not row.is_empty() and row.all(time => time.column != arrival and not time.is_dated)
}

// `punches` go line by line, and `doubtful` has the lines whose date is doubtful.
pub fn move_nights(edit punches: List<Punch>, doubtful: Set<Size>) {
  claim is_moved_from(punches, old punches, doubtful)

  if doubtful.is_empty() { return }
  spans = punches
    .chunks_by(punch => punch.line)
    .filter_map(row => span_of(row, doubtful))
    .sorted_by(span => span.date)
  var lines = Set<Size>()
  for i, is_moved in which_move(spans) {
    invariant every line in lines { doubtful.has(line) }

    if is_moved { lines.add(spans[i].line) }
  }

  for edit punch in punches {
    if lines.has(punch.line) { punch.at += minutes_a_day }
  }
}

// Nothing changes but that some rows whose date is doubtful are a day later, each as a whole.
pub spec fn is_moved_from(moved: [Punch], given: [Punch], doubtful: Set<Size>) -> Bool {
  moved.size == given.size and every i in 0..given.size {
    later = moved[i].at - given[i].at
    Punch { ..moved[i], at: given[i].at } == given[i]
      and (later == 0 or later == 1440 and doubtful.has(given[i].line))
      and every j in 0..given.size {
        if given[j].line == given[i].line { moved[j].at - given[j].at == later }
      }
  }
}

fn span_of(row: [Punch], doubtful: Set<Size>) -> Span? {
  claim if result is some(span) and span.may_move { doubtful.has(span.line) }

  times = row.map(punch => Int(punch.at))
  last = try times.max()
  Span {
    line: row[0].line,
    badge: row[0].badge,
    date: try row[0].row_date,
    first: try times.min(),
    last,
    // The calendar ends with the year 9999.
    may_move: doubtful.has(row[0].line) and Minute.of(last + minutes_a_day) is not none,
  }
}

// A row moves if it would begin strictly inside its badge's row for the date before, which may have
// moved itself.
fn which_move(spans: [Span]) -> List<Bool> {
  proved require every later in 0..spans.size {
    every earlier in 0..later { spans[earlier].date <= spans[later].date }
  }

  claim result.size == spans.size
  claim every i in 0..spans.size { result[i] == should_move(spans[i], spans, result) }

  var moves = List<Bool>(), positions = Map<(Text, Day), List<Size>>()
  for i, span in spans {
    invariant moves.size == i
      and every done in 0..i { moves[done] == should_move(spans[done], spans, moves) }
    invariant every key, listed in positions {
      every j in listed { j < i and key == (spans[j].badge, spans[j].date) }
    }

    invariant every j in 0..i {
      positions.get((spans[j].badge, spans[j].date)) is some(listed) and listed.has(j)
    }

    moves.push(
      span.may_move and (positions.get((span.badge, span.date - 1)) else []).any(j => {
        shift = if moves[j] { minutes_a_day } else { 0 }
        spans[j].first + shift < span.first < spans[j].last + shift
      })
    )
    positions.get_or_insert((span.badge, span.date), []).push(i)
  }

  moves
}

spec fn should_move(span: Span, spans: [Span], moves: [Bool]) -> Bool {
  span.may_move and any j in 0..moves.size {
    shift = if moves[j] { 1440 } else { 0 }
    spans[j].badge == span.badge
      and spans[j].date == span.date - 1
      and spans[j].first + shift < span.first < spans[j].last + shift
  }
}
