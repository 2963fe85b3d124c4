// Some clocks record only a time. If the auditor says so, those punches are taken as in, out, in,
// out. That's an assumption, and the page says that it was made.
import ./punch { Direction, Punch, in_order }
import ./runs { runs }

// A stretch ends at a gap that's longer than any shift. If it has an odd number of punches, there's
// no telling which is missing, so all of them stay without a direction.
pub fn assume_alternation(punches: [Punch], longest_shift: Int) -> List<Punch> {
  // No punch is dropped or repeated, and each keeps its badge, its time and its line.
  claim is_permutation(result.map(without_direction), punches.map(without_direction))

  // Only a punch with no direction is given one, so one that's both in and out stays that way.
  claim only_fills_in(result, in_order(punches))

  stretches = runs(in_order(punches), (stretch, punch) => {
    previous = stretch[stretch.size - 1]
    punch.badge == previous.badge and punch.at - previous.at <= longest_shift
  })

  var assumed = List<Punch>()
  for i, stretch in stretches {
    invariant only_fills_in(assumed, stretches[..i].flat_map(run => run))

    assumed.append(alternate(stretch))
  }

  prove identical(assumed.map(without_direction), in_order(punches).map(without_direction))
  proof permutation_map(in_order(punches), punches, without_direction)
  assumed
}

spec fn without_direction(punch: Punch) -> Punch { Punch { ..punch, direction: :unknown } }

// The two lists are the same, punch for punch, but for directions that weren't stated.
spec fn only_fills_in(assumed: [Punch], given: [Punch]) -> Bool {
  assumed.size == given.size and every i in 0..given.size {
    assumed[i] == given[i] or without_direction(assumed[i]) == given[i]
  }
}

fn alternate(stretch: [Punch]) -> List<Punch> {
  claim only_fills_in(result, stretch)

  // A double tap is one visit to the clock.
  visits = runs(stretch, (visit, punch) => punch.repeats(visit[0]))
  if visits.size % 2 == 1 or stretch.any(punch => punch.direction != :unknown) { return stretch }
  if has_a_lone_time(stretch) { return stretch }
  var assumed = List<Punch>()
  for i, visit in visits {
    invariant only_fills_in(assumed, visits[..i].flat_map(run => run))

    direction: Direction = if i % 2 == 0 { :arrival } else { :departure }
    assumed.append(visit.map(punch => Punch { ..punch, direction }))
  }

  assumed
}

// A row that has just one time, written twice, is a day on which the other punch was missed.
fn has_a_lone_time(stretch: [Punch]) -> Bool {
  rows = stretch.group_by(punch => punch.line)
  rows.any((_, row) => row.size > 1 and row.all(punch => punch.at == row[0].at))
}
