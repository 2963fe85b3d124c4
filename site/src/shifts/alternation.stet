// Some clocks record only a time. If the auditor says so, those punches are taken as in, out, in,
// out. That's an assumption, and the page says that it was made.
import ./punch { Punch, in_order }
import ./runs { runs }

// A stretch ends at a gap that's longer than any shift. If it has an odd number of punches, there's
// no telling which is missing, so all of them stay without a direction.
pub fn assume_alternation(punches: [Punch], longest_shift: Int) -> List<Punch> {
  // Only a punch with no direction is given one, so one that's both in and out stays that way.
  claim every punch in result { comes_from(punch, punches) }

  stretches = runs(in_order(punches), (stretch, punch) => {
    previous = stretch[stretch.size - 1]
    punch.badge == previous.badge and punch.at - previous.at <= longest_shift
  })

  stretches.flat_map(stretch => alternate(stretch))
}

spec fn comes_from(punch: Punch, given: [Punch]) -> Bool {
  given.has(punch) or given.has(Punch { ..punch, direction: :unknown })
}

fn alternate(stretch: [Punch]) -> List<Punch> {
  claim every punch in result { comes_from(punch, stretch) }

  // A double tap is one visit to the clock.
  var visits = runs(stretch, (visit, punch) => punch.repeats(visit[0]))
  if visits.size % 2 == 1 or stretch.any(punch => punch.direction != :unknown) { return stretch }
  for i in 0..visits.size {
    for edit punch in visits[i] {
      punch.direction = if i % 2 == 0 { :arrival } else { :departure }
    }
  }

  visits.flatten()
}
