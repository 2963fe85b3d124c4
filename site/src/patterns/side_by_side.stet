// The evidence for a copied week. A copy can be reported only as a `SideBySide`, and only `line_up`
// can make one.
import ../shifts/clock { minutes_a_day }
import ../shifts/pairing { Shift }
import ../shifts/runs { is_ordered }
import ../shifts/workdays { Week, Workday }

pub const fewest_matching_days = 4

pub data Twins { left: Workday, right: Workday }

pub type SideBySide {
  pub readonly left: Week,
  pub readonly right: Week,
  pub readonly days: List<Twins>,
}
  claim @days.size >= 4
  // They're different days on both sides, so no day or shift is counted twice.
  claim is_ordered(@days, is_over_before)
  // A week is never its own copy.
  claim @left.badge != @right.badge or @left.start != @right.start
  // Every day that's shown is one of its week's, and each of its punches has a twin opposite.
  claim every twins in @days { @left.days.has(twins.left) and @right.days.has(twins.right) }
  claim every twins in @days { twins.left.shifts.size == twins.right.shifts.size }
  claim every twins in @days {
    every i in 0..twins.left.shifts.size {
      times_in(@left, twins.left.shifts[i]) == times_in(@right, twins.right.shifts[i])
    }
  }

spec fn is_over_before(first: Twins, second: Twins) -> Bool {
  first.left.start < first.left.end <= second.left.start
    and first.right.start < first.right.end <= second.right.start
}

spec fn has_twin(left: Week, day: Workday, right: Week) -> Bool {
  any other in right.days {
    other.shifts.size == day.shifts.size and every i in 0..day.shifts.size {
      times_in(left, day.shifts[i]) == times_in(right, other.shifts[i])
    }
  }
}

spec fn times_in(week: Week, shift: Shift) -> (Int, Int) {
  (shift.arrival.at - week.start * 1440, shift.departure.at - week.start * 1440)
}

// Returns none unless enough of the two weeks' days match, shift for shift, to the minute.
pub fn line_up(left: Week, right: Week) -> SideBySide? {
  claim if result is some(found) { found.left == left and found.right == right }

  // No matching day is left out, and two weeks that have four of them are never refused.
  spec matching = left.days.count(day => has_twin(left, day, right))
  claim if result is some(found) { found.days.size == matching }
  claim (result is none)
    == (matching < 4 or left.badge == right.badge and left.start == right.start)

  if left.badge == right.badge and left.start == right.start { return none }
  apart = (right.start - left.start) * minutes_a_day
  var days = List<Twins>()
  for i, day in left.days {
    invariant days.size == left.days[..i].count(done => has_twin(left, done, right))
    invariant is_ordered(days, is_over_before)
    invariant every twins in days {
      right.days.has(twins.right) and twins.right.start == twins.left.start + apart
    }

    invariant every twins in days {
      every later in i..left.days.size { twins.left.end <= left.days[later].start }
    }

    twin = right.days.first_where(other => have_same_times(day, other, apart)) else continue
    prove twin.start == day.start + apart
    prove every other in right.days {
      if other.start < twin.start { other.end <= twin.start }
    }

    days.push(Twins { left: day, right: twin })
  }

  if days.size < fewest_matching_days { return none }
  SideBySide { left, right, days }
}

fn have_same_times(left: Workday, right: Workday, apart: Int) -> Bool {
  if left.shifts.size != right.shifts.size { return false }
  for i, shift in left.shifts {
    if right.shifts[i].arrival.at - shift.arrival.at != apart { return false }
    if right.shifts[i].departure.at - shift.departure.at != apart { return false }
  }

  true
}
