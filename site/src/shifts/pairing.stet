// Pairs arrivals with departures. Nothing here makes a punch, or changes one.
import ./punch { Punch, in_order, is_not_after }
import ./runs { is_ordered }

pub type Shift { pub readonly arrival: Punch, pub readonly departure: Punch }
  claim @arrival.direction == :arrival and @departure.direction == :departure
  claim @arrival.badge == @departure.badge and @arrival.at < @departure.at

pub fn Shift.minutes(self) -> Int {
  claim result > 0 and @arrival.at + result == @departure.at

  @departure.at - @arrival.at
}

pub table Reason | label: Str {
  no_departure   | "No departure"
  no_arrival     | "No arrival"
  same_time      | "Same time in and out"
  too_far_apart  | "Too far apart to pair"
  double_tap     | "Double tap"
  overlapping    | "Overlapping times"
  no_direction   | "In or out not stated"
}

pub data Unpaired { punch: Punch, reason: Reason }

pub data Pairing { shifts: List<Shift>, unpaired: List<Unpaired> }

// How many times a punch appears, at either end of a shift or in the unpaired list.
pub spec fn uses(shifts: [Shift], unpaired: [Unpaired], punch: Punch) -> Int {
  shifts.count(shift => shift.arrival == punch)
    + shifts.count(shift => shift.departure == punch)
    + unpaired.count(lone => lone.punch == punch)
}

// A shift is an arrival whose badge's very next punch is a departure, at most `longest` minutes on.
// Overlapping punches are passed over.
pub fn pair(punches: [Punch], longest: Int) -> Pairing {
  // Every punch is used exactly once, and one that wasn't given is never used.
  claim every punch: Punch {
    uses(result.shifts, result.unpaired, punch) == punches.count(given => given == punch)
  }

  claim 2 * result.shifts.size + result.unpaired.size == punches.size
  claim every shift in result.shifts { punches.has(shift.arrival) and punches.has(shift.departure) }
  claim every shift in result.shifts { shift.minutes() <= longest }

  // A shift never reaches past another punch of its badge, such as the next morning's arrival, to
  // borrow a later departure. Only an overlapping one may lie inside it.
  claim every shift in result.shifts {
    every other in punches { other.is_overlapping or not is_inside(other, shift) }
  }

  // Each overlapping punch is listed as that, and no other is.
  claim every shift in result.shifts {
    not shift.arrival.is_overlapping and not shift.departure.is_overlapping
  }

  claim every lone in result.unpaired { (lone.reason == :overlapping) == lone.punch.is_overlapping }

  // The shifts go badge by badge, and one badge's never overlap.
  claim is_ordered(result.shifts, ends_before)

  usable = punches.filter(punch => not punch.is_overlapping)
  overlapping = punches.filter(punch => punch.is_overlapping)
  prove usable.size + overlapping.size == punches.size
  prove every punch: Punch {
    usable.count(given => given == punch) + overlapping.count(given => given == punch)
      == punches.count(given => given == punch)
  }

  var paired = pair_neighbors(in_order(usable), longest)
  list_overlapping(edit paired.unpaired, overlapping)
  paired
}

// The list stays badge by badge, in order of time.
fn list_overlapping(edit unpaired: List<Unpaired>, overlapping: [Punch]) {
  claim unpaired.size == old unpaired.size + overlapping.size
  claim every punch: Punch {
    unpaired.count(lone => lone.punch == punch)
      == (old unpaired).count(lone => lone.punch == punch)
        + overlapping.count(given => given == punch)
  }

  for punch in overlapping { unpaired.push(Unpaired { punch, reason: :overlapping }) }
  unpaired.sort_by(lone => (lone.punch.badge[..], lone.punch.at))
}

pub spec fn ends_before(first: Shift, second: Shift) -> Bool {
  first.arrival.badge < second.arrival.badge
    or first.arrival.badge == second.arrival.badge and first.departure.at <= second.arrival.at
}

spec fn is_inside(punch: Punch, shift: Shift) -> Bool {
  punch.badge == shift.arrival.badge and shift.arrival.at < punch.at < shift.departure.at
}

fn pair_neighbors(ordered: [Punch], longest: Int) -> Pairing {
  proved require is_ordered(ordered, is_not_after)
  claim is_ordered(result.shifts, ends_before)
  claim every punch: Punch {
    uses(result.shifts, result.unpaired, punch) == ordered.count(given => given == punch)
  }

  claim 2 * result.shifts.size + result.unpaired.size == ordered.size
  claim every lone in result.unpaired { ordered.has(lone.punch) and lone.reason != :overlapping }
  claim every shift in result.shifts {
    ordered.has(shift.arrival)
      and ordered.has(shift.departure)
      and shift.minutes() <= longest
      and every other in ordered { not is_inside(other, shift) }
  }

  // No shift is missed.
  claim every i in 1..ordered.size {
    if can_pair(ordered[i - 1], ordered[i], longest) {
      result.shifts.any(shift => shift.arrival == ordered[i - 1] and shift.departure == ordered[i])
    }
  }

  var shifts = List<Shift>(), unpaired = List<Unpaired>(), next = 0
  while next < ordered.size {
    invariant every punch: Punch {
      uses(shifts, unpaired, punch) == ordered[..next].count(given => given == punch)
    }

    invariant every shift in shifts {
      every i in next..ordered.size { is_not_after(shift.departure, ordered[i]) }
    }

    if next + 1 < ordered.size and can_pair(ordered[next], ordered[next + 1], longest) {
      shifts.push(Shift { arrival: ordered[next], departure: ordered[next + 1] })
      next += 2
    } else {
      unpaired.push(Unpaired { punch: ordered[next], reason: why_unpaired(ordered, next) })
      next += 1
    }
  }

  Pairing { shifts, unpaired }
}

fn can_pair(first: Punch, second: Punch, longest: Int) -> Bool {
  is_in_then_out(first, second) and second.at - first.at <= longest
}

fn is_in_then_out(first: Punch, second: Punch) -> Bool {
  first.badge == second.badge
    and first.at < second.at
    and first.direction == :arrival
    and second.direction == :departure
}

fn why_unpaired(ordered: [Punch], position: Int) -> Reason {
  punch = ordered[position]
  match punch.direction {
    :unknown => :no_direction
    :in_and_out => :same_time
    :arrival => match ordered.get(position + 1) {
      some(next) if next.repeats(punch) => :double_tap
      some(next) if is_in_then_out(punch, next) => :too_far_apart
      else => :no_departure
    }
    :departure => match ordered.get(position - 1) {
      some(previous) if punch.repeats(previous) => :double_tap
      some(previous) if is_in_then_out(previous, punch) => :too_far_apart
      else => :no_arrival
    }
  }
}
