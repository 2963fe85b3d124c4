import ./clock { Day, Minute }
import ./runs { is_ordered }

// Punches in the same minute are taken in this order. So someone who clocks out and straight back
// in ends one shift before beginning the next, however the file is sorted.
pub table Direction | label: Str {
  departure         | "Out"
  // A time that a row gives as both an arrival and its departure. It could have been either.
  in_and_out        | "In and out"
  arrival           | "In"
  unknown           | "Not stated"
}

// `line` is the line of the file that the punch was read from, counted from 1.
pub data Punch {
  badge: Text,
  at: Minute,
  direction: Direction,
  line: Size,
  // Another arrival and departure in its row cover its minute, so it begins or ends no shift.
  is_overlapping: Bool = false,
  // In a row for a day, the date that the row gives for its first punch.
  row_date: Day? = none,
}

// A second press of the same key within this many minutes is taken for a double tap.
const double_tap_minutes = 2

pub fn Punch.repeats(self, other: Punch) -> Bool {
  @badge == other.badge
    and @direction == other.direction
    and (Int(@at) - other.at).abs() <= double_tap_minutes
}

// Returns the punches badge by badge, with each badge's in order of time.
pub fn in_order(punches: [Punch]) -> List<Punch> {
  claim is_permutation(result, punches) and is_ordered(result, is_not_after)

  punches.sorted_by(punch => (punch.badge[..], punch.at, Int(punch.direction)))
}

pub spec fn is_not_after(first: Punch, second: Punch) -> Bool {
  first.badge < second.badge or first.badge == second.badge and first.at <= second.at
}
