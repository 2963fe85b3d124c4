// A month that has every kind of finding, as wording.tests checks. A new kind belongs in it.
import ./helpers { punched, worked, worked_days }
import ./shifts/punch { Direction, Punch }

// Every badge begins with this, which nothing else in the file or on the page has.
pub const mark = "86753"

fn four_days(badge: Str, monday: Int, from: Int) -> List<Punch> {
  List.filled_by(4, i => worked(badge, monday + i, from + i, 1501 + 2 * i)).flatten()
}

pub fn troubled_month() -> List<Punch> {
  var punches = four_days("original", 2, 741) + four_days("copy", 2, 741)
  punches += four_days("repeater", 2, 751) + four_days("repeater", 9, 751)
  punches += worked_days("overworked", 2, 8, 600, 2100)
  punches += worked("distant", 2, 802, 602)
  punches += worked_days("trimmed", 9, 14, 811, 1808) + worked_days("trimmed", 16, 21, 811, 1808)
  for i in 0..6 {
    punches += worked("waiting", 2 + i, 946 + i % 2, 1958 + i % 2)
  }

  for i in 0..12 {
    punches += worked_days("week{i}", 16, 19, 701 + i, 2151 + i / 2)
    punches += worked("day{i}", 23, 821 + i, 1618 + i)
    punches += worked("queuing{i}", 30, 946 + i, 1653 + i / 2)
    for direction in Direction.all {
      punches.push(punched("crowd{i}", direction, 24 + Int(direction), 1203))
    }
  }

  punches.map(punch => Punch { ..punch, badge: "{mark}{punch.badge}" })
}
