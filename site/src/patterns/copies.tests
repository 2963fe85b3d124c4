import random
import ../helpers { at, sheet, worked, worked_days }
import ../shifts/punch { Punch }

// Each day has times of its own. The first `altered` days end a minute later.
fn varied_week(badge: Str, monday: Int, altered: Int = 0) -> List<Punch> {
  List
    .filled_by(
      6,
      i => worked(badge, monday + i, 741 + 3 * i, 1702 + 7 * i + if i < altered { 1 } else { 0 }),
    )
    .flatten()
}

fn found(punches: [Punch]) -> List<Text> {
  copied_weeks(sheet(punches).weeks).map(group => {
    group.map(pair => "{pair.left.badge}={pair.right.badge} on {pair.days.size}").join(", ")
  })
}

expect found([]) == []

test "copies of one week make one group, whichever week they're pasted into" {
  expect found(varied_week("A", 2) + varied_week("B", 2) + varied_week("C", 16))
    == ["A=B on 6, A=C on 6"]
  expect found(varied_week("A", 2) + varied_week("A", 9)) == ["A=A on 6"]
}

test "four matching days are enough, and three aren't" {
  expect found(varied_week("A", 2) + varied_week("B", 2, altered: 2)) == ["A=B on 4"]
  expect found(varied_week("A", 2) + varied_week("B", 2, altered: 3)) == []
}

test "a timetable that everyone keeps isn't a copied week" {
  expect found(worked_days("A", 2, 7, 800, 1700) + worked_days("B", 2, 7, 800, 1700)) == []
}

test "coincidences in a large, punctual factory aren't reported, but a copy there is" {
  var rng = random.new(1), punches = varied_week("A", 2) + varied_week("B", 2)
  for badge in 0..400 {
    for day in 2..=7 {
      punches.extend(worked("{badge}", day, 756 + rng.below(4), 1700 + rng.below(4)))
    }
  }

  expect found(punches) == ["A=B on 6"]
}

test "rows that are repeated, or shifts of one day, don't count as more days" {
  var punches = List<Punch>()
  for badge in ["A", "B"] {
    for day in 2..=4 {
      punches += worked(badge, day, 741 + day, 1200) + worked(badge, day, 1300, 1701 + day)
    }
  }

  month = sheet(punches.repeat(each(1, 2)))
  expect line_up(month.weeks[0], month.weeks[1]) is none
}

// README.md lists this among what can mislead.
test "times that a badge keeps every day aren't a copy, though nobody else has them" {
  others = List.filled_by(50, i => worked_days("{i}", 2, 4, 700 + i, 1600)).flatten()
  steady = worked_days("A", 2, 7, 753, 1704) + worked_days("A", 9, 14, 753, 1704)
  expect found(others + steady) == []
}
