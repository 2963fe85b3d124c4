import ../helpers { bells, november, with_meal, worked }
import ./punch { Punch }
import ./timesheet { rebuild }

// Returns the minutes worked and the minutes of waiting, for punches that make one working day.
fn split(punches: [Punch], timetable: Timetable) -> (Int, Int) {
  [day] = rebuild(punches, with_meal, timetable).days[..] else panic("that isn't one day")
  (day.minutes, day.waiting.minutes())
}

fn one_shift(from: Int, to: Int) -> (Int, Int) { split(worked("7", 2, from, to), bells) }

test one_shift {
  745, 1715  => (480, 30)
  744, 1716  => (512, 0)
  805, 1704  => (475, 4)
  755, 1400  => (300, 5)
  750, 758   => (8, 0)
  750, 800   => (0, 10)
  1700, 1710 => (0, 10)
  1701, 1710 => (9, 0)
}

test "the nearest bell is used, even if it rings at the punch" {
  two_starts = Timetable { ..bells, start_bells: [8 * 60, 7 * 60 + 50] }
  expect split(worked("7", 2, 745, 1700), two_starts) == (490, 5)
  expect split(worked("7", 2, 750, 1700), two_starts) == (490, 0)
  two_finishes = Timetable { ..bells, finish_bells: [17 * 60, 17 * 60 + 10] }
  expect split(worked("7", 2, 800, 1712), two_finishes) == (490, 2)
}

test "only a day's first arrival and last departure wait, each within its own shift" {
  after_lunch = Timetable { ..bells, start_bells: [8 * 60, 13 * 60] }
  expect split(worked("7", 2, 750, 1200) + worked("7", 2, 1255, 1705), after_lunch) == (480, 15)
  expect split(worked("7", 2, 750, 755) + worked("7", 2, 758, 1200), bells) == (247, 0)
}

test "a bell after midnight doesn't move the day" {
  night = Timetable { start_bells: [0], finish_bells: [8 * 60] }
  expect split(worked("7", 2, 2350, 810), night) == (420, 20)
  expect rebuild(worked("7", 2, 2350, 810), with_meal, night).days[0].start_date() == november(2)
}

test "no minute is waiting twice" {
  crossed = Timetable { ..bells, finish_bells: [7 * 60 + 55] }
  expect split(worked("7", 2, 750, 805), crossed) == (0, 15)
}
