import ../helpers { sheet, worked, worked_days }

fn amounts(found: [Breach]) -> List<Int> { found.map(breach => breach.amount) }

test "a day or a week breaks its limit by a minute over, and not by reaching it" {
  month = sheet(
    worked_days("A", 2, 7, 800, 1800)
      + worked_days("B", 2, 6, 800, 1800)
      + worked("B", 7, 800, 1801)
  )
  expect amounts(long_days(month.days, Limits {})) == [601]
  expect amounts(long_weeks(month.weeks, Limits {})) == [3601]
}

test "rest is measured between one badge's working days" {
  month = sheet(
    worked("A", 2, 800, 2100)
      + worked("A", 3, 800, 2101)
      + worked("A", 4, 800, 1700)
      + worked("B", 4, 1800, 2300)
  )
  expect amounts(short_rests(month.days, Limits {})) == [659]
}

test "six nights are six days, though they touch seven dates" {
  month = sheet(
    worked_days("A", 2, 7, 2200, 600)
      + worked_days("A", 9, 15, 2200, 600)
      + worked("B", 16, 800, 1700)
  )
  expect amounts(long_streaks(month.days, Limits {})) == [7]
}

test "exactly 24 hours off the clock is a day off, and a minute less isn't" {
  before = worked_days("A", 2, 5, 800, 1700)
  expect long_streaks(sheet(before + worked_days("A", 6, 8, 1700, 2300)).days, Limits {}) == []
  month = sheet(before + worked_days("A", 6, 8, 1659, 2300))
  expect amounts(long_streaks(month.days, Limits {})) == [7]
}

test "rests and days in a row run on from one week into the next" {
  month = sheet(worked_days("A", 5, 8, 1400, 2200) + worked_days("A", 9, 11, 600, 1400))
  expect amounts(short_rests(month.days, Limits {})) == [480]
  expect amounts(long_streaks(month.days, Limits {})) == [7]
}
