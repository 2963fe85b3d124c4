import ../helpers { punched, sheet, worked, worked_days }

fn summary(found: [SameMinute]) -> List<Text> {
  found.map(same => "{same.punches.size} {same.direction.label} {clock.time_text(same.time)}")
}

// The first `fixed` days begin at 08:00. No other time repeats.
fn month(fixed: Int, total: Int) -> List<Workday> {
  sheet(
    List
      .filled_by(total, i => worked("A", 1 + i, if i < fixed { 800 } else { 730 + i }, 1701 + i))
      .flatten()
  ).days
}

expect summary(fixed_minutes(month(7, 10))) == ["7 In 08:00"]
expect summary(fixed_minutes(month(7, 11))) == []
expect summary(fixed_minutes(month(4, 4))) == []

expect summary(fixed_minutes(sheet(worked_days("A", 2, 6, 2200, 600)).days))
  == ["5 In 22:00", "5 Out 06:00"]

fn leaving(count: Int, time: Int) -> List<Punch> {
  List.filled_by(count, i => punched("{time}-{i}", :departure, 2, time))
}

test "a crowd counts only if there's no queue round it" {
  expect summary(crowds(leaving(12, 1700) + leaving(4, 1701))) == ["12 Out 17:00"]
  expect summary(crowds(leaving(12, 1700) + leaving(5, each(1655, 1705)))) == []
  expect summary(crowds(leaving(11, 1700) + leaving(11, 1700))) == []
}

test "round minutes are judged badge by badge" {
  round = worked_days("A", 2, 7, 755, 1710)
  expect round_minutes(round + worked("A", 9, 751, 1703) + worked_days("B", 2, 20, 751, 1700))
    == round
  expect round_minutes(round + worked_days("A", 9, 10, 751, 1703)) == []
  expect round_minutes(round[..9]) == []
}

test "exactly 10 round punches are enough, and so is exactly 80%" {
  ten = worked_days("A", 2, 6, 755, 1710)
  expect round_minutes(ten) == ten
  sixteen = worked_days("A", 2, 9, 755, 1710)
  expect round_minutes(sixteen + worked_days("A", 10, 11, 751, 1703)) == sixteen
}

test "a queue that's six minutes away doesn't excuse a crowd" {
  expect summary(crowds(leaving(12, 1700) + leaving(5, each(1654, 1706)))) == ["12 Out 17:00"]
}
