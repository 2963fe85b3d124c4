import ../helpers { november, worked, worked_days }

fn hours(punches: [Punch], meal_break: u16 = 0) -> List<Int> {
  rebuild(punches, Limits { meal_break }, Timetable {}).days.map(day => day.minutes)
}

test "shifts round a break make one working day, even across midnight" {
  expect hours(worked("A", 2, 800, 1200) + worked("A", 2, 1300, 1700)) == [480]
  expect hours(worked("A", 2, 600, 1100) + worked("A", 2, 1600, 2200)) == [660]
  night = worked("A", 2, 2200, 200) + worked("A", 3, 230, 630)
  expect rebuild(night, Limits {}, Timetable {}).days.map(day => (day.start_date(), day.minutes))
    == [(november(2), 480)]
}

test "two badges, or two nights that begin on one date, are separate days" {
  expect hours(worked("A", 2, 800, 1200) + worked("B", 2, 1300, 1700)) == [240, 240]
  expect hours(worked("A", 2, 5, 800) + worked("A", 2, 2355, 800)) == [475, 485]
  expect hours(worked("A", 2, 1500, 300) + worked("A", 3, 600, 1000)) == [720, 240]
}

test "only the part of a meal break that wasn't punched is taken off a long day" {
  expect hours(worked("A", 2, 800, 1700), meal_break: 60) == [480]
  expect hours(worked("A", 2, 800, 1400), meal_break: 60) == [360]
  expect hours(worked("A", 2, 800, 1200) + worked("A", 2, 1220, 1700), meal_break: 60) == [480]
  expect hours(worked("A", 2, 800, 1200) + worked("A", 2, 1330, 1700), meal_break: 60) == [450]
}

test "weeks begin on the day that the auditor chooses" {
  punches = worked_days("A", 5, 9, 2200, 600)
  expect rebuild(punches, Limits {}, Timetable {}).weeks.map(week => week.minutes()) == [1920, 480]
  expect rebuild(punches, Limits { week_start: :saturday }, Timetable {}).weeks
      .map(week => week.minutes())
    == [960, 1440]
}
