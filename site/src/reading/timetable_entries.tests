import ../helpers { november }

const blank = entries_of(Timetable {})

fn refusal_of(entries: Entries) -> Text {
  _ = read_timetable(entries) catch bad { return bad.reason }
  ""
}

test "a bell or a holiday that's given twice counts once, however it's written" {
  entries = Entries {
    ..blank,
    start_bells: ["21:00", "8:00", " 08:00", "9:00 PM"],
    finish_bells: ["24:00", "00:00"],
    holidays: ["2026-11-10", "2026-11-03", "2026-11-10"],
  }

  expect read_timetable(entries) == Timetable {
    start_bells: [8 * 60, 21 * 60],
    finish_bells: [0],
    holidays: [november(3), november(10)],
  }
}

test "a bad entry is refused, with the reason" {
  bell: Text = each("25:00", "24:01", "08:60", "8", "08:00 17:00")
  expect refusal_of(Entries { ..blank, start_bells: ["07:00", bell] })
    .starts_with("“{bell}” isn't a time of day.")
  expect refusal_of(Entries { ..blank, finish_bells: [bell] }).starts_with("“{bell}” isn't a time")

  holiday: Text = each("2026-02-30", "2026-02-29", "10/11/2026", "30 February")
  expect refusal_of(Entries { ..blank, holidays: [holiday] })
    .starts_with("“{holiday}” isn't a date")
  expect refusal_of(Entries { ..blank, grace: each("61", "-1", "7.5", "") })
    == "The grace has to be a whole number of minutes, from 0 to 60."
}

test "a timetable that isn't edited keeps its value, and can be stated" (
  bell: Bell,
  grace: Grace,
  rest_day: Weekday,
  holiday: time.Date,
) {
  given = Timetable {
    start_bells: [bell],
    finish_bells: [1439 - bell],
    grace,
    rest_days: [rest_day],
    holidays: [holiday.day_number()],
  }

  expect read_timetable(entries_of(given)) == given
  expect given.summary().contains("{holiday.year}")
}
