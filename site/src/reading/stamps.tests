import ../helpers { november }

test "a date that begins with its year, or names its month, reads the same in either order" {
  text = each("2026-11-03", "2026/11/3", "03-Nov-26", "3 November 2026", "Nov 3, 2026")
  expect read_day(text, each(DateOrder.day_first, DateOrder.month_first)) == november(3)
}

expect read_day("03.11.2026", :day_first) == november(3)
expect read_day("11/3/26", :month_first) == november(3)
expect read_day("26-11-03", :year_first) == november(3)

expect read_day(each("", "31/11/2026", "3/11", "3/11/202", "3 Ju 2026", "46329"), :day_first)
  is none

expect read_time(each("17:05", "17:05:59", "17:05:00.250", "5:05 PM", "5:05:10p.m.")) == 1025
expect ["12:10 AM", "12:10 PM", "24:00"].filter_map(read_time) == [10, 730, 1440]

expect read_time(each("", "8", "8:5", "8:60", "8:001", "24:01", "13:00 PM", "--:--", "08:00-12:00"))
  is none

expect split("2026-11-03T08:00:00-06:00") == Stamp { date: "2026-11-03", time: "08:00:00" }
expect split("3/11/26 8:00 AM") == Stamp { date: "3/11/26", time: "8:00 AM" }
expect split("08:00") == Stamp { date: "", time: "08:00" }

test "any time reads back as the page writes it" (at: clock.Minute) {
  text = "{clock.date_of(clock.day_of(at))} {clock.time_text(at)}"
  expect read_day(split(text).date, :day_first) == clock.day_of(at)
  expect read_time(split(text).time) == clock.minute_of_day(at)
}
