import ../helpers { at, november, punched, worked }
import ../shifts/clock { Minute }

// Returns each of badge 7's rows as its day of November, its In and its Out.
fn times(punches: [Punch]) -> List<(Int, Minute, Minute?)> {
  sheet = helpers.sheet(punches)
  rows = attendance(["7"], sheet, Limits {}, Timetable {})
  expect has_attendance(sheet) == not rows.is_empty()
  rows.map(row => (row.date - november(0), row.arrival.at, row.departure?.at))
}

test "an arrival with no departure has a row, and no time for leaving" {
  expect times([punched("7", :arrival, 2, 800)] + worked("7", 3, 800, 1700))
    == [(2, at(2, 800), none), (3, at(3, 800), at(3, 1700))]
}

test "going out for lunch isn't leaving, if the badge is seen afterward" {
  seen = punched("7", each(:arrival, :in_and_out, :unknown), 2, 1300)
  expect times(worked("7", 2, 800, 1200) + [seen]) == [(2, at(2, 800), none)]
}

test "in a departure's own minute, only an arrival means that the badge stayed" {
  day = worked("7", 2, 800, 1700)
  expect times(day + [punched("7", :arrival, 2, 1700)]) == [(2, at(2, 800), none)]
  expect times(day + [punched("7", each(:in_and_out, :unknown), 2, 1700)])
    == [(2, at(2, 800), at(2, 1700))]
}

test "an unpaired arrival can be In, and an unpaired departure can be Out" {
  ends = [punched("7", :arrival, 2, 600), punched("7", :departure, 2, 2100)]
  expect times(worked("7", 2, 800, 1200) + ends) == [(2, at(2, 600), at(2, 2100))]
}

test "a punch that isn't an arrival is never In, and makes no row" {
  other = punched("7", each(:departure, :in_and_out, :unknown), 2, 600)
  expect times([other]) == []
  expect times([other] + worked("7", 2, 800, 1700)) == [(2, at(2, 800), at(2, 1700))]
}

test "a night keeps its double taps after midnight" {
  night = worked("7", 2, 2100, 100) + worked("7", 3, 131, 600)
  taps = [punched("7", :arrival, 3, 130), punched("7", :departure, 3, 601)]
  expect times(night + taps) == [(2, at(2, 2100), at(3, 601))]
  expect times(night + taps + worked("7", 3, 2100, 600))
    == [(2, at(2, 2100), at(3, 601)), (3, at(3, 2100), at(4, 600))]
}

test "a departure isn't a second tap of one that comes after it" {
  evening = [punched("7", :arrival, 2, 100), punched("7", :departure, 2, 2359)]
  expect times(evening + worked("7", 3, 0, 1))
    == [(2, at(2, 100), at(2, 2359)), (3, at(3, 0), at(3, 1))]
}

test "an arrival 3 hours after a night's last departure is under its own date" {
  night = worked("7", 2, 2100, 600)
  expect times(night + [punched("7", :arrival, 3, 859)]) == [(2, at(2, 2100), none)]
  expect times(night + [punched("7", :arrival, 3, 900)])
    == [(2, at(2, 2100), at(3, 600)), (3, at(3, 900), none)]
}

test "a later departure is a night's Out if it's within the longest shift of its start" {
  night = worked("7", 2, 2100, 100)
  expect times(night + [punched("7", :departure, 3, 1700)]) == [(2, at(2, 2100), at(3, 1700))]
  expect times(night + [punched("7", :departure, 3, 1701)]) == [(2, at(2, 2100), at(3, 100))]
}

test "overlapping times are never In or Out, even in a day that's too long to pair" {
  day = each(2, 3)
  time = if day == 2 { 1700 } else { 300 }
  overlap = worked("7", day, time, time + 2).map(punch => Punch { ..punch, is_overlapping: true })
  expect times(worked("7", 2, 800, 600) + overlap) == [(2, at(2, 800), none)]
}

test "overtime is counted for each working day, and not on a date's total" {
  punches = worked("7", 2, 0, 830) + worked("7", 2, 1700, 2300)
  rows = attendance(["7"], helpers.sheet(punches), Limits {}, Timetable {})
  expect rows.map(row => (row.worked, row.overtime)) == [(870, 30)]
}
