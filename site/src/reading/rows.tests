import ../helpers { at }

const daily = Layout { roles: [:badge, :date, :arrival, :departure, :arrival, :departure] }

fn times(text: Str, layout: Layout) -> List<(Direction, Minute)> {
  read_rows(source.from_text("a", text), layout).punches.map(punch => (punch.direction, punch.at))
}

test "a row's times run on past midnight" {
  expect times("7,2/11/2026,22:00,02:00,02:30,06:00", daily) == [
    (:arrival, at(2, 2200)), (:departure, at(3, 200)), (:arrival, at(3, 230)),
    (:departure, at(3, 600)),
  ]
}

test "a departure that has its own date is never moved" {
  expect times("7,2/11/2026,22:00,2/11/2026 06:00", daily)[1].1 == at(2, 600)
  two_dates = Layout { roles: [:badge, :date, :arrival, :date, :departure] }
  expect times("7,2/11/2026,22:00,2/11/2026,06:00", two_dates)[1].1 == at(2, 600)
  expect times("7,2/11/2026,22:00,3/11/2026,06:00", two_dates)[1].1 == at(3, 600)
}

test "a missing or unreadable departure leaves just the arrival" {
  departure = each("", "--:--", "?", "25:00")
  expect times("7,2/11/2026,08:00,{departure}", daily) == [(:arrival, at(2, 800))]
}

test "each line that can't be read is listed by its number" {
  text = """
    Badge,Date,In,Out
    ,2/11/2026,08:00,17:00

    7,31/11/2026,08:00,17:00
    7,"2/11/2026,08:00,17:00
    7,2/11/2026,,
    7,2/11/2026,08:00,late
    "7","3/11/2026","08:00","17:00"
    7,2/11/1926,08:00,17:00
    """
  reading = read_rows(source.from_text("a", text), Layout { ..daily, heading_lines: 1 })
  expect reading.unread.map(unread => (unread.line, unread.fault)) == [
    (2, :no_badge), (4, :bad_date), (5, :stray_quote), (6, :no_time), (7, :bad_time),
    (9, :bad_date),
  ]
  expect reading.punches.map(punch => punch.line) == [7, 8, 8]
}
