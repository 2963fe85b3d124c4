import ../helpers { punched, worked }

fn lengths(punches: [Punch]) -> List<Int> {
  pair(punches, 1200).shifts.map(shift => shift.minutes())
}

fn reasons(punches: [Punch]) -> List<Reason> {
  pair(punches, 1200).unpaired.map(lone => lone.reason)
}

expect lengths([]) == [] and reasons([]) == []

test "day and night shifts are paired, in whatever order they come" {
  punches = worked("A", 2, 800, 1700) + worked("B", 2, 2200, 605) + worked("A", 3, 800, 1200)
  expect lengths(punches) == [540, 240, 485]
  expect lengths(punches.reversed()) == [540, 240, 485]
}

test "an arrival doesn't take the next day's departure, or another badge's" {
  punches = worked("A", 3, 800, 1700) + [
    punched("A", :arrival, 2, 2300), punched("A", :arrival, 4, 800),
    punched("B", :departure, 4, 1700),
  ]
  expect lengths(punches) == [540]
  expect reasons(punches) == [:no_departure, :no_departure, :no_arrival]
}

test "double taps are listed, and the shorter reading is used" {
  punches = worked("A", 2, 758, 1702) + worked("A", 2, 800, 1700)
  expect lengths(punches) == [540]
  expect reasons(punches) == [:double_tap, :double_tap]
  expect reasons(worked("A", 2, 757, 1703) + worked("A", 2, 800, 1700))
    == [:no_departure, :no_arrival]
}

test "clocking out and in within one minute makes two shifts" {
  expect lengths(worked("A", 2, 1700, 1900) + worked("A", 2, 800, 1700)) == [540, 120]
}

test "a shift may be as long as the longest, and no longer" {
  expect lengths(worked("A", 2, 800, 400)) == [1200]
  expect reasons(worked("A", 2, 800, 401)) == [:too_far_apart, :too_far_apart]
}

test "a punch with no direction is never taken for a departure" {
  expect reasons([punched("A", :arrival, 2, 800), punched("A", :unknown, 2, 1700)])
    == [:no_departure, :no_direction]
}

type Hour = Int where 0 <= it < 60

// The model sorts nothing. It tries each arrival with each departure.
test "pairing agrees with a plain model" (presses: Map<(Bool, Hour), Bool>) {
  punches = presses.map((who_and_when, is_arrival) => Punch {
    badge: "{who_and_when.0}",
    at: who_and_when.1 * 60,
    direction: if is_arrival { :arrival } else { :departure },
    line: 1,
  })

  var expected = List<Int>()
  for start in punches.filter(punch => punch.direction == :arrival) {
    later = punches.filter(punch => punch.badge == start.badge and punch.at > start.at)
    for end in later.filter(punch => punch.direction == :departure) {
      if end.at - start.at <= 1200 and later.all(punch => punch.at >= end.at) {
        expected.push(end.at - start.at)
      }
    }
  }

  expect lengths(punches).sorted() == expected.sorted()
}
