import ../helpers { punched, worked, worked_days }

fn unmarked(punches: [Punch]) -> List<Punch> {
  punches.map(punch => Punch { ..punch, direction: :unknown })
}

test "days, nights and double taps get their directions back" {
  punches = [punched("A", :arrival, 2, 759)]
    + worked_days("A", 2, 7, 800, 2200)
    + worked_days("B", 2, 7, 2200, 600)
  expect assume_alternation(unmarked(punches), 1200) == punches
}

test "a stretch with a punch missing is left alone, and the next is still read" {
  broken = unmarked(worked("A", 2, 800, 1700) + [punched("A", :arrival, 3, 800)])
  whole = worked("A", 4, 800, 1700)
  expect assume_alternation(broken + unmarked(whole), 1200) == broken + whole
}

test "no punch is added, lost or moved" (times: List<u16>) {
  punches = times.map(at => Punch { badge: "A", at, direction: :unknown, line: 1 })
  expect unmarked(assume_alternation(punches, 1200)) == in_order(punches)
}
