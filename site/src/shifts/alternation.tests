import random
import ../helpers { punched, worked, worked_days }
import ./pairing { pair }

fn unmarked(punches: [Punch]) -> List<Punch> {
  punches.map(punch => Punch { ..punch, direction: :unknown })
}

test "days, nights and double taps get their directions back" {
  punches = [punched("A", :arrival, 2, 759)]
    + worked_days("A", 2, 7, 800, 2200)
    + worked_days("B", 2, 7, 2200, 600)
  expect assume_alternation(unmarked(punches), 1200) == punches
}

test "a stretch with a punch missing is left alone, and the next is still read" {
  broken = unmarked(worked("A", 2, 800, 1700) + [punched("A", :arrival, 3, 800)])
  whole = worked("A", 4, 800, 1700)
  expect assume_alternation(broken + unmarked(whole), 1200) == broken + whole
}

test "no punch is added, lost or moved" (times: List<u16>) {
  punches = times.map(at => Punch { badge: "A", at, direction: :unknown, line: 1 })
  expect unmarked(assume_alternation(punches, 1200)) == in_order(punches)
}

test "a stretch with a stated direction is left alone, and doesn't affect another badge" {
  stated = punched("A", each(Direction.arrival, :departure, :in_and_out), 2, 800)
  mixed: List<Punch> = [stated, punched("A", :unknown, 2, 1700)]
  other = worked("B", 2, 800, 1700)
  expect assume_alternation(unmarked(other) + mixed, 1200) == mixed + other
}

// Works out the direction of one of a badge's punches, by looking both ways from it.
fn plain_direction(own: [Punch], position: Int, longest: Int) -> Direction {
  var first = position, last = position
  while first > 0 and own[first].at - own[first - 1].at <= longest { first -= 1 }
  while last + 1 < own.size and own[last + 1].at - own[last].at <= longest { last += 1 }

  var visits = List<Int>()
  for punch in own[first..last + 1] {
    if punch.direction != :unknown { return own[position].direction }
    if visits.all(began => punch.at > began + 2) { visits.push(punch.at) }
  }

  if visits.size % 2 == 1 { return :unknown }
  if visits.count(began => began <= own[position].at) % 2 == 1 { :arrival } else { :departure }
}

test "several badges, with some directions stated, agree with a plain model" (seed: u32) {
  var rng = random.new(seed), punches = List<Punch>(), expected = List<Punch>()
  longest = [720, 1200][rng.below(2)]
  gaps = [0, 1, 2, 3, 60, 540, longest, longest + 1, 3000]
  for badge in ["A", "B", "C"] {
    var own = List<Punch>(), at = 0
    for i in 0..rng.between(0, 12) {
      at += gaps[rng.below(gaps.size)]
      direction = if rng.chance(0.15) { Direction.all[rng.below(3)] } else { Direction.unknown }
      own.push(Punch { badge, at, direction, line: punches.size + i + 1 })
    }

    for i, punch in own {
      expected.push(Punch { ..punch, direction: plain_direction(own, i, longest) })
    }

    punches += own
  }

  rng.shuffle(edit punches)
  expect assume_alternation(punches, longest).sorted_by(punch => punch.line) == expected
}

type Attendance = absent | both | start_alone | end_alone
type Hour = Int where 0 <= it < 24

test "from each day's first and last punch, every shift is one that was worked" (
  diary: List<Attendance>,
  bell: Hour,
) {
  var punches = List<Punch>(), real = List<(Int, Int)>()
  for i, day in diary {
    start = 1440 * i + 60 * bell
    end = start + 540
    cells = match day {
      :absent => continue
      :both => [start, end]
      :start_alone => [start, start]
      :end_alone => [end, end]
    }

    punches += cells.map(at => Punch { badge: "A", at, direction: :unknown, line: i + 1 })
    if day == :both { real.push((start, end)) }
  }

  shifts = pair(assume_alternation(punches, 1200), 1200).shifts
  found = shifts.map(shift => (Int(shift.arrival.at), Int(shift.departure.at)))
  expect found.filter(shift => not real.has(shift)) == []
  if diary.all(day => day is :absent | :both) { expect found == real }
}

test "a double tap among a row's other times is still one visit" {
  punches = [punched("A", :arrival, 2, 800)] + worked("A", 2, 800, 1700)
  expect assume_alternation(unmarked(punches), 1200) == punches
}
