// Looks for punches that are more alike than people walking up to a clock would make them.
import ../shifts/clock { Minute, minute_of_day }
import ../shifts/punch { Direction, Punch }
import ../shifts/workdays { Workday }

pub const fewest_fixed_days = 5
pub const fixed_percent = 70

pub const smallest_crowd = 12
pub const crowd_ratio = 3
pub const crowd_neighborhood = 5

pub const fewest_round_punches = 10
pub const round_percent = 80

// Punches that have the same direction and the same time of day.
pub data SameMinute { direction: Direction, time: Int, punches: List<Punch> }

// Finds the badges that begin, or end, most of their working days on one minute.
pub fn fixed_minutes(days: [Workday]) -> List<SameMinute> {
  var fixed = List<Punch>()
  for own_days in days.chunks_by(day => day.badge[..]) {
    fixed.extend(on_fixed_minute(own_days.map(day => day.shifts[0].arrival)))
    fixed.extend(on_fixed_minute(own_days.map(day => day.shifts[day.shifts.size - 1].departure)))
  }

  by_minute(fixed)
}

fn on_fixed_minute(punches: [Punch]) -> List<Punch> {
  minutes = by_minute(punches)
  commonest = minutes.max_by(minute => minute.punches.size) else return []
  count = commonest.punches.size
  if count >= fewest_fixed_days and count * 100 >= punches.size * fixed_percent {
    commonest.punches
  } else {
    []
  }
}

// Finds the minutes in which many badges punched at once. A real queue spills into the minutes
// round it, so those have to be far quieter.
pub fn crowds(punches: [Punch]) -> List<SameMinute> {
  var badges = Map<(Minute, Direction), Set<Text>>()
  for punch in punches {
    badges.get_or_insert((punch.at, punch.direction), Set()).add(punch.badge)
  }

  var crowded = Set<(Minute, Direction)>()
  for (at, direction), crowd in badges {
    if crowd.size >= smallest_crowd
        and crowd.size >= crowd_ratio * busiest_near(badges, at, direction) {
      crowded.add((at, direction))
    }
  }

  by_minute(punches.filter(punch => crowded.has((punch.at, punch.direction))))
}

fn busiest_near(
  badges: Map<(Minute, Direction), Set<Text>>,
  at: Minute,
  direction: Direction,
) -> Int {
  var busiest = 0
  for offset in -crowd_neighborhood..=crowd_neighborhood {
    near = Minute.of(at + offset) else continue
    if near != at {
      busiest = max(busiest, badges.get((near, direction))?.size else 0)
    }
  }

  busiest
}

// Returns the round punches of the badges that have little else. By chance, one in five is round.
pub fn round_minutes(punches: [Punch]) -> List<Punch> {
  var found = List<Punch>()
  for _, own in punches.group_by(punch => punch.badge) {
    round = own.filter(punch => punch.at % 5 == 0)
    if round.size >= fewest_round_punches and round.size * 100 >= own.size * round_percent {
      found.extend(round)
    }
  }

  found
}

fn by_minute(punches: [Punch]) -> List<SameMinute> {
  groups = punches.group_by(punch => (punch.direction, minute_of_day(punch.at)))
  groups.map((shared, group) => SameMinute { direction: shared.0, time: shared.1, punches: group })
}
