// Gathers shifts into working days, and those into weeks.
import ./clock { Day, Minute, Weekday, day_of, week_of }
import ./pairing { Shift }
import ./punch { Punch }
import ./runs { runs }

// A gap this long between two shifts is a rest, and not a break in one day's work.
const shortest_rest = 3 * 60

// A split shift may have a longer gap, if both of its parts begin on the same date.
const shortest_rest_within_a_date = 8 * 60
const longest_day_without_a_meal = 6 * 60

// One badge's shifts, with only breaks between them. `minutes` is the time that counts as worked.
pub data Workday { badge: Text, start: Minute, end: Minute, minutes: Int, shifts: List<Shift> }

// Work that runs past midnight belongs to the day on which it began.
pub fn Workday.day(self) -> Day { day_of(@start) }

pub fn Workday.punches(self) -> List<Punch> {
  @shifts.flat_map(shift => [shift.arrival, shift.departure])
}

pub fn punches_of(days: [Workday]) -> List<Punch> { days.flat_map(day => day.punches()) }

// The shifts have to be in the order that `pair` gives them.
pub fn workdays(shifts: [Shift], meal_break: u16) -> List<Workday> {
  // Every shift is in exactly one working day.
  claim identical(result.flat_map(day => day.shifts), shifts)

  // Nobody is said to have worked longer than they were on the clock.
  claim every day in result { day.minutes <= day.shifts.sum(shift => shift.minutes()) }

  // No time is taken from them but the meal break.
  claim every day in result {
    day.minutes >= day.shifts.sum(shift => shift.minutes()) - meal_break
  }

  groups = runs(shifts, is_same_workday)
  days = groups.map(group => workday(group, meal_break))
  proof flat_map_same(days, day => day.shifts, groups, group => group)
  days
}

fn is_same_workday(earlier: [Shift], shift: Shift) -> Bool {
  first = earlier[0].arrival
  gap = shift.arrival.at - earlier[earlier.size - 1].departure.at
  is_same_date = day_of(shift.arrival.at) == day_of(first.at)
  rest = if is_same_date { shortest_rest_within_a_date } else { shortest_rest }
  shift.arrival.badge == first.badge and gap < rest
}

fn workday(shifts: [Shift], meal_break: u16) -> Workday {
  (start, end) = (shifts[0].arrival.at, shifts[shifts.size - 1].departure.at)
  on_the_clock = shifts.sum(shift => shift.minutes())
  punched_breaks = max(0, end - start - on_the_clock)
  unpunched_break = if on_the_clock > longest_day_without_a_meal {
    max(0, meal_break - punched_breaks)
  } else {
    0
  }

  Workday {
    badge: shifts[0].arrival.badge,
    start,
    end,
    minutes: on_the_clock - unpunched_break,
    shifts,
  }
}

// One badge's working days in the week that begins on `start`.
pub data Week { badge: Text, start: Day, days: List<Workday> }

pub fn Week.minutes(self) -> Int { @days.sum(day => day.minutes) }

pub fn weeks(days: [Workday], week_start: Weekday) -> List<Week> {
  days.chunks_by(day => (day.badge[..], week_of(day.day(), week_start))).map(run => {
    Week { badge: run[0].badge, start: week_of(run[0].day(), week_start), days: run }
  })
}
