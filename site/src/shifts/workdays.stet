// Gathers shifts into working days, and those into weeks.
import ./clock { Day, Minute, Weekday, day_of, week_of }
import ./pairing { Shift, ends_before }
import ./punch { Punch }
import ./runs { is_ordered, runs, runs_keep_order }
import ./timetable { Timetable, Waiting }

// A gap this long between two shifts is a rest, and not a break in one day's work.
pub const shortest_rest = 3 * 60

// A split shift may have a longer gap, if both of its parts begin on the same date.
const shortest_rest_within_a_date = 8 * 60
const longest_day_without_a_meal = 6 * 60

// One badge's shifts, with only breaks between them. `minutes` is the time that counts as worked,
// which leaves out the meal and the waiting.
pub type Workday {
  pub readonly badge: Text,
  pub readonly start: Minute,
  pub readonly end: Minute,
  pub readonly minutes: Int,
  pub readonly waiting: Waiting,
  pub readonly shifts: List<Shift>,
}
  // It runs from its first arrival to its last departure.
  claim @shifts.size > 0 and @start < @end
  claim @start == @shifts[0].arrival.at and @end == @shifts[@shifts.size - 1].departure.at
  claim every shift in @shifts { shift.arrival.badge == @badge }

// Work that runs past midnight belongs to the day on which it began.
pub fn Workday.start_date(self) -> Day { day_of(@start) }

pub fn Workday.with_waiting(self) -> Int { @minutes + @waiting.minutes() }

pub fn Workday.punches(self) -> List<Punch> {
  @shifts.flat_map(shift => [shift.arrival, shift.departure])
}

pub fn punches_of(days: [Workday]) -> List<Punch> { days.flat_map(day => day.punches()) }

// Days go badge by badge, and one badge's never overlap.
pub spec fn comes_before(first: Workday, second: Workday) -> Bool {
  first.badge < second.badge
    or first.badge == second.badge and first.start < first.end <= second.start
}

pub fn workdays(shifts: [Shift], meal_break: u16, timetable: Timetable) -> List<Workday> {
  proved require is_ordered(shifts, ends_before)
  claim is_ordered(result, comes_before)

  // Every shift is in exactly one working day.
  claim identical(result.flat_map(day => day.shifts), shifts)
  claim identical(result.map(day => day.shifts), shifts_by_day(shifts))

  // Nobody is said to have worked longer than they were on the clock.
  claim every day in result { day.minutes <= day.shifts.sum(shift => shift.minutes()) }

  // No time is taken from them but the meal break and their waiting.
  claim every day in result {
    on_the_clock = day.shifts.sum(shift => shift.minutes())
    on_the_clock - meal_break
      <= day.minutes + day.waiting.before + day.waiting.after
      <= on_the_clock
  }

  // The meal is worked out first, from the shifts alone, and then the waiting comes off.
  claim every day in result {
    day.minutes + day.waiting.before + day.waiting.after == less_meal(day.shifts, meal_break)
  }

  claim every day in result { day.waiting == timetable.waiting_in(day.shifts) }

  // With any meal that the auditor can set, no timetable takes off more than there is.
  claim every day in result { meal_break > 180 or day.minutes >= 0 }

  groups = shifts_by_day(shifts)
  proof runs_keep_order(groups, ends_before)
  days = groups.map(group => workday(group, meal_break, timetable))
  proof flat_map_same(days, day => day.shifts, groups, group => group)
  days
}

// A timetable has no say in which shifts make a day, or in how much of the meal comes off.
pub proof fn same_days(shifts: [Shift], meal_break: u16, given: Timetable) {
  require is_ordered(shifts, ends_before)

  spec plain = workdays(shifts, meal_break, Timetable {})
  spec timed = workdays(shifts, meal_break, given)
  claim timed.size == plain.size
  claim every i in 0..plain.size {
    timed[i].shifts == plain[i].shifts
      and timed[i].minutes + timed[i].waiting.before + timed[i].waiting.after == plain[i].minutes
  }
}

fn shifts_by_day(shifts: [Shift]) -> List<List<Shift>> {
  claim identical(result.flat_map(group => group), shifts)
  claim every group in result {
    group.size > 0 and every i in 0..group.size { group[i].arrival.badge == group[0].arrival.badge }
  }

  runs(shifts, is_same_workday)
}

fn is_same_workday(earlier: [Shift], shift: Shift) -> Bool {
  first = earlier[0].arrival
  gap = shift.arrival.at - earlier[earlier.size - 1].departure.at
  is_same_date = day_of(shift.arrival.at) == day_of(first.at)
  rest = if is_same_date { shortest_rest_within_a_date } else { shortest_rest }
  shift.arrival.badge == first.badge and gap < rest
}

fn workday(shifts: [Shift], meal_break: u16, timetable: Timetable) -> Workday {
  proved require is_ordered(shifts, ends_before)
  proved require every shift in shifts { shift.arrival.badge == shifts[0].arrival.badge }

  waiting = timetable.waiting_in(shifts)
  Workday {
    badge: shifts[0].arrival.badge,
    start: shifts[0].arrival.at,
    end: shifts[shifts.size - 1].departure.at,
    minutes: less_meal(shifts, meal_break) - waiting.minutes(),
    waiting,
    shifts,
  }
}

// Returns one working day's time on the clock, less any part of the meal that wasn't punched.
fn less_meal(shifts: [Shift], meal_break: u16) -> Int {
  (start, end) = (shifts[0].arrival.at, shifts[shifts.size - 1].departure.at)
  on_the_clock = shifts.sum(shift => shift.minutes())
  punched_breaks = max(0, end - start - on_the_clock)
  unpunched_break = if on_the_clock > longest_day_without_a_meal {
    max(0, meal_break - punched_breaks)
  } else {
    0
  }

  on_the_clock - unpunched_break
}

// One badge's working days in the week that begins on `start`.
pub type Week {
  pub readonly badge: Text,
  pub readonly start: Day,
  pub readonly days: List<Workday>,
}
  claim every day in @days {
    day.badge == @badge and @start <= day.start / 1440 < @start + 7
  }
  claim is_ordered(@days, comes_before)

pub fn Week.minutes(self) -> Int { @days.sum(day => day.minutes) }

pub fn Week.with_waiting(self) -> Int { @days.sum(day => day.with_waiting()) }

pub fn weeks(days: [Workday], week_start: Weekday) -> List<Week> {
  proved require is_ordered(days, comes_before)

  // Every working day is in exactly one week.
  claim identical(result.flat_map(week => week.days), days)

  // Weeks begin on the auditor's weekday. Day 4 was a Monday.
  claim every week in result { (week.start - 4).floor_mod(7) == Int(week_start) }

  // A week is never split in two, where each part could be under the limit.
  claim every later in 0..result.size {
    every earlier in 0..later {
      result[earlier].badge != result[later].badge
        or result[earlier].start + 7 <= result[later].start
    }
  }

  // So a week has all of its badge's days that began in it.
  claim every week in result {
    every day in days {
      if day.badge == week.badge and week.start <= day.start / 1440 < week.start + 7 {
        week.days.has(day)
      }
    }
  }

  groups = runs(days, (earlier, day) => {
    day.badge == earlier[0].badge
      and week_of(day.start_date(), week_start) == week_of(earlier[0].start_date(), week_start)
  })

  proof runs_keep_order(groups, comes_before)
  found = groups.map(group => {
    Week { badge: group[0].badge, start: week_of(group[0].start_date(), week_start), days: group }
  })

  proof flat_map_same(found, week => week.days, groups, group => group)
  found
}
