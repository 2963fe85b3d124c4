// One badge's punches, laid out with a lane for each date.
import ../shifts/clock { Day, day_of, minutes_a_day, week_of }
import ../shifts/limits { Limits }
import ../shifts/pairing { Shift, Unpaired }
import ../shifts/punch { Punch }
import ../shifts/timesheet { Timesheet }
import ./month { calendar }

// A night's shifts stay in the lane of the date on which it began.
pub data Lane {
  key day: Day,
  minutes: Int,
  waiting: Int,
  is_over: Bool,
  shifts: List<Shift>,
  unpaired: List<Unpaired>,
}

pub fn Lane.minutes_to(self, punch: Punch) -> Int { punch.at - @day * minutes_a_day }

pub data LaneWeek { key start: Day, minutes: Int, lanes: List<Lane> }

// The hours count from a lane's midnight, so the last may be past 24.
pub data Timeline { first_hour: Int, last_hour: Int, weeks: List<LaneWeek> }
  where first_hour < last_hour

// Returns how far along a lane a time is, from 0 to 100.
pub fn Timeline.percent(self, minutes: Int) -> F64 {
  100.0 * F64(minutes - 60 * @first_hour) / F64(60 * (@last_hour - @first_hour))
}

// `punches` are all of one badge's, and `sheet` is rebuilt from those alone.
pub fn timeline_of(punches: [Punch], sheet: Timesheet, limits: Limits) -> Timeline {
  lanes = calendar(punches).map(day => lane_of(day, sheet, limits))
  times = lanes.flat_map(lane => {
    lane.shifts.flat_map(shift => [
      lane.minutes_to(shift.arrival),
      lane.minutes_to(shift.departure),
    ]) + lane.unpaired.map(lone => lane.minutes_to(lone.punch))
  })

  weeks = lanes.chunks_by(lane => week_of(lane.day, limits.week_start)).map(week => LaneWeek {
    start: week_of(week[0].day, limits.week_start),
    minutes: week.sum(lane => lane.minutes),
    lanes: week,
  })

  Timeline {
    first_hour: (times.min() else 0) / 60,
    last_hour: (times.max() else 0) / 60 + 1,
    weeks,
  }
}

fn lane_of(day: Day, sheet: Timesheet, limits: Limits) -> Lane {
  worked = sheet.days.filter(it => it.start_date() == day)
  Lane {
    day,
    minutes: worked.sum(it => it.minutes),
    waiting: worked.sum(it => it.waiting.minutes()),
    is_over: worked.any(it => it.minutes > limits.day()),
    shifts: worked.flat_map(it => it.shifts),
    unpaired: sheet.pairing.unpaired.filter(lone => day_of(lone.punch.at) == day),
  }
}
