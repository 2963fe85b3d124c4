// Plots punches by date and minute. Real ones scatter, and a fixed minute makes a straight line.
import ../patterns/minutes { SameMinute }
import ../shifts/clock { Day, day_of, minutes_a_day }
import ../shifts/punch { Punch }
import ./month { calendar }

pub const minutes_each_side = 20

// A dot stands for all the punches in one minute. `column` is a position in the plot's `days`, and
// `offset` is in minutes after its `time`.
pub data Dot { column: Int, offset: Int }

pub data DotPlot {
  caption: Text,
  time: Int,
  days: List<Day>,
  flagged: List<Dot>,
  others: List<Dot>,
}

// `among` has to include the shared punches.
pub fn plot_around(caption: Str, same: SameMinute, among: [Punch]) -> DotPlot {
  near = among.filter(
    punch => punch.direction == same.direction and offset_of(punch, same.time) <= minutes_each_side
  )
  days = calendar(near)
  flagged = dots_of(same.punches, days, same.time)
  others = dots_of(near, days, same.time).filter(dot => not flagged.has(dot))
  DotPlot { caption, time: same.time, days, flagged, others }
}

fn dots_of(punches: [Punch], days: [Day], time: Int) -> List<Dot> {
  dots = punches.map(punch => Dot {
    column: days.partition_point(day => day < day_of(punch.at)),
    offset: offset_of(punch, time),
  })

  Set.of(dots).keys()
}

// A punch that's too early for the plot counts as late, on the day before.
fn offset_of(punch: Punch, time: Int) -> Int {
  (punch.at - time + minutes_each_side).floor_mod(minutes_a_day) - minutes_each_side
}
