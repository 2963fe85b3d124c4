// Works out the bars of the chart that goes with a pattern.
import ../patterns/minutes { SameMinute }
import ../patterns/pileups { Pileup }
import ../shifts/clock { length_text, minutes_a_day, time_text }
import ../shifts/punch { Punch }

// `flagged` is the part of `total` that the finding is about. `tick` is written under the bar.
pub data Bar {
  label: Text,
  tick: Text?,
  total: Int = 0,
  flagged: Int = 0,
  ends_at_limit: Bool = false,
}

pub data Chart { caption: Text, bars: List<Bar> }

const minutes_each_side = 20

// Has a bar for each minute near the shared one. `among` has to include the shared punches.
pub fn around_minute(caption: Str, same: SameMinute, among: [Punch]) -> Chart {
  first = same.time - minutes_each_side
  var bars = List.filled_by(2 * minutes_each_side + 1, i => minute_bar(time_text(first + i), i))
  bars[minutes_each_side].flagged = same.punches.size
  for punch in among {
    position = (punch.at - first).floor_mod(minutes_a_day)
    if punch.direction == same.direction and position < bars.size { bars[position].total += 1 }
  }

  Chart { caption, bars }
}

pub fn past_the_hour(caption: Str, flagged: [Punch], among: [Punch]) -> Chart {
  var bars = List.filled_by(60, i => minute_bar(":{i.zero_pad(2)}", i))
  for punch in among { bars[punch.at % 60].total += 1 }
  for punch in flagged { bars[punch.at % 60].flagged += 1 }
  Chart { caption, bars }
}

fn minute_bar(label: Text, position: Int) -> Bar {
  Bar { label, tick: if position % 10 == 0 { label } else { none } }
}

const bars_up_to_limit = 21
const bars_past_limit = 15

// Each bar is half as wide as the pile, so the pile is just the two before the limit.
pub fn around_limit(caption: Str, pile: Pileup, lengths: [Int]) -> Chart {
  width = pile.window / 2
  var bars = List<Bar>()
  for step in 1 - bars_up_to_limit..=bars_past_limit {
    top = pile.limit + step * width
    if top < width { continue }
    total = lengths.count(length => top - width < length <= top)
    bars.push(Bar {
      label: "{length_text(top - width + 1)} to {length_text(top)}",
      tick: if step % 6 == 0 { length_text(top) } else { none },
      total,
      flagged: if pile.holds(top) { total } else { 0 },
      ends_at_limit: step == 0,
    })
  }

  Chart { caption, bars }
}
