// Which weeks have a day in common. A week is known by its position in the list that was indexed.
import ../shifts/clock { minutes_a_day }
import ../shifts/workdays { Week, Workday }

// Two working days match if they have the same pattern.
pub data Pattern { weekday: Int, times: List<Int> }

pub data WeekIndex {
  // Each pattern's number, counted from 0 in the Map's order.
  numbers: Map<Pattern, Int> = Map(),
  // For each pattern, the weeks that have it.
  weeks_with: List<List<Int>> = [],
  // For each week, the patterns of its days.
  patterns_of: List<List<Int>> = [],
}

pub fn index_of(weeks: [Week]) -> WeekIndex {
  var index = WeekIndex {}
  for position, week in weeks {
    index.patterns_of.push([])
    for day in week.days {
      pattern = Pattern { weekday: day.start_date() % 7, times: times_of(day) }
      number = index.numbers.get_or_insert(pattern, index.weeks_with.size)
      if number == index.weeks_with.size { index.weeks_with.push([]) }
      index.weeks_with[number].push(position)
      index.patterns_of[position].push(number)
    }
  }

  index
}

// A day's punches, as minutes since its midnight.
pub fn times_of(day: Workday) -> List<Int> {
  midnight = day.start_date() * minutes_a_day
  day.shifts.flat_map(shift => [shift.arrival.at - midnight, shift.departure.at - midnight])
}
