// How usual each punch's minute is, on its date and for its badge. A date may have its own hours,
// and a worker her own time to arrive, so a minute that's rare in the file may not be rare there.
import ../shifts/clock { Day, minutes_a_day }
import ../shifts/workdays { Week, Workday }

// Each is a share of working days. Both leave out those that could be copies of the punch's own, or
// copying would make a minute look usual.
pub data Usualness {
  // The date's days that have the minute, though not all of the same times.
  on_date: F64,
  // The badge's days that have it, among those on its other weekdays.
  for_badge: F64,
}

// Some working days, and how many of their punches fall on each minute.
data Tally { days: Int = 0, minutes: Map<Int, Int> = Map() }

fn Tally.add(edit self, times: [Int]) {
  @days += 1
  for time in times { @minutes.get_or_insert(time, 0) += 1 }
}

fn Tally.at(self, time: Int) -> Int { @minutes.get(time) else 0 }

// A day's punches, as minutes since its midnight.
pub fn times_of(day: Workday) -> List<Int> {
  midnight = day.day() * minutes_a_day
  day.shifts.flat_map(shift => [shift.arrival.at - midnight, shift.departure.at - midnight])
}

// Returns a list for each day of each week, with an item for each of its punches. `weeks` go badge
// by badge.
pub fn usualness_of(weeks: [Week]) -> List<List<List<Usualness>>> {
  var dates = Map<Day, Tally>(), identical = Map<(Day, List<Int>), Int>()
  for week in weeks {
    for day in week.days {
      times = times_of(day)
      dates.get_or_insert(day.day(), Tally {}).add(times)
      identical.get_or_insert((day.day(), times), 0) += 1
    }
  }

  weeks.chunks_by(week => week.badge).flat_map(own => {
    var badge = Tally {}, weekdays = List.filled(7, Tally {})
    for week in own {
      for day in week.days {
        times = times_of(day)
        badge.add(times)
        weekdays[day.day() % 7].add(times)
      }
    }

    own.map(week => week.days.map(day => {
      times = times_of(day)
      date = dates.get(day.day()) else panic("every date was tallied")
      alike = identical.get((day.day(), copy times)) else panic("every day was tallied")
      weekday = weekdays[day.day() % 7]
      times.map(time => Usualness {
        on_date: share(date.at(time) - alike, date.days),
        for_badge: share(badge.at(time) - weekday.at(time), badge.days - weekday.days),
      })
    }))
  })
}

fn share(part: Int, whole: Int) -> F64 {
  if whole == 0 { 0.0 } else { F64(part) / F64(whole) }
}
