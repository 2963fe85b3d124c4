// Estimates whether two weeks could match by chance, as README.md describes. A match has to be
// unlikely by both of two estimates.
// 1. `chance_in_file` takes all badges and dates to be alike. It's quick, and rules out most
//    matches.
// 2. `chance_between` allows for each date's hours, each badge's habits, which days might have
//    matched, and a third week that's just the same.
import ../shifts/clock { Day }
import ../shifts/workdays { Week }
import ./week_index { WeekIndex, times_of }

// A match counts if chance would give fewer than this many like it, among all of the file's weeks.
const most_coincidences = 0.01

pub type Chance {
  weeks: [Week],
  index: read WeekIndex,
  // Chance explains a match that's likelier than this.
  highest: F64,
  // For each pattern, how often its times turn up on the file's other weekdays.
  share_in_file: List<F64>,
  // How many weeks have each list of patterns.
  whole_weeks: Map<List<Int>, Int>,
  // Only the second estimate needs this, and most files never get that far. So it's none until
  // `explains` first does.
  usual: List<UsualWeek>? = none,
}

// `index` is that of `weeks`, which go badge by badge.
pub fn Chance.new(weeks: [Week], index: read WeekIndex) -> Chance {
  pairs_of_weeks = F64(weeks.size) * F64(weeks.size - 1) / 2.0
  var whole_weeks = Map<List<Int>, Int>()
  for patterns in index.patterns_of { whole_weeks.get_or_insert(patterns, 0) += 1 }
  Chance {
    weeks,
    index,
    highest: most_coincidences / pairs_of_weeks,
    share_in_file: shares_in_file(index),
    whole_weeks,
  }
}

// True if chance could have made the days that two weeks share.
pub fn Chance.explains(edit self, first: Int, second: Int) -> Bool {
  if @chance_in_file(first, second) > @highest { return true }
  if @usual is none { @usual = usual_weeks(@weeks) }
  usual = @usual else panic("it has just been worked out")
  @chance_between(first, second, usual) > @highest
}

// No match is less likely than a whole copy, which shares just the days that the week shares with
// itself. So if chance would explain even that, the week needn't be searched for.
pub fn Chance.explains_any_match_of(self, week: Int) -> Bool {
  @chance_in_file(week, week) > @highest
}

// The first estimate multiplies the shared days' shares of the file.
fn Chance.chance_in_file(self, first: Int, second: Int) -> F64 {
  var chance = 1.0
  for pattern in @index.patterns_of[first] {
    if @index.patterns_of[second].has(pattern) { chance *= @share_in_file[pattern] }
  }

  chance
}

// A pattern's own weekday is left out, or a week that was copied to everyone would look ordinary.
fn shares_in_file(index: WeekIndex) -> List<F64> {
  var with_times = Map<List<Int>, Int>(), on_weekday = [0; 7]
  for pattern, number in index.numbers {
    with_times.get_or_insert(pattern.times, 0) += index.weeks_with[number].size
    on_weekday[pattern.weekday] += index.weeks_with[number].size
  }

  index.numbers.map((pattern, number) => {
    elsewhere = (with_times.get(pattern.times) else 0) - index.weeks_with[number].size
    other_days = on_weekday.sum() - on_weekday[pattern.weekday]
    F64(elsewhere + 1) / F64(other_days + 1)
  })
}

// The second estimate is the chance that as many days would match, for these two badges on these
// dates. A day's chance is its share of the file or, if that's more, how usual its minutes are.
fn Chance.chance_between(self, first: Int, second: Int, usual: [UsualWeek]) -> F64 {
  (left, right) = (@index.patterns_of[first], @index.patterns_of[second])
  var chance = 1.0, matching = 0
  for i, pattern in left {
    twin = right.find(pattern) else continue

    // Few pairs of badges have the same habits, and one matching day is what finds such a pair. So
    // habits only explain the days after it.
    of_minutes = chance_of_minutes(usual[first].days[i], usual[second].days[twin], matching > 0)
    chance *= max(@share_in_file[pattern], of_minutes)
    matching += 1
  }

  // Any other days could have been the ones to match.
  chance *= ways_to_choose(matching, min(left.size, right.size))

  // A third week that's just the same would be a further coincidence.
  has_third = left == right and @whole_weeks.get(left) is some(3..)
  if has_third { chance * min(1.0, F64(@weeks.size) * chance) } else { chance }
}

fn chance_of_minutes(left: UsualDay, right: UsualDay, allows_habits: Bool) -> F64 {
  var chance = 1.0
  for i, own in left.minutes {
    on_date = (own.on_date + right.minutes[i].on_date) / 2.0
    for_badge = (own.for_badge + right.minutes[i].for_badge) / 2.0
    chance *= if allows_habits { max(on_date, for_badge) } else { on_date }
  }

  chance
}

fn ways_to_choose(some_of: Int, all: Int) -> F64 {
  var ways = 1.0
  for i in 0..some_of { ways = ways * F64(all - i) / F64(i + 1) }
  ways
}

// How usual a punch's minute is. A date may have its own hours, and a worker her own time to
// arrive, so a minute that's rare in the file may not be rare there. Both shares leave out the days
// that could be copies of the punch's own, or copying would make a minute look usual.
data UsualMinute {
  // The share of the date's days that have the minute, though not all of the same times.
  on_date: F64,
  // The share of the badge's days that have it, among those on its other weekdays.
  for_badge: F64,
}

// These are in the order of a Workday's punches, and of a Week's days.
data UsualDay { minutes: List<UsualMinute> }
data UsualWeek { days: List<UsualDay> }

fn usual_weeks(weeks: [Week]) -> List<UsualWeek> {
  var dates = Map<Day, Tally>(), identical = Map<(Day, List<Int>), Int>()
  for week in weeks {
    for day in week.days {
      times = times_of(day)
      dates.get_or_insert(day.start_date(), Tally {}).add(times)
      identical.get_or_insert((day.start_date(), times), 0) += 1
    }
  }

  weeks.chunks_by(week => week.badge).flat_map(own => {
    var badge = Tally {}, weekdays = List.filled(7, Tally {})
    for week in own {
      for day in week.days {
        times = times_of(day)
        badge.add(times)
        weekdays[day.start_date() % 7].add(times)
      }
    }

    own.map(week => {
      days = week.days.map(day => {
        times = times_of(day)
        date = dates.get(day.start_date()) else panic("every date was tallied")
        alike = identical.get((day.start_date(), copy times)) else panic("every day was tallied")
        weekday = weekdays[day.start_date() % 7]
        minutes = times.map(time => UsualMinute {
          on_date: share(date.at(time) - alike, date.days),
          for_badge: share(badge.at(time) - weekday.at(time), badge.days - weekday.days),
        })

        UsualDay { minutes }
      })

      UsualWeek { days }
    })
  })
}

// Some working days, and how many of their punches fall on each minute.
data Tally { days: Int = 0, minutes: Map<Int, Int> = Map() }

fn Tally.add(edit self, times: [Int]) {
  @days += 1
  for time in times { @minutes.get_or_insert(time, 0) += 1 }
}

fn Tally.at(self, time: Int) -> Int { @minutes.get(time) else 0 }

fn share(part: Int, whole: Int) -> F64 {
  if whole == 0 { 0.0 } else { F64(part) / F64(whole) }
}
