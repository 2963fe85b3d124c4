// Searches for weeks that match too closely for chance. The search only proposes, and `line_up`
// decides.
import ../shifts/workdays { Week }
import ./side_by_side { SideBySide, fewest_matching_days, line_up }
import ./usual_minutes { Usualness, times_of, usualness_of }

// A match counts if chance would give fewer than this many like it, among all of the file's weeks.
const most_coincidences = 0.01

// A day's punches as minutes since its midnight, and its place in the week.
data Pattern { weekday: Int, times: List<Int> }

// The positions of the weeks that have a pattern, and how likely any day is to have it by chance.
data Sightings { weeks: List<Int> = [], chance: F64 = 1.0 }

data Index {
  sightings: List<Sightings>,
  // The positions in `sightings` of each week's days.
  by_week: List<List<Int>>,
  // How many weeks have each of those lists.
  whole_weeks: Map<List<Int>, Int>,
  // Most files never need this, so it's empty until a match is rare enough to ask about.
  usualness: List<List<List<Usualness>>> = [],
}

// Each group's weeks all match the one that's on their left. Every week that has a match is in a
// group, and none is on the right twice.
pub fn copied_weeks(weeks: [Week]) -> List<List<SideBySide>> {
  var index = index_of(weeks)
  pairs_of_weeks = F64(weeks.size) * F64(weeks.size - 1) / 2.0
  highest_chance = most_coincidences / pairs_of_weeks

  var groups = Map<Int, List<SideBySide>>(), is_grouped = List.filled(weeks.size, false)
  for first, week in weeks {
    if is_grouped[first] or index.chance_in_file(first, first) > highest_chance { continue }

    // An earlier week that's in no group has been searched for, and matches nothing.
    rare = index
      .candidates(first, other => other > first or is_grouped[other])
      .filter(other => index.chance_in_file(first, other) <= highest_chance)
    if rare.is_empty() { continue }
    if index.usualness.is_empty() { index.usualness = usualness_of(weeks) }
    others = rare.filter(other => index.chance_between(first, other) <= highest_chance)
    for other in others {
      if is_grouped[other] { continue }
      pair = line_up(week, weeks[other]) else continue
      groups.get_or_insert(first, []).push(pair)
      is_grouped[first] = true
      is_grouped[other] = true
    }

    // Two copies that were altered on different days may match only their original. The second then
    // goes beside it too, though it's in a group already.
    for other in others {
      if is_grouped[first] { break }
      pair = line_up(weeks[other], week) else continue
      groups.get_or_insert(other, []).push(pair)
      is_grouped[first] = true
    }
  }

  groups.values()
}

// The chance of the days that two weeks share, if all badges and dates were alike. It's quick to
// work out, and rules out most matches.
fn Index.chance_in_file(self, first: Int, second: Int) -> F64 {
  var chance = 1.0
  for pattern in @by_week[first] {
    if @by_week[second].has(pattern) { chance *= @sightings[pattern].chance }
  }

  chance
}

// The chance that as many days would match, for these two badges on these dates.
fn Index.chance_between(self, first: Int, second: Int) -> F64 {
  (left, right) = (@by_week[first], @by_week[second])
  var chance = 1.0, matching = 0
  for i, pattern in left {
    twin = right.find(pattern) else continue

    // Few pairs of badges have the same habits, and one matching day is what finds such a pair. So
    // habits only explain the days after it.
    usual = chance_of_day(@usualness[first][i], @usualness[second][twin], matching > 0)
    chance *= max(@sightings[pattern].chance, usual)
    matching += 1
  }

  // Any other days could have been the ones to match.
  chance *= ways_to_choose(matching, min(left.size, right.size))

  // A third week that's just the same would be a further coincidence.
  has_third = left == right and @whole_weeks.get(left) is some(3..)
  if has_third { chance * min(1.0, F64(@by_week.size) * chance) } else { chance }
}

fn chance_of_day(left: [Usualness], right: [Usualness], allows_habits: Bool) -> F64 {
  var chance = 1.0
  for i, own in left {
    on_date = (own.on_date + right[i].on_date) / 2.0
    for_badge = (own.for_badge + right[i].for_badge) / 2.0
    chance *= if allows_habits { max(on_date, for_badge) } else { on_date }
  }

  chance
}

fn ways_to_choose(some_of: Int, all: Int) -> F64 {
  var ways = 1.0
  for i in 0..some_of { ways = ways * F64(all - i) / F64(i + 1) }
  ways
}

// Any four of a week's days include one that isn't among its three commonest. Leaving those three
// out keeps the search quick where thousands of badges share a timetable.
fn Index.candidates(self, week: Int, is_wanted: fn(Int) -> Bool) -> List<Int> {
  rarest_first = @by_week[week].sorted_by(pattern => @sightings[pattern].weeks.size)
  var found = Set<Int>()
  for pattern in rarest_first.first_items(max(0, rarest_first.size - fewest_matching_days + 1)) {
    for other in @sightings[pattern].weeks {
      if is_wanted(other) { found.add(other) }
    }
  }

  found.keys().sorted()
}

fn index_of(weeks: [Week]) -> Index {
  var positions = Map<Pattern, Int>(), sightings = List<Sightings>(), by_week = List<List<Int>>()
  for number, week in weeks {
    by_week.push([])
    for day in week.days {
      pattern = Pattern { weekday: day.day() % 7, times: times_of(day) }
      position = positions.get_or_insert(pattern, sightings.size)
      if position == sightings.size { sightings.push(Sightings {}) }
      sightings[position].weeks.push(number)
      by_week[number].push(position)
    }
  }

  estimate_chances(positions, edit sightings)
  var whole_weeks = Map<List<Int>, Int>()
  for days in by_week { whole_weeks.get_or_insert(days, 0) += 1 }
  Index { sightings, by_week, whole_weeks }
}

// A day's chance is how often its times turn up on the other days of the week. Its own weekday is
// left out, or a week that was copied to everyone would look ordinary.
fn estimate_chances(positions: Map<Pattern, Int>, edit sightings: List<Sightings>) {
  var with_times = Map<List<Int>, Int>(), on_weekday = [0; 7]
  for pattern, position in positions {
    with_times.get_or_insert(pattern.times, 0) += sightings[position].weeks.size
    on_weekday[pattern.weekday] += sightings[position].weeks.size
  }

  for pattern, position in positions {
    elsewhere = (with_times.get(pattern.times) else 0) - sightings[position].weeks.size
    other_days = on_weekday.sum() - on_weekday[pattern.weekday]
    sightings[position].chance = F64(elsewhere + 1) / F64(other_days + 1)
  }
}
