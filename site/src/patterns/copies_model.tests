// Compares the search for copies with a plain one, which tries every pair of weeks.
import random
import ../helpers { worked }
import ../shifts/clock { Weekday }
import ../shifts/limits { Limits }
import ../shifts/punch { Punch }
import ../shifts/timesheet { rebuild }
import ../shifts/timetable { Timetable }
import ../shifts/workdays { Week, Workday }
import ./copies { copied_weeks }

type Stint =
  | off
  | by_day(late: Int)
  | with_lunch(back: Int)
  | by_night(late: Int)
  | twice(late: Int)

// The less scatter there is, the more days match by chance.
fn draw_stint(scatter: Int, edit rng: random.Rng) -> Stint {
  minutes = rng.below(1 + rng.below(scatter))
  match rng.below(10) {
    0 | 1 => :off
    2 => :with_lunch(minutes)
    3 => :by_night(minutes)
    4 => :twice(minutes)
    else => :by_day(minutes)
  }
}

fn punches_for(stint: Stint, badge: Str, day: Int) -> List<Punch> {
  match stint {
    :off => []
    :by_day(late) => worked(badge, day, 800, 1700 + late)
    :with_lunch(back) => worked(badge, day, 800, 1200) + worked(badge, day, 1300 + back, 1700)
    :by_night(late) => worked(badge, day, 1800 + late, 100)
    :twice(late) => worked(badge, day, 500, 900) + worked(badge, day, 1800, 2200 + late)
  }
}

// About half of the weeks are copies of another, with up to three days changed. A copy may be
// copied in turn, and may come before its original.
fn draw_month(edit rng: random.Rng) -> List<Punch> {
  scatter = [1, 3, 10, 60][rng.below(4)]
  var weeks = List<List<Stint>>()
  for _ in 0..rng.between(2, 15) {
    var week = List.filled_by(7, _ => draw_stint(scatter, edit rng))
    if rng.chance(0.5) and rng.choice(weeks) is some(original) {
      for day in rng.sample([0, 1, 2, 3, 4, 5, 6], rng.between(4, 7)) { week[day] = original[day] }
    }

    weeks.push(week)
  }

  rng.shuffle(edit weeks)
  var punches = List<Punch>()
  for i, week in weeks {
    for day, stint in week {
      punches += punches_for(stint, "{i / 3}", 2 + 7 * (i % 3) + day)
    }
  }

  punches
}

fn weekday(day: Workday) -> Int { day.start / 1440 % 7 }

fn times(day: Workday) -> List<Int> {
  day.punches().map(punch => punch.at - day.start / 1440 * 1440)
}

// How often a day's times turn up on other weekdays.
fn chance_of(day: Workday, all: [Workday]) -> F64 {
  others = all.filter(other => weekday(other) != weekday(day))
  F64(others.count(other => times(other) == times(day)) + 1) / F64(others.size + 1)
}

// How often a day's punch turns up on its date, in days that aren't wholly the same.
fn on_date(day: Workday, time: Int, all: [Workday]) -> F64 {
  date = all.filter(other => other.start / 1440 == day.start / 1440)
  others = date.filter(other => times(other) != times(day))
  F64(others.flat_map(times).count(other => other == time)) / F64(date.size)
}

// How often it turns up on its badge's other weekdays.
fn for_badge(day: Workday, time: Int, all: [Workday]) -> F64 {
  others = all.filter(other => other.badge == day.badge and weekday(other) != weekday(day))
  F64(others.flat_map(times).count(other => other == time)) / F64(max(1, others.size))
}

fn pattern(day: Workday) -> (Int, List<Int>) { (weekday(day), times(day)) }

fn factorial(n: Int) -> Int {
  if n == 0 { 1 } else { n * factorial(n - 1) }
}

// The chance of a match by README.md's estimate. `shared` are the left week's matching days.
fn chance_of_match(left: Week, right: Week, shared: [Workday], weeks: [Week]) -> F64 {
  all = weeks.flat_map(week => week.days)
  size = min(left.days.size, right.days.size)
  var in_file = 1.0
  var chance = F64(factorial(size) / factorial(shared.size) / factorial(size - shared.size))
  for i, day in shared {
    twin = right.days.first_where(other => pattern(other) == pattern(day)) else panic("no twin")
    var usual = 1.0
    for time in times(day) {
      habit = if i == 0 { 0.0 } else { for_badge(day, time, all) + for_badge(twin, time, all) }
      usual *= max(habit, on_date(day, time, all) + on_date(twin, time, all)) / 2.0
    }

    in_file *= chance_of(day, all)
    chance *= max(chance_of(day, all), usual)
  }

  same = weeks.filter(week => week.days.map(pattern) == left.days.map(pattern))
  if same.size > 2 and same.has(right) { chance *= min(1.0, F64(weeks.size) * chance) }
  max(in_file, chance)
}

fn name(week: Week) -> Text { "{week.badge}/{week.start}" }

data Match { left: Text, right: Text, days: Int }

fn all_matches(weeks: [Week]) -> List<Match> {
  var found = List<Match>()
  for left in weeks {
    for right in weeks.filter(week => week != left) {
      shared = left.days.filter(day => {
        right.days.any(other => weekday(other) == weekday(day) and times(other) == times(day))
      })

      if shared.size < 4 { continue }

      chance = chance_of_match(left, right, shared, weeks)
      if chance <= 0.01 / F64(weeks.size * (weeks.size - 1) / 2) {
        found.push(Match { left: name(left), right: name(right), days: shared.size })
      }
    }
  }

  found
}

test "the search shows just the weeks that a search of all pairs finds" (
  seed: u32,
  week_start: Weekday,
) {
  set_time_limit(120s)
  var rng = random.new(seed)
  weeks = rebuild(draw_month(edit rng), Limits { week_start }, Timetable {}).weeks
  matches = all_matches(weeks)
  groups = copied_weeks(weeks).map(group => {
    group.map(pair => Match {
      left: name(pair.left),
      right: name(pair.right),
      days: pair.days.size,
    })
  })

  shown = groups.flatten()
  expect shown.filter(pair => not matches.has(pair)) == []
  expect Set.of(shown.flat_map(pair => [pair.left, pair.right]))
    == Set.of(matches.map(pair => pair.left))

  // A group is one week beside its copies, and no week is given as a copy twice.
  expect groups.all(group => group.all(pair => pair.left == group[0].left))
  expect Set.of(groups.map(group => group[0].left)).size == groups.size
  expect Set.of(shown.map(pair => pair.right)).size == shown.size
  if groups.first() is some(group) {
    expect group == matches.filter(pair => pair.left == matches[0].left)
  }
}
