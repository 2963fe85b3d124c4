// Months in which every time is drawn by itself, so that any weeks that match do so by chance.
import random
import ../helpers { at, sheet }
import ../report/copy_findings { copy_findings }
import ../shifts/punch { Punch }

data Factory {
  badges: Int,
  // Each punch falls evenly within this many minutes.
  scatter: Int,
  // A badge's arrivals begin at one of this many minutes from 07:30, which is its own all month.
  usual_arrivals: Int = 1,
  has_half_day: Bool = false,
  // Each date has from none to two and a half hours of overtime, for everyone.
  has_overtime: Bool = false,
}

const with_half_day = Factory { badges: 2000, scatter: 10, has_half_day: true }
const with_habits = Factory { badges: 300, scatter: 5, usual_arrivals: 26 }

// The month runs from 2 to 28 November, without Sundays.
fn draw_month(factory: Factory, edit rng: random.Rng) -> List<Punch> {
  overtime = List.filled_by(29, _ => if factory.has_overtime { 30 * rng.below(6) } else { 0 })
  var punches = List<Punch>()
  for badge in 0..factory.badges {
    usual = if factory.usual_arrivals == 1 { 20 } else { rng.below(factory.usual_arrivals) }
    for day in 2..=28 {
      if day % 7 == 1 { continue }
      finish = if factory.has_half_day and day % 7 == 0 { 1300 } else { 1700 }
      arrival = at(day, 730) + usual + rng.below(factory.scatter)
      departure = at(day, finish) + overtime[day] + rng.below(factory.scatter)
      punches.push(Punch { badge: "{badge}", at: arrival, direction: :arrival, line: 1 })
      punches.push(Punch { badge: "{badge}", at: departure, direction: :departure, line: 1 })
    }
  }

  punches
}

fn titles(punches: [Punch]) -> List<Text> {
  copy_findings(sheet(punches).weeks).map(found => found.title)
}

// Pastes one badge's week of 9 November over each of the others'.
fn paste(punches: [Punch], from: Text, onto: [Text]) -> List<Punch> {
  week = punches.filter(punch => at(9, 0) <= punch.at < at(16, 0) and punch.badge == from)
  targets = Set.of(onto)
  punches.filter(punch => not (at(9, 0) <= punch.at < at(16, 0) and targets.has(punch.badge)))
    + onto.flat_map(badge => week.map(punch => Punch { ..punch, badge }))
}

test "of twenty months with a half day or usual arrivals, at most one is said to have copies" {
  set_time_limit(5m)
  var rng = random.new(0), accused = 0
  for factory in [with_half_day, with_habits] {
    for _ in 0..10 {
      if not titles(draw_month(factory, edit rng)).is_empty() { accused += 1 }
    }
  }

  expect accused <= 1
}

test "a week that's pasted over another badge's is found, despite a half day or usual arrivals" {
  set_time_limit(120s)
  var rng = random.new(1)
  month = paste(draw_month(each(with_half_day, with_habits), edit rng), "41", ["7"])
  found = copy_findings(sheet(month).weeks)
  expect found.map(it => it.title) == ["2 badges share the week of 9 Nov"]
  expect Set.of(found[0].punches.map(punch => punch.badge)).keys().sorted() == ["41", "7"]
}

test "a week that's pasted to every badge is found, despite a half day or usual arrivals" {
  set_time_limit(120s)
  var rng = random.new(2)
  factory = each(with_half_day, with_habits)
  everyone = List.filled_by(factory.badges, badge => "{badge}")
  expect titles(paste(draw_month(factory, edit rng), "41", everyone))
    == ["{factory.badges.with_commas()} badges share the week of 9 Nov"]
}

fn draw_factory(edit rng: random.Rng) -> Factory {
  Factory {
    badges: rng.between(10, 300),
    scatter: rng.between(3, 11),
    usual_arrivals: [1, 10, 26][rng.below(3)],
    has_half_day: rng.chance(0.5),
    has_overtime: rng.chance(0.5),
  }
}

// The seed is fixed, since a rate can only be tested on many months at once.
test "about 1 honest month in 100 is said to have copies, whatever the factory is like" {
  set_time_limit(5m)
  var rng = random.new(3)
  factories = List.filled_by(300, _ => draw_factory(edit rng))
  expect factories.count(factory => not titles(draw_month(factory, edit rng)).is_empty()) <= 3
}

test "a pasted week is found in any factory whose punches vary over 7 minutes or more" {
  set_time_limit(5m)
  var rng = random.new(4)
  for _ in 0..100 {
    factory = Factory { ..draw_factory(edit rng), scatter: rng.between(7, 11) }
    found = titles(paste(draw_month(factory, edit rng), "4", ["7"]))
    expect (factory, found.has("2 badges share the week of 9 Nov")) == (factory, true)
  }
}
