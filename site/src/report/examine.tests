import random
import ../helpers { bells, punched, sheet, with_meal, worked }
import ../shifts/timesheet { rebuild }
import ../shifts/timetable { Grace, Timetable }

fn examined(punches: [Punch], limits: Limits = Limits {}) -> List<(Text, Int)> {
  all_findings(punches, sheet(punches), limits, Timetable {})
    .map(found => (found.title, Int(found.punches.size)))
}

test "badges that repeat their own weeks make one finding, which has each punch once" {
  var punches = List<Punch>()
  for monday in [2, 9, 16] {
    for i in 0..4 {
      punches += worked("A", monday + i, 741 + i, 1701) + worked("B", monday + i, 751 + i, 1702 + i)
    }
  }

  expect examined(punches) == [
    ("Weeks repeated under the same badge", 48),
    ("Day after day, departures at exactly 17:01", 12),
  ]
}

test "a pile-up is found below whichever limit it's under, and only once" {
  // Ten badges work one day each, of 7h 57m, and an eleventh works a short day.
  punches =
    List.filled_by(10, i => worked("{i}", 2 + i, 801, 1558)).flatten() + worked("X", 2, 801, 1200)
  daily: List<(Text, Int)> = [("Departures pile up just below 8h", 20)]
  expect examined(punches) == daily
  expect examined(punches, Limits { daily_overtime: 0 }) == daily
  expect examined(punches, Limits { regular_day: 540 }) == []
  expect examined(punches, Limits { regular_day: 540, week: 510 })
    == [("Weeks pile up just below 8h 30m", 20)]
}

// Two copies of a week were altered on different days, so each matches only the original.
fn two_altered_copies(places: [(Str, Int)], original: Int) -> List<Punch> {
  var punches = List<Punch>()
  for i, (badge, monday) in places {
    for day in 0..6 {
      moved = if i != original and day / 2 == i { 1 } else { 0 }
      punches += worked(badge, monday + day, 741 + 3 * day, 1601 + 7 * day + moved)
    }
  }

  punches
}

test "both altered copies of a week are reported, whichever badge has the original" {
  punches = two_altered_copies([("A", 2), ("B", 2), ("C", 2)], each(0..3))
  found = all_findings(punches, sheet(punches), Limits {}, Timetable {})
  expect finding.badges_of(found.flat_map(it => it.punches)) == ["A", "B", "C"]
  expect Set.of(found.map(it => it.id)).size == found.size
}

test "a week that's on both sides of one finding has its punches listed once" {
  punches = two_altered_copies([("A", 2), ("A", 9), ("A", 16)], each(0..3))
  expect examined(punches) == [("Weeks repeated under the same badge", 12 + 8 + 8)]
}

test "in any mix of lone punches, the summary counts just the sorts that there are" {
  (same_times, arrivals, departures) = (each(0..3), each(0..3), each(0..3))
  punches = List.filled_by(same_times, i => punched("S{i}", :in_and_out, 2, 1203))
    + List.filled_by(arrivals, i => punched("A{i}", :arrival, 2, 801))
    + List.filled_by(departures, i => punched("D{i}", :departure, 2, 1702))
  found = all_findings(punches, sheet(punches), Limits {}, Timetable {})
  expect found.size == min(punches.size, 1)

  sorts: List<Text> = [
    [
      "",
      "1 punch with the same time in and out",
      "2 punches with the same time in and out",
    ][same_times],
    ["", "1 arrival with no departure", "2 arrivals with no departure"][arrivals],
    ["", "1 departure with no arrival", "2 departures with no arrival"][departures],
  ]
  for it in found {
    expect it.summary.cut('.').0.replace(", and ", ", ")
      == "The file has {sorts.filter(sort => sort != "").join(", ")}"
  }
}

// Returns each finding's title, and the amounts of any cases that it has.
fn checked(punches: [Punch], timetable: Timetable) -> List<Text> {
  all_findings(punches, rebuild(punches, with_meal, timetable), with_meal, timetable).map(found => {
    :cases(_, cases) = found.evidence else return found.title
    "{found.title}: {cases.map(case => case.amount_text).join(", ")}"
  })
}

test "a day that's over the limit only with its waiting has a finding of its own" {
  punches = worked("7", 2, 750, 1905) + worked("7", 3, 750, 1920) + worked("7", 4, 800, 1900)
  expect checked(punches, Timetable {}) == ["2 working days over 10h: 10h 30m, 10h 15m"]
  expect checked(punches, bells)
    == ["1 working day over 10h: 10h 20m", "1 working day over 10h only if waiting counts: 10h 15m"]
}

test "a week that's over the limit only with its waiting has a finding of its own" {
  punches = List.filled_by(6, i => worked("7", 2 + i, 751 + i, 1901 + i)).flatten()
  expect checked(punches, bells) == [
    "6 working days over 10h only if waiting counts: {List.filled(6, "10h 10m").join(", ")}",
    "1 working week over 60h only if waiting counts: 61h",
  ]
}

// Ten badges arrive a minute apart from 07:45, and leave in the same order.
fn queue(day: Int, first_out: Int) -> List<Punch> {
  List.filled_by(10, i => worked("{i + 1}", day, 745 + i, first_out + i)).flatten()
}

fn titles_of(punches: [Punch], timetable: Timetable) -> List<Text> {
  checked(punches, timetable).map(text => text.cut(':').0)
}

test "a pile-up that the queue for the clock hides is found from the bell" {
  expect titles_of(queue(2, 1851), Timetable {}) == ["10 working days over 10h"]
  expect titles_of(queue(2, 1851), bells) == [
    "Departures pile up just below 10h, counted from the bell",
    "10 working days over 10h only if waiting counts",
  ]
}

test "days that end on the limit because their waiting came off aren't a pile-up" {
  expect rebuild(queue(2, 1901), with_meal, bells).days.all(day => day.minutes == 600)
  expect titles_of(queue(2, 1901), bells) == ["10 working days over 10h only if waiting counts"]
}

test "a pile-up with waiting left in is reported once, whatever the timetable" {
  expect titles_of(queue(2, 1841), each(Timetable {}, bells))
    == ["Departures pile up just below 10h"]

  // Counted from the bell, there's a pile here too.
  on_time = List.filled_by(10, i => worked("{i}", 2, 759, 1852 + i / 2)).flatten()
  expect titles_of(on_time, bells) == ["Departures pile up just below 10h"]
}

test "each limit gets its own second look for a pile-up, counted from the bell" {
  punches = queue(2, 1841) + queue(3, 1651)
  limits = Limits { ..with_meal, week: 17 * 60 + 50 }
  found = pileup_findings(rebuild(punches, limits, bells), limits)
  expect found.map(it => (it.title, Int(it.punches.size))) == [
    ("Departures pile up just below 10h", 20),
    ("Departures pile up just below 8h, counted from the bell", 20),
    ("Weeks pile up just below 17h 50m, counted from the bell", 40),
  ]
}

// With few badges and times that are close to the bells, there's often a pile of either sort.
test "a timetable hides no long day, long week or pile-up, and changes no other finding" (
  seed: u32,
  grace: Grace,
) {
  var rng = random.new(seed), punches = List<Punch>()
  (first_in, first_out) = (rng.between(730, 750), [1640, 1840][rng.below(2)] + rng.below(25))
  for badge in 0..12 {
    for day in 2..4 {
      punches += worked("{badge}", day, first_in + rng.below(6), first_out + rng.below(6))
    }
  }

  limits = Limits { ..with_meal, week: u16([16 * 60, 20 * 60][rng.below(2)]) }
  timetable = Timetable { ..bells, grace }
  without = all_findings(punches, rebuild(punches, limits, Timetable {}), limits, Timetable {})
  timed = all_findings(punches, rebuild(punches, limits, timetable), limits, timetable)
  for found in without {
    same = timed.filter(it => it.id == found.id or it.id == "{found.id}-with-waiting")
    kept = same.flat_map(it => it.punches)
    expect kept.size == found.punches.size and Set.of(kept) == Set.of(found.punches)
    if not found.id.starts_with("long-") { expect same.map(it => it.summary) == [found.summary] }
  }
}
