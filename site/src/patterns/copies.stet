// Searches for weeks that match too closely for chance. The search only proposes: chance.stet says
// which matches are too close, and `line_up` decides whether they can be shown.
import ../shifts/workdays { Week }
import ./chance { Chance }
import ./side_by_side { SideBySide, fewest_matching_days, line_up }
import ./week_index { WeekIndex, index_of }

// Each group's weeks all match the one that's on their left. Every week that has a match is in a
// group, and none is on the right twice.
pub fn copied_weeks(weeks: [Week]) -> List<List<SideBySide>> {
  index = index_of(weeks)
  var chance = Chance(weeks, index)
  var groups = Groups { is_grouped: List.filled(weeks.size, false) }
  for week in 0..weeks.size {
    if groups.is_grouped[week] or chance.explains_any_match_of(week) { continue }

    // An earlier week that's in no group has been searched for, and matches nothing.
    others = candidates(week, index, other => other > week or groups.is_grouped[other])
    groups.add(week, others.filter(other => not chance.explains(week, other)), weeks)
  }

  groups.by_left.values()
}

// Any four of a week's days include one that isn't among its three commonest. Leaving those three
// out keeps the search quick where thousands of badges share a timetable.
fn candidates(week: Int, index: WeekIndex, is_wanted: fn(Int) -> Bool) -> List<Int> {
  rarest_first = index.patterns_of[week].sorted_by(pattern => index.weeks_with[pattern].size)
  var found = Set<Int>()
  for pattern in rarest_first.first_items(max(0, rarest_first.size - fewest_matching_days + 1)) {
    for other in index.weeks_with[pattern] {
      if is_wanted(other) { found.add(other) }
    }
  }

  found.keys().sorted()
}

// Each group is under the position of the week on its left.
data Groups { by_left: Map<Int, List<SideBySide>> = Map(), is_grouped: List<Bool> }

// Puts a week beside those of its `matches` that are in no group yet.
fn Groups.add(edit self, week: Int, matches: [Int], weeks: [Week]) {
  for other in matches {
    if not @is_grouped[other] { @put_beside(week, other, weeks) }
  }

  // Two copies that were altered on different days may match only their original. The second then
  // goes beside it too, though it's in a group already.
  for other in matches {
    if not @is_grouped[week] { @put_beside(other, week, weeks) }
  }
}

// Does nothing unless the two can be lined up.
fn Groups.put_beside(edit self, left: Int, right: Int, weeks: [Week]) {
  pair = line_up(weeks[left], weeks[right]) else return
  @by_left.get_or_insert(left, []).push(pair)
  @is_grouped[left] = true
  @is_grouped[right] = true
}
