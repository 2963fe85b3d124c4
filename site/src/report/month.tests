import random
import ../helpers
import ../shifts/timetable { Timetable }
import ../troubled_month { troubled_month }
import ./examine { all_findings }

test "a tile is marked just if one of its punches is in a pattern" {
  var rng = random.new(each(0..10))
  punches = troubled_month().filter(_ => not rng.chance(0.03))
  sheet = helpers.sheet(punches)
  findings = all_findings(punches, sheet, Limits {}, Timetable {})
  patterns = findings.filter(found => found.kind is not :over_limit | :missing)

  var marked = Set<(Text, Day)>()
  for badge, month in months_by_badge(sheet, findings, Limits {}, Timetable {}) {
    for day, tile in month.tiles {
      if tile.is_in_pattern { marked.add((badge, day)) }
    }
  }

  // None of this month's patterns has a night shift.
  expect marked
    == Set.of(patterns.flat_map(found => found.punches).map(it => (it.badge, day_of(it.at))))
}
