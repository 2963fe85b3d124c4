// What the findings and questions may say, tried on every kind of finding.
import random
import test_tabs { BrowserTab, css, role }
import ./helpers { november, sheet }
import ./page_helpers { export_of_punches, open_export, open_finding, set_timetable, titles }
import ./report/downloads { questions_text }
import ./report/examine { all_findings }
import ./report/finding { Finding }
import ./shifts/limits { Limits }
import ./shifts/punch { Punch }
import ./shifts/timesheet { rebuild }
import ./shifts/timetable { Timetable }
import ./troubled_month { mark, troubled_month }

const caution = "a finding is a reason to ask a question. it is not proof of fraud."

const accusations: List<Text> = [
  "fraud", "proof", " prove", "falsif", "fake", "forged", "forgery", "fabricat", "tamper", "cheat",
  "illegal", "guilt", "deliberate",
]

fn accusations_in(text: Str) -> List<Text> {
  accusations.filter(word => text.lower_ascii().replace(caution, "").contains(word))
}

const stated = Timetable { start_bells: [10 * 60], rest_days: [:sunday], holidays: [november(24)] }

// A limit has one pile-up at most, so overtime has to begin earlier for one to count from the bell.
const own_limits = Limits { regular_day: 7 * 60, daily_overtime: 3 * 60, monthly_overtime: 19 * 60 }

// Has the findings with no timetable, and then those that a timetable adds.
fn findings_of(punches: [Punch]) -> List<Finding> {
  plain = all_findings(punches, sheet(punches), Limits {}, Timetable {})
  timed = all_findings(punches, rebuild(punches, own_limits, stated), own_limits, stated)
  plain + timed.filter(found => not plain.any(it => it.id == found.id))
}

fn wording(found: Finding) -> Text {
  "{found.kind.heading}\n{questions_text([], [found])}{found.other_explanation}\n{found.method}"
}

test "the troubled month has every kind of finding" {
  expect findings_of(troubled_month()).map(found => found.id) == [
    "copy-{mark}copy-20759", "repeated-weeks", "fixed-arrivals-06:00", "fixed-departures-21:00",
    "fixed-arrivals-08:11", "fixed-departures-18:08",
    "crowd-departures-12:03", "crowd-lone punches-12:03", "crowd-arrivals-12:03",
    "crowd-punches-12:03",
    "round-minutes", "pile-daily_limit", "pile-overtime_start", "pile-weekly_limit", "long-days",
    "long-weeks", "short-rests", "long-streaks", "missing-punches", "distant-punches",
    "pile-overtime_start-from-bell", "long-days-with-waiting", "long-weeks-with-waiting",
    "long-month-20758", "long-month-20758-with-waiting", "closed-days", "closed-punches",
  ]
}

test "whoever is in the file, no finding accuses, and none depends on a badge's name" (seed: u32) {
  set_time_limit(120s)
  var rng = random.new(seed)
  month = troubled_month()
  badges = finding.badges_of(month)
  absent = rng.sample(badges, rng.below(1 + rng.below(badges.size)))
  punches = month.filter(punch => not absent.has(punch.badge) and not rng.chance(0.01))
  said = findings_of(punches).map(wording)
  for text in said {
    expect accusations_in(text) == [] and not text.contains(mark)
  }

  // This would catch even a part of a badge. The new names sort as the old ones did.
  sorted = badges.sorted()
  renamed = punches.map(punch => Punch {
    ..punch,
    badge: "{100 + sorted.count(badge => badge < punch.badge)}",
  })

  expect findings_of(renamed).map(wording) == said
}

// Returns the tab, and how many findings it should have.
fn open_troubled_month(has_timetable: Bool) -> (BrowserTab, Int) {
  tab = open_export(export_of_punches(troubled_month()))
  if not has_timetable { return (tab, 19) }
  tab.click("Set limits")
  tab.type("Regular hours a day", "7")
  tab.type("Most overtime hours a day", "3")
  tab.type("Most overtime hours a month", "19")
  tab.click("Apply")
  set_timetable(tab, starts: "10:00", finishes: "", rest_day: "Sunday", holidays: "2026-11-24")
  (tab, 25)
}

test "every kind of finding shows its rows, a question and the caution" with test_tabs {
  set_time_limit(120s)
  (tab, findings) = open_troubled_month(each(false, true))
  expect titles(tab).size == findings
  for title in titles(tab) {
    open_finding(tab, title)
    expect tab.texts(css("#finding-title")) == [title]
    expect tab.has_text(css(".question"), "?") and tab.count(css(".source-rows samp")) > 0
    shown = tab.texts(css("article")).join(" ")
    expect shown.lower_ascii().contains(caution) and accusations_in(shown) == []
  }
}

test "the questions name no badge and accuse nobody, on the page or as saved" with test_tabs {
  set_time_limit(120s)
  (tab, findings) = open_troubled_month(each(false, true))
  tab.click(role(:tab, "Questions"))
  expect tab.count(css("article li")) == findings
  tab.click("Save them as text")
  for text in [tab.texts(css("article")).join(" "), tab.downloads()[0].body.utf8_lossy()] {
    expect text.contains("12 lines couldn't be read in full.") and not text.contains(mark)
    expect text.lower_ascii().contains(caution) and accusations_in(text) == []
  }
}
