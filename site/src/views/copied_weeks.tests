import random
import test_tabs { css }
import ../helpers { november }
import ../page_helpers { open_export, open_rows, open_sample, table_rows, titles }
import ../shifts/clock { date_of, day_text }

with test_tabs

test "a copied week shows each matching punch beside its twin, and marks no other" {
  tab = open_export("""
    Badge,Date,In,Out
    7,2026-11-02,07:51,17:01
    7,2026-11-03,07:52,17:02
    7,2026-11-04,07:53,17:03
    7,2026-11-05,07:54,17:04
    7,2026-11-06,07:56,17:06
    9,2026-11-09,07:51,17:01
    9,2026-11-10,07:52,17:19
    9,2026-11-11,07:53,17:03
    9,2026-11-12,07:54,17:04
    9,2026-11-13,07:56,17:06
    """)

  expect titles(tab) == ["2 badges share the week of 2 Nov"]
  rows = table_rows(tab, ".source-rows", 3)
  expect rows.size == 8
  expect rows[2] == "Wed 07:53 In|line 4 7,2026-11-04,07:53,17:03|line 9 9,2026-11-11,07:53,17:03"
  marked = "07:51 17:01 07:53 17:03 07:54 17:04 07:56 17:06"
  expect tab.texts(css(".paper mark")).join(" ") == "{marked} {marked}"
  expect tab.texts(css(".paper + .paper p"))[1] == "Tue 10 Nov 07:52 17:19"
}

test "the sample shows each pattern that was planted, and no other" {
  tab = open_sample()
  expect tab.texts(css("nav :is([data-kind=copied], [data-kind=typed], [data-kind=trimmed]) b"))
    == [
      "3 badges share the week of 9 Nov",
      "Day after day, arrivals at exactly 08:00",
      "14 departures in one minute, at 17:00",
      "Times that keep ending in 0 or 5",
      "Departures pile up just below 10h",
    ]
  expect tab.texts(css(".paper b")) == ["№ 2303", "№ 2307"] and tab.count(css("mark")) == 2 * 6 * 4
  tab.type("Compare with", "Compare with 2311, week of 9 Nov")
  expect tab.texts(css(".paper b")) == ["№ 2303", "№ 2311"] and tab.count(css("mark")) == 2 * 5 * 4
}

test "two groups of copies in one week are two findings, and the larger comes first" {
  var rows = List<Text>()
  for (badge, later) in [(1, 20), (2, 20), (7, 0), (8, 0), (9, 0)] {
    for i in 0..5 {
      rows.push("{badge},2026-11-0{2 + i},07:{41 + 3 * i},17:{(2 + 7 * i + later).zero_pad(2)}")
    }
  }

  expect titles(open_rows(rows))
    == ["3 badges share the week of 2 Nov", "2 badges share the week of 2 Nov"]
}

const five_days: List<Text> = [
  "07:37,16:21", "07:40,16:28", "07:43,16:35", "07:46,16:42", "07:49,16:49",
]

fn week_rows(badge: Str, monday: Int) -> Text {
  List.filled_by(5, i => "{badge},2026-11-{(monday + i).zero_pad(2)},{five_days[i]}\n").join("")
}

test "a day with an unpaired punch still matches, and its card shows that punch" {
  tab = open_export("Badge,Date,In,Out\n{week_rows("7", 2)}{week_rows("8", 2)}8,2026-11-03,,21:30")
  expect titles(tab)[0] == "2 badges share the week of 2 Nov"
  expect tab.is_visible("5 matching days, highlighted")
  expect tab.texts(css(".paper b")) == ["№ 7", "№ 8"]
  expect tab.texts(css(".paper:first-child p"))[1] == "Tue 3 Nov 07:40 16:28"
  expect tab.texts(css(".paper:last-child p"))[1] == "Tue 3 Nov 07:40 16:28 21:30 unpaired"
  marked = five_days.join(",")
  expect tab.texts(css(".paper mark")).join(",") == "{marked},{marked}"
}

test "both kinds of copy are said to match shift for shift, and not in every punch" {
  tab = open_export("Badge,Date,In,Out\n{week_rows("7", 2)}{week_rows(each("7", "8"), 9)}")
  expect tab.has_text(css(".account"), "shift for shift and to the minute, on 5 days.")
  expect tab.has_text(css("article"), "working days match in every shift")
}

// Each is a row's In and Out, and the time that they leave unpaired beside any of `five_days`.
const strays: List<(Text, Text)> = [
  ("00:00:30,", "00:00"), ("05:10,05:10", "05:10"), ("07:35,", "07:35"), (",16:50", "16:50"),
  (",23:59", "23:59"),
]

test "a card has every punch of its badge on its dates, and highlights only those that match" {
  set_time_limit(120s)
  var rng = random.new(each(0..8))
  weeks = [("7", 2), [("8", 2), ("8", 9), ("7", 9)][rng.below(3)]]
  var text = "Badge,Date,In,Out\n", expected = Map<(Text, Int), List<Text>>()
  for (badge, monday) in weeks {
    text.add(week_rows(badge, monday))
    for i, times in five_days { expected[(badge, monday + i)] = [times[..5], times[6..]] }
  }

  // These go on past both ends of each week, and one badge has no card.
  for badge in ["7", "8", "9"] {
    for day in 1..=16 {
      var drawn = List.filled_by(rng.below(4), _ => strays[rng.below(strays.size)])

      // On a day off, two of them would make a shift if nothing came between.
      if drawn.size > 1 and not expected.has((badge, day)) { drawn.push(("12:00,12:00", "12:00")) }
      for (cells, time) in drawn {
        text.add("{badge},{date_of(november(day))},{cells}\n")
        expected.get_or_insert((badge, day), []).push("{time} unpaired")
      }
    }
  }

  tab = open_export(text)
  var rows = List<Text>()
  for (badge, monday) in weeks {
    for day in monday..monday + 7 {
      times = expected.get_or_insert((badge, day), ["–"]).sorted()
      rows.push("{day_text(november(day))} {times.join(" ")}")
    }
  }

  expect tab.texts(css(".paper p")) == rows
  expect tab.texts(css(".paper mark")).join(",") == (five_days + five_days).join(",")
}

test "a night's overlapping times are under the next morning's date" {
  nights = List.filled_by(4, i => "2026-11-0{i + 2},20:0{i},05:02,05:00,07:1{i}\n")
  rows = ["7", "8"].map(badge => nights.map(night => "{badge},{night}").join("")).join("")
  tab = open_export("Badge,Date,In,Out,OT In,OT Out\n{rows}")
  card = tab.texts(css(".paper:last-child p"))
  expect card[0] == "Mon 2 Nov 20:00 07:10"
  expect card[1] == "Tue 3 Nov 05:00 unpaired 05:02 unpaired 20:01 07:11"
  expect card[4] == "Fri 6 Nov 05:00 unpaired 05:02 unpaired"
  expect tab.count(css(".paper mark")) == 2 * 4 * 2
}

test "on a phone, the rows that are side by side can be read whole" {
  tail = each("", ",Finishing_and_packing_second_floor_gate_reader_0042")
  rows = (week_rows("7", 2) + week_rows("8", 2)).lines().map(row => "{row}{tail}")
  tab = open_rows(rows, headings: "Badge,Date,In,Out,Gate")
  tab.resize(390, 800)
  cells = tab.bounding_boxes(css(".source-rows td:has(samp)"))
  lines = tab.bounding_boxes(css(".source-rows samp"))
  expect lines.size == 2 * 10
  for i, line in lines {
    expect line.x + line.width <= min(cells[i].x + cells[i].width, 390.0)
    expect line.y + line.height <= cells[i].y + cells[i].height
  }
}
