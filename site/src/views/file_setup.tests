import random
import test_tabs { css, role }
import ../page_helpers { column_examples, drop, ledger, open_export, shifts, table_rows, warnings }

with test_tabs

test "an export in another language can be explained to the page" {
  tab = open_export("""
    Bagian;Kartu;Waktu;Arah
    Jahit;7;02/11/2026 08:00;Masuk
    Jahit;7;02/11/2026 17:00;Keluar
    Jahit;7;rusak;Keluar
    """)

  expect warnings(tab) == [
    "1 line couldn't be read in full.",
    "In or out isn't stated for 2 punches, which can't be paired.",
  ]
  expect table_rows(tab, ".unread", 3) == ["Can't read a time|4|Jahit;7;rusak;Keluar"]
  tab.type("Column 2 holds", "Badge")
  tab.type("Column 4 holds", "In or out")
  tab.type("“Masuk” means", "In")
  tab.type("“Keluar” means", "Out")
  tab.type("Read 02/11/26 as", "Month, day, year")
  expect shifts(tab) == ["7|Wed 11 Feb|08:00|17:00|Same day|9h|2, 3"]

  tab.click("See how it was read")
  tab.type("Lines before the punches", "99")
  tab.press("enter")
  expect ledger(tab) == ["0", "2 × 0", "0"]
  tab.type("Lines before the punches", "1")
  tab.press("enter")
  expect ledger(tab) == ["2", "2 × 1", "0"]
}

test "a file with no punches says that nothing was checked, in every section" {
  tab = open_export("Dear auditor,\nplease find attached")
  for name in tab.texts(role(:tab)) {
    tab.click(role(:tab, name))
    expect tab.has_text(css(".warnings"), "nothing was checked")
  }
}

test "punches with no direction are paired only while the auditor says so" {
  tab = open_export("Badge,Time\n7,2026-11-02 22:00\n7,2026-11-03 06:00\n7,2026-11-05 22:00")
  expect ledger(tab) == ["3", "2 × 0", "3"]
  tab.click("Assume that they alternate in and out")
  expect ledger(tab) == ["3", "2 × 1", "1"]
  expect tab.has_text(css(".warnings"), "In and out were assumed for 2 punches")
  tab.click("Assume that they alternate in and out")
  expect ledger(tab) == ["3", "2 × 0", "3"]
}

test "alternation goes by the auditor's longest shift" {
  tab = open_export("Badge,Date,Time\n7,2026-11-02,06:00\n7,2026-11-03,03:00")
  tab.click("Assume that they alternate in and out")
  expect ledger(tab) == ["2", "2 × 0", "2"]
  tab.click("Set limits")
  tab.type("Longest shift, in hours", "21")
  tab.click("Apply")
  expect ledger(tab) == ["2", "2 × 1", "0"]
}

test "00:00 isn't taken for a departure until the auditor says that it is one" {
  tab = open_export("Badge,Date,In,Out\n7,2026-11-02,08:00,00:00")
  expect ledger(tab) == ["1", "2 × 0", "1"]
  expect table_rows(tab, ".unread", 3) == ["00:00 may mean no punch|2|7,2026-11-02,08:00,00:00"]
  tab.click("00:00 is a real punch at midnight")
  expect ledger(tab) == ["2", "2 × 1", "0"]
  expect tab.has_text(css(".summary"), "· 16h worked")
}

test "the same time in and out stays unpaired while alternation is assumed" {
  tab = open_export("Badge,Date,First,Last\n7,2026-11-02,17:03,17:03\n7,2026-11-03,07:51,07:51")
  tab.click("Assume that they alternate in and out")
  expect ledger(tab) == ["4", "2 × 0", "4"]
  expect warnings(tab) == ["In or out isn't stated for 4 punches, which can't be paired."]
  tab.type("Column 3 holds", "Arrival time")
  tab.type("Column 4 holds", "Departure time")
  expect ledger(tab) == ["2", "2 × 0", "2"]
  expect tab.count(css(".warnings")) == 0
}

test "with a row for each punch, none is ever both in and out" {
  tab = open_export("Badge,Date,Time,Direction\n7,2026-11-02,17:03,IN\n7,2026-11-02,17:03,OUT")
  expect ledger(tab) == ["2", "2 × 0", "2"]
  expect tab.texts(css(".settings label:last-child option")) == ["Out", "In", "Not stated"]
}

test "a file with fewer columns can replace one that has a mark" {
  tab = open_export("Badge,Date,In,Out,Total\n7,2026-11-02,08:00,17:00,9:00")
  tab.click(role(:tab, "File"))
  tab.click("These times aren't punches")
  drop(tab, "Badge,Time\n7,2026-11-02 22:00")
  expect tab.texts(css(".file-column b")) == ["Badge", "Time"]
}

test "every column's examples are its first three filled cells" {
  set_time_limit(120s)
  var rng = random.new(each(0..10))
  var text = "Badge,Date,In,Out,Note", filled = List.filled(5, List<Text>())
  for row in 0..rng.below(15) {
    if rng.chance(0.2) { text.add(["\n", "\n7,\"stray"][rng.below(2)]) }
    var cells = List<Text>()
    for i in 0..=rng.below(5) {
      is_filled = rng.chance(0.6)
      cells.push(if is_filled { "{i}:{row.zero_pad(2)}" } else { ["", " ", "--:--"][rng.below(3)] })
      if is_filled { filled[i].push(cells[i]) }
    }

    text.add("\n{cells.join(",")}")
  }

  tab = open_export(text)
  expect List.filled_by(5, i => column_examples(tab, i + 1))
    == filled.map(cells => cells.first_items(3).list())
}

test "rows above a late line of headings are listed, and can be brought in" {
  tab = open_export("""
    7,2026-11-02,08:00,IN
    7,2026-11-02,22:00,OUT
    Badge,Date,Time,State
    8,2026-11-02,08:00,IN
    8,2026-11-02,17:00,OUT
    """)
  expect warnings(tab) == ["2 lines couldn't be read in full."]
  tab.click("See how it was read")
  expect table_rows(tab, ".unread", 3) == [
    "Among the lines before the punches|1|7,2026-11-02,08:00,IN",
    "Among the lines before the punches|2|7,2026-11-02,22:00,OUT",
  ]

  tab.type("Lines before the punches", "0")
  tab.press("enter")
  expect ledger(tab) == ["4", "2 × 2", "0"]
}
