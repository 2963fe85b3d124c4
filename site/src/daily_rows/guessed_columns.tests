// Rows for a day whose columns could easily be guessed wrongly.
import test_tabs { role }
import ../page_helpers { ledger, open_rows, shifts, table_rows, titles, warnings }

with test_tabs

test "a rare row with more times than the sampled rows isn't cut short in silence" {
  set_time_limit(120s)
  var rows = List.filled_by(3000, badge => "{badge},2026-11-02,08:01,17:02")
  rows[1500] += ",18:03,22:04"
  tab = open_rows(rows)
  expect ledger(tab) == ["6,000", "2 × 3,000", "0"]
  expect warnings(tab) == ["1 line couldn't be read in full."]
  tab.click(role(:tab, "File"))
  expect table_rows(tab, ".unread", 3)
    == ["More cells than there are columns|1502|1500,2026-11-02,08:01,17:02,18:03,22:04"]
}

test "a night whose dates follow its times doesn't end the night before's shift" {
  tab = open_rows(
    ["7,22:00,2026-11-01,,", "7,22:00,2026-11-02,06:00,2026-11-03"],
    headings: "Badge,In Time,In Date,Out Time,Out Date",
  )
  expect shifts(tab) == ["7|Mon 2 Nov|22:00|06:00|Overnight|8h|3"]
}

test "a night doesn't begin on its departure's date" {
  tab = open_rows(
    ["7,2026-11-02,2026-11-03,22:00,06:00"],
    headings: "Badge,In Date,Out Date,In Time,Out Time",
  )
  expect shifts(tab) == ["7|Mon 2 Nov|22:00|06:00|Overnight|8h|2"]
}

test "a row's ID isn't taken for its badge, which would hide every long week" {
  rows = List.filled_by(7, i => "{i + 1},7,2026-11-0{i + 2},08:0{i},17:1{i}")
  tab = open_rows(rows, headings: "ID,Employee No,Date,In,Out")
  expect titles(tab) == ["1 working week over 60h", "1 stretch with no day off"]
}
