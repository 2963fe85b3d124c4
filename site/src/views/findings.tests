import test_tabs { css }
import ../page_helpers { long_week, open_export, open_finding, open_rows, table_rows, titles }

with test_tabs

test "each broken limit lists its cases, worst first" {
  tab = open_export(long_week)
  expect titles(tab) == [
    "2 working days over 10h", "1 working week over 60h", "1 rest shorter than 11h",
    "1 stretch with no day off", "1 punch with no partner", "1 departure over 20h after arriving",
  ]
  expect table_rows(tab, ".cases", 4)
    == ["7|Tue 3 Nov|14h 30m|Show rows", "7|Wed 4 Nov|11h|Show rows"]
  open_finding(tab, "1 working week over 60h")
  expect table_rows(tab, ".cases", 4) == ["7|Mon 2 Nov to Sun 8 Nov|65h 30m|Show rows"]
  open_finding(tab, "1 rest shorter than 11h")
  expect table_rows(tab, ".cases", 4) == ["7|Tue 3 Nov to Wed 4 Nov|8h 31m|Show rows"]
  open_finding(tab, "1 stretch with no day off")
  expect table_rows(tab, ".cases", 4) == ["7|Mon 2 Nov to Sun 8 Nov|7 days|Show rows"]
}

test "the shortest rest comes first, and rests of one length go by badge" {
  tab = open_rows([
    "9,2026-11-02,14:00,22:00", "9,2026-11-03,07:01,15:01",
    "8,2026-11-02,14:00,23:00", "8,2026-11-03,07:01,15:01",
    "7,2026-11-02,14:00,22:00", "7,2026-11-03,07:01,15:01",
  ])
  open_finding(tab, "3 rests shorter than 11h")
  expect table_rows(tab, ".cases", 4) == [
    "8|Mon 2 Nov to Tue 3 Nov|8h 01m|Show rows",
    "7|Mon 2 Nov to Tue 3 Nov|9h 01m|Show rows",
    "9|Mon 2 Nov to Tue 3 Nov|9h 01m|Show rows",
  ]
}

test "a finding opens onto the file's own lines, and a question" {
  tab = open_export(long_week)
  tab.click("Show rows of 7, Wed 4 Nov")
  expect table_rows(tab, ".source-rows", 5) == [
    "7|Wed 4 Nov|07:03 In|4|7,04/11/2026,07:03,18:03",
    "7|Wed 4 Nov|18:03 Out|4|7,04/11/2026,07:03,18:03",
  ]
  tab.click("Show the rows of every case")
  expect table_rows(tab, ".source-rows", 5).size == 4

  open_finding(tab, "1 punch with no partner")
  expect tab.has_text(css(".account"), "The file has 1 arrival with no departure. ")
  expect tab.has_text(css(".question"), "When a punch is missing, as on Mon 2 Nov,")
  expect table_rows(tab, ".source-rows", 5) == ["9|Mon 2 Nov|08:01 In|9|9,02/11/2026,08:01,"]
}

test "a file with no findings isn't called clean" {
  tab = open_export("Badge,Date,In,Out\n7,02/11/2026,08:01,17:01")
  expect tab.has_text(css(".empty"), "That doesn't show that the records are true.")
}

test "a finding names its worst case" {
  tab = open_export("""
    Badge,Date,In,Out
    7,02/11/2026,14:00,22:00
    7,03/11/2026,08:00,23:00
    7,04/11/2026,08:00,17:00
    7,05/11/2026,08:00,
    8,03/11/2026,08:00,
    9,03/11/2026,,17:00
    """)

  open_finding(tab, "2 rests shorter than 11h")
  expect tab.texts(css(".account")) == ["The shortest was 9h, before work began on Wed 4 Nov."]
  open_finding(tab, "3 punches with no partner")
  expect tab.has_text(css(".account"), "and 1 departure with no arrival. Tue 3 Nov has 2 of them.")
}
