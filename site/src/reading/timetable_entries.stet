// Reads the timetable that the auditor types in.
import time
import ../shifts/clock { Day, Weekday, date_of, minutes_a_day, time_text }
import ../shifts/timetable { Bell, Grace, Timetable }
import ./stamps { read_time }

pub data Entries {
  start_bells: List<Text>,
  finish_bells: List<Text>,
  grace: Text,
  rest_days: Set<Weekday>,
  holidays: List<Text>,
}

pub data BadEntry { reason: Text }

// Each list comes out in order, with nothing in it twice.
pub fn read_timetable(entries: Entries) -> Timetable {
  Timetable {
    start_bells: Set.of(entries.start_bells.map(read_bell)).keys().sorted(),
    finish_bells: Set.of(entries.finish_bells.map(read_bell)).keys().sorted(),
    grace: read_grace(entries.grace),
    rest_days: Weekday.all.filter(day => entries.rest_days.has(day)),
    holidays: Set.of(entries.holidays.map(read_holiday)).keys().sorted(),
  }
}

// 24:00 and 00:00 are the same bell.
fn read_bell(text: Text) -> Bell {
  minutes = read_time(text.trim())
    else fail BadEntry { reason: "“{text}” isn't a time of day. Write a bell as 08:00 or 17:30." }
  minutes % minutes_a_day
}

fn read_grace(text: Str) -> Grace {
  refusal = BadEntry { reason: "The grace has to be a whole number of minutes, from 0 to 60." }
  Grace.of(text.trim().to_int() else fail refusal) else fail refusal
}

// The year has to come first, since 10/11/2026 could be in either of two months.
fn read_holiday(text: Text) -> Day {
  date = time.Date.parse(text.trim()) else fail BadEntry {
    reason: "“{text}” isn't a date that exists, written as year, month and day. Write a holiday as 2026-11-10.",
  }

  date.day_number()
}

pub fn entries_of(given: Timetable) -> Entries {
  Entries {
    start_bells: given.start_bells.map(bell => time_text(bell)),
    finish_bells: given.finish_bells.map(bell => time_text(bell)),
    grace: "{given.grace}",
    rest_days: Set.of(given.rest_days),
    holidays: given.holidays.map(day => "{date_of(day)}"),
  }
}
