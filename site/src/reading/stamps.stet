// Reads dates and times in the ways that clocks and spreadsheets write them.
import time
import ../shifts/clock { Day, minutes_a_day }

// How to read a date such as 03/11/2026. One that begins with its year is never in doubt.
pub table DateOrder | label: Str {
  day_first         | "Day, month, year"
  month_first       | "Month, day, year"
  year_first        | "Year, month, day"
}

const digits = ascii_set("0123456789")
const date_separators = ascii_set("-/., ")
const seconds_characters = ascii_set("0123456789:.")
const zone_marks = ascii_set("Z+-")
const placeholder_characters = ascii_set("-: ")

// Exports mark a missing punch with nothing at all, or with something such as --:--.
pub fn is_placeholder(cell: Str) -> Bool {
  // Such a cell is passed over in silence, so nothing that could be a time may count as one.
  claim result == every byte in cell.bytes { byte is '-' | ':' | ' ' }

  cell.bytes.all(byte => placeholder_characters.has(byte))
}

pub fn is_all_zeros(cell: Str) -> Bool { cell.bytes.all(byte => byte is '0' | ':') }

// A cell's date and its time, either of which may be empty.
pub data Stamp { date: Str, time: Str }

pub fn split(cell: Str) -> Stamp {
  (before_colon, some(_)) = cell.cut(':') else return Stamp { date: cell.trim(), time: "" }
  date = before_colon.trim_end_chars(digits)
  rest = cell.trim_prefix(date).trim()

  // A zone is dropped, since limits apply to the clock on the factory's wall. Only an ISO timestamp
  // is taken to have one, because a range such as 08:00-12:00 looks just the same.
  iso_date = date.strip_suffix("T") else return Stamp { date: date.trim(), time: rest }
  Stamp { date: iso_date, time: rest.cut_in(zone_marks).0 }
}

pub fn read_day(text: Str, order: DateOrder) -> Day? {
  parts = text.split_in(date_separators).filter(part => not part.is_empty())
  [first, second, third] = parts[..] else return none
  date = if first.size == 4 and first[0].is_digit() or order == :year_first {
    date_from(first, second, third)
  } else if not first[0].is_digit() or order == :month_first and second[0].is_digit() {
    date_from(third, first, second)
  } else {
    date_from(third, second, first)
  }

  (try date).day_number()
}

fn date_from(year: Str, month: Str, day: Str) -> time.Date? {
  if year.size != 2 and year.size != 4 { return none }
  century = if year.size == 2 { 2000 } else { 0 }
  time.Date.of(century + try year.to_int(), try read_month(month), try day.to_int())
}

fn read_month(text: Str) -> Int? {
  if text.size < 3 { return text.to_int() }
  1 + try time.month_names.find_where(name => name.lower_ascii().starts_with(text.lower_ascii()))
}

// A cell's time, whether or not a date comes before it.
pub fn time_in(cell: Str) -> Int? { read_time(split(cell).time) }

// True if a cell's time has no minutes and no seconds.
pub fn is_on_the_hour(cell: Str) -> Bool {
  (_, some(rest)) = split(cell).time.cut(':') else return false
  not rest.bytes.any(byte => byte is '1'..='9')
}

// True of 00:00 to the second, however it's written.
pub fn is_midnight(cell: Str) -> Bool { is_on_the_hour(cell) and time_in(cell) == 0 }

// Returns the minutes since midnight. Seconds are dropped, and 24:00 is the midnight that ends the
// day.
pub fn read_time(text: Str) -> Int? {
  claim if result is some(minutes) { 0 <= minutes <= minutes_a_day }

  (hour_text, some(rest)) = text.cut(':') else return none
  hour = try hour_text.to_int()
  minute = try rest.first_bytes(2).to_int()
  if rest.bytes.skip(0, digits) != 2 or not (0 <= hour <= 24 and 0 <= minute <= 59) { return none }

  suffix = rest.trim_start_chars(seconds_characters).trim().lower_ascii().replace(".", "")
  if suffix == "am" or suffix == "pm" {
    if not (1 <= hour <= 12) { return none }
    return (hour % 12 + if suffix == "pm" { 12 } else { 0 }) * 60 + minute
  }

  minutes = hour * 60 + minute
  if suffix.is_empty() and minutes <= minutes_a_day { minutes } else { none }
}
