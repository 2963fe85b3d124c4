// Times as the factory's wall clock showed them. They have no time zone and no seconds.
import time
import zone

pub const minutes_a_day = 1440

// The calendar ends at 23:59 on 31 December 9999.
pub const last_minute = 4_223_371_679

// A Minute and a Day are counted from the start of 1970.
pub type Minute = Int where 0 <= it <= last_minute
pub type Day = Int

pub table Weekday | label: Str {
  monday          | "Monday"
  tuesday         | "Tuesday"
  wednesday       | "Wednesday"
  thursday        | "Thursday"
  friday          | "Friday"
  saturday        | "Saturday"
  sunday          | "Sunday"
}

pub fn day_of(at: Minute) -> Day { at / minutes_a_day }

pub fn minute_of_day(at: Minute) -> Int { at % minutes_a_day }

// Returns the first day of the week that `day` is in. Day 0 was a Thursday.
pub fn week_of(day: Day, week_start: Weekday) -> Day {
  claim result <= day < result + 7

  day - (day + Int(Weekday.thursday) - Int(week_start)).floor_mod(7)
}

// `pattern` is a strftime pattern.
pub fn format_day(day: Day, pattern: Str) -> Text {
  zone.format(pattern, Moment.epoch() + 24h * day)
}

pub fn day_text(day: Day) -> Text { format_day(day, "%a %-d %b") }

pub fn date_of(day: Day) -> time.Date { time.date(Moment.epoch() + 24h * day) }

// Returns the first day of the calendar month that `day` is in.
pub fn month_of(day: Day) -> Day { day + 1 - date_of(day).day }

// Returns the time of day, such as 07:05, however many days the minutes add up to.
pub fn time_text(minutes: Int) -> Text {
  since_midnight = minutes.floor_mod(minutes_a_day)
  "{(since_midnight / 60).zero_pad(2)}:{(since_midnight % 60).zero_pad(2)}"
}

// Returns a length of time, such as 9h 05m.
pub fn length_text(minutes: Int) -> Text {
  if minutes % 60 == 0 { return "{(minutes / 60).with_commas()}h" }
  if minutes < 60 { return "{minutes}m" }
  "{(minutes / 60).with_commas()}h {(minutes % 60).zero_pad(2)}m"
}

// Returns a length of time as a spreadsheet reads it, such as 9:05.
pub fn hours_and_minutes(minutes: Int) -> Text { "{minutes / 60}:{(minutes % 60).zero_pad(2)}" }

expect "{date_of(day_of(last_minute))} {time_text(last_minute)}" == "9999-12-31 23:59"
expect day_text(week_of(20_761, :monday)) == "Mon 2 Nov"
expect day_text(week_of(20_761, :saturday)) == "Sat 31 Oct"
expect week_of(20_761, :wednesday) == 20_761
expect [20_758, 20_787, 20_788].map(month_of) == [20_758, 20_758, 20_788]
expect time_text(1440 + 425) == "07:05"
expect [545, 600, 45].map(length_text) == ["9h 05m", "10h", "45m"]
expect [485, 0, 1590].map(hours_and_minutes) == ["8:05", "0:00", "26:30"]
