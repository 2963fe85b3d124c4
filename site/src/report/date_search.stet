// The dates in a table's search, which views/dated_table.stet applies to its rows.
import time
import ../shifts/clock { Day, Weekday, date_of, week_of }

pub type DateSearch {
  weekdays: List<Weekday> = [],
  // Each is a day of the month and a month.
  dates: List<(Int, Int)> = [],
  // The words that named those.
  pub readonly words: Text = "",
}

// Reads each "Wed" and "18 Nov" in a search, and leaves its other words to the table.
pub fn dates_in(search: Str) -> DateSearch {
  var found = DateSearch {}
  words = search.words().list()
  for i, word in words {
    if Weekday.all.first_where(day => is_name(word, day.label)) is some(weekday) {
      found.weekdays.push(weekday)
      found.words.add("{word} ")
    }

    month = time.month_names.find_where(name => is_name(word, name)) else continue
    if words.get(i - 1)?.parse_digits(10) is some(day) and 1 <= day <= 31 {
      found.dates.push((day, month + 1))
      found.words.add("{words[i - 1]} {word} ")
    }
  }

  found
}

fn is_name(word: Str, name: Str) -> Bool {
  word.equals_no_case_ascii(name) or word.equals_no_case_ascii(name.first_bytes(3))
}

pub fn DateSearch.allows(self, day: Day) -> Bool {
  @weekdays.all(weekday => week_of(day, weekday) == day)
    and @dates.all(date => date == (date_of(day).day, date_of(day).month))
}

// Day 20,775 is Wed 18 Nov 2026.
expect dates_in(each("", "wednesday", "3101 WED 18 november", "32 Nov", "Nov 2")).allows(20_775)
expect not dates_in(each("Thu", "8 Nov", "18 Dec", "Tue 18 Nov", "Wed Thu")).allows(20_775)
expect dates_in("7 Sun 02 nov Sunil 12:00").words == "Sun 02 nov "
