import ../shifts/punch { Direction }
import ./stamps { DateOrder }

// What a column holds. A cell that has a time may have its own date as well.
pub table Role | label: Str       | has_time: Bool {
  ignored      | "Ignore"         | false
  badge        | "Badge"          | false
  date         | "Date"           | false
  time         | "Punch time"     | true
  direction    | "In or out"      | false
  arrival      | "Arrival time"   | true
  departure    | "Departure time" | true
}

// What the auditor may say that a word in the direction column means.
pub type WordMeaning = Direction where it != :in_and_out

pub const word_meanings: List<Direction> = [:departure, :arrival, :unknown]

// How to read an export, which may have a row for each punch or a row for each day.
pub data Layout {
  // How many lines come before the first row of punches.
  heading_lines: Size = 0,
  roles: List<Role> = [],
  date_order: DateOrder = :day_first,
  // Many exports fill an empty arrival or departure with 00:00, so by default that isn't a punch.
  zero_is_midnight: Bool = false,
  // What each word in the direction column means.
  words: Map<Text, WordMeaning> = Map(),
}

// Only one column can be the badge or the direction, so any that had the role gives it up.
pub fn Layout.set_role(edit self, column: Int, role: Role) {
  if role is :badge | :direction and @roles.find(role) is some(other) { @roles[other] = :ignored }
  @roles[column] = role
}

// If not, it has a row for each punch.
pub fn Layout.has_daily_rows(self) -> Bool {
  claim every role in @roles {
    if role.has_time {
      result == (role != :time or @roles.count(other => other.has_time) > 1)
    }
  }

  @roles.has(:arrival) or @roles.has(:departure) or @roles.count(role => role.has_time) > 1
}

// Returns the cell of the first column that has this role.
pub fn Layout.cell(self, cells: [Text], role: Role) -> Str? {
  (try cells.get(try @roles.find(role)))[..]
}
