import ../shifts/clock { Day, Minute }
import ../shifts/punch { Direction }

// One of a row's times, from when its cell is read until it's made into a punch.
pub data RowTime {
  // What the row says. None of these changes once the cell is read.
  column: Size,
  direction: Direction,
  written: Minute,
  // For 24:00, this is the date that it ends.
  date: Day,
  // Its cell has a date, or it's under a further one, such as an Out Date.
  is_dated: Bool,
  // What it's taken for. `at` is a day later than `written` if it's on the next morning.
  at: Minute,
  is_overlapping: Bool = false,
}
