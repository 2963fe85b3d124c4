import ../shifts/clock { Day, Minute }
import ../shifts/punch { Direction }

// A time as its row gives it, before any is taken for the next morning's.
pub data Written {
  column: Size,
  direction: Direction,
  at: Minute,
  // For 24:00, this is the date that it ends.
  date: Day,
  // Its cell has a date, or it's under a further one, such as an Out Date.
  is_dated: Bool,
}
