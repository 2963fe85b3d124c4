// A first guess at an export's layout. The page shows it, and the auditor can correct it.
import random
import ../shifts/clock { Day }
import ../shifts/punch { Direction }
import ./layout { Layout, Role, WordMeaning }
import ./source { Source }
import ./stamps { DateOrder }

const most_heading_lines = 30
const sampled_rows = 500
const most_direction_words = 12

const badge_words: List<Text> = ["badge", "card"]

const worker_words: List<Text> = [
  "userid", "empid", "enno", "employee", "emp", "worker", "user", "pin", "ac",
]

const id_words: List<Text> = worker_words + ["id"]
const number_words: List<Text> = ["id", "no", "num", "number", "code"]

const direction_headings: List<Text> = [
  "direction", "state", "status", "type", "checktype", "event", "punch", "inout",
]

const arrival_words: List<Text> = [
  "in", "i", "arrival", "arrive", "entry", "checkin", "clockin", "timein", "intime",
]

const departure_words: List<Text> = [
  "out", "o", "departure", "depart", "exit", "checkout", "clockout", "timeout", "outtime",
]

const end_words: List<Text> = ["end", "finish"]

// A column with one of these words has times that nobody punched, such as the timetable's.
const computed_words: List<Text> = [
  "scheduled", "schedule", "sched", "planned", "shift", "late", "early", "total", "hours",
  "duration",
]

// The words of a column's heading, and a sample of its filled cells.
data Column { words: List<Text>, cells: List<Text> }

fn Column.says(self, any_of: [Text]) -> Bool { @words.any(word => any_of.has(word)) }

fn Column.is_mostly(self, fits: fn(Text) -> Bool) -> Bool { 2 * @cells.count(fits) > @cells.size }

// True of "Employee No" above numbers, but not of "Employee Grade", or "Employee" above names.
fn Column.is_number_of(self, owners: [Text]) -> Bool {
  @says(owners)
    and @words.all(word => owners.has(word) or number_words.has(word))
    and @is_mostly(cell => cell.bytes.any(byte => byte.is_digit()))
}

pub fn guess_layout(source: Source) -> Layout {
  heading_lines = count_heading_lines(source)
  columns = sample_columns(source, heading_lines)
  roles = guess_roles(columns)
  dates = columns.flat_map(column => column.cells.filter(cell => has_date(cell)))
  var guessed = Layout { heading_lines, roles, date_order: guess_date_order(dates) }
  guessed.words = guess_words(source, guessed)

  // A row that says in or out is one punch, so another time may be when it was uploaded.
  if guessed.words.any((_, meaning) => meaning != :unknown)
      and roles.find(:time) is some(leftmost) {
    for edit role in guessed.roles[leftmost + 1..] {
      if role == :time { role = :ignored }
    }
  }

  guessed
}

// Lists the words in the direction column, each with its likely meaning.
pub fn guess_words(source: Source, layout: Layout) -> Map<Text, WordMeaning> {
  var meanings = Map<Text, WordMeaning>()
  for line in source.lines[layout.heading_lines..] {
    cells = source.cells(line) else continue
    word = layout.cell(cells, :direction) else continue
    if word.is_empty() or meanings.has(word) { continue }

    // A word that's left out has no direction, so only those that aren't known may be.
    meaning = direction_named(words_in(word))
    if meaning != :unknown or meanings.size < most_direction_words { meanings[word] = meaning }
  }

  // Most clocks that use codes have 0 for in and 1 for out.
  if meanings.has("0") and meanings.has("1") {
    meanings["0"] = :arrival
    meanings["1"] = :departure
  }

  meanings
}

// A report's title may come before the headings, and some exports have neither.
fn count_heading_lines(source: Source) -> Size {
  top = source.lines.first_items(most_heading_lines).map(line => source.cells(line) else [])
  if top.find_where(cells => is_headings(cells)) is some(position) { return position + 1 }
  top.find_where(cells => cells.any(cell => has_date(cell))) else 0
}

fn is_headings(cells: [Text]) -> Bool {
  known = badge_words
    + id_words
    + arrival_words
    + departure_words
    + ["date", "time", "timestamp", "datetime"]
  cells.count(cell => words_in(cell).any(word => known.has(word))) >= 2
    and not cells.any(cell => has_date(cell))
}

fn sample_columns(source: Source, heading_lines: Size) -> List<Column> {
  // The sample is scattered, since every thirtieth row might have the same date.
  var rng = random.new(0)
  lines = rng.sample(source.lines[heading_lines..], sampled_rows)
  rows = lines.filter_map(line => source.cells(line))

  headings = source.headings(heading_lines)
  width = max(headings.size, rows.map(row => row.size).max() else 0)
  List.filled_by(width, i => Column {
    words: words_in(headings.get(i) else ""),
    cells: rows
      .filter(row => i < row.size and not stamps.is_placeholder(row[i]))
      .map(row => row[i]),
  })
}

fn guess_roles(columns: [Column]) -> List<Role> {
  var roles = columns.map(role_by_itself)

  // "Start" and "End" are punches only if there are no others, since they may be a break's.
  if roles.count(role => role.has_time) == 2 {
    for i, column in columns {
      if roles[i] == :time and column.says(["start"]) { roles[i] = :arrival }
      if roles[i] == :time and column.says(end_words) { roles[i] = :departure }
    }
  }

  // A time takes the nearest date on its left, and an arrival mustn't take the departure's.
  for i, column in columns {
    if roles[i] == :date
        and roles[..i].has(:date)
        and (column.says(departure_words) or column.says(end_words))
        and roles[i + 1..].first_where(role => role.has_time or role == :date) == :arrival {
      roles[i] = :ignored
    }
  }

  // With a row for each day, any other times are totals, and a status is "Present" or the like.
  if roles.has(:arrival) or roles.has(:departure) {
    for edit role in roles {
      if role is :time | :direction { role = :ignored }
    }
  } else if not roles.has(:direction) {
    assign(edit roles, :direction, i => columns[i].says(direction_headings + ["out"]))
  }

  // A row, a department or a clock may have an ID too, so the plainest headings come first.
  assign(edit roles, :badge, i => columns[i].is_number_of(badge_words))
  assign(edit roles, :badge, i => columns[i].is_number_of(worker_words))
  assign(edit roles, :badge, i => columns[i].says(badge_words))
  assign(edit roles, :badge, i => columns[i].says(id_words) and not columns[i].says(["name"]))

  // A column in which nothing repeats is likely to be a row number.
  assign(edit roles, :badge, i => Set.of(columns[i].cells).size < columns[i].cells.size)
  assign(edit roles, :badge, _ => true)
  roles
}

// Gives the role to the first spare column that fits, unless one has it already.
fn assign(edit roles: List<Role>, role: Role, fits: fn(Int) -> Bool) {
  for i in 0..roles.size {
    if not roles.has(role) and roles[i] == :ignored and fits(i) { roles[i] = role }
  }
}

fn role_by_itself(column: Column) -> Role {
  // A spreadsheet may write a plain date with the time 00:00.
  has_times = column.is_mostly(cell => stamps.time_in(cell) is not none)
    and column.cells.any(cell => not stamps.is_midnight(cell))

  // A second "Out" column may be used too seldom for the sample to catch it.
  is_unused = column.cells.all(cell => stamps.is_all_zeros(cell))
  if (has_times or is_unused) and column.says(computed_words) { return :ignored }
  match direction_named(column.words) {
    :arrival if has_times or is_unused => return :arrival
    :departure if has_times or is_unused => return :departure
    else => if has_times { return :time }
  }

  if column.is_mostly(cell => has_date(cell)) { return :date }
  if column.is_mostly(cell => direction_named(words_in(cell)) != :unknown)
      and not column.says(badge_words + id_words) {
    :direction
  } else {
    :ignored
  }
}

// An export covers a month, and not the first days of twelve, so the best order is the one that
// best fills a month. How many dates it reads only breaks a tie, since 31/11/26 can be read as
// 2031.
fn guess_date_order(dates: [Text]) -> DateOrder {
  best = DateOrder.all.min_by(order => {
    days = dates.filter_map(cell => stamps.read_day(stamps.split(cell).date, order))
    (-most_in_a_month(days), -days.size, (days.max() else 0) - (days.min() else 0))
  })

  best else :day_first
}

fn most_in_a_month(days: [Day]) -> Int {
  sorted = Set.of(days).keys().sorted()
  List.filled_by(sorted.size, i => sorted.partition_point(day => day < sorted[i] + 31) - i).max()
    else 0
}

fn has_date(cell: Str) -> Bool {
  DateOrder.all.any(order => stamps.read_day(stamps.split(cell).date, order) is not none)
}

fn direction_named(words: [Text]) -> Direction {
  match (words.any(word => arrival_words.has(word)), words.any(word => departure_words.has(word))) {
    (true, false) => :arrival
    (false, true) => :departure
    else => :unknown
  }
}

// "ClockIn", "clock_in" and "CLOCK IN 2" all give "clock" and "in".
fn words_in(text: Str) -> List<Text> {
  var spaced = "", previous: Char = ' '
  for letter in text.chars {
    if letter is 'A'..='Z' and previous is 'a'..='z' { spaced.push(' ') }
    spaced.push_char(if letter is 'a'..='z' | 'A'..='Z' { letter } else { ' ' })
    previous = letter
  }

  spaced.words().list().map(word => word.lower_ascii())
}
