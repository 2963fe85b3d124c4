// The page's state: the open file, and all that follows from it.
import storage
import widgets/toasts
import ./reading/columns { count_ignored_times }
import ./reading/guess
import ./reading/layout { Layout, Role }
import ./reading/rows { Reading, read_rows }
import ./reading/source { Source }
import ./reading/stamps { DateOrder }
import ./report/examine { all_findings }
import ./report/warnings { warnings_of }
import ./sample
import ./shifts/alternation { assume_alternation }
import ./shifts/limits { Limits }
import ./shifts/punch { Direction }
import ./shifts/timesheet { rebuild }
import ./shifts/timetable { Timetable }

pub var file: Source? = none
pub var file_layout = Layout {}
pub var assumes_alternation = false

// The ignored columns whose times the auditor says aren't punches. They're kept out of the layout,
// so that no punch can depend on them.
pub var marked_columns = Set<Int>()
tested claim @marked_columns.all(column => @file_layout.roles.get(column) == :ignored)

pub var open_badge: Text? = none

// The views start over whenever this changes.
pub var files_opened = 0

// The limits are all that's ever saved.
live saved_limits = storage.slot("limits", Limits {})
pub live chosen_limits = @saved_limits.value
pub live has_own_limits = @saved_limits.found is not none

// This outlasts a file, but isn't saved.
pub var chosen_timetable = Timetable {}

pub live reading = if @file is some(open) { read_rows(open, @file_layout) } else { Reading {} }

pub live punches = if @assumes_alternation {
  assume_alternation(@reading.punches, @chosen_limits.longest_shift)
} else {
  @reading.punches
}

pub live ignored_times: List<Int> = if @file is some(open) {
  count_ignored_times(open, @file_layout)
} else {
  []
}

pub live warnings = warnings_of(@reading, @punches, @ignored_times, @marked_columns)
pub live sheet = rebuild(@punches, @chosen_limits, @chosen_timetable)
pub live findings = all_findings(@punches, @sheet, @chosen_limits, @chosen_timetable)

// Each step above is proved by itself. These check that each is given the one before it.
tested claim @reading.punches.size == 2 * @sheet.pairing.shifts.size + @sheet.pairing.unpaired.size
tested claim @assumes_alternation or @punches == @reading.punches

pub action open_files(files: List<File>) {
  restart if running

  [chosen] = files[..] else {
    toasts.show("Open one export at a time.", kind: :error)
    return
  }

  bytes = await Files.read_bytes(chosen) else {
    toasts.show("That file couldn't be opened.", kind: :error)
    return
  }

  opened = source.from_bytes(Files.name(chosen), bytes) catch refusal {
    toasts.show(refusal.message, kind: :error, duration: 12s)
    return
  }

  begin(opened)
}

pub fn open_sample() { begin(source.from_text(sample.file_name, sample.text())) }

fn begin(take opened: Source) {
  @file_layout = guess.guess_layout(opened)
  @file = opened
  @assumes_alternation = false
  @marked_columns.clear()
  @open_badge = none
  @files_opened += 1
}

pub fn show_badge(badge: Str) { @open_badge = badge }

pub fn close_badge() { @open_badge = none }

pub fn set_limits(chosen: Limits) { @saved_limits.set(chosen) }

pub fn set_timetable(chosen: Timetable) { @chosen_timetable = chosen }

pub fn set_role(column: Int, role: Role) {
  if role != @file_layout.roles[column] { set_mark(column, false) }
  direction_column = @file_layout.roles.find(:direction)
  @file_layout.set_role(column, role)
  if @file is some(open) and @file_layout.roles.find(:direction) != direction_column {
    @file_layout.words = guess.guess_words(open, @file_layout)
  }
}

pub fn set_mark(column: Int, is_marked: Bool) {
  if is_marked { @marked_columns.add(column) } else { @marked_columns.swap_remove(column) }
}

pub fn set_meaning(word: Str, meaning: Direction) { @file_layout.words[word] = meaning }

pub fn set_alternation(is_assumed: Bool) { @assumes_alternation = is_assumed }

pub fn set_zero_is_midnight(is_midnight: Bool) { @file_layout.zero_is_midnight = is_midnight }

pub fn set_date_order(order: DateOrder) { @file_layout.date_order = order }

pub fn set_heading_lines(count: Size) {
  if @file is some(open) { @file_layout.heading_lines = min(count, open.lines.size) }
}

// Returns a line of the open file, just as it was written.
pub fn quote(line: Int) -> Text {
  if @file is some(open) { open.line(line) } else { "" }
}
