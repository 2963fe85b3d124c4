// What each column holds below the headings, for the auditor to check the layout against.
import ./layout { Layout }
import ./source { Source }
import ./stamps

const examples_shown = 3

// Each column's first filled cells, however far down they are.
pub fn examples_of(source: Source, layout: Layout) -> List<List<Text>> {
  var examples = List.filled(layout.roles.size, List<Text>())
  for line in source.lines[layout.heading_lines..] {
    if examples.all(found => found.size == examples_shown) { break }
    cells = source.cells(line) else continue
    for column, cell in cells.first_items(examples.size) {
      if examples[column].size < examples_shown and not stamps.is_placeholder(cell) {
        examples[column].push(cell)
      }
    }
  }

  examples
}

// For each column, how many times go unread because it's ignored. 00:00 isn't counted, since many
// exports fill an empty cell with it.
pub fn count_ignored_times(source: Source, layout: Layout) -> List<Int> {
  claim result.size == layout.roles.size
  claim every column in 0..result.size {
    result[column]
      == if layout.roles[column] == :ignored {
        source.lines[layout.heading_lines..].count(line => has_time_in(column, line, source))
      } else {
        0
      }
  }

  var counts = List.filled(layout.roles.size, 0)
  if not layout.roles.has(:ignored) { return counts }
  for line in source.lines[layout.heading_lines..] {
    cells = source.cells(line) else continue
    for column in 0..min(cells.size, counts.size) {
      if layout.roles[column] == :ignored
          and stamps.time_in(cells[column]) is some(time)
          and time != 0 {
        counts[column] += 1
      }
    }
  }

  counts
}

spec fn has_time_in(column: Int, line: Str, source: Source) -> Bool {
  cells = source.cells(line) else return false
  cell = cells.get(column) else return false
  stamps.read_time(stamps.split(cell).time) is some(1..=1440)
}
