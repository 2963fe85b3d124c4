// What each column holds below the headings, for the auditor to check the layout against.
import ./layout { Layout }
import ./source { Source }
import ./stamps

// For each column, how many times go unread because it's ignored. 00:00 isn't counted, since many
// exports fill an empty cell with it.
pub fn count_ignored_times(source: Source, layout: Layout) -> List<Int> {
  var counts = List.filled(layout.roles.size, 0)
  if not layout.roles.has(:ignored) { return counts }
  for line in source.lines[layout.heading_lines..] {
    cells = source.cells(line) else continue
    for column in 0..min(cells.size, counts.size) {
      if layout.roles[column] == :ignored
          and stamps.time_in(cells[column]) is some(time)
          and time != 0 {
        counts[column] += 1
      }
    }
  }

  counts
}
