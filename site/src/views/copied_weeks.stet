// Shows two matching weeks side by side, first as cards and then punch by punch.
import fields
import extra/data_table { Query, column }
import ../audit
import ../patterns/side_by_side { SideBySide }
import ../report/week_card { punches_under }
import ../shifts/clock { day_of, day_text, format_day, time_text }
import ../shifts/workdays { Week, Workday, punches_of }
import ./paper_card { CardRow, CardTime, PaperCard }

pub view CopiedWeeks(group: List<SideBySide>, children: view()) {
  var chosen = 0

  // A change of limits may have made the group smaller.
  pair = group[min(@chosen, group.size - 1)]

  <section class="stack">
    <header class="row">
      <h3>"{pair.days.size} matching days, highlighted"</h3>
      if group.size > 1 {
        <select class="end" aria-label="Compare with" value={edit @chosen}>
          for i, other in group key i {
            <option value="{i}">"Compare with {name_of(other.right)}"</option>
          }
        </select>
      }
    </header>
    <div class="pair">
      <WeekCard week={pair.left} matching={pair.days.map(it => it.left)}/>
      <WeekCard week={pair.right} matching={pair.days.map(it => it.right)}/>
    </div>
  </section>
  children()
  <MatchingRows key={@chosen} pair={pair}/>
}

fn name_of(week: Week) -> Text { "{week.badge}, week of {format_day(week.start, "%-d %b")}" }

view WeekCard(week: Week, matching: List<Workday>) {
  live rows = List.filled_by(7, i => {
    punches = punches_under(week.start + i, week, matching, audit.sheet.pairing.unpaired)
    CardRow {
      day: day_text(week.start + i),
      times: punches.map(it => CardTime { text: time_text(it.punch.at), standing: it.standing }),
    }
  })

  <PaperCard badge={week.badge} rows={@rows}/>
}

data MatchRow { id: Int, punch: Text, left_line: Int, right_line: Int }
MatchRow is fields.Fields

fn match_rows(pair: SideBySide) -> List<MatchRow> {
  left = punches_of(pair.days.map(it => it.left))
  right = punches_of(pair.days.map(it => it.right))
  List.filled_by(left.size, i => MatchRow {
    id: i,
    punch: "{format_day(day_of(left[i].at), "%a")} {time_text(left[i].at)} {left[i].direction.label}",
    left_line: left[i].line,
    right_line: right[i].line,
  })
}

view MatchingRows(pair: SideBySide) {
  live rows = match_rows(pair)
  live columns = [
    column("punch", "Punch", sortable: false),
    column("left_line", name_of(pair.left), sortable: false),
    column("right_line", name_of(pair.right), sortable: false),
  ]

  // The rows are all on one page. A list that scrolls would cut its lines, to keep them one height.
  live table = data_table.table(@rows, row => "{row.id}", @columns, Query { page_size: @rows.size })

  <section class="stack source-rows">
    <h3>"Source rows, side by side"</h3>
    <data_table.Table table={@table} label="Matching source rows" cards={false}>
      view cell(row, field) {
        match field {
          "left_line" => <Quoted line={row.left_line}/>
          "right_line" => <Quoted line={row.right_line}/>
          else => "{row.punch}"
        }
      }
    </data_table.Table>
  </section>
}

view Quoted(line: Int) {
  <small class="muted">"line {line} "</small>
  <samp>{audit.quote(line)}</samp>
}
