// The tables under a finding, which lead back to the file's own lines.
import fields
import time
import extra/data_table { Query, column }
import ../audit
import ../report/date_search { dates_in }
import ../report/finding { Case }
import ../shifts/clock { date_of, day_of, day_text, time_text }
import ../shifts/punch { Punch }
import ./badge_card { BadgeLink }

data SourceRow {
  id: Int,
  badge: Text,
  date: time.Date,
  date_words: Text,
  punch: Text,
  line: Int,
  text: Text,
}

SourceRow is fields.Fields

fn source_row(id: Int, punch: Punch, date_words: Str) -> SourceRow {
  SourceRow {
    id,
    badge: punch.badge,
    date: date_of(day_of(punch.at)),
    date_words,
    punch: "{time_text(punch.at)} {punch.direction.label}",
    line: punch.line,
    text: audit.quote(punch.line),
  }
}

pub view SourceRows(punches: List<Punch>, title: Str = "Source rows") {
  var query = Query { page_size: 10 }
  live asked = dates_in(@query.search)
  live allowed = punches.filter(punch => @asked.allows(day_of(punch.at)))
  live rows = List.filled_by(@allowed.size, i => source_row(i, @allowed[i], @asked.words))
  live columns = [
    column("badge", "Badge"),
    column("date", "Date", also_shows: ["date_words"]),
    column("punch", "Punch"),
    column("line", "Line", searchable: false),
    column("text", "As written in the file", sortable: false),
  ]
  live table =
    data_table.table(@rows, row => "{row.id}", @columns, @query, on.query: @query = value)

  <section class="stack source-rows">
    <header class="row">
      <h3 id="source-rows" tabindex="-1">{title}</h3>
      <div class="end"><data_table.Search table={@table}/></div>
    </header>
    <data_table.Table table={@table} label="Source rows">
      view cell(row, field) {
        match field {
          "badge" => <BadgeLink badge={row.badge}/>
          "date" => "{day_text(row.date.day_number())}"
          "line" => "{row.line}"
          "text" => <samp>{row.text}</samp>
          else => "{@table.cell_text(row, field)}"
        }
      }
    </data_table.Table>
    <data_table.Footer table={@table} label="Pages of source rows"/>
  </section>
}

data CaseRow {
  position: Int,
  badge: Text,
  first: Int,
  period: Text,
  amount: Int,
  amount_text: Text,
}

CaseRow is fields.Fields

fn period_of(case: Case) -> Text {
  if case.first == case.last {
    day_text(case.first)
  } else {
    "{day_text(case.first)} to {day_text(case.last)}"
  }
}

fn case_row(position: Int, case: Case) -> CaseRow {
  CaseRow {
    position,
    badge: case.badge,
    first: case.first,
    period: period_of(case),
    amount: case.amount,
    amount_text: case.amount_text,
  }
}

// Lists a limit's cases, above the source rows of all of them or of the one that's picked.
pub view Cases(heading: Str, cases: List<Case>, punches: List<Punch>) {
  var query = Query { page_size: 10 }
  var picked: Case? = none
  live rows = List.filled_by(cases.size, i => case_row(i, cases[i]))
  live columns = [
    column("badge", "Badge"),
    column("first", "When"),
    column("amount", heading),
    data_table.actions_column("Rows", 120),
  ]
  live table =
    data_table.table(@rows, row => "{row.position}", @columns, @query, on.query: @query = value)

  fn pick(position: Int) {
    @picked = cases[position]
    Window.focus("source-rows")
  }

  <section class="stack cases">
    <h3>"Cases"</h3>
    <data_table.Table table={@table} label="Cases">
      view cell(row, field) {
        match field {
          "badge" => <BadgeLink badge={row.badge}/>
          "first" => "{row.period}"
          "amount" => "{row.amount_text}"
          else => <button
            class="link"
            aria-label="Show rows of {row.badge}, {row.period}"
            on.click={pick(row.position)}
          >
            "Show rows"
          </button>
        }
      }
    </data_table.Table>
    <data_table.Footer table={@table} label="Pages of cases"/>
  </section>

  // A change of limits may have done away with the case that was picked.
  if @picked is some(case) and cases.has(case) {
    <SourceRows punches={case.punches} title="Source rows of {case.badge}, {period_of(case)}"/>
    <p><button on.click={@picked = none}>"Show the rows of every case"</button></p>
  } else {
    <SourceRows punches={punches}/>
  }
}
