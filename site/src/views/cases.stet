// The cases of a broken limit, which lead back to the file's own lines.
import fields
import extra/data_table { Query, column }
import ../report/finding { Case }
import ../shifts/clock { day_text }
import ../shifts/punch { Punch }
import ./badge_timeline { BadgeLink }
import ./punch_tables { SourceRows }

data CaseRow {
  position: Int,
  badge: Text,
  first: Int,
  period: Text,
  amount: Int,
  amount_text: Text,
}

CaseRow is fields.Fields

fn period_of(case: Case) -> Text {
  if case.first == case.last {
    day_text(case.first)
  } else {
    "{day_text(case.first)} to {day_text(case.last)}"
  }
}

fn case_row(position: Int, case: Case) -> CaseRow {
  CaseRow {
    position,
    badge: case.badge,
    first: case.first,
    period: period_of(case),
    amount: case.amount,
    amount_text: case.amount_text,
  }
}

// Lists a limit's cases, above the source rows of all of them or of the one that's picked.
pub view Cases(heading: Str, cases: List<Case>, punches: List<Punch>) {
  var query = Query { page_size: 10 }
  var picked: Case? = none
  live rows = List.filled_by(cases.size, i => case_row(i, cases[i]))
  live columns = [
    column("badge", "Badge"),
    column("first", "When"),
    column("amount", heading),
    data_table.actions_column("Rows", 120),
  ]
  live table =
    data_table.table(@rows, row => "{row.position}", @columns, @query, on.query: @query = value)

  fn pick(position: Int) {
    @picked = cases[position]
    Window.focus("source-rows")
  }

  <section class="stack cases">
    <h3>"Cases"</h3>
    <data_table.Table table={@table} label="Cases">
      view cell(row, field) {
        match field {
          "badge" => <BadgeLink badge={row.badge}/>
          "first" => "{row.period}"
          "amount" => "{row.amount_text}"
          else => <button
            class="link"
            aria-label="Show rows of {row.badge}, {row.period}"
            on.click={pick(row.position)}
          >
            "Show rows"
          </button>
        }
      }
    </data_table.Table>
    <data_table.Footer table={@table} label="Pages of cases"/>
  </section>

  // A change of limits may have done away with the case that was picked.
  if @picked is some(case) and cases.has(case) {
    <SourceRows punches={case.punches} title="Source rows of {case.badge}, {period_of(case)}"/>
    <p><button on.click={@picked = none}>"Show the rows of every case"</button></p>
  } else {
    <SourceRows punches={punches}/>
  }
}
