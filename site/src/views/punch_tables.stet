// The tables of punches. Between them, Shifts and Unpaired hold every one, and source rows quote
// those of a finding or a badge.
import fields
import time
import extra/data_table { DataTable, Query, column }
import ../audit
import ../shifts/clock { day_of, length_text, time_text }
import ../shifts/pairing { Shift, Unpaired }
import ../shifts/punch { Punch }
import ./dated_table { Dated, DatedCell, dated_table }

data ShiftRow {
  id: Int,
  badge: Text,
  date: time.Date,
  date_words: Text,
  arrival: Text,
  departure: Text,
  minutes: Int,
  kind: Text,
  lines: Text,
}

ShiftRow is fields.Fields

fn shift_row(shift: Shift, dated: Dated) -> ShiftRow {
  (arrival, departure) = (shift.arrival, shift.departure)
  ShiftRow {
    id: dated.id,
    badge: arrival.badge,
    date: dated.date,
    date_words: dated.date_words,
    arrival: time_text(arrival.at),
    departure: time_text(departure.at),
    minutes: shift.minutes(),
    kind: if day_of(departure.at) > day_of(arrival.at) { "Overnight" } else { "Same day" },
    lines: if arrival.line == departure.line {
      "{arrival.line}"
    } else {
      "{arrival.line}, {departure.line}"
    },
  }
}

pub view ShiftTable() {
  live columns = [
    column("arrival", "In"),
    column("departure", "Out"),
    column("kind", "Kind", filter: true),
    column("minutes", "Length", searchable: false),
    column("lines", "Lines in the file", sortable: false, numeric: true, searchable: false),
  ]
  live dated = dated_table(
    audit.sheet.pairing.shifts,
    shift => day_of(shift.arrival.at),
    shift_row,
    row => row.id,
    @columns,
  )

  <section class="panel stack">
    <p class="muted">
      "A shift is an arrival and the departure that comes straight after it, so a day with a punched lunch has two. Overlapping times are passed over."
    </p>
    <DataTable
      table={@dated.table}
      label="Shifts"
      empty="No arrival could be paired with a departure."
    >
      view cell(row, field) {
        <DatedCell field={field} badge={row.badge} date={row.date}>
          match field {
            "minutes" => "{length_text(row.minutes)}"
            else => "{@dated.table.cell_text(row, field)}"
          }
        </DatedCell>
      }
    </DataTable>
  </section>
}

// A punch beside its line of the file. Only Unpaired gives a reason.
data PunchRow {
  id: Int,
  badge: Text,
  date: time.Date,
  date_words: Text,
  punch: Text,
  reason: Text,
  line: Int,
  text: Text,
}

PunchRow is fields.Fields

fn punch_row(punch: Punch, dated: Dated, has_direction: Bool = true, reason: Str = "") -> PunchRow {
  direction = if has_direction { " {punch.direction.label}" } else { "" }
  PunchRow {
    id: dated.id,
    badge: punch.badge,
    date: dated.date,
    date_words: dated.date_words,
    punch: "{time_text(punch.at)}{direction}",
    reason,
    line: punch.line,
    text: audit.quote(punch.line),
  }
}

view PunchCell(row: PunchRow, field: Text) {
  <DatedCell field={field} badge={row.badge} date={row.date}>
    match field {
      "punch" => "{row.punch}"
      "reason" => "{row.reason}"
      "line" => "{row.line}"
      else => <samp>{row.text}</samp>
    }
  </DatedCell>
}

// An overlap lists both an arrival and a departure, and its reason doesn't say which is which.
fn unpaired_row(lone: Unpaired, dated: Dated) -> PunchRow {
  punch_row(
    lone.punch,
    dated,
    has_direction: lone.reason == :overlapping,
    reason: lone.reason.label,
  )
}

pub view UnpairedTable() {
  live columns = [
    column("punch", "Time"),
    column("reason", "Reason", filter: true),
    column("line", "Line"),
    column("text", "As written in the file", sortable: false),
  ]
  live dated = dated_table(
    audit.sheet.pairing.unpaired,
    lone => day_of(lone.punch.at),
    unpaired_row,
    row => row.id,
    @columns,
  )

  <section class="panel stack">
    <p class="muted">
      "These punches have no partner, and none is made up for them. They add no hours, so the real totals may be higher."
    </p>
    <DataTable
      table={@dated.table}
      label="Unpaired punches"
      empty="No punch is left unpaired."
      cell={PunchCell}
    />
  </section>
}

pub view SourceRows(punches: List<Punch>, title: Str = "Source rows") {
  live columns = [
    column("punch", "Punch"),
    column("line", "Line", searchable: false),
    column("text", "As written in the file", sortable: false),
  ]
  live dated = dated_table(
    punches,
    punch => day_of(punch.at),
    (punch, given) => punch_row(punch, given),
    row => row.id,
    @columns,
    first_query: Query { page_size: 10 },
  )

  <section class="stack source-rows">
    <header class="row">
      <h3 id="source-rows" tabindex="-1">{title}</h3>
      <div class="end"><data_table.Search table={@dated.table}/></div>
    </header>
    <data_table.Table table={@dated.table} label="Source rows" cell={PunchCell}/>
    <data_table.Footer table={@dated.table} label="Pages of source rows"/>
  </section>
}
