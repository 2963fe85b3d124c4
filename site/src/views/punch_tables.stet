// Between them, these two tables hold every punch.
import fields
import time
import extra/data_table { DataTable, Query, column }
import ../audit
import ../report/date_search { dates_in }
import ../shifts/clock { date_of, day_of, day_text, length_text, time_text }
import ../shifts/pairing { Shift, Unpaired }
import ./badge_card { BadgeLink }

data ShiftRow {
  id: Int,
  badge: Text,
  date: time.Date,
  date_words: Text,
  arrival: Text,
  departure: Text,
  minutes: Int,
  kind: Text,
  lines: Text,
}

ShiftRow is fields.Fields

fn shift_row(id: Int, shift: Shift, date_words: Str) -> ShiftRow {
  (arrival, departure) = (shift.arrival, shift.departure)
  ShiftRow {
    id,
    badge: arrival.badge,
    date: date_of(day_of(arrival.at)),
    date_words,
    arrival: time_text(arrival.at),
    departure: time_text(departure.at),
    minutes: shift.minutes(),
    kind: if day_of(departure.at) > day_of(arrival.at) { "Overnight" } else { "Same day" },
    lines: if arrival.line == departure.line {
      "{arrival.line}"
    } else {
      "{arrival.line}, {departure.line}"
    },
  }
}

pub view ShiftTable() {
  var query = Query {}
  live asked = dates_in(@query.search)
  live shifts = audit.sheet.pairing.shifts.filter(shift => @asked.allows(day_of(shift.arrival.at)))
  live rows = List.filled_by(@shifts.size, i => shift_row(i, @shifts[i], @asked.words))
  live columns = [
    column("badge", "Badge"),
    column("date", "Date", also_shows: ["date_words"]),
    column("arrival", "In"),
    column("departure", "Out"),
    column("kind", "Kind", filter: true),
    column("minutes", "Length", searchable: false),
    column("lines", "Lines in the file", sortable: false, numeric: true, searchable: false),
  ]
  live table =
    data_table.table(@rows, row => "{row.id}", @columns, @query, on.query: @query = value)

  <section class="panel stack">
    <p class="muted">
      "A shift is an arrival and the departure that comes straight after it, so a day with a punched lunch has two. Overlapping times are passed over."
    </p>
    <DataTable table={@table} label="Shifts" empty="No arrival could be paired with a departure.">
      view cell(row, field) {
        match field {
          "badge" => <BadgeLink badge={row.badge}/>
          "date" => "{day_text(row.date.day_number())}"
          "minutes" => "{length_text(row.minutes)}"
          else => "{@table.cell_text(row, field)}"
        }
      }
    </DataTable>
  </section>
}

data UnpairedRow {
  id: Int,
  badge: Text,
  date: time.Date,
  date_words: Text,
  punch: Text,
  reason: Text,
  line: Int,
  text: Text,
}

UnpairedRow is fields.Fields

fn unpaired_row(id: Int, lone: Unpaired, date_words: Str) -> UnpairedRow {
  punch = lone.punch

  // An overlap lists both an arrival and a departure, and its reason doesn't say which is which.
  direction = if lone.reason == :overlapping { " {punch.direction.label}" } else { "" }
  UnpairedRow {
    id,
    badge: punch.badge,
    date: date_of(day_of(punch.at)),
    date_words,
    punch: "{time_text(punch.at)}{direction}",
    reason: lone.reason.label,
    line: punch.line,
    text: audit.quote(punch.line),
  }
}

pub view UnpairedTable() {
  var query = Query {}
  live asked = dates_in(@query.search)
  live lone = audit.sheet.pairing.unpaired.filter(it => @asked.allows(day_of(it.punch.at)))
  live rows = List.filled_by(@lone.size, i => unpaired_row(i, @lone[i], @asked.words))
  live columns = [
    column("badge", "Badge"),
    column("date", "Date", also_shows: ["date_words"]),
    column("punch", "Time"),
    column("reason", "Reason", filter: true),
    column("line", "Line"),
    column("text", "As written in the file", sortable: false),
  ]
  live table =
    data_table.table(@rows, row => "{row.id}", @columns, @query, on.query: @query = value)

  <section class="panel stack">
    <p class="muted">
      "These punches have no partner, and none is made up for them. They add no hours, so the real totals may be higher."
    </p>
    <DataTable table={@table} label="Unpaired punches" empty="No punch is left unpaired.">
      view cell(row, field) {
        match field {
          "badge" => <BadgeLink badge={row.badge}/>
          "date" => "{day_text(row.date.day_number())}"
          "line" => "{row.line}"
          "text" => <samp>{row.text}</samp>
          else => "{@table.cell_text(row, field)}"
        }
      }
    </DataTable>
  </section>
}
