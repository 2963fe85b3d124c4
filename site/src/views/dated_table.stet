// A table whose rows begin with a badge and a date, and can be searched for that date.
//
// By itself, a table looks for each word anywhere in a row, so it would find "2 Nov" in 22 Nov, or
// in any row with a 2. So it's given only the rows on the dates that are asked for. It still looks
// for the words that named those, so each row has them in `date_words`, which is never drawn.
import fields
import time
import extra/data_table { Column, Query, column }
import ../report/date_search { DateSearch, dates_in }
import ../shifts/clock { Day, date_of, day_text }
import ./badge_timeline { BadgeLink }

// A row has to have these fields, and a `badge`. It copies them, since nested fields make the
// table's search about a quarter slower.
pub data Dated { id: Int, date: time.Date, date_words: Text }

// `columns` are those after the badge and the date.
pub helper dated_table<T: Owned + Copy, Row: fields.Fields + Owned + Copy>(
  items: List<T>,
  day_of: fn(T) -> Day,
  row_of: fn(T, Dated) -> Row,
  id_of: fn(Row) -> Int,
  columns: List<Column>,
  first_query: Query = Query {},
) {
  var query = first_query
  live asked = dates_in(@query.search)
  live rows = rows_asked_for(@asked, items, day_of, row_of)

  live all_columns =
    [column("badge", "Badge"), column("date", "Date", also_shows: ["date_words"])] + columns

  pub live table =
    data_table.table(@rows, row => "{id_of(row)}", @all_columns, @query, on.query: @query = value)
}

fn rows_asked_for<T, Row: Owned>(
  asked: DateSearch,
  items: [T],
  day_of: fn(T) -> Day,
  row_of: fn(T, Dated) -> Row,
) -> List<Row> {
  var rows = List<Row>()
  for item in items {
    day = day_of(item)
    if not asked.allows(day) { continue }
    rows.push(row_of(item, Dated { id: rows.size, date: date_of(day), date_words: asked.words }))
  }

  rows
}

// Draws the badge or the date, and leaves any other field to `children`.
pub view DatedCell(field: Str, badge: Str, date: time.Date, children: view()) {
  match field {
    "badge" => <BadgeLink badge={badge}/>
    "date" => "{day_text(date.day_number())}"
    else => children()
  }
}
