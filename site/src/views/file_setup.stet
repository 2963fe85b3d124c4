// Shows how the file was read, and lets the auditor correct that.
import fields
import extra/data_table { DataTable, column }
import ../audit
import ../reading/columns { examples_of }
import ../reading/layout { Role, word_meanings }
import ../reading/source { Source }
import ../reading/stamps { DateOrder }

pub view FileSetup(file: Source) {
  live heading_lines = audit.file_layout.heading_lines
  live headings = file.headings(@heading_lines)
  live examples = examples_of(file, audit.file_layout)

  <div class="stack">
    <section class="panel stack">
      <hgroup>
        <h2>"How the file was read"</h2>
        <p>
          "These are guesses, so check them. It needs a badge, a date, and either a punch time with in or out, or arrival and departure times."
        </p>
      </hgroup>
      <div class="file-columns">
        for i, role in audit.file_layout.roles key i {
          times = audit.ignored_times[i]
          is_marked = audit.marked_columns.has(i)
          <div
            class="file-column"
            class.ignored={role == :ignored}
            class.flagged={times > 0 and not is_marked}
            role="group"
            aria-labelledby="file-column-{i}"
          >
            <b id="file-column-{i}">
              if @headings.get(i) is some(heading) and heading != "" {
                {heading}
              } else {
                "Column {i + 1}"
              }
            </b>
            <select
              aria-label="Column {i + 1} holds"
              value={role}
              on.change={audit.set_role(i, value)}
            >
              for choice in Role.all { <option value={choice.name}>{choice.label}</option> }
            </select>
            for place, cell in @examples[i] key place { <samp>{cell}</samp> }
            if times > 0 {
              <p class="unread-times">"{times.with_noun("time wasn't", "times weren't")} read."</p>
              <label>
                <input type="checkbox" checked={is_marked} on.change={audit.set_mark(i, checked)}/>
                "These times aren't punches"
              </label>
            }
          </div>
        }
      </div>
      <div class="settings">
        <label>
          "Read 02/11/26 as"
          <select value={audit.file_layout.date_order} on.change={audit.set_date_order(value)}>
            for order in DateOrder.all { <option value={order.name}>{order.label}</option> }
          </select>
        </label>
        <label>
          "Lines before the punches"
          <input
            inputmode="numeric"
            value={@heading_lines}
            on.change={audit.set_heading_lines(value)}
          />
        </label>
        for word, meaning in audit.file_layout.words key word {
          <label>
            "“{word}” means"
            <select value={meaning} on.change={audit.set_meaning(word, value)}>
              for choice in word_meanings { <option value={choice.name}>{choice.label}</option> }
            </select>
          </label>
        }
      </div>
      if audit.file_layout.zero_is_midnight
          or audit.reading.unread.any(it => it.fault == :zero_time) {
        <label>
          <input
            type="checkbox"
            role="switch"
            checked={audit.file_layout.zero_is_midnight}
            on.change={audit.set_zero_is_midnight(checked)}
          />
          "00:00 is a real punch at midnight"
        </label>
      }
    </section>
    if audit.reading.punches.any(punch => punch.direction == :unknown) { <Alternation/> }
    <UnreadLines/>
  </div>
}

view Alternation() {
  <section class="panel stack">
    <h2>"Punches that don't say in or out"</h2>
    <label>
      <input
        type="checkbox"
        role="switch"
        checked={audit.assumes_alternation}
        on.change={audit.set_alternation(checked)}
      />
      "Assume that they alternate in and out"
    </label>
    <p class="muted">
      "A stretch of days with an odd number of punches stays unpaired. Two missing punches in one stretch can't be seen, and would swap work with rest between them, so ask the factory for an export that states each direction."
    </p>
  </section>
}

data UnreadRow { line: Int, fault: Text, text: Text }
UnreadRow is fields.Fields

view UnreadLines() {
  live rows = audit.reading.unread.map(it => UnreadRow {
    line: it.line,
    fault: it.fault.label,
    text: audit.quote(it.line),
  })

  live columns = [
    column("fault", "Problem", filter: true),
    column("line", "Line"),
    column("text", "As written in the file", sortable: false),
  ]
  live table = data_table.table(@rows, row => "{row.line}", @columns)

  <section class="panel stack unread">
    <h2>"Lines that couldn't be read in full"</h2>
    if @rows.is_empty() {
      <p class="muted">"There are none."</p>
    } else {
      <DataTable table={@table} label="Unread lines">
        view cell(row, field) {
          match field {
            "line" => "{row.line}"
            "text" => <samp>{row.text}</samp>
            else => "{row.fault}"
          }
        }
      </DataTable>
    }
  </section>
}
