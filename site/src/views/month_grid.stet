import browser
import fields
import icons { Icon }
import extra/data_table { Query, column }
import ../audit
import ../report/attendance { attendance, has_attendance }
import ../report/downloads { days_csv }
import ../report/month { Tile, calendar, months_by_badge }
import ../shifts/clock { Day, day_text, format_day, length_text, week_of }
import ../shifts/overtime { overtime_in }
import ./badge_timeline { BadgeLink }

data BadgeRow { badge: Text, minutes: Int, overtime: Int, longest_week: Int, findings: Int }
BadgeRow is fields.Fields

const opening_sort = "badge"

pub view MonthGrid() {
  var query = Query { page_size: 50 }
  live days = calendar(audit.punches)
  live months =
    months_by_badge(audit.sheet, audit.findings, audit.chosen_limits, audit.chosen_timetable)
  live rows = @months.map((badge, it) => BadgeRow {
    badge,
    minutes: it.minutes,
    overtime: it.overtime,
    longest_week: it.longest_week,
    findings: it.findings,
  })

  live columns = [
    column("badge", "Badge"),
    column("days", "Days", has_data: false),
    column("minutes", "Worked", searchable: false),
    column("overtime", "Overtime", searchable: false),
    column("longest_week", "Longest week", searchable: false),
    column("findings", "Findings", searchable: false),
  ]
  live table = data_table.table(
    @rows,
    row => row.badge,
    @columns,
    @query,
    default_sort: opening_sort,
    on.query: @query = value,
  )

  // This one is never drawn, searched or sorted, so it keeps the order that Month opens with.
  live as_opened = data_table.table(@rows, row => row.badge, @columns, default_sort: opening_sort)

  <section class="panel stack month">
    <div class="row screen-only">
      <button
        disabled={not has_attendance(audit.sheet)}
        on.click={save_days(@as_opened.matching_rows().map(row => row.badge))}
      >
        <Icon name={icons.sheet}/>"Save the days"
      </button>
      <p class="muted">"The file names badges, so keep it to yourself."</p>
    </div>
    <div class="row">
      <data_table.Search table={@table}/>
      <span class="key end"><i class="regular"></i>"Regular hours"</span>
      <span class="key"><i class="overtime"></i>"Overtime"</span>
      <span class="key"><i class="pattern"></i>"Part of a pattern"</span>
      <span class="key"><i class="over"></i>"Over the daily limit"</span>
      <span class="key"><i class="unpaired"></i>"Unpaired punch"</span>
      if @days.any(is_closed) {
        <span class="key"><i class="closed"></i>"Rest day or holiday"</span>
      }
    </div>
    <data_table.Table table={@table} label="Badges" cards={false} class="pin-first">
      view header(index, heading) {
        if heading.field == "days" {
          <th scope="col" aria-label="Days"><Dates days={@days}/></th>
        } else {
          <data_table.Header table={@table} index={index} column={heading}/>
        }
      }
      view cell(row, field) {
        match field {
          "badge" => <BadgeLink badge={row.badge}/>
          "days" => if @months.get(row.badge) is some(found) {
            <Tiles days={@days} tiles={found.tiles}/>
          }
          "minutes" => "{length_text(row.minutes)}"
          "overtime" => "{length_text(row.overtime)}"
          "longest_week" => <span class.danger={row.longest_week > audit.chosen_limits.week}>
            {length_text(row.longest_week)}
          </span>
          else => "{row.findings}"
        }
      }
    </data_table.Table>
    <data_table.Footer table={@table}/>
  </section>
}

// The compiler refuses any other effect here, such as sending something.
fn save_days(badges: [Text]) uses Files.download {
  rows = attendance(badges, audit.sheet, audit.chosen_limits, audit.chosen_timetable)
  Files.download(File([days_csv(rows)], "days.csv"))
}

fn is_closed(day: Day) -> Bool { audit.chosen_timetable.is_closed_on(day) }

view Dates(days: List<Day>) {
  <div class="strip dates">
    for day in days {
      begins_week = week_of(day, audit.chosen_limits.week_start) == day
      <span class.week-start={begins_week} class.closed={is_closed(day)}>
        <b>
          if begins_week { {format_day(day, "%b")} }
        </b>
        {format_day(day, "%-d")}
      </span>
    }
  </div>
}

view Tiles(days: List<Day>, tiles: Map<Day, Tile>) {
  limits = audit.chosen_limits

  <div class="strip">
    for day in days {
      tile = tiles.get(day) else Tile {}
      overtime = overtime_in(tile.minutes, day, limits, audit.chosen_timetable)
      overtime_percent = 100 * overtime / max(1, Int(limits.daily_overtime))
      <span
        class="tile"
        class.week-start={week_of(day, limits.week_start) == day}
        class.closed={is_closed(day)}
        class.regular={tile.has_shift}
        class.pattern={tile.is_in_pattern}
        class.over={tile.is_over}
        class.unpaired={tile.has_unpaired}
        style.--overtime="{overtime_percent.clamp(0, 100)}%"
        role="img"
        aria-label={describe(day, tile)}
        data-tip={describe(day, tile)}
      ></span>
    }
  </div>
}

fn describe(day: Day, tile: Tile) -> Text {
  var text =
    "{day_text(day)}: {if tile.has_shift { length_text(tile.minutes) } else { "no shift" }}"
  if is_closed(day) { text.add(", rest day or holiday") }
  if tile.is_over { text.add(", over the limit") }
  if tile.is_in_pattern { text.add(", part of a pattern") }
  if tile.has_unpaired { text.add(", unpaired punch") }
  text
}
