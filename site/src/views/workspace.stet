import widgets/tabs
import ../audit
import ../reading/source { Source }
import ../shifts/clock { day_of, format_day, length_text }
import ./badge_timeline { BadgeDialog }
import ./file_setup { FileSetup }
import ./findings { Findings }
import ./limits_form { LimitsBar }
import ./month_grid { MonthGrid }
import ./punch_tables { ShiftTable, UnpairedTable }
import ./questions { Questions }

table Section | label: Str {
  findings    | "Findings"
  month       | "Month"
  shifts      | "Shifts"
  unpaired    | "Unpaired"
  questions   | "Questions"
  file        | "File"
}

pub view Workspace(file: Source) {
  // A file that gives no shifts has probably been misread.
  var section: Section = if audit.sheet.days.is_empty() { :file } else { :findings }
  var open_finding = ""
  var left_out = Set<Text>()

  <main class="workspace" data-section={@section}>
    <Summary name={file.name}/>
    <LimitsBar/>
    if not audit.warnings.is_empty() {
      <div class="warnings" role="status">
        for warning in audit.warnings { <p>{warning}</p> }
        if @section != :file {
          <button class="link screen-only" on.click={@section = :file}>
            "See how it was read"
          </button>
        }
      </div>
    }
    <tabs.Tabs
      id="sections"
      class="screen-only"
      aria-label="Sections"
      items={Section.all}
      selected={@section}
      on.select={@section = value}
    >
      view label(tab) { {tab.label} }
    </tabs.Tabs>
    <tabs.Panel id="sections">
      match @section {
        :findings => <Findings open_id={edit @open_finding}/>
        :month => <MonthGrid/>
        :shifts => <ShiftTable/>
        :unpaired => <UnpairedTable/>
        :questions => <Questions file={file} left_out={edit @left_out}/>
        :file => <FileSetup file={file}/>
      }
    </tabs.Panel>
    <BadgeDialog/>
  </main>
}

view Summary(name: Str) {
  live days = audit.punches.map(punch => day_of(punch.at))
  live badges = Set.of(audit.punches.map(punch => punch.badge)).size
  live minutes = audit.sheet.days.sum(day => day.minutes)
  live waiting = audit.sheet.days.sum(day => day.waiting.minutes())

  <header class="summary">
    <hgroup>
      <h1>{name}</h1>
      if @days.min() is some(first) and @days.max() is some(last) {
        period = "{format_day(first, "%-d %b %Y")} to {format_day(last, "%-d %b %Y")}"
        <p>
          "{period} · {@badges.with_noun("badge", "badges")} · {length_text(@minutes)} worked"
          if audit.chosen_timetable.is_set() { " · {length_text(@waiting)} waiting" }
        </p>
      }
    </hgroup>
    <p class="ledger">
      <span><b>{audit.punches.size.with_commas()}</b>" punches"</span>
      <i>" = "</i>
      <span><b>"2 × {audit.sheet.pairing.shifts.size.with_commas()}"</b>" shifts"</span>
      <i>" + "</i>
      <span><b>{audit.sheet.pairing.unpaired.size.with_commas()}</b>" unpaired"</span>
    </p>
  </header>
}
