// A badge's number, which opens onto that badge's rebuilt shifts.
import widgets/dialog
import ../audit
import ../report/timeline { Lane, Timeline, timeline_of }
import ../shifts/clock { day_text, length_text, time_text }
import ../shifts/timesheet { rebuild }
import ./punch_tables { SourceRows }

pub view BadgeLink(badge: Str) {
  <button class="link" aria-label="Badge {badge}" on.click={audit.show_badge(badge)}>
    {badge}
  </button>
}

// The page draws this once, for all of its links.
pub view BadgeDialog() {
  if audit.open_badge is some(badge) {
    <dialog.Dialog
      class="badge-timeline"
      aria-label="Shifts of badge {badge}"
      on.close={audit.close_badge()}
    >
      <div class="stack">
        <header class="row">
          <h2>"Badge {badge}"</h2>
          <button class="end screen-only" on.click={audit.close_badge()}>"Close"</button>
        </header>
        <BadgeTimeline badge={badge}/>
      </div>
    </dialog.Dialog>
  }
}

view BadgeTimeline(badge: Str) {
  live punches = audit.punches.filter(punch => punch.badge == badge).sorted_by(punch => punch.at)
  live sheet = rebuild(@punches, audit.chosen_limits, audit.chosen_timetable)
  live drawn = timeline_of(@punches, @sheet, audit.chosen_limits)
  live mentions = audit.findings.filter(found => found.punches.any(punch => punch.badge == badge))

  if not @mentions.is_empty() {
    <p class="row tags">
      "Of the findings for the whole file, it's in: "
      for found in @mentions { <span class="badge warning">{found.title}</span> }
    </p>
  }
  for week in @drawn.weeks {
    <section class="week" class.timed={audit.chosen_timetable.is_set()}>
      <div class="lane">
        <b>"Week"</b>
        <Hours drawn={@drawn}/>
        <b class="total" class.danger={week.minutes > audit.chosen_limits.week}>
          {length_text(week.minutes)}
        </b>
      </div>
      for lane in week.lanes { <DayLane lane={lane} drawn={@drawn}/> }
    </section>
  }
  <SourceRows punches={@punches}/>
}

view Hours(drawn: Timeline) {
  step = (drawn.last_hour - drawn.first_hour).ceil_div(5)

  <div class="track hours" aria-hidden="true">
    for hour in drawn.first_hour + 1..drawn.last_hour if hour % step == 0 {
      <small style.left="{drawn.percent(60 * hour)}%">{time_text(60 * hour)}</small>
    }
  </div>
}

view DayLane(lane: Lane, drawn: Timeline) {
  <div class="lane">
    <span>{day_text(lane.day)}</span>
    <div class="track">
      for i, shift in lane.shifts key i {
        times = "{time_text(shift.arrival.at)}–{time_text(shift.departure.at)}"
        left = drawn.percent(lane.minutes_to(shift.arrival))
        right = drawn.percent(lane.minutes_to(shift.departure))
        <span class="shift" style.left="{left}%" style.width="{right - left}%" data-tip={times}>
          <span>{times}</span>
        </span>
      }
      for i, lone in lane.unpaired key i {
        note = "{time_text(lone.punch.at)}: {lone.reason.label}"
        <span
          class="lone"
          style.left="{drawn.percent(lane.minutes_to(lone.punch))}%"
          role="img"
          aria-label={note}
          data-tip={note}
        >
          "?"
        </span>
      }
    </div>
    <span class="total" class.danger={lane.is_over}>
      if lane.shifts.is_empty() { "–" } else { {length_text(lane.minutes)} }
    </span>
    if lane.waiting > 0 {
      <span class="waiting muted">"{length_text(lane.waiting)} waiting"</span>
    }
  </div>
}
