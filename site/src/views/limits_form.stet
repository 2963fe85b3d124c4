import icons { Icon }
import widgets/dialog
import ../audit
import ../shifts/clock { Weekday }
import ../shifts/limits { Limits }
import ./timetable_form { TimetableButton }

type Hours = Decimal(2)
type DayHours = Hours where 1 <= it <= 24, "Enter from 1 to 24 hours."
type SpareHours = Hours where 0 <= it <= 24, "Enter from 0 to 24 hours."
type ShiftHours = Hours where 1 <= it <= 48, "Enter from 1 to 48 hours."
type WeekHours = Hours where 1 <= it <= 168, "Enter from 1 to 168 hours."
type MonthHours = Hours where 0 <= it <= 300, "Enter from 0 to 300 hours, or leave it blank."
type Days = u16 where 1 <= it <= 31, "Enter from 1 to 31 days."
type BreakMinutes = u16 where it <= 180, "Enter from 0 to 180 minutes."

fn to_hours(minutes: u16) -> Hours { Hours.units((Int(minutes) * 100 + 30) / 60) }

fn to_minutes(hours: Hours) -> u16 { u16((hours.units * 60 + 50) / 100) }

test "a limit that isn't edited keeps its value" (minutes: u16) {
  expect to_minutes(to_hours(minutes)) == minutes
}

pub view LimitsBar() {
  var is_editing = false

  <div class="row limits screen-only">
    <button class.primary={not audit.has_own_limits} on.click={@is_editing = true}>
      <Icon name={icons.sliders_horizontal}/>"Set limits"
    </button>
    <TimetableButton/>
    <span class="muted">
      <b>
        if audit.has_own_limits { "Your limits: " } else { "Example limits: " }
      </b>
      {audit.chosen_limits.summary()}
      if audit.chosen_timetable.is_set() {
        <span class="timetable"><b>"Timetable: "</b>{audit.chosen_timetable.summary()}</span>
      }
    </span>
  </div>
  if @is_editing {
    <dialog.AlertDialog
      class="limits-dialog"
      aria-label="Your limits"
      on.close={@is_editing = false}
    >
      <LimitsForm current={audit.chosen_limits} on.close={@is_editing = false}/>
    </dialog.AlertDialog>
  }
}

view LimitsForm(current: Limits, on.close) {
  var regular_day = DayHours.of(to_hours(current.regular_day))
  var daily_overtime = SpareHours.of(to_hours(current.daily_overtime))
  var week = WeekHours.of(to_hours(current.week))
  var rest = SpareHours.of(to_hours(current.rest))
  var days_in_a_row = Days.of(current.days_in_a_row)
  var meal_break = BreakMinutes.of(current.meal_break)
  var longest_shift = ShiftHours.of(to_hours(current.longest_shift))
  var week_start = current.week_start
  var monthly_overtime: MonthHours? = if current.monthly_overtime is some(most) {
    MonthHours.of(to_hours(most))
  } else {
    none
  }

  var problem = ""

  fn entered() -> Limits? {
    Limits {
      regular_day: to_minutes(try @regular_day),
      daily_overtime: to_minutes(try @daily_overtime),
      week: to_minutes(try @week),
      rest: to_minutes(try @rest),
      days_in_a_row: try @days_in_a_row,
      meal_break: try @meal_break,
      longest_shift: to_minutes(try @longest_shift),
      week_start: @week_start,
      monthly_overtime: @monthly_overtime.map(hours => to_minutes(hours)),
    }
  }

  fn apply() {
    chosen = entered() else {
      @problem = "Fill in every limit."
      return
    }

    if chosen.longest_shift <= chosen.day() + chosen.meal_break {
      @problem = "The longest shift has to be more than a full day with its overtime and meal, or days over the limit would go unpaired."
      return
    }

    audit.set_limits(chosen)
    on.close()
  }

  <form on.submit={apply()}>
    <hgroup>
      <h2>"Your limits"</h2>
      <p>"Take them from local law or your code of conduct. Write half an hour as 0.5."</p>
    </hgroup>
    <div class="fields">
      <label>"Regular hours a day" <input inputmode="decimal" value={edit @regular_day}/></label>
      <label>
        "Most overtime hours a day" <input inputmode="decimal" value={edit @daily_overtime}/>
      </label>
      <label>"Most hours a week" <input inputmode="decimal" value={edit @week}/></label>
      <label>
        "The week begins on"
        <select value={edit @week_start}>
          for day in Weekday.all { <option value={day.name}>{day.label}</option> }
        </select>
      </label>
      <label>"Hours of rest between days" <input inputmode="decimal" value={edit @rest}/></label>
      <label>"Most days in a row" <input inputmode="numeric" value={edit @days_in_a_row}/></label>
      <label>
        "Unpaid meal, in minutes"
        <input
          inputmode="numeric"
          aria-label="Unpaid meal, in minutes"
          aria-describedby="meal-hint"
          value={edit @meal_break}
        />
        <small id="meal-hint">"Taken off a day of over 6 hours, unless it was punched."</small>
      </label>
      <label>
        "Longest shift, in hours"
        <input
          inputmode="decimal"
          aria-label="Longest shift, in hours"
          aria-describedby="shift-hint"
          value={edit @longest_shift}
        />
        <small id="shift-hint">"Punches that are further apart are left unpaired."</small>
      </label>
      <label>
        "Most overtime hours a month"
        <input
          inputmode="decimal"
          aria-label="Most overtime hours a month"
          aria-describedby="month-hint"
          value={edit @monthly_overtime}
        />
        <small id="month-hint">"Leave it blank if there's no such limit."</small>
      </label>
    </div>
    if not @problem.is_empty() { <p class="alert danger" role="alert">{@problem}</p> }
    <footer>
      <button type="button" on.click={on.close()}>"Cancel"</button>
      <button class="primary">"Apply"</button>
    </footer>
  </form>
}
