import icons { Icon }
import widgets/combobox
import widgets/dialog
import ../audit
import ../reading/timetable_entries { entries_of, read_timetable }
import ../shifts/clock { Weekday }
import ../shifts/timetable { Timetable }

pub view TimetableButton() {
  var is_editing = false

  <button on.click={@is_editing = true}><Icon name={icons.bell}/>"Set timetable"</button>
  if @is_editing {
    <dialog.AlertDialog
      class="timetable-dialog"
      aria-label="The factory's timetable"
      on.close={@is_editing = false}
    >
      <TimetableForm current={audit.chosen_timetable} on.close={@is_editing = false}/>
    </dialog.AlertDialog>
  }
}

view TimetableForm(current: Timetable, on.close) {
  var entries = entries_of(current)
  var problem = ""

  fn finish(chosen: Timetable) {
    audit.set_timetable(chosen)
    on.close()
  }

  fn apply() {
    chosen = read_timetable(@entries) catch bad {
      @problem = bad.reason
      return
    }

    finish(chosen)
  }

  fn set_rest_day(day: Weekday, is_rest: Bool) {
    if is_rest { @entries.rest_days.add(day) } else { _ = @entries.rest_days.swap_remove(day) }
  }

  <form on.submit={apply()}>
    <hgroup>
      <h2>"The factory's timetable"</h2>
      <p>"It applies to every badge and date, and is kept until you reload the page."</p>
    </hgroup>
    <ListField id="start-bells" label="Start bells" texts={edit @entries.start_bells}>
      "Times of day, such as 08:00, 21:00"
    </ListField>
    <ListField id="finish-bells" label="Finish bells" texts={edit @entries.finish_bells}>
      "Times of day, such as 17:00, 19:00"
    </ListField>
    <label>
      "Grace, in minutes"
      <input
        inputmode="numeric"
        aria-label="Grace, in minutes"
        aria-describedby="grace-hint"
        value={edit @entries.grace}
      />
      <small id="grace-hint">
        "Up to this long before a start bell, or after a finish bell, is waiting and not work."
      </small>
    </label>
    <fieldset class="rest-days">
      <legend>"Weekly rest days"</legend>
      for day in Weekday.all {
        <label>
          <input
            type="checkbox"
            checked={@entries.rest_days.has(day)}
            on.change={set_rest_day(day, checked)}
          />
          {day.label}
        </label>
      }
    </fieldset>
    <ListField id="holidays" label="Holidays" texts={edit @entries.holidays}>
      "Dates, such as 2026-11-10, 2026-12-25"
    </ListField>
    if not @problem.is_empty() { <p class="alert danger" role="alert">{@problem}</p> }
    <footer>
      <button type="button" class="ghost clear" on.click={finish(Timetable {})}>
        "Clear timetable"
      </button>
      <button type="button" on.click={on.close()}>"Cancel"</button>
      <button class="primary">"Apply"</button>
    </footer>
  </form>
}

// `children` is the hint under the field.
view ListField(id: HtmlName, label: Str, edit texts: List<Text>, children: view()) {
  <div class="list-field">
    <label for={id}>{label}</label>
    <combobox.MultiSelect
      id={id}
      aria-describedby="{id}-hint"
      allows_custom={true}
      options={[]}
      chosen={@texts.map(text => combobox.Option { value: text, label: text })}
      on.change={@texts = value.map(option => option.value)}
    />
    <small id="{id}-hint" class="muted">children()</small>
  </div>
}
