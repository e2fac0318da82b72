// An editor's specialties and usual week.
import editing { Draft }
import locale
import time { Date }
import widgets/combobox
import widgets/toasts
import ../../share/planning { hours_text }
import ../../src/availability
import ../../src/days
import ../../src/profile { Profile, Specialties, Specialty }
import ./layout { Field }
import ./parts { matching_specialties }
import ./shortfall_warning { WarningForm, warn }

// `known` has the specialties that the team already has.
pub view ProfileForm(saved: Profile, known: [Text]) {
  var draft = Draft.of(saved)
  var warning: Text? = none

  // The calendar beside this form may be showing another month.
  live this_month = Server.days.my_month(none)

  <WarningForm
    class="card"
    edits={edit @draft}
    key={1}
    warning={edit @warning}
    on.submit={
      set_before = (@this_month?.days else []).filter(day => day.is_set).map(day => day.date)
      await Server.availability.save_profile(form) catch error { return warn(edit @warning, error) }
      @warning = none
      toasts.show("Your specialties and usual week are saved.", kind: :success)
      await tell_if_today_was_kept(set_before)
    }
  >
    <h2>"Specialties"</h2>
    <SpecialtyPicker chosen={edit @draft.specialties} known={known}/>
    <h2>"Usual week"</h2>
    <div class="week-fields">
      for i, _ in @draft.usual_week key i {
        weekday = locale.Weekday.of(i + 1) else continue
        <Field
          label={locale.weekday_name(weekday, short: true)}
          inputmode="numeric"
          value={edit @draft.usual_week[i]}
          required
        />
      }
    </div>
    <p class="muted">
      "{@draft.usual_week.sum(day => day.value() else 0).with_noun("hour", "hours")} a week"
    </p>
  </WarningForm>
}

// The server can't just say this in its reply. A mutation that takes an Edit has to return the
// value that it saved, and that goes to the form and not to its handler. But a save only sets a day
// by itself in order to keep a closed day's work, so this looks for one that wasn't set before.
fn tell_if_today_was_kept(set_before: List<Date>) {
  month = await Server.days.my_month(none)
  today = month.days.first_where(day => day.is_closed) else return
  if not today.is_set or set_before.has(today.date) { return }
  toasts.show(
    "Today's plan is closed, so today keeps its {hours_text(today.entry.hours)}. To change that, press today in the calendar.",
    duration: 15s,
  )
}

// A MultiSelect's first option starts out active, and Enter takes it. So the list begins with one
// that stands for what's in the field. No specialty has its value, so it's never hidden as chosen.
const typed_value = ""

view SpecialtyPicker(edit chosen: Draft<Specialties>, known: [Text]) {
  var typed = ""
  live as_typed = combobox.Option { value: typed_value, label: @typed.trim() }
  live matches = matching_specialties(known, @typed).map(name => as_option(name))

  fn choose(options: [combobox.Option]) {
    @chosen.clear()
    for name in Set.of(options.map(option => option.label)) {
      if not name.is_empty() { editing.enter(edit @chosen.add(), name) }
    }
  }

  <div>
    <combobox.MultiSelect
      aria-label="Specialties"
      placeholder="Add a specialty"
      allows_custom={true}
      no_options="Press Enter to add it."
      chosen={@chosen.map(name => as_option(name.text()))}
      options={if @matches.is_empty() { [] } else { [@as_typed] + @matches }}
      on.search={@typed = value}
      on.change={choose(value)}
    >
      view row(option) {
        if option.value != typed_value {
          {option.label}
        } else if option.label.is_empty() {
          <span class="muted">"Type a specialty"</span>
        } else {
          "Add “{option.label}”"
        }
      }
    </combobox.MultiSelect>
  </div>
}

fn as_option(name: Str) -> combobox.Option { combobox.Option { value: name, label: name } }
