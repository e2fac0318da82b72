// An editor's specialties and usual week.
import editing { Draft }
import locale
import widgets/combobox
import widgets/toasts
import ../../src/availability
import ../../src/profile { Profile, Specialties, Specialty }
import ./layout { Field }
import ./parts { matching_specialties }
import ./shortfall_warning { SaveButton, ShortfallWarning, warning_in }

// `known` has the specialties that the team already has.
pub view ProfileForm(saved: Profile, known: [Text]) {
  var draft = Draft.of(saved)
  var warning: Text? = none

  <form
    class="card"
    edits={edit @draft}
    key={1}
    on.input={@warning = none}
    on.submit={
      await Server.availability.save_profile(form) catch error {
        @warning = warning_in(error)
        return
      }

      @warning = none
      toasts.show("Your specialties and usual week are saved.", kind: :success)
    }
  >
    <h2>"Specialties"</h2>
    <SpecialtyPicker chosen={edit @draft.specialties} known={known}/>
    <h2>"Usual week"</h2>
    <div class="week-fields">
      for i, _ in @draft.usual_week key i {
        weekday = locale.Weekday.of(i + 1) else continue
        <Field
          label={locale.weekday_name(weekday, short: true)}
          inputmode="numeric"
          value={edit @draft.usual_week[i]}
          required
        />
      }
    </div>
    <p class="muted">
      "{@draft.usual_week.sum(day => day.value() else 0).with_noun("hour", "hours")} a week"
    </p>
    <ShortfallWarning warning={@warning}/>
    <footer><SaveButton warning={@warning}/></footer>
  </form>
}

view SpecialtyPicker(edit chosen: Draft<Specialties>, known: [Text]) {
  var typed = ""

  fn choose(options: [combobox.Option]) {
    @chosen.clear()
    for option in options { editing.enter(edit @chosen.add(), option.value) }
  }

  <div>
    <combobox.MultiSelect
      aria-label="Specialties"
      placeholder="Add a specialty"
      allows_custom={true}
      no_options="Press Enter to add it."
      chosen={@chosen.map(name => as_option(name.text()))}
      options={matching_specialties(known, @typed).map(name => as_option(name))}
      on.search={@typed = value}
      on.change={choose(value)}
    />
  </div>
}

fn as_option(name: Str) -> combobox.Option { combobox.Option { value: name, label: name } }
