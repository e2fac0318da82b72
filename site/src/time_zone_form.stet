import editing { Draft }
import locale
import text_search
import widgets/combobox
import ../../share/planning { closing_hour }
import ../../src/time_zone { ZoneSetting }

pub view TimeZoneForm(setting: ZoneSetting, zones: [Text]) {
  var draft = Draft.of(some(setting.zone))
  var typed = ""
  live options =
    zones.map(zone => as_option(zone)).filter(option => text_search.contains(option.label, @typed))

  <section>
    <hgroup>
      <h2>"The office's time zone"</h2>
      <p>
        "A day's plan closes at {closing_hour}:00, and counts as worked at midnight. It's {locale.date(setting.today, :full)} in {as_option(setting.zone).label}."
      </p>
    </hgroup>
    <form
      class="row short-form"
      edits={edit @draft}
      key={1}
      on.submit={await Server.time_zone.choose(form)}
    >
      <div class="picker">
        <combobox.SelectField
          aria-label="Time zone"
          value={edit @draft}
          options={@options}
          saved={as_option(setting.zone)}
          on.search={@typed = value}
        />
      </div>
      <button>"Set time zone"</button>
    </form>
    <small class="muted">
      "Choosing a zone where it's already tomorrow ends today, and that can't be undone."
      " One where it's {closing_hour}:00 or later closes today's plan, which can't be undone either."
    </small>
  </section>
}

fn as_option(zone: Str) -> combobox.Option {
  combobox.Option { value: zone, label: zone.replace("_", " ") }
}
