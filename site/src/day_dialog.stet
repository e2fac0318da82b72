// Changes the hours of one day, or of a run of days that begins with it.
import editing { Draft }
import locale
import time { Date }
import widgets/dialog
import ../../share/planning { hours_text }
import ../../src/days { OwnDay }
import ./layout { Field }
import ./shortfall_warning { WarningForm, send_or_ask, warn }

pub view DayDialog(day: OwnDay, has_usual_week: Bool, on.close) {
  var draft = Draft.of(day.entry)
  var last_day = ""
  var warning: Text? = none

  <dialog.Dialog aria-label="Hours for the day" on.close={on.close()}>
    // The note is private, so it isn't kept on a device that may be shared.
    <WarningForm
      edits={edit @draft}
      key={day.date}
      data-never-store=""
      warning={edit @warning}
      on.submit={
        await Server.days.set(day.date, form) catch error { return warn(edit @warning, error) }
        on.close()
      }
    >
      <hgroup>
        <h2>{locale.date(day.date, :full)}</h2>
        if day.planned > 0 {
          <p>
            "You have {hours_text(day.planned)} planned. What no longer fits is moved if there's room."
          </p>
        }
      </hgroup>
      if day.holiday is some(name) {
        <p class="alert">
          "The office is shut on this day: {name}. Your hours for it only count if that holiday is removed."
        </p>
      }
      if day.is_closed {
        <p class="alert">
          "Today's plan is closed. If you lower your hours, the work that no longer fits comes off today. Raising them again puts nothing back."
        </p>
      }
      <div class="pair">
        <Field label="Hours" inputmode="numeric" value={edit @draft.hours} required autofocus/>
        <Field
          label="Repeat through"
          name="last_day"
          type="date"
          min="{day.date}"
          on.input={@last_day = value}
        />
      </div>
      if not @last_day.is_empty() {
        <small class="muted" role="status">
          "This replaces those days' hours and notes."
          if @draft.hours.value() != 0 {
            if has_usual_week {
              " It skips the later days that you don't usually work."
            } else {
              " You have no usual week, so it covers this day and each later Monday to Friday."
            }
          }
        </small>
      }
      <Field label="Private note" placeholder="Only you can see this" value={edit @draft.note}/>
      view other_buttons() {
        if day.is_set {
          <button
            type="button"
            class="ghost"
            on.click={
              last = Date.parse(@last_day)
              await send_or_ask(accepted => await Server.days.reset(day.date, last, accepted))
              await on.close()
            }
          >
            "Use my usual hours"
          </button>
        }
        <button type="button" on.click={on.close()}>"Cancel"</button>
      }
    </WarningForm>
  </dialog.Dialog>
}
