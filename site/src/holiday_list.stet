// Where an admin lists, adds and removes the office's holidays.
import calls
import icons { Icon }
import locale
import extra/data_table
import widgets/dialog
import ../../share/planning { closing_hour }
import ../../src/holidays { Holiday }
import ./layout { Field }
import ./shortfall_warning { WarningForm, warn }

pub view HolidayList(listed: List<Holiday>) {
  var is_adding = false
  live columns = [
    data_table.column("name", "Holiday", cell_class: "wrap"),
    data_table.column("date", "Date"),
    data_table.actions_column("Actions"),
  ]
  live table = data_table.table(listed, holiday => "{holiday.date}", @columns)

  <section>
    <header>
      <hgroup>
        <h2>"Holidays"</h2>
        <p>"Every editor is off on these days, so no book is promised hours on them."</p>
      </hgroup>
      <button on.click={@is_adding = true}><Icon name={icons.plus}/>"Add a holiday"</button>
    </header>
    <data_table.Table
      table={@table}
      label="Holidays"
      class="holidays"
      empty="There are no holidays yet."
    >
      view cell(holiday, field) {
        match field {
          "name" => <span class="name">{holiday.name}</span>
          "date" => <span class="row">
            {locale.date(holiday.date, :full)}
            if holiday.has_passed { <span class="badge">"Passed"</span> }
          </span>
          else => if not holiday.has_passed { <RemoveButton holiday={holiday}/> }
        }
      }
    </data_table.Table>
    if @table.page_count > 1 {
      <data_table.Footer table={@table} label="Pages of holidays"/>
    }
    if @is_adding { <HolidayDialog on.close={@is_adding = false}/> }
  </section>
}

view RemoveButton(holiday: Holiday) {
  live decision = calls.deciding_on(holiday)

  <button
    class="ghost icon"
    aria-label="Remove the holiday on {locale.date(holiday.date)}"
    on.click={
      is_sure = await dialog.confirm(
        "Remove “{holiday.name}”?",
        detail: "{locale.date(holiday.date, :full)} becomes an ordinary day again, and books can be planned on it.",
        accept: "Remove",
        is_destructive: true,
      )
      if is_sure { await Server.holidays.remove(@decision.seen) }
    }
  >
    <Icon name={icons.trash_2}/>
  </button>
}

view HolidayDialog(on.close) {
  var warning: Text? = none

  <dialog.Dialog aria-label="New holiday" on.close={on.close()}>
    <WarningForm
      warning={edit @warning}
      on.submit={
        await Server.holidays.add(form) catch error { return warn(edit @warning, error) }
        on.close()
      }
    >
      <hgroup>
        <h2>"Add a holiday"</h2>
        <p>
          "Work that's planned for it moves to other days. Today's can only be moved before {closing_hour}:00."
        </p>
      </hgroup>
      <Field label="Date" name="date" type="date" required/>
      <Field label="Name" name="name" required autocomplete="off"/>
      view other_buttons() {
        <button type="button" on.click={on.close()}>"Cancel"</button>
      }
    </WarningForm>
  </dialog.Dialog>
}
