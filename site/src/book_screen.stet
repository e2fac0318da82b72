// One book, with its hours and who works on it when.
import calls
import calls { Edit }
import locale
import extra/data_table
import widgets/dialog
import ../../share/planning { hours_text }
import ../../src/book { Request }
import ../../src/bookings
import ../../src/catalog { ListedBook, ScheduleRow }
import ./book_parts { Spine, StatusBadge, TallyBar, TallyFigures }
import ./layout { Shell }
import ./parts { day_text }

view BookScreen(id: Text) at "/books/{id}" in Shell {
  live details = await Server.catalog.details(id)
  live shown = @details.book
  live request = @shown.request

  <title>{@request.title}</title>
  <header>
    <hgroup>
      <h1 class="book-title"><Spine book_id={id}/>{@request.title}</h1>
      <p>
        <StatusBadge status={@shown.status}/>
        " {@request.specialty} · {locale.date(@request.delivery)} to {locale.date(@request.deadline)} · Booked by {@shown.manager}"
      </p>
    </hgroup>
    if @details.may_cancel {
      <CancelButton id={id} request={@request} is_today_closed={@details.is_today_closed}/>
    }
    if @details.may_change {
      <a class="button" href="/books/{id}/change">"Change booking"</a>
    }
  </header>
  if @shown.status is :short | :ended_short {
    <ShortageAlert shown={@shown} may_change={@details.may_change}/>
  }
  <dl class="stats">
    <div><dt>"Booked"</dt><dd>"{@request.hours.with_commas()} h"</dd></div>
    <TallyFigures tally={@shown.tally}/>
  </dl>
  <TallyBar tally={@shown.tally} whole={@request.hours}/>
  <section>
    <hgroup>
      <h2>"Schedule"</h2>
      if @shown.tally.worked > 0 { <p>{records_text(@details.unrecorded_hours)}</p> }
    </hgroup>
    <Schedule rows={@details.schedule}/>
  </section>
}

table records_text(unrecorded_hours: Int) -> Text {
  0    => "Every worked hour has a record."
  1    => "1 worked hour has no record, and counts as it was planned."
  else => "{unrecorded_hours.with_commas()} worked hours have no record, and count as they were planned."
}

view CancelButton(id: Str, request: Request, is_today_closed: Bool) {
  live decision = calls.deciding_on(request)
  live first_freed = if is_today_closed { "tomorrow" } else { "today" }

  <button
    class="ghost"
    on.click={
      is_sure = await dialog.confirm(
        "Cancel the booking for “{request.title}”?",
        detail: "Its hours from {@first_freed} on are freed for other books. This can't be undone.",
        accept: "Free its hours",
        decline: "Keep it",
        is_destructive: true,
      )
      if is_sure { await Server.bookings.cancel(id, @decision.seen) }
    }
  >
    "Cancel booking"
  </button>
}

view ShortageAlert(shown: ListedBook, may_change: Bool) {
  live missing = hours_text(shown.tally.short)
  live cause = if shown.status is :ended_short {
    "This book's deadline has passed."
  } else {
    "Our editors have less time than when this was booked."
  }

  fn cover() {
    was = shown.request
    covered = Request { ..was, freelance_hours: was.freelance_hours + shown.tally.short }
    _ = await Server.bookings.change(shown.id, Edit.of(was, covered))
  }

  <div class="alert danger row">
    <span>"{@cause} A freelancer has to supply {@missing}."</span>
    if may_change {
      <button class="end" on.click={await cover()}>"Give {@missing} to a freelancer"</button>
    }
  </div>
}

view Schedule(rows: List<ScheduleRow>) {
  live columns = [
    data_table.column("day", "Day"),
    data_table.column("editor", "Editor"),
    data_table.column("is_worked", "Progress"),
    data_table.column("hours", "Hours"),
  ]
  live table = data_table.table(rows, row => row.id, @columns, default_sort: "day")

  <data_table.Table
    table={@table}
    label="Schedule"
    cards={false}
    empty="None of our editors has hours for this book."
  >
    view cell(row, field) {
      match field {
        "day" => "{day_text(row.day)}"
        "editor" => "{row.editor}"
        "hours" => if row.hours == row.planned {
          "{row.hours} h"
        } else {
          <div class="muted">"{row.planned} h planned"</div><div>"{row.hours} h worked"</div>
        }
        else => if row.is_recorded {
          <span class="badge success">"Recorded"</span>
        } else if row.is_worked {
          <span class="swatch worked"></span> "Worked"
        } else {
          <span class="swatch planned"></span> "Planned"
        }
      }
    }
  </data_table.Table>
  if rows.size > 10 { <data_table.Footer table={@table}/> }
}
