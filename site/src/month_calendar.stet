// An editor's month. Pressing a day opens its hours.
import locale
import time
import ../../share/dates { add_days }
import ../../src/days { OwnDay, OwnMonth }
import ./day_dialog { DayDialog }
import ./parts { Meter, Pager }

pub view MonthCalendar(month: OwnMonth) {
  var open_date: time.Date? = none

  <div class="stack">
    <div class="row">
      <h2>{locale.date(month.first, :month_and_year)}</h2>
      <Pager
        unit="month"
        previous="/hours?month={add_days(month.first, -1).with_day(1)}"
        current="/hours"
        next="/hours?month={add_days(month.first, 31).with_day(1)}"
      />
    </div>
    <div class="month">
      for day in month.days[..7] {
        <span class="weekday" aria-hidden="true">{locale.date(day.date, :short_weekday)}</span>
      }
      for day in month.days {
        <DayButton day={day} today={month.today} on.click={@open_date = day.date}/>
      }
    </div>
    <p class="muted">
      "Press a day to take time off or change its hours. Days that you've set are shaded."
    </p>
    if month.days.first_where(day => day.date == @open_date) is some(day) {
      <DayDialog
        key={day.date}
        day={day}
        has_usual_week={month.has_usual_week}
        on.close={@open_date = none}
      />
    }
  </div>
}

// The usual week may have changed since a day ended, so such a day shows only what was worked.
view DayButton(day: OwnDay, today: time.Date, on.click) {
  <button
    class="plain day"
    class.is-set={day.is_set}
    data-date="{day.date}"
    aria-current={if day.date == today { "date" }}
    disabled={day.date < today}
    on.click={on.click()}
  >
    <span class="sr-only">{locale.date(day.date, :full)}</span>
    <span class="date" aria-hidden="true">
      if day.date.day == 1 { {locale.date(day.date, :month_and_day)} } else { "{day.date.day}" }
    </span>
    if day.date < today {
      if day.planned > 0 { <small>"{day.planned} h done"</small> }
    } else if day.entry.hours == 0 or day.holiday is not none {
      <span class="amount muted">"Off"</span>
    } else {
      <span class="amount">"{day.entry.hours} h"</span>
      <Meter filled={day.planned} whole={day.entry.hours}/>
      if day.planned > 0 { <small class="wide-only">"{day.planned} planned"</small> }
    }
    if day.holiday is some(name) { <small class="holiday">{name}</small> }
    if not day.entry.note.is_blank() { <small class="note">{day.entry.note}</small> }
  </button>
}
