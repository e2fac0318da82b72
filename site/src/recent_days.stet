// The days that an editor can still record.
import calls { Edit }
import icons { Icon }
import time { Date }
import widgets/menus
import ../../share/planning { max_days_back }
import ../../src/records { RecentDay }
import ./parts { day_text }
import ./record_dialog { RecordDialog }
import ./workday_parts { TaskBlock }

fn is_waiting(day: RecentDay) -> Bool { day.sheet.times_recorded == 0 and not day.tasks.is_empty() }

// Leads to the list, which may begin below the bottom of the window.
pub view WaitingDaysLink(days: [RecentDay]) {
  live count = days.count(is_waiting)

  if @count > 0 {
    <a class="button" href="#days-to-record">
      <Icon name={icons.arrow_down}/>
      "{@count.with_noun("day is", "days are")} waiting to be recorded"
    </a>
  }
}

pub view RecentDays(days: [RecentDay]) {
  var open_date: Date? = none
  live unrecorded = days.filter(is_waiting)

  <section id="days-to-record">
    <header>
      <hgroup>
        <h2>"Days to record"</h2>
        <p>
          "You can record what you really worked on the last {max_days_back} days. A day with no record counts as planned."
        </p>
      </hgroup>
      <menus.Menu>
        view label() { "Record or correct a day" }
        for day in days.reversed() {
          <menus.MenuItem on.click={@open_date = day.date}>
            {day_text(day.date)}
            if day.sheet.times_recorded > 0 { " " <span class="badge success">"Recorded"</span> }
          </menus.MenuItem>
        }
      </menus.Menu>
    </header>
    if @unrecorded.is_empty() {
      <p class="muted">"None of your planned days is waiting for a record."</p>
    } else {
      <ol class="unrecorded">
        for day in @unrecorded {
          <UnrecordedDay day={day} on.open={@open_date = day.date}/>
        }
      </ol>
    }
    if days.first_where(day => day.date == @open_date) is some(day) {
      <RecordDialog key={day.date} day={day} on.close={@open_date = none}/>
    }
  </section>
}

view UnrecordedDay(day: RecentDay, on.open) {
  <li>
    <span class="date">{day_text(day.date)}</span>
    <div class="blocks">
      for task in day.tasks { <TaskBlock task={task} has_ended={false}/> }
    </div>
    <div class="row">
      <button
        aria-label="As planned on {day_text(day.date)}"
        on.click={_ = await Server.records.save(day.date, Edit.of(day.sheet, day.sheet), none)}
      >
        "As planned"
      </button>
      <button class="ghost" aria-label="Other hours on {day_text(day.date)}" on.click={on.open()}>
        "Other hours"
      </button>
    </div>
  </li>
}
