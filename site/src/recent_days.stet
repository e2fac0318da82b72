// The days that an editor can still record.
import calls { Edit }
import ../../share/planning { max_days_back }
import ../../src/records { RecentDay }
import ./parts { day_text }
import ./workday_parts { TaskBlock }

pub view RecentDays(days: [RecentDay]) {
  live unrecorded = days.filter(day => day.sheet.times_recorded == 0 and not day.tasks.is_empty())

  <section>
    <header>
      <hgroup>
        <h2>"Days to record"</h2>
        <p>
          "You can record what you really worked on the last {max_days_back} days. A day with no record counts as planned."
        </p>
      </hgroup>
    </header>
    if @unrecorded.is_empty() {
      <p class="muted">"None of your planned days is waiting for a record."</p>
    } else {
      <ol class="unrecorded">
        for day in @unrecorded { <UnrecordedDay day={day}/> }
      </ol>
    }
  </section>
}

view UnrecordedDay(day: RecentDay) {
  <li>
    <span class="date">{day_text(day.date)}</span>
    <div class="blocks">
      for task in day.tasks { <TaskBlock task={task} has_ended={false}/> }
    </div>
    <div class="row">
      <button
        aria-label="As planned on {day_text(day.date)}"
        on.click={_ = await Server.records.save(day.date, Edit.of(day.sheet, day.sheet), none)}
      >
        "As planned"
      </button>
    </div>
  </li>
}
