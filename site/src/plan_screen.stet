// An editor's daily plan.
import locale
import time { Date }
import ../../share/planning { hours_text }
import ../../src/plans { Task, Workday }
import ../../src/records
import ./book_parts { hue_of }
import ./layout { Shell }
import ./parts { WeekPager, day_text, week_text }
import ./recent_days { RecentDays, WaitingDaysLink }
import ./workday_parts { WorkdayBlocks }

view PlanScreen(week: Date? = none) at "/plan" in Shell {
  live plan = await Server.plans.my_week(week)
  live recent = await Server.records.my_days()
  live today = @plan.today.date
  live monday = @plan.days[0].date

  <title>"My plan"</title>
  <header>
    <hgroup><h1>"Today"</h1><p>{locale.date(@today, :full)}</p></hgroup>
    <WaitingDaysLink days={@recent}/>
  </header>
  if not @plan.is_ready {
    <p class="alert primary">
      <span>
        <a href="/hours">"Enter your specialties and hours"</a>
        ", and books will be planned for you."
      </span>
    </p>
  }
  <div class="today">
    for task in @plan.today.tasks { <TaskCard task={task} today={@today}/> }
    if @plan.today.holiday is some(name) {
      <p class="muted">"The office is shut today: {name}"</p>
    } else if @plan.today.tasks.is_empty() {
      <p class="muted">"Nothing is planned for you today."</p>
    }
  </div>

  <section>
    <header>
      <hgroup>
        <h2>{week_text(@monday)}</h2>
        <p>
          "{hours_text(@plan.days.sum(day => day.planned))} on books, {@plan.days.sum(day => day.free)} still free"
        </p>
      </hgroup>
      <WeekPager screen="plan" monday={@monday}/>
    </header>
    <ol class="week">
      for day in @plan.days {
        <li aria-current={if day.date == @today { "date" }}>
          <span class="date">{day_text(day.date)}</span>
          <div class="blocks"><WorkdayBlocks day={day} today={@today}/></div>
        </li>
      }
    </ol>
  </section>
  <RecentDays days={@recent}/>
}

view TaskCard(task: Task, today: Date) {
  <a class="task" href="/books/{task.book_id}" style.--hue={hue_of(task.book_id)}>
    <b>{hours_text(task.hours)}</b>
    <span class="name">{task.title}</span>
    <small>
      "{task.specialty} · Due {if task.deadline == today { "today" } else { day_text(task.deadline) }}"
    </small>
  </a>
}
