// Who checks what on each day of a week.
import locale
import time { Date }
import extra/data_table
import ../../share/planning { hours_text }
import ../../src/outlook
import ../../src/plans { TeamWeek, Workday }
import ./layout { Shell }
import ./outlook_table { OutlookTable }
import ./parts { WeekPager, week_text }
import ./workday_parts { WorkdayBlocks }

view TeamScreen(week: Date? = none) at "/team" in Shell {
  live team = await Server.plans.team_week(week)
  live weeks_ahead = await Server.outlook.from_week(week)
  live planned = @team.editors.sum(editor => editor.days.sum(day => day.planned))

  <title>"Team"</title>
  <header>
    <hgroup>
      <h1>{week_text(@team.dates[0])}</h1>
      <p>
        "{hours_text(@planned)} on books, {@team.editors.sum(editor => editor.free)} still free"
      </p>
    </hgroup>
    <WeekPager screen="team" monday={@team.dates[0]}/>
  </header>
  <TeamTable team={@team}/>
  <OutlookTable shown={@weeks_ahead}/>
}

// A day's column is named by its position in the week. A weekend day only gets one if someone
// works, or it's a holiday.
fn columns_for(team: TeamWeek) -> List<data_table.Column> {
  var columns: List<data_table.Column> = [data_table.column("name", "Editor", cell_class: "wrap")]
  for i, date in team.dates {
    if i >= 5 and team.editors.all(editor => is_empty(editor.days[i])) { continue }

    label = if date == team.today {
      "Today"
    } else {
      "{locale.date(date, :short_weekday)} {date.day}"
    }

    columns.push(data_table.column("{i}", label, cell_class: "day-column", has_data: false))
  }

  columns.push(data_table.column("free", "Free"))
  columns
}

fn is_empty(day: Workday) -> Bool { day.planned + day.hours == 0 and day.holiday is none }

view TeamTable(team: TeamWeek) {
  live columns = columns_for(team)
  live table = data_table.table(team.editors, editor => editor.id, @columns, default_sort: "name")

  <data_table.Table
    table={@table}
    label="The team's week"
    class="board pin-first"
    cards={false}
    empty="There are no editors yet."
  >
    view cell(editor, field) {
      if field.to_int() is some(i) {
        <div class="blocks"><WorkdayBlocks day={editor.days[i]} today={team.today}/></div>
      } else if field == "name" {
        <div class="who"><b>{editor.name}</b><small class="muted">{editor.specialties}</small></div>
      } else {
        "{editor.free} h"
      }
    }
  </data_table.Table>
  if @table.page_count > 1 { <data_table.Footer table={@table}/> }
}
