// How many hours are still free in each specialty, week by week.
import fields
import time { Date }
import server/backend { Now, User }
import ../share/dates { add_days, week_of }
import ./access
import ./calendar
import ./specialties
import ./state { State }

// `free` has a figure for each of the Outlook's `mondays`.
pub data SpecialtyOutlook { key name: Text, editor_count: Int, free: List<Int> }

pub SpecialtyOutlook is fields.Fields

pub data Outlook { mondays: List<Date>, specialties: List<SpecialtyOutlook> }

const weeks_shown = 8

export query from_week(user: User, db: State, now: Now, week: Date?) -> Outlook {
  (roster, today) = (access.roster(db, user), db.calendar.today(now))
  first_open = db.calendar.first_open(now)
  first = calendar.day_to_show(week, today).monday()
  mondays = List.filled_by(weeks_shown, i => add_days(first, 7 * i))
  free_by_week =
    mondays.map(monday => free_hours(db, roster, week_of(monday).filter(day => first_open <= day)))
  rows = access.team_specialties(db, user).map(name => {
    qualified = roster.filter(id => specialties.includes(db.profile_of(id).specialties, name))
    free = free_by_week.map(by_editor => qualified.sum(id => by_editor.get(id) else 0))
    SpecialtyOutlook { name, editor_count: qualified.size, free }
  })

  Outlook { mondays, specialties: rows }
}

// What each editor has left over a run of days, by their id.
fn free_hours(db: State, roster: [Text], days: [Date]) -> Map<Text, Int> {
  var free = Map.of(roster, id => (id, days.sum(day => Int(db.hours_on(id, day)))))
  for day in days {
    for shift in db.counted_shifts_between(day, day) {
      free.get_or_insert(shift.editor_id, 0) -= shift.hours
    }
  }

  free
}
