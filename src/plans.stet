// The daily plan, for one editor and for the whole team.
import fields
import time { Date }
import server/backend { Now, User }
import ../share/dates { week_of }
import ./access
import ./account
import ./calendar
import ./state { Shift, State }

pub data Task { key book_id: Text, title: Text, specialty: Text, deadline: Date, hours: Int }

// `hours` are those that the editor has, and none once the day has ended. A day that has closed has
// no `free` hours. `holiday` is the day's name, if it's one.
pub data Workday {
  key date: Date,
  holiday: Text?,
  tasks: List<Task>,
  hours: Int,
  planned: Int,
  free: Int,
}

// `is_ready` is false until the editor has entered a specialty.
pub data OwnWeek { today: Workday, days: List<Workday>, is_ready: Bool }

pub data EditorWeek { key id: Text, name: Text, specialties: Text, days: List<Workday>, free: Int }

pub EditorWeek is fields.Fields

pub data TeamWeek { today: Date, dates: List<Date>, editors: List<EditorWeek> }

// `week` is any day in the week, or none for this one.
export query my_week(user: User, db: State, now: Now, week: Date?) -> OwnWeek {
  is_ready = not access.own_profile(db, user).specialties.is_empty()
  (today, first_open) = (db.calendar.today(now), db.calendar.first_open(now))
  dates = week_of(calendar.day_to_show(week, today))
  shifts = access.counted_shifts(db, user, dates[0], dates[6])
  OwnWeek {
    today: workday(
      db,
      today,
      first_open,
      access.counted_shifts(db, user, today, today),
      user.id,
      today,
    ),
    days: dates.map(date => workday(db, today, first_open, shifts, user.id, date)),
    is_ready,
  }
}

export query team_week(user: User, db: State, now: Now, week: Date?) -> TeamWeek {
  (today, first_open) = (db.calendar.today(now), db.calendar.first_open(now))
  var ids = Set.of(access.roster(db, user))
  dates = week_of(calendar.day_to_show(week, today))
  shifts = access.counted_shifts(db, user, dates[0], dates[6])

  // Someone who has left still shows in the weeks that they worked.
  for shift in shifts { ids.add(shift.editor_id) }

  var editors = List<EditorWeek>()
  for id in ids {
    days = dates.map(date => workday(db, today, first_open, shifts, id, date))
    specialties = db.profile_of(id).specialties.join(", ")
    editors.push(EditorWeek {
      id,
      name: account.name_of(db, id),
      specialties,
      free: days.sum(day => day.free),
      days,
    })
  }

  TeamWeek { today, dates, editors }
}

fn workday(
  db: State,
  today: Date,
  first_open: Date,
  shifts: [Shift],
  editor_id: Str,
  date: Date,
) -> Workday {
  own = shifts.filter(shift => shift.editor_id == editor_id and shift.day == date)
  planned = own.sum(shift => shift.hours)
  hours = if today <= date and db.roster.has(editor_id) { db.hours_on(editor_id, date) } else { 0 }
  Workday {
    date,
    holiday: db.holidays.get(date),
    tasks: own.map(shift => task_for(db, shift)).sorted_by(task => task.deadline),
    hours,
    planned,
    free: if first_open <= date { hours - planned } else { 0 },
  }
}

pub fn task_for(db: State, shift: Shift) -> Task {
  request = db.saved_book(shift.book_id).request
  Task {
    book_id: shift.book_id,
    title: request.title,
    specialty: request.specialty,
    deadline: request.deadline,
    hours: shift.hours,
  }
}
