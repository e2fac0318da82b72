// An editor's own calendar, where they set the hours of days that differ from their usual week.
import calls { Edit }
import time { Date }
import server/backend { Now, User }
import server/private_rows { Private }
import ../share/dates { add_days }
import ./access
import ./calendar
import ./closed_day
import ./profile { DayHours, Note }
import ./state { State }

pub data DayEntry { hours: DayHours, note: Note = "" }

// `is_set` is false for a day that follows the usual week. `is_closed` is true for today once its
// plan has closed. On a `holiday`, the entry's hours are those that would count without it.
pub data OwnDay {
  key date: Date,
  holiday: Text?,
  entry: DayEntry,
  is_set: Bool,
  is_closed: Bool,
  planned: Int,
}

// `days` has whole weeks, so it may begin before `first` and end in the next month.
pub data OwnMonth { today: Date, first: Date, days: List<OwnDay>, has_usual_week: Bool }

export query my_month(user: User, db: State, now: Now, month: Date?) -> OwnMonth {
  access.permit(user, :keep_hours)
  today = db.calendar.today(now)
  first = calendar.day_to_show(month, today).with_day(1)
  (start, end) = (first.monday(), add_days(first.with_day(31).monday(), 6))
  shifts = access.counted_shifts(db, user, start, end).filter(shift => shift.editor_id == user.id)
  days = start.through(end).map(date => OwnDay {
    date,
    holiday: db.holidays.get(date),
    entry: own_entry(db, user, date),
    is_set: db.day_hours.has((user.id, date)),
    is_closed: date == today and db.calendar.is_closed(now),
    planned: shifts.filter(shift => shift.day == date).sum(shift => shift.hours),
  })

  OwnMonth { today, first, days, has_usual_week: access.own_profile(db, user).has_usual_week() }
}

fn own_entry(db: State, user: User, date: Date) -> DayEntry {
  DayEntry { hours: db.hours_entered(user.id, date), note: access.own_note(db, user, date) }
}

// Sets one day, or each day from that one through `last_day`.
export mutation set(
  user: User,
  edit db: State,
  now: Now,
  first_day: Date,
  change: Edit<DayEntry>,
  last_day: Date? = none,
  accepted_warning: Text? = none,
) -> DayEntry {
  usual = access.own_profile(db, user)
  chosen = checked_days(first_day, last_day, db.calendar.today(now))
  entry = change.over(own_entry(db, user, first_day))

  // Two weeks of half days shouldn't put anyone to work on the weekend between them.
  dates = chosen.filter(date => date == first_day or entry.hours == 0 or usual.is_working_day(date))
  write_days(edit db, user.id, dates, entry)
  closed_day.trim_and_replan(edit db, now, user.id, accepted_warning)
  entry
}

// Has those days follow the usual week again.
export mutation reset(
  user: User,
  edit db: State,
  now: Now,
  first_day: Date,
  last_day: Date? = none,
  accepted_warning: Text? = none,
) {
  access.permit(user, :keep_hours)
  write_days(edit db, user.id, checked_days(first_day, last_day, db.calendar.today(now)), none)
  closed_day.trim_and_replan(edit db, now, user.id, accepted_warning)
}

// With no entry, the days go back to the usual week.
fn write_days(edit db: State, editor_id: Text, days: [Date], entry: DayEntry?) {
  for date in days {
    invariant every key: (Text, Date) {
      key.0 == editor_id
        or (identical(db.day_hours.row(key), (old db).day_hours.row(key))
          and identical(db.notes.row(key), (old db).notes.row(key)))
    }

    if entry is some(DayEntry { hours, note }) {
      db.day_hours.put((editor_id, date), hours)
      db.notes.put((editor_id, date), Private(editor_id, state.DayNote { text: note }))
    } else {
      db.day_hours.remove((editor_id, date))
      db.notes.remove((editor_id, date))
    }
  }
}

fn checked_days(first: Date, last_day: Date?, today: Date) -> List<Date> {
  last = last_day else first
  calendar.check_plannable(first, today)
  if last < first {
    fail calls.invalid("The last day can't be before the first.", field: "last_day")
  }

  calendar.check_plannable(last, today, field: "last_day")
  first.through(last)
}
