// An editor's record of the hours that they really worked on a day. No export here takes an
// editor's id, so there's no way to record for someone else.
import calls { Edit }
import time { Date }
import server/backend { Now, User }
import ../share/dates { add_days }
import ../share/planning { hours_text, max_days_back }
import ./access
import ./book { Book }
import ./office
import ./plans
import ./plans { Task }
import ./profile { DayHours, Profile }
import ./roles { Role }
import ./shortfall
import ./specialties
import ./state { ShiftKey, State }

pub data Line { key book_id: Text, hours: DayHours }

// What counts as worked on one day. `times_recorded` makes a form stale once there's a newer
// record, even if that has the same hours.
pub data Timesheet { lines: List<Line>, times_recorded: Int = 0 }

// `tasks` describe the sheet's lines.
pub data RecentDay { key date: Date, sheet: Timesheet, tasks: List<Task> }

// The days that can be recorded, oldest first.
export query my_days(user: User, db: State, now: Now) -> List<RecentDay> {
  access.permit(user, :keep_hours)
  recordable_days(db.calendar.today(now)).map(date => RecentDay {
    date,
    sheet: sheet_for(db, user.id, date),
    tasks: db.counted_shifts_on(user.id, date).map(shift => plans.task_for(db, shift)),
  })
}

pub data BookChoice { key id: Text, title: Text, deadline: Date }

// The books that the editor may add to that day.
export query books_for(user: User, db: State, now: Now, day: Date) -> List<BookChoice> {
  own = access.own_profile(db, user)
  check_recordable(day, db.calendar.today(now))
  var books = access.books_due_from(db, user, day)
  books.retain((_, saved) => bar_to_raising(saved, own, day) is none)
  books.map((id, it) => BookChoice { id, title: it.request.title, deadline: it.request.deadline })
}

// A book that the sheet leaves out gets no hours.
export mutation save(
  user: User,
  edit db: State,
  now: Now,
  day: Date,
  change: Edit<Timesheet>,
  accepted_warning: Text? = none,
) -> Timesheet {
  // No booking changes, and nor do the hours that anyone has entered.
  claim identical(db, State {
    ..old db,
    calendar: db.calendar,
    shifts: db.shifts,
    recorded_days: db.recorded_days,
    recorded_shifts: db.recorded_shifts,
  })

  // Without these, proving the rules of a record takes many minutes.
  claim if succeeds { office.has_new_plan(old db, db, now) }
  claim if succeeds { is_allowed_record(old db, db, user, now, day) }

  own = access.own_profile(db, user)
  check_recordable(day, db.calendar.today(now))
  was = sheet_for(db, user.id, day)
  lines = change.over(was).lines
  check_lines(db, own, day, was.lines, lines)

  // Only a book that had hours on this day can lose any, and its deadline may have passed.
  standings = was.lines.map(line => shortfall.standing_of(db, line.book_id))
  first_open = db.calendar.first_open(now)
  write_lines(edit db, user.id, day, was.lines, lines)
  db.recorded_days.put((day, user.id), was.times_recorded + 1)
  check_room(db, lines, first_open)
  spec recorded = db
  shortfall.replan_and_compare(edit db, now, standings, accepted_warning)
  prove every line in lines { office.is_within_its_hours(db, first_open, line.book_id) } by {
    office.same_hours_before(
      office.unrecorded_shifts(db),
      office.unrecorded_shifts(recorded),
      first_open,
      line.book_id,
    )
  }

  sheet_for(db, user.id, day)
}

// An editor has recorded one of their own recent days, and nothing else. That's counted as one more
// record of it, takes no book over its hours, and leaves the plan of each closed or ended day.
spec fn is_allowed_record(before: State, after: State, user: User, now: Moment, day: Date) -> Bool {
  (today, first_open) = (before.calendar.today(now), before.calendar.first_open(now))
  user.role == Role.editor.rank()
    and 1 <= today.day_number() - day.day_number() <= max_days_back
    and after.recorded_days.differs_only_at(before.recorded_days, (day, user.id))
    and after.recorded_days.row((day, user.id))
      == (before.recorded_days.row((day, user.id)) else 0) + 1
    and office.same_plan_before(first_open, before, after)
    and (every key: ShiftKey {
      after.recorded_shifts.row(key) == before.recorded_shifts.row(key)
        or (key.0 == day
          and key.1 == user.id
          and (after.recorded_shifts.row(key) is none
            or office.is_within_its_hours(after, first_open, key.2)))
    })
}

fn recordable_days(today: Date) -> List<Date> {
  add_days(today, -max_days_back).through(add_days(today, -1))
}

fn check_recordable(day: Date, today: Date) {
  if today <= day {
    fail calls.invalid("A day can only be recorded once it has ended.")
  }

  if today.day_number() - day.day_number() > max_days_back {
    fail calls.invalid("Only the last {max_days_back} days can be recorded.")
  }
}

fn sheet_for(db: State, editor_id: Text, day: Date) -> Timesheet {
  Timesheet {
    lines: db.counted_shifts_on(editor_id, day)
      .map(it => Line { book_id: it.book_id, hours: it.hours }),
    times_recorded: db.recorded_days.get((day, editor_id)) else 0,
  }
}

fn check_lines(db: State, own: Profile, day: Date, was: [Line], lines: [Line]) {
  if Set.of(lines.map(line => line.book_id)).size < lines.size {
    fail calls.invalid("Give each book's hours only once.")
  }

  if lines.sum(line => line.hours) > 24 { fail calls.invalid("A day has at most 24 hours.") }
  for at, line in lines {
    saved = db.books.get(line.book_id) else fail calls.invalid("There's no such book.")
    had = was.first_where(it => it.book_id == line.book_id)?.hours else 0
    if line.hours > had and bar_to_raising(saved, own, day) is some(reason) {
      fail calls.invalid(
        "“{saved.request.title}” can't be given more hours, since {reason}.",
        field: "lines[{at}].hours",
      )
    }
  }
}

fn bar_to_raising(saved: Book, own: Profile, day: Date) -> Str? {
  if saved.is_canceled { return "its booking is canceled" }
  if day < saved.request.delivery { return "that day is before its delivery" }
  if saved.request.deadline < day { return "that day is after its deadline" }
  if not specialties.includes(own.specialties, saved.request.specialty) {
    return "you don't have its specialty"
  }

  none
}

fn write_lines(edit db: State, editor_id: Text, day: Date, was: [Line], lines: [Line]) {
  claim identical(db, State { ..old db, recorded_shifts: db.recorded_shifts })
  claim every key: ShiftKey {
    db.recorded_shifts.row(key) == (old db).recorded_shifts.row(key)
      or (key.0 == day
        and key.1 == editor_id
        and (db.recorded_shifts.row(key) is none or (any line in lines { line.book_id == key.2 })))
  }

  for line in was { db.recorded_shifts.remove((day, editor_id, line.book_id)) }
  for line in lines {
    if line.hours > 0 {
      db.recorded_shifts.put((day, editor_id, line.book_id), line.hours)
    }
  }
}

// The `lines` have been written, so they're among their books' worked hours.
fn check_room(db: State, lines: [Line], first_open: Date) {
  claim if succeeds {
    every line in lines { office.is_within_its_hours(db, first_open, line.book_id) }
  }

  for at, line in lines {
    saved = db.saved_book(line.book_id)
    excess = db.worked_shifts(line.book_id, first_open).sum(it => it.hours) - saved.editor_hours()
    if excess > 0 {
      room = hours_text(line.hours - excess)
      fail calls.invalid(
        "“{saved.request.title}” has room for only {room} on that day. Its manager can book more.",
        field: "lines[{at}].hours",
      )
    }
  }
}
