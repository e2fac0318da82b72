// Tells a manager what a booking would do, before they make it. A quote holds no hours.
import time { Date }
import server/backend { Now, User }
import ../share/dates { add_days }
import ../share/planning { max_days_ahead }
import ./access
import ./account
import ./book { Book, Request }
import ./demand { Demand }
import ./office
import ./planner
import ./planner { Plan }
import ./progress
import ./progress { Tally }
import ./requests
import ./state { State }

pub data NamedHours { key id: Text, name: Text, hours: Int }

pub data Quote {
  tally: Tally,
  editors: List<NamedHours>,  // who would get its planned hours
  moved: List<NamedHours>,    // the other books' hours that would move to make room
  fitting_deadline: Date?,    // if it's short, the earliest deadline with which it wouldn't be
}

// A deadline that's later than this isn't worth suggesting.
const max_days_late = 90

// `id` is the book that's being changed, or none for a new one.
export query quote(user: User, db: State, now: Now, id: Text?, request: Request) -> Quote {
  claim if succeeds {
    any asked: Book {
      asked.request == request
        and Demand {
          db,
          first_open: db.calendar.first_open(now),
          proposal: (id else "", asked),
        }.is_shortage(id else "", result.tally.short)
    }
  }

  access.permit(user, :book_hours)
  (book_id, today, first_open) = (id else "", db.calendar.today(now), db.calendar.first_open(now))
  worked = db.worked_shifts(book_id, first_open)
  wanted = if id is none {
    requests.checked_book(request, user.id, today)
  } else {
    requests.checked_change(access.book_to_change(db, user, book_id), request, worked, today)
  }

  plan = planner.plan_with(db, first_open, book_id, wanted)
  planned = plan.shifts.filter(shift => shift.book_id == book_id)
  tally = progress.tally(wanted, worked + planned, today)
  prove planned.sum(shift => shift.hours) == office.hours_of_book(plan.shifts, book_id)
  prove tally.worked + tally.planned
    == office.hours_worked(db, first_open, book_id) + office.hours_of_book(plan.shifts, book_id)
  prove tally.short == plan.shortage_of(book_id)
  Quote {
    tally,
    editors: hours_by_editor(db, worked.filter(shift => shift.day == today) + planned),
    moved: moved_hours(db, plan, book_id),
    fitting_deadline: if tally.short > 0 {
      fitting_deadline(db, today, first_open, book_id, wanted)
    } else {
      none
    },
  }
}

fn hours_by_editor(db: State, shifts: [state.Shift]) -> List<NamedHours> {
  var totals = Map<Text, Int>()
  for shift in shifts { totals.get_or_insert(shift.editor_id, 0) += shift.hours }
  totals.map((id, hours) => NamedHours { id, name: account.name_of(db, id), hours })
}

fn moved_hours(db: State, plan: Plan, book_id: Str) -> List<NamedHours> {
  var totals = Map<Text, Int>()
  for shift in plan.shifts {
    added = shift.hours - (db.shifts.get(shift.key()) else 0)
    if added > 0 and shift.book_id != book_id { totals.get_or_insert(shift.book_id, 0) += added }
  }

  totals.map((id, hours) => NamedHours { id, name: db.saved_book(id).request.title, hours })
}

fn fitting_deadline(db: State, today: Date, first_open: Date, id: Str, wanted: Book) -> Date? {
  deadline = wanted.request.deadline
  last = min(add_days(deadline, max_days_late), add_days(today, max_days_ahead))
  planner.first_fit(db, first_open, id, wanted, add_days(deadline, 1).through(last))
}
