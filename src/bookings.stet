// Booking hours for a book, and changing or canceling a booking. Each mutation plans and saves in
// one transaction, so it sees every booking that came before it.
import calls { Edit, Seen }
import time { Date }
import server/backend { Now, User }
import ../share/dates { add_days }
import ../share/planning { hours_text }
import ./access
import ./book { Book, Request }
import ./demand { Demand }
import ./office
import ./planner
import ./requests
import ./roles { Role }
import ./state { ShiftKey, State }

// Today's hours may be partly spent, so a new booking's form begins with tomorrow.
export query suggested_delivery(user: User, db: State, now: Now) -> Date {
  access.permit(user, :book_hours)
  add_days(db.calendar.today(now), 1)
}

// Today, once its plan has closed.
export query closed_day(user: User, db: State, now: Now) -> Date? {
  access.permit(user, :book_hours)
  if db.calendar.is_closed(now) { db.calendar.today(now) } else { none }
}

export query to_change(user: User, db: State, id: Text) -> Request {
  access.book_to_change(db, user, id).request
}

// Returns the new book's id.
export mutation add(user: User, edit db: State, now: Now, request: Request) -> Text {
  // A manager's book is accepted whenever some allocation satisfies every booking.
  claim if (user.role == Role.manager.rank() or user.role == Role.admin.rank())
      and would_fit(old db, now, request, user.id) {
    succeeds
  }

  claim if succeeds {
    db.books.row(result) is some(saved) and saved.request == request
  }

  access.permit(user, :book_hours)
  (id, today) = (db.next_book_id(), db.calendar.today(now))
  if db.books.has(id) {
    panic("no book is ever removed, so the next number is unused")
  }

  wanted = requests.checked_book(request, user.id, today)
  prove identical(wanted, Book { request, manager_id: user.id })

  accept(edit db, now, id, wanted)
  id
}

spec fn would_fit(db: State, now: Moment, request: Request, manager_id: Text) -> Bool {
  today = db.calendar.today(now)
  0 <= request.deadline.day_number() - today.day_number() <= 730
    and request.delivery <= request.deadline
    and request.freelance_hours <= request.hours
    and Demand {
      db,
      first_open: db.calendar.first_open(now),
      proposal: (db.next_book_id(), Book { request, manager_id }),
    }.can_be_met()
}

export mutation change(
  user: User,
  edit db: State,
  now: Now,
  id: Text,
  request: Edit<Request>,
) -> Request {
  // What was worked stays as it was: every record, and the plan of each closed or ended day.
  claim identical(db, State { ..old db, calendar: db.calendar, books: db.books, shifts: db.shifts })
  claim office.same_plan_before((old db).calendar.first_open(now), old db, db)

  // Without these, proving the rules of a change takes many minutes.
  claim if succeeds { office.has_new_plan(old db, db, now) }
  claim if succeeds { is_allowed_change(old db, db, user, now, id) }

  today = db.calendar.today(now)
  saved = access.book_to_change(db, user, id)
  worked = db.worked_shifts(id, db.calendar.first_open(now))
  changed = requests.checked_change(saved, request.over(saved.request), worked, today)
  accept(edit db, now, id, changed)
  changed.request
}

// Only this booking has changed, and by its manager or an admin. It keeps its manager, isn't
// canceled before or after, and has no new deadline that has passed.
spec fn is_allowed_change(before: State, after: State, user: User, now: Moment, id: Text) -> Bool {
  was = before.books.row(id) else return false
  saved = after.books.row(id) else return false
  after.books.differs_only_at(before.books, id)
    and (user.role >= Role.admin.rank()
      or (user.role == Role.manager.rank() and was.manager_id == user.id))
    and saved.manager_id == was.manager_id
    and not (was.is_canceled or saved.is_canceled)
    and (saved.request.deadline == was.request.deadline
      or before.calendar.today(now) <= saved.request.deadline)
}

export mutation cancel(user: User, edit db: State, now: Now, id: Text, seen: Seen<Request>) {
  today = db.calendar.today(now)
  saved = access.book_to_change(db, user, id)
  seen.check_unchanged(saved.request)
  if saved.request.deadline < today {
    fail calls.invalid("This book's deadline has passed, so there's nothing left to cancel.")
  }

  db.books.put(id, Book { ..saved, is_canceled: true })
  planner.save(edit db, now, planner.plan(db, db.calendar.first_open(now)))
}

// A new book has no shortage so far, so it's only accepted whole.
fn accept(edit db: State, now: Moment, id: Text, wanted: Book) {
  spec asked = Demand {
    db: old db,
    first_open: (old db).calendar.first_open(now),
    proposal: (id, wanted),
  }

  claim if asked.can_be_met() { succeeds }
  claim if fails refusal {
    any hours: Int {
      asked.is_shortage(id, hours) and identical(refusal, wont_fit(wanted, hours))
    }
  }

  plan = planner.plan_with(db, db.calendar.first_open(now), id, wanted)
  shortage_so_far: Size = db.shortage_of(id)
  if plan.shortage_of(id) > shortage_so_far { fail wont_fit(wanted, plan.shortage_of(id)) }

  db.books.put(id, wanted)
  planner.save(edit db, now, plan)
}

fn wont_fit(wanted: Book, shortage: Int) -> calls.CallError {
  more = if wanted.request.freelance_hours > 0 { " more" } else { "" }
  calls.invalid("This won't fit. A freelancer would have to supply {hours_text(shortage)}{more}.")
}
