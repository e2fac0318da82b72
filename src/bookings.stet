// Booking hours for a book, and changing or canceling a booking. Each mutation plans and saves in
// one transaction, so it sees every booking that came before it.
import calls { Edit, Seen }
import time { Date }
import server/backend { Now, User }
import ../share/dates { add_days }
import ../share/planning { hours_text }
import ./access
import ./book { Book, Request }
import ./planner
import ./requests
import ./state { State }

// Today's hours may be partly spent, so a new booking's form begins with tomorrow.
export query suggested_delivery(user: User, db: State, now: Now) -> Date {
  access.permit(user, :book_hours)
  add_days(db.calendar.today(now), 1)
}

export query to_change(user: User, db: State, id: Text) -> Request {
  access.book_to_change(db, user, id).request
}

// Returns the new book's id.
export mutation add(user: User, edit db: State, now: Now, request: Request) -> Text {
  access.permit(user, :book_hours)
  (id, today) = (db.next_book_id(), db.calendar.today(now))
  if db.books.has(id) {
    panic("no book is ever removed, so the next number is unused")
  }

  accept(edit db, today, id, requests.checked_book(request, user.id, [], today))
  id
}

export mutation change(
  user: User,
  edit db: State,
  now: Now,
  id: Text,
  request: Edit<Request>,
) -> Request {
  today = db.calendar.today(now)
  saved = access.book_to_change(db, user, id)
  changed =
    requests.checked_change(saved, request.over(saved.request), db.worked_shifts(id, today), today)
  accept(edit db, today, id, changed)
  changed.request
}

export mutation cancel(user: User, edit db: State, now: Now, id: Text, seen: Seen<Request>) {
  today = db.calendar.today(now)
  saved = access.book_to_change(db, user, id)
  seen.check_unchanged(saved.request)
  if saved.request.deadline < today {
    fail calls.invalid("This book's deadline has passed, so there's nothing left to cancel.")
  }

  db.books.put(id, Book { ..saved, is_canceled: true })
  planner.save(edit db, today, planner.plan(db, today))
}

// A new book has no shortage so far, so it's only accepted whole.
fn accept(edit db: State, today: Date, id: Str, wanted: Book) {
  plan = planner.plan_with(db, today, id, wanted)
  shortage = plan.shortage_of(id)
  if shortage > db.shortage_of(id) {
    more = if wanted.request.freelance_hours > 0 { " more" } else { "" }
    fail calls.invalid(
      "This won't fit. A freelancer would have to supply {hours_text(shortage)}{more}."
    )
  }

  db.books.put(id, wanted)
  planner.save(edit db, today, plan)
}
