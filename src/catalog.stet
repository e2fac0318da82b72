// The books, as the office sees them.
import fields
import time { Date }
import server/backend { Now, User }
import ../share/dates { add_days }
import ./access
import ./account
import ./book { Book, Request }
import ./progress
import ./progress { Status, Tally }
import ./specialties
import ./state { State }

// A book is past once its deadline has gone by, or its booking is canceled.
pub type Shelf = current | past

pub data ListedBook { key id: Text, request: Request, manager: Text, tally: Tally, status: Status }

pub ListedBook is fields.Fields

// `hours` are those that count, which only differ from the `planned` on a recorded day.
pub data ScheduleRow {
  key id: Text,
  day: Date,
  editor: Text,
  hours: Int,
  planned: Int,
  is_worked: Bool,
  is_recorded: Bool,
}

pub ScheduleRow is fields.Fields

pub data BookDetails {
  book: ListedBook,
  schedule: List<ScheduleRow>,
  unrecorded_hours: Int,
  may_change: Bool,
  may_cancel: Bool,
  is_today_closed: Bool,
}

export query list(user: User, db: State, now: Now, shelf: Shelf) -> List<ListedBook> {
  today = db.calendar.today(now)
  books = match shelf {
    :current => access.books_due_from(db, user, today)
    :past => access.past_books(db, user, today)
  }

  // The table filters by text, so each specialty is given one spelling.
  var spellings = Map.of(access.team_specialties(db, user), name => (specialties.key(name), name))
  var rows = books.map((id, saved) => listed(db, today, id, saved))
  for edit row in rows {
    typed = row.request.specialty
    row.request.specialty = spellings.get_or_insert(specialties.key(typed), typed)
  }

  rows
}

// How long after its deadline a book that ended short is still pointed out.
const days_noticed = 30

// These have left the current shelf, where their managers would notice them.
export query ended_short(user: User, db: State, now: Now) -> List<ListedBook> {
  today = db.calendar.today(now)
  var books = access.books_due_from(db, user, add_days(today, -days_noticed))
  books.retain((_, saved) => saved.request.deadline < today)
  books.map((id, saved) => listed(db, today, id, saved)).filter(row => row.status is :ended_short)
}

export query details(user: User, db: State, now: Now, id: Text) -> BookDetails {
  (saved, today) = (access.book(db, user, id), db.calendar.today(now))
  may_change = access.change_refusal(user, saved) is none
  schedule = schedule_of(db, today, id)
  BookDetails {
    book: listed(db, today, id, saved),
    unrecorded_hours: schedule
      .filter(row => row.is_worked and not row.is_recorded)
      .sum(row => row.hours),
    schedule,
    may_change,
    may_cancel: may_change and today <= saved.request.deadline,
    is_today_closed: db.calendar.is_closed(now),
  }
}

fn schedule_of(db: State, today: Date, book_id: Text) -> List<ScheduleRow> {
  unplanned = db.recorded_shifts_of(book_id).filter(shift => not db.shifts.has(shift.key()))
  (db.planned_shifts_of(book_id) + unplanned).sorted_by(shift => shift.key()).map(shift => {
    is_recorded = db.is_recorded(shift.editor_id, shift.day)
    ScheduleRow {
      id: "{shift.day} {shift.editor_id}",
      day: shift.day,
      editor: account.name_of(db, shift.editor_id),
      hours: if is_recorded { db.recorded_shifts.get(shift.key()) else 0 } else { shift.hours },
      planned: db.shifts.get(shift.key()) else 0,
      is_worked: shift.day < today,
      is_recorded,
    }
  })
}

fn listed(db: State, today: Date, id: Str, saved: Book) -> ListedBook {
  tally = progress.tally(saved, db.counted_shifts_of(id), today)
  ListedBook {
    id,
    request: saved.request,
    manager: account.name_of(db, saved.manager_id),
    tally,
    status: progress.status(saved, tally, today),
  }
}
