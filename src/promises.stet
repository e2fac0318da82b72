// What a saved plan has to satisfy. `State.rules` asks these after every change that could affect
// the plan. They read the saved rows, and don't use the planner, so they'd catch its mistakes.
import time { Date }
import ./book { Book }
import ./office { hours_of_editor, saved_shifts }
import ./specialties
import ./state { State }

pub fn nobody_is_overbooked(db: State, first_open: Date) -> Bool {
  claim result == office.nobody_is_overbooked(db, first_open)

  shifts = db.planned_shifts_from(first_open)
  var totals = Map<(Text, Date), Int>()
  for at, shift in shifts {
    invariant every editor_id: Text {
      every day: Date {
        (totals.get((editor_id, day)) else 0) == hours_of_editor(shifts[..at], editor_id, day)
      }
    }

    invariant every key, _ in totals { first_open <= key.1 }

    totals.get_or_insert((shift.editor_id, shift.day), 0) += shift.hours
  }

  prove every editor_id: Text {
    every day: Date {
      if first_open <= day {
        hours_of_editor(saved_shifts(db), editor_id, day) == (totals.get((editor_id, day)) else 0)
      }
    }
  } by {
    office.editor_has_no_more(shifts, saved_shifts(db), editor_id, day)
    office.editor_has_no_more(saved_shifts(db), shifts, editor_id, day)
  }

  totals.all(((editor_id, day), total) => total <= office.hours_available(db, editor_id, day))
}

pub fn hours_given(db: State, editor_id: Text, day: Date) -> Int {
  claim result == hours_of_editor(saved_shifts(db), editor_id, day)

  shifts = db.planned_shifts_from(day)
  proof office.editor_has_no_more(shifts, saved_shifts(db), editor_id, day)
  proof office.editor_has_no_more(saved_shifts(db), shifts, editor_id, day)
  shifts.sum(it => if it.editor_id == editor_id and it.day == day { it.hours } else { 0 })
}

pub fn editors_are_qualified(db: State, first_open: Date) -> Bool {
  pairs = Set.of(db.planned_shifts_from(first_open).map(shift => (shift.editor_id, shift.book_id)))
  for pair in pairs {
    (editor_id, book_id) = pair
    book = db.books.get(book_id) else return false
    if not specialties.includes(db.profile_of(editor_id).specialties, book.request.specialty) {
      return false
    }
  }

  true
}

// A closed day may keep the work of a book that has since been canceled.
pub fn books_keep_to_their_requests(
  before: State,
  after: State,
  today: Date,
  first_open: Date,
) -> Bool {
  current = after.books_due_from(today)
  after.planned_shifts_from(first_open).all(shift => current.has(shift.book_id))
    and all_current_or_changed(before, after, current, id => keeps_to_its_request(after, id))
}

fn keeps_to_its_request(db: State, book_id: Str) -> Bool {
  book = db.books.get(book_id) else return false
  shifts = db.counted_shifts_of(book_id)
  shifts.sum(shift => shift.hours) <= book.editor_hours()
    and shifts.all(shift => book.request.delivery <= shift.day <= book.request.deadline)
}

pub fn no_book_is_shorter(before: State, after: State, today: Date) -> Bool {
  all_current_or_changed(
    before,
    after,
    after.books_due_from(today),
    id => after.shortage_of(id) <= before.shortage_of(id),
  )
}

// A book that has ended has no open days to plan, so it's only looked at if its booking changed.
fn all_current_or_changed(
  before: State,
  after: State,
  current: Map<Text, Book>,
  holds: fn(Text) -> Bool,
) -> Bool {
  current.all((id, _) => holds(id))
    and after.books.all_changes(before.books, (id, _, _) => holds(id))
}

pub fn only_displaced_books_are_shorter(before: State, after: State, today: Date) -> Bool {
  after.books_due_from(today).all((id, _) => {
    after.shortage_of(id) <= before.shortage_of(id)
      or before.planned_shifts_of(id).any(shift => after.holidays.has(shift.day))
  })
}

// ## Records

pub fn is_within_its_hours(db: State, book_id: Str, first_open: Date) -> Bool {
  claim result == office.is_within_its_hours(db, first_open, book_id)

  book = db.books.get(book_id) else return false
  db.worked_shifts(book_id, first_open).sum(shift => shift.hours) <= book.editor_hours()
}

pub fn could_be_worked(before: State, after: State, editor_id: Str, day: Date) -> Bool {
  (was, worked) =
    (before.counted_shifts_on(editor_id, day), after.counted_shifts_on(editor_id, day))
  worked.sum(shift => shift.hours) <= 24 and worked.all(shift => {
    if was.any(it => it.book_id == shift.book_id and shift.hours <= it.hours) { return true }
    book = after.books.get(shift.book_id) else return false
    not book.is_canceled
      and book.request.delivery <= day <= book.request.deadline
      and specialties.includes(after.profile_of(editor_id).specialties, book.request.specialty)
  })
}

// A book that has ended has no open days, so it can only get shorter by being lowered.
pub fn only_lowered_books_are_shorter(before: State, after: State, today: Date) -> Bool {
  after.books_due_from(today).all((id, _) => {
    after.shortage_of(id) <= before.shortage_of(id)
      or after.worked_shifts(id, today).sum(shift => shift.hours)
        < before.worked_shifts(id, today).sum(shift => shift.hours)
  })
}
