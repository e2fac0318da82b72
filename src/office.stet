// What the saved rows mean, for the plan's claims and rules. This reads the tables for itself, and
// never calls the planner or State's own readers, so a slip in one of those can't change a claim
// too.
import time { Date }
import ./book { Book }
import ./specialties
import ./state { Shift, ShiftKey, State }

// ## The editors' hours

pub fn hours_available(db: State, editor_id: Text, day: Date) -> Int {
  if db.holidays.has(day) or not db.roster.has(editor_id) { return 0 }
  hours_entered(db, editor_id, day)
}

// These are kept on a holiday, and for an editor who has left.
pub fn hours_entered(db: State, editor_id: Text, day: Date) -> Int {
  if db.day_hours.get((editor_id, day)) is some(hours) { return hours }
  editor = db.editors.get(editor_id) else return 0
  editor.profile.usual_week[day.weekday() - 1]
}

pub spec fn has_specialty(db: State, editor_id: Text, key: Text) -> Bool {
  editor = db.editors.row(editor_id) else return false
  any name in editor.profile.specialties { specialties.key(name) == key }
}

pub spec fn hours_of_editor(shifts: [Shift], editor_id: Text, day: Date) -> Int {
  shifts.sum(it => if it.editor_id == editor_id and it.day == day { it.hours } else { 0 })
}

// From `first_open` on, these shifts give nobody more hours than they have.
pub spec fn has_hours_for(db: State, first_open: Date, shifts: [Shift]) -> Bool {
  every editor_id: Text {
    every day: Date {
      day < first_open
        or hours_of_editor(shifts, editor_id, day) <= hours_available(db, editor_id, day)
    }
  }
}

// ## The saved plan

pub spec fn is_saved(db: State, shift: Shift) -> Bool {
  db.shifts.row((shift.day, shift.editor_id, shift.book_id)) == shift.hours
}

pub spec fn saved_shifts(db: State) -> [Shift] {
  opaque

  claim result.all_distinct(shift => shift)
  claim every shift in result { is_saved(db, shift) }
  claim every shift: Shift {
    if is_saved(db, shift) { result.has(shift) }
  }

  db.shifts.entries()
    .map(((key, hours)) => Shift { day: key.0, editor_id: key.1, book_id: key.2, hours })
}

pub spec fn nobody_is_overbooked(db: State, first_open: Date) -> Bool {
  opaque

  has_hours_for(db, first_open, saved_shifts(db))
}

pub spec fn holidays_are_free(db: State, first_open: Date) -> Bool {
  every key: ShiftKey {
    if first_open <= key.0 and db.holidays.has(key.0) { db.shifts.row(key) is none }
  }
}

// The plan of each closed or ended day is as it was.
pub spec fn same_plan_before(first_open: Date, before: State, after: State) -> Bool {
  every key: ShiftKey {
    first_open <= key.0 or after.shifts.row(key) == before.shifts.row(key)
  }
}

// What the rules need to know of a change that ends by saving a plan.
pub spec fn has_new_plan(before: State, after: State, now: Moment) -> Bool {
  first_open = before.calendar.first_open(now)
  identical(after.calendar, before.calendar.advanced_to(now))
    and nobody_is_overbooked(after, first_open)
    and holidays_are_free(after, first_open)
}

pub spec fn only_open_days_are_replanned(before: State, after: State, now: Moment) -> Bool {
  identical(after, State { ..before, calendar: after.calendar, shifts: after.shifts })
    and has_new_plan(before, after, now)
    and same_plan_before(before.calendar.first_open(now), before, after)
}

// A closed day goes by the hours that its editor entered, even if they've since left.
pub spec fn work_fits_entered_hours(db: State, editor_id: Text, day: Date) -> Bool {
  hours_of_editor(saved_shifts(db), editor_id, day) <= hours_entered(db, editor_id, day)
}

// ## What was really worked

pub spec fn is_in_a_record(db: State, shift: Shift) -> Bool {
  db.recorded_shifts.row((shift.day, shift.editor_id, shift.book_id)) == shift.hours
}

pub spec fn recorded_shifts(db: State) -> [Shift] {
  opaque

  claim result.all_distinct(shift => shift)
  claim every shift in result { is_in_a_record(db, shift) }
  claim every shift: Shift {
    if is_in_a_record(db, shift) { result.has(shift) }
  }

  db.recorded_shifts.entries()
    .map(((key, hours)) => Shift { day: key.0, editor_id: key.1, book_id: key.2, hours })
}

// A planned shift counts until its editor records that day.
pub spec fn still_counts(db: State, shift: Shift) -> Bool {
  is_saved(db, shift) and db.recorded_days.row((shift.day, shift.editor_id)) is none
}

pub spec fn unrecorded_shifts(db: State) -> [Shift] {
  opaque

  claim result.all_distinct(shift => shift)
  claim every shift in result { still_counts(db, shift) }
  claim every shift: Shift {
    if still_counts(db, shift) { result.has(shift) }
  }

  saved_shifts(db).filter(shift => still_counts(db, shift))
}

// ## The books

pub spec fn book_due_from(db: State, first: Date, id: Text) -> Book? {
  saved = try db.books.row(id)
  if saved.is_canceled or saved.request.deadline < first { none } else { saved }
}

pub spec fn hours_of_book(shifts: [Shift], id: Str) -> Int {
  shifts.sum(it => if it.book_id == id { it.hours } else { 0 })
}

pub spec fn hours_before(shifts: [Shift], first_open: Date, id: Str) -> Int {
  shifts.sum(it => if it.book_id == id and it.day < first_open { it.hours } else { 0 })
}

pub spec fn hours_worked(db: State, first_open: Date, id: Str) -> Int {
  hours_before(unrecorded_shifts(db), first_open, id)
    + hours_before(recorded_shifts(db), first_open, id)
}

pub spec fn hours_planned(db: State, first_open: Date, id: Str) -> Int {
  saved_shifts(db).sum(it => if it.book_id == id and first_open <= it.day { it.hours } else { 0 })
}

pub spec fn is_within_its_hours(db: State, first_open: Date, id: Str) -> Bool {
  saved = db.books.row(id) else return false
  hours_worked(db, first_open, id) <= saved.request.hours - saved.request.freelance_hours
}

pub spec fn hours_lacking(db: State, id: Str) -> Int {
  saved = db.books.row(id) else return 0
  if saved.is_canceled { return 0 }
  saved.request.hours
    - saved.request.freelance_hours
    - hours_of_book(unrecorded_shifts(db), id)
    - hours_of_book(recorded_shifts(db), id)
}

pub spec fn no_current_book_is_shorter(before: State, after: State, now: Moment) -> Bool {
  opaque

  every id: Text {
    book_due_from(before, before.calendar.today(now), id) is none
      or hours_lacking(after, id) <= hours_lacking(before, id)
  }
}

// ## Lemmas

// If `own` are just the editor's saved shifts for that day, they add up to the editor's hours.
pub proof fn are_all_hours(db: State, own: [Shift], editor_id: Text, day: Date) {
  require own.all_distinct(shift => shift)
  require every shift in own {
    shift.editor_id == editor_id and shift.day == day and is_saved(db, shift)
  }

  require every shift: Shift {
    if shift.editor_id == editor_id and shift.day == day and is_saved(db, shift) { own.has(shift) }
  }

  claim hours_of_editor(saved_shifts(db), editor_id, day) == own.sum(shift => shift.hours)

  editor_has_no_more(own, saved_shifts(db), editor_id, day)
  editor_has_no_more(saved_shifts(db), own, editor_id, day)
}

pub proof fn editor_keeps_earlier_hours(
  first_open: Date,
  before: State,
  after: State,
  editor_id: Text,
  day: Date,
) {
  require same_plan_before(first_open, before, after)
  claim if day < first_open {
    hours_of_editor(saved_shifts(after), editor_id, day)
      == hours_of_editor(saved_shifts(before), editor_id, day)
  }

  if day < first_open {
    editor_has_no_more(saved_shifts(after), saved_shifts(before), editor_id, day)
    editor_has_no_more(saved_shifts(before), saved_shifts(after), editor_id, day)
  }
}

pub proof fn editor_has_no_more(
  some_shifts: [Shift],
  all_shifts: [Shift],
  editor_id: Text,
  day: Date,
) {
  require some_shifts.all_distinct(shift => shift)
  require every shift in some_shifts {
    shift.editor_id != editor_id or shift.day != day or all_shifts.has(shift)
  }

  claim hours_of_editor(some_shifts, editor_id, day) <= hours_of_editor(all_shifts, editor_id, day)

  part_is_no_more(some_shifts, all_shifts, it => if it.editor_id == editor_id and it.day == day {
    it.hours
  } else {
    0
  })
}

pub proof fn same_hours_before(some_shifts: [Shift], others: [Shift], first_open: Date, id: Str) {
  require some_shifts.all_distinct(shift => shift) and others.all_distinct(shift => shift)
  require every shift in some_shifts {
    shift.book_id != id or first_open <= shift.day or others.has(shift)
  }

  require every shift in others {
    shift.book_id != id or first_open <= shift.day or some_shifts.has(shift)
  }

  claim hours_before(some_shifts, first_open, id) == hours_before(others, first_open, id)

  part_is_no_more(some_shifts, others, it => if it.book_id == id and it.day < first_open {
    it.hours
  } else {
    0
  })

  part_is_no_more(others, some_shifts, it => if it.book_id == id and it.day < first_open {
    it.hours
  } else {
    0
  })
}

pub proof fn same_hours_in_all(some_shifts: [Shift], others: [Shift], id: Str) {
  require some_shifts.all_distinct(shift => shift) and others.all_distinct(shift => shift)
  require every shift in some_shifts { shift.book_id != id or others.has(shift) }
  require every shift in others { shift.book_id != id or some_shifts.has(shift) }
  claim hours_of_book(some_shifts, id) == hours_of_book(others, id)

  part_is_no_more(some_shifts, others, it => if it.book_id == id { it.hours } else { 0 })
  part_is_no_more(others, some_shifts, it => if it.book_id == id { it.hours } else { 0 })
}

// If each of `some_shifts` that counts is among `all_shifts`, they can't add up to more.
pub proof fn part_is_no_more(some_shifts: [Shift], all_shifts: [Shift], hours: fn(Shift) -> Int) {
  require some_shifts.all_distinct(shift => shift)
  require every shift in some_shifts { hours(shift) == 0 or all_shifts.has(shift) }
  require every shift in all_shifts { hours(shift) >= 0 }
  claim some_shifts.sum(hours) <= all_shifts.sum(hours)
  decreases some_shifts.size

  first = some_shifts.first() else return
  if all_shifts.find(first) is some(at) {
    part_is_no_more(some_shifts.without(0), all_shifts.without(at), hours)
  } else {
    part_is_no_more(some_shifts.without(0), all_shifts, hours)
  }
}
