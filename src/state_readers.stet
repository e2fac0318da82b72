// Reads the State's rows. The *planned* shifts are the plan alone, and the *recorded* ones are what
// editors have recorded. The *counted* shifts put each record in place of its day's plan, so those
// are the ones to show or add up.
part of state

// ## Editors

pub fn State.profile_of(self, editor_id: Str) -> Profile {
  @editors.get(editor_id)?.profile else Profile {}
}

pub fn State.hours_on(self, editor_id: Str, day: Date) -> DayHours {
  if @holidays.has(day) { 0 } else { @hours_entered(editor_id, day) }
}

// What the editor has if the day isn't a holiday.
pub fn State.hours_entered(self, editor_id: Str, day: Date) -> DayHours {
  @day_hours.get((editor_id, day)) else @profile_of(editor_id).usual_hours(day)
}

// ## Books

// The books that are due on that day or later and aren't canceled, by id, in the order that they
// were booked. Those that are due from today are the current books.
pub fn State.books_due_from(self, first: Date) -> Map<Text, Book> {
  claim every id: Text { result.get(id) == office.book_due_from(self, first, id) }

  rows = @books.all_by(it => it.deadline).from(Int(first.day_number())).to_list()
  Map.of(rows.sorted_by(row => row.0), row => row)
}

pub fn State.next_book_id(self) -> Text { (@books.size() + 1).zero_pad(7) }

// For an id that was read from a saved row.
pub fn State.saved_book(self, id: Str) -> Book {
  @books.get(id) else panic("a book is never removed")
}

// The hours that a book was promised, and that are neither worked, planned nor a freelancer's.
pub fn State.shortage_of(self, book_id: Str) -> Int {
  claim result == office.hours_lacking(self, book_id)

  saved = @books.get(book_id) else return 0
  if saved.is_canceled { return 0 }
  saved.editor_hours() - @counted_shifts_of(book_id).sum(shift => shift.hours)
}

// ## The plan alone

// This walks back from the last shift, since a proof can't tell which dates a walk's `from` keeps.
pub fn State.planned_shifts_from(self, first: Date) -> List<Shift> {
  claim result.all_distinct(shift => shift)
  claim every shift in result { first <= shift.day and office.is_saved(self, shift) }
  claim every shift: Shift {
    if first <= shift.day and office.is_saved(self, shift) { result.has(shift) }
  }

  var found = List<Shift>()
  for row in @shifts.all().reversed() {
    invariant every shift in found { not _rest.rows_left().has(shift.key()) }
    invariant every shift: Shift {
      if office.is_saved(self, shift) { found.has(shift) or _rest.rows_left().has(shift.key()) }
    }

    next = shift_at(row.key(), row.value())
    if next.day < first { break }
    found.push(next)
  }

  found.reverse()
  found
}

pub fn State.planned_shifts_of(self, book_id: Str) -> List<Shift> {
  claim result.all_distinct(shift => shift)
  claim every shift in result { shift.book_id == book_id and office.is_saved(self, shift) }
  claim every shift: Shift {
    if shift.book_id == book_id and office.is_saved(self, shift) { result.has(shift) }
  }

  @shifts.all_with_key(it => it.book, book_id).to_list().map(((key, hours)) => shift_at(key, hours))
}

pub fn State.has_plan_for(self, day: Date) -> Bool {
  claim result == (any key: ShiftKey { key.0 == day and @shifts.row(key) is not none })

  later = @planned_shifts_from(day)
  prove every key: ShiftKey {
    if key.0 == day and @shifts.row(key) is some(hours) { later.has(shift_at(key, hours)) }
  }

  later.any(shift => shift.day == day)
}

// ## Records alone

pub fn State.is_recorded(self, editor_id: Str, day: Date) -> Bool {
  @recorded_days.has((day, editor_id))
}

pub fn State.recorded_shifts_of(self, book_id: Str) -> List<Shift> {
  claim result.all_distinct(shift => shift)
  claim every shift in result {
    shift.book_id == book_id and office.is_in_a_record(self, shift)
  }

  claim every shift: Shift {
    if shift.book_id == book_id and office.is_in_a_record(self, shift) { result.has(shift) }
  }

  @recorded_shifts
    .all_with_key(it => it.book, book_id)
    .to_list()
    .map(((key, hours)) => shift_at(key, hours))
}

// ## The hours that count

pub fn State.counted_shifts_between(self, first: Date, last: Date) -> List<Shift> {
  planned = @shifts.all().from(first).through(last).map(row => shift_at(row.key(), row.value()))
  planned.filter(shift => not @is_recorded(shift.editor_id, shift.day))
    + @recorded_shifts.all().from(first).through(last).map(row => shift_at(row.key(), row.value()))
}

// These are in the order of booking.
pub fn State.counted_shifts_on(self, editor_id: Str, day: Date) -> List<Shift> {
  @counted_shifts_between(day, day).filter(shift => shift.editor_id == editor_id)
}

pub fn State.counted_shifts_of(self, book_id: Str) -> List<Shift> {
  claim every shift in result { shift.book_id == book_id }
  claim every day: Date {
    office.hours_before(result, day, book_id) == office.hours_worked(self, day, book_id)
  }

  claim office.hours_of_book(result, book_id)
    == office.hours_of_book(office.unrecorded_shifts(self), book_id)
      + office.hours_of_book(office.recorded_shifts(self), book_id)

  unrecorded =
    @planned_shifts_of(book_id).filter(shift => not @is_recorded(shift.editor_id, shift.day))
  recorded = @recorded_shifts_of(book_id)
  proof office.same_hours_in_all(unrecorded, office.unrecorded_shifts(self), book_id)
  proof office.same_hours_in_all(recorded, office.recorded_shifts(self), book_id)
  prove every day: Date {
    office.hours_before(unrecorded, day, book_id) + office.hours_before(recorded, day, book_id)
      == office.hours_worked(self, day, book_id)
  } by {
    office.same_hours_before(unrecorded, office.unrecorded_shifts(self), day, book_id)
    office.same_hours_before(recorded, office.recorded_shifts(self), day, book_id)
  }

  unrecorded + recorded
}

pub fn State.worked_shifts(self, book_id: Str, first_open: Date) -> List<Shift> {
  claim result.sum(shift => shift.hours) == office.hours_worked(self, first_open, book_id)

  @counted_shifts_of(book_id).filter(shift => shift.day < first_open)
}

fn shift_at(key: ShiftKey, hours: DayHours) -> Shift {
  Shift { day: key.0, editor_id: key.1, book_id: key.2, hours }
}
