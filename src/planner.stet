// Turns the saved books and hours into a Problem for max_flow, and its answer back into shifts.
import time { Date }
import ./allocation { Job, Problem, Share, Slot }
import ./book { Book, Request }
import ./max_flow
import ./specialties
import ./state { Shift, State }

// The shifts from today on, and the hours that they leave each open book short of, by its id.
pub data Plan { shifts: List<Shift>, shortages: Map<Text, Int> }

pub fn Plan.shortage_of(self, book_id: Str) -> Int { @shortages.get(book_id) else 0 }

// The best plan for the books as they're saved.
pub fn plan(db: State, today: Date) -> Plan { plan_books(db, today, db.open_books(today)) }

// The best plan if this book were saved under `id`.
pub fn plan_with(db: State, today: Date, id: Str, wanted: Book) -> Plan {
  plan_books(db, today, books_with(db, today, id, wanted))
}

// The first of the `deadlines` with which this book would have all its hours. They're in order, and
// a later one never makes a book shorter, so a binary search finds it.
pub fn first_fit(db: State, today: Date, id: Str, wanted: Book, deadlines: [Date]) -> Date? {
  latest = Book { ..wanted, request: Request { ..wanted.request, deadline: try deadlines.last() } }
  books = books_with(db, today, id, latest)
  var problem = problem_for(db, today, books)
  current = as_shares(db.shifts_from(today), books.keys(), problem.slots)
  too_early = deadlines.partition_point(deadline => {
    problem.jobs[0].last_day = deadline
    placed = max_flow.solve(problem, current).filter(share => share.job == 0)
    placed.sum(share => share.hours) < problem.jobs[0].hours
  })

  deadlines.get(too_early)
}

// The wanted book comes first, and so gets the first pick of the free hours. Otherwise a book
// that's short could take those that it's giving up and may need again.
fn books_with(db: State, today: Date, id: Str, wanted: Book) -> Map<Text, Book> {
  var books = Map<Text, Book>()
  books[id] = wanted
  for other_id, other in db.open_books(today) {
    if other_id != id { books[other_id] = other }
  }

  books
}

// Writes only the shifts that differ, since most of a plan stays as it was.
pub fn save(edit db: State, today: Date, new_plan: Plan) {
  db.calendar.reached = today
  kept = Set.of(new_plan.shifts.map(shift => shift.key()))
  for key in db.shifts.all().from(today).keys() {
    if not kept.has(key) { db.shifts.remove(key) }
  }

  for shift in new_plan.shifts {
    if db.shifts.get(shift.key()) != shift.hours { db.shifts.put(shift.key(), shift.hours) }
  }
}

fn plan_books(db: State, today: Date, books: Map<Text, Book>) -> Plan {
  (ids, problem) = (books.keys(), problem_for(db, today, books))
  var shifts = List<Shift>(), shortages = Map<Text, Int>()
  for at, job in problem.jobs { shortages[ids[at]] = job.hours }

  for share in max_flow.solve(problem, as_shares(db.shifts_from(today), ids, problem.slots)) {
    slot = problem.slots[share.slot]
    book_id = ids[share.job]
    shifts.push(Shift { day: slot.day, editor_id: slot.editor_id, book_id, hours: share.hours })
    shortages.get_or_insert(book_id, 0) -= share.hours
  }

  Plan { shifts, shortages }
}

fn problem_for(db: State, today: Date, books: Map<Text, Book>) -> Problem {
  jobs = books.map((id, open_book) => job_for(db, today, id, open_book))
  last_day = jobs.map(job => job.last_day).max() else today
  Problem { jobs, slots: slots_for(db, today.through(last_day)) }
}

fn job_for(db: State, today: Date, id: Str, open_book: Book) -> Job {
  Job {
    specialty: specialties.key(open_book.request.specialty),
    first_day: open_book.request.delivery,
    last_day: open_book.request.deadline,
    hours: open_book.editor_hours() - db.worked_shifts(id, today).sum(shift => shift.hours),
  }
}

fn slots_for(db: State, days: [Date]) -> List<Slot> {
  var slots = List<Slot>()
  for editor_id in db.roster.all().keys() {
    keys = db.profile_of(editor_id).specialties.map(name => specialties.key(name))
    for day in days {
      hours = db.hours_on(editor_id, day)
      if hours > 0 {
        slots.push(Slot { editor_id, specialties: keys, day, hours })
      }
    }
  }

  slots
}

// Leaves out a shift whose book or slot has gone. The sort keeps each book's days in order, so the
// latest booking is the first to lose hours, and a book that needs fewer loses its last ones.
fn as_shares(shifts: [Shift], book_ids: [Text], slots: [Slot]) -> List<Share> {
  var job_at = Map<Text, Size>(), slot_at = Map<(Text, Date), Size>()
  for at, id in book_ids { job_at[id] = at }
  for at, slot in slots { slot_at[(slot.editor_id, slot.day)] = at }

  shifts
    .filter_map(shift => {
      job = try job_at.get(shift.book_id)
      slot = try slot_at.get((shift.editor_id, shift.day))
      some(Share { job, slot, hours: shift.hours })
    })
    .sorted_by(share => share.job)
}
