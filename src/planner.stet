// Turns the saved books and hours into a Problem for max_flow, and its answer back into shifts.
// `first_open` is the first day that can still be planned. What's before it counts as worked.
part planner_lemmas

import time { Date }
import ./allocation { Job, Problem, Share, Slot, given_to, taken_from }
import ./book { Book, Request }
import ./demand { Demand }
import ./max_flow
import ./office {
  has_hours_for, has_specialty, hours_available, hours_of_book, hours_of_editor, is_saved,
  saved_shifts,
}
import ./specialties
import ./state { Shift, ShiftKey, State }

// The open days' shifts, and the hours that they leave each open book short of, by its id.
pub data Plan { shifts: List<Shift>, shortages: Map<Text, Int> }

pub fn Plan.shortage_of(self, book_id: Str) -> Int { @shortages.get(book_id) else 0 }

// The best plan for the books as they're saved. `former` has any shifts that were just taken off a
// closed day, whose editors still come first for their books.
pub fn plan(db: State, first_open: Date, former: [Shift] = []) -> Plan {
  plan_books(db, first_open, none, db.planned_shifts_from(first_open), former)
}

// The best plan if this book were saved under `id`.
pub fn plan_with(db: State, first_open: Date, id: Text, wanted: Book) -> Plan {
  spec asked = Demand { db, first_open, proposal: (id, wanted) }
  claim asked.allows(result.shifts)
  claim result.shortage_of(id) == asked.needs(id) - hours_of_book(result.shifts, id)
  claim asked.is_shortage(id, result.shortage_of(id))

  current = db.planned_shifts_from(first_open)
  found = plan_books(db, first_open, (id, wanted), current, [])
  if not others_keep_their_hours(id, current, found.shifts) {
    panic("the plan takes another book's hours")
  }

  prove every rest: Text {
    office.hours_planned(db, first_open, rest) <= hours_of_book(current, rest)
  } by {
    office.part_is_no_more(
      saved_shifts(db),
      current,
      it => if it.book_id == rest and first_open <= it.day { it.hours } else { 0 },
    )
  }

  prove asked.takes_from_no_other(found.shifts, id)

  found
}

fn others_keep_their_hours(id: Text, before: [Shift], after: [Shift]) -> Bool {
  claim if result { demand.spares_the_rest(after, before, id) }

  has_now = hours_by_book(after)
  hours_by_book(before).all((book_id, had) => book_id == id or had <= (has_now.get(book_id) else 0))
}

fn hours_by_book(shifts: [Shift]) -> Map<Text, Int> {
  claim every id: Text { (result.get(id) else 0) == hours_of_book(shifts, id) }

  var totals = Map<Text, Int>()
  for shift in shifts { totals.get_or_insert(shift.book_id, 0) += shift.hours }

  totals
}

// The first of the `deadlines` with which this book would have all its hours. They're in order, and
// a later one never makes a book shorter, so a binary search finds it.
pub fn first_fit(db: State, first_open: Date, id: Str, wanted: Book, deadlines: [Date]) -> Date? {
  latest = Book { ..wanted, request: Request { ..wanted.request, deadline: try deadlines.last() } }
  books = books_to_plan(db, first_open, (Text(id), latest))
  var problem = problem_for(db, first_open, books, [])
  current = as_shares(db.planned_shifts_from(first_open), books.keys(), problem.slots)
  too_early = deadlines.partition_point(deadline => {
    problem.jobs[0].last_day = deadline
    placed = max_flow.solve(problem, current).filter(share => share.job == 0)
    placed.sum(share => share.hours) < problem.jobs[0].hours
  })

  deadlines.get(too_early)
}

// A proposed book comes first, and so gets the first pick of the free hours. Otherwise a book
// that's short could take those that it's giving up and may need again.
fn books_to_plan(db: State, first_open: Date, proposal: (Text, Book)?) -> Map<Text, Book> {
  claim every id: Text {
    result.get(id) == Demand { db, first_open, proposal }.book(id)
  }

  open = db.books_due_from(first_open)
  (proposed_id, wanted) = proposal else return open
  var books = Map<Text, Book>()
  books[proposed_id] = wanted
  for other_id, other in open {
    if other_id != proposed_id { books[other_id] = other }
  }

  books
}

pub fn save(edit db: State, now: Moment, new_plan: Plan) {
  proved require every shift in new_plan.shifts { db.calendar.first_open(now) <= shift.day }
  proved require has_hours_for(db, db.calendar.first_open(now), new_plan.shifts)
  proved require every shift in new_plan.shifts { not db.holidays.has(shift.day) }
  claim office.nobody_is_overbooked(db, (old db).calendar.first_open(now))
  claim office.holidays_are_free(db, (old db).calendar.first_open(now))
  claim identical(db, State {
    ..old db,
    calendar: (old db).calendar.advanced_to(now),
    shifts: db.shifts,
  })

  claim office.same_plan_before((old db).calendar.first_open(now), old db, db)

  first_open = db.calendar.first_open(now)
  db.calendar = db.calendar.advanced_to(now)
  write_shifts(edit db, first_open, new_plan.shifts)
  prove every key: ShiftKey {
    if first_open <= key.0 and db.shifts.row(key) is some(hours) {
      new_plan.shifts.has(Shift { day: key.0, editor_id: key.1, book_id: key.2, hours })
    }
  }

  prove every editor_id: Text {
    every day: Date {
      if first_open <= day {
        hours_of_editor(saved_shifts(db), editor_id, day)
          <= hours_of_editor(new_plan.shifts, editor_id, day)
      }
    }
  } by {
    office.editor_has_no_more(saved_shifts(db), new_plan.shifts, editor_id, day)
  }
}

// Writes only the shifts that differ, since most of a plan stays as it was.
fn write_shifts(edit db: State, first_open: Date, shifts: [Shift]) {
  proved require every shift in shifts { first_open <= shift.day }
  claim identical(db, State { ..old db, shifts: db.shifts })
  claim office.same_plan_before(first_open, old db, db)
  claim every shift: Shift {
    if first_open <= shift.day and is_saved(db, shift) { shifts.has(shift) }
  }

  kept = Set.of(shifts.map(shift => shift.key()))
  keys = db.planned_shifts_from(first_open).map(shift => shift.key())
  prove every key: ShiftKey {
    if first_open <= key.0 and db.shifts.row(key) is some(hours) {
      is_saved(db, Shift { day: key.0, editor_id: key.1, book_id: key.2, hours }) and keys.has(key)
    }
  }

  for at, key in keys {
    invariant every other: ShiftKey {
      db.shifts.row(other)
        == if keys[..at].has(other) and not kept.has(other) {
          none
        } else {
          (old db).shifts.row(other)
        }
    }

    if not kept.has(key) { db.shifts.remove(key) }
  }

  spec pruned = db
  for at, shift in shifts {
    invariant every key: ShiftKey {
      kept.has(key) or db.shifts.row(key) == pruned.shifts.row(key)
    }

    invariant every done in shifts[..at] {
      any other in shifts { other.key() == done.key() and is_saved(db, other) }
    }

    if db.shifts.get(shift.key()) != shift.hours { db.shifts.put(shift.key(), shift.hours) }
  }
}

fn plan_books(
  db: State,
  first_open: Date,
  proposal: (Text, Book)?,
  current: [Shift],
  former: [Shift],
) -> Plan {
  spec wanted = Demand { db, first_open, proposal }
  claim wanted.allows(result.shifts) and wanted.is_best(result.shifts)
  claim every id: Text {
    if wanted.book(id) is not none {
      result.shortages.get(id) == wanted.needs(id) - hours_of_book(result.shifts, id)
    }
  }

  books = books_to_plan(db, first_open, proposal)
  (ids, problem) = (books.keys(), problem_for(db, first_open, books, former))
  prove describes(wanted, ids, problem)

  shares = max_flow.solve(problem, as_shares(current, ids, problem.slots))
  shifts = as_shifts(shares, ids, problem.slots)
  proof shifts_are_allowed(wanted, ids, problem, shifts, shares)
  proof shifts_are_best(wanted, ids, problem, shifts, shares)
  prove every i, id in ids { hours_of_book(shifts, id) == given_to(shares, i) } by {
    same_hours_of_book(shifts, shares, ids, problem.slots, i)
  }

  Plan { shifts, shortages: shortages_after(shares, ids, problem.jobs) }
}

fn as_shifts(shares: [Share], ids: [Text], slots: [Slot]) -> List<Shift> {
  claim correspond(result, shares, ids, slots)

  var shifts = List<Shift>()
  for share in shares {
    Slot { day, editor_id, .. } = slots[share.slot]
    shifts.push(Shift { day, editor_id, book_id: ids[share.job], hours: share.hours })
  }

  shifts
}

fn shortages_after(shares: [Share], ids: [Text], jobs: [Job]) -> Map<Text, Int> {
  proved require ids.size == jobs.size and ids.all_distinct(id => id)
  claim every i, id in ids { result.get(id) == jobs[i].hours - given_to(shares, i) }

  var shortages = Map<Text, Int>()
  for at, job in jobs {
    invariant every i in 0..at { shortages.get(ids[i]) == jobs[i].hours }

    shortages[ids[at]] = job.hours
  }

  for at, share in shares {
    invariant every i, id in ids {
      shortages.get(id) == jobs[i].hours - given_to(shares[..at], i)
    }

    shortages.get_or_insert(ids[share.job], 0) -= share.hours
  }

  shortages
}

fn problem_for(db: State, first_open: Date, books: Map<Text, Book>, former: [Shift]) -> Problem {
  claim result.jobs.size == books.size
  claim every i, entry in books.entry_list() {
    is_job_for(db, first_open, entry.key, entry.value, result.jobs[i])
  }

  claim are_distinct(result.slots) and misses_no_day(db, first_open, result)
  claim every slot in result.slots { first_open <= slot.day and is_true_of(db, slot) }

  jobs = books.map((id, open_book) => job_for(db, first_open, id, open_book, former))
  last_day = jobs.map(job => job.last_day).max() else first_open
  Problem { jobs, slots: slots_for(db, first_open.through(last_day)) }
}

fn job_for(db: State, first_open: Date, id: Str, open_book: Book, former: [Shift]) -> Job {
  claim is_job_for(db, first_open, id, open_book, result)

  had = db.planned_shifts_of(id)
    + db.recorded_shifts_of(id)
    + former.filter(shift => shift.book_id == id)
  Job {
    specialty: specialties.key(open_book.request.specialty),
    first_day: open_book.request.delivery,
    last_day: open_book.request.deadline,
    hours: open_book.editor_hours() - db.worked_shifts(id, first_open).sum(shift => shift.hours),
    editor_ids: Set.of(had.map(shift => shift.editor_id)),
  }
}

fn slots_for(db: State, days: [Date]) -> List<Slot> {
  proved require days.all_distinct(day => day)
  claim are_distinct(result)
  claim every slot in result { is_true_of(db, slot) and days.has(slot.day) }
  claim every editor_id: Text { covers(db, result, editor_id, days) }

  var slots = List<Slot>()
  roster = db.roster.all().keys()
  for done, editor_id in roster {
    invariant every slot in slots { roster[..done].has(slot.editor_id) }
    invariant every earlier in roster[..done] { covers(db, slots, earlier, days) }

    // A search doesn't always find this one by itself.
    invariant every slot in slots { is_true_of(db, slot) and days.has(slot.day) }

    slots.append(slots_of(db, editor_id, days))
  }

  slots
}

fn slots_of(db: State, editor_id: Text, days: [Date]) -> List<Slot> {
  proved require days.all_distinct(day => day) and db.roster.has(editor_id)
  claim are_distinct(result) and covers(db, result, editor_id, days)
  claim every slot in result {
    slot.editor_id == editor_id and is_true_of(db, slot) and days.has(slot.day)
  }

  var slots = List<Slot>()
  keys = db.profile_of(editor_id).specialties.map(name => specialties.key(name))
  prove every key: Text { keys.has(key) == has_specialty(db, editor_id, key) }
  for at, day in days {
    invariant are_distinct(slots) and covers(db, slots, editor_id, days[..at])
    invariant every slot in slots {
      slot.editor_id == editor_id and is_true_of(db, slot) and days[..at].has(slot.day)
    }

    hours = db.hours_on(editor_id, day)
    if hours > 0 {
      slots.push(Slot { editor_id, specialties: keys, day, hours })
    }
  }

  slots
}

// Leaves out a shift whose book or slot has gone. The sort keeps each book's days in order, so the
// latest booking is the first to lose hours, and a book that needs fewer loses its last ones.
fn as_shares(shifts: [Shift], book_ids: [Text], slots: [Slot]) -> List<Share> {
  var job_at = Map<Text, Size>(), slot_at = Map<(Text, Date), Size>()
  for at, id in book_ids { job_at[id] = at }
  for at, slot in slots { slot_at[(slot.editor_id, slot.day)] = at }

  shifts
    .filter_map(shift => {
      job = try job_at.get(shift.book_id)
      slot = try slot_at.get((shift.editor_id, shift.day))
      some(Share { job, slot, hours: shift.hours })
    })
    .sorted_by(share => share.job)
}
