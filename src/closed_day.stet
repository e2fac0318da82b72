// What happens to a closed day when an editor lowers their hours. Its own form takes work off it,
// for someone who goes home ill, and the usual week doesn't.
import time { Date }
import ./office { hours_entered, hours_of_editor, is_saved, saved_shifts, work_fits_entered_hours }
import ./profile { DayHours, Profile }
import ./shortfall
import ./state { Shift, ShiftKey, State }

// ## The usual week

// Ends a change to an editor's profile. `was` is the one that they had before.
pub fn keep_and_replan(
  edit db: State,
  now: Moment,
  editor_id: Text,
  was: Profile,
  accepted: Text?,
) {
  spec day = (old db).calendar.today(now)
  spec first_open = (old db).calendar.first_open(now)
  claim identical(db, State {
    ..old db,
    calendar: db.calendar,
    day_hours: db.day_hours,
    shifts: db.shifts,
  })

  claim db.day_hours.differs_only_at((old db).day_hours, (editor_id, day))
  claim office.has_new_plan(old db, db, now) and office.same_plan_before(first_open, old db, db)
  claim if succeeds and day < first_open { work_fits_entered_hours(db, editor_id, day) }

  today = db.calendar.today(now)
  if db.calendar.is_closed(now) { keep_hours(edit db, editor_id, today, was) }
  spec kept = db
  shortfall.replan_or_warn(edit db, now, accepted)
  proof office.editor_keeps_earlier_hours(first_open, kept, db, editor_id, day)
}

// Sets the day to the hours that it had, if its work doesn't fit the editor's new usual week.
fn keep_hours(edit db: State, editor_id: Text, day: Date, was: Profile) {
  claim work_fits_entered_hours(db, editor_id, day)
  claim identical(db, State { ..old db, day_hours: db.day_hours })
  claim db.day_hours.differs_only_at((old db).day_hours, (editor_id, day))

  work = own_shifts(db, editor_id, day).sum(shift => shift.hours)
  if work <= db.hours_entered(editor_id, day) { return }
  had = db.day_hours.get((editor_id, day)) else was.usual_hours(day)
  if work > had { panic("a closed day's work fits its editor's hours") }
  db.day_hours.put((editor_id, day), had)
}

// ## The day's own form

// Ends a change in which an editor has set or reset some of their days.
pub fn trim_and_replan(edit db: State, now: Moment, editor_id: Text, accepted: Text?) {
  spec day = (old db).calendar.today(now)
  spec first_open = (old db).calendar.first_open(now)
  claim identical(db, State { ..old db, calendar: db.calendar, shifts: db.shifts })
  claim office.has_new_plan(old db, db, now)
  claim if succeeds and accepted is none { office.no_current_book_is_shorter(old db, db, now) }

  // Before the first open day, only that editor's work for today changes, and just until it fits.
  claim if day < first_open { work_fits_entered_hours(db, editor_id, day) }
  claim every key: ShiftKey {
    first_open <= key.0
      or db.shifts.row(key) == (old db).shifts.row(key)
      or (key.0 == day
        and key.1 == editor_id
        and hours_of_editor(saved_shifts(db), editor_id, day) == hours_entered(db, editor_id, day)
        and (old db).shifts.row(key) is some(was)
        and (db.shifts.row(key) else 0) <= was)
  }

  today = db.calendar.today(now)
  standings = shortfall.current_standings(db, today)
  former = if db.calendar.is_closed(now) { trim(edit db, editor_id, today) } else { [] }
  spec trimmed = db
  shortfall.replan_and_compare(edit db, now, standings, accepted, former)
  proof office.editor_keeps_earlier_hours(first_open, trimmed, db, editor_id, day)
}

// Takes off the work that doesn't fit the editor's hours. Returns their shifts as they were.
fn trim(edit db: State, editor_id: Text, day: Date) -> List<Shift> {
  spec had = hours_of_editor(saved_shifts(old db), editor_id, day)
  spec limit = hours_entered(old db, editor_id, day)
  claim hours_of_editor(saved_shifts(db), editor_id, day) == min(had, limit)
  claim identical(db, State { ..old db, shifts: db.shifts })
  claim every key: ShiftKey {
    db.shifts.row(key) == (old db).shifts.row(key)
      or (key.0 == day
        and key.1 == editor_id
        and had > limit
        and (old db).shifts.row(key) is some(was)
        and (db.shifts.row(key) else 0) <= was)
  }

  own = own_shifts(db, editor_id, day)
  hours = db.hours_entered(editor_id, day)
  if own.sum(shift => shift.hours) <= hours { return own }

  kept = first_hours(own, hours)
  replace_shifts(edit db, own, kept)
  prove every key: ShiftKey {
    if key.0 == day and key.1 == editor_id and (old db).shifts.row(key) is some(was) {
      own.has(Shift { day, editor_id, book_id: key.2, hours: was })
    }
  }

  proof office.are_all_hours(db, kept, editor_id, day)
  own
}

fn own_shifts(db: State, editor_id: Text, day: Date) -> List<Shift> {
  own = db.planned_shifts_from(day)
    .filter(shift => shift.editor_id == editor_id and shift.day == day)
  proof office.are_all_hours(db, own, editor_id, day)
  own
}

// An editor's shifts on one day are in the order of booking, so the latest loses its hours first.
fn first_hours(shifts: [Shift], hours: DayHours) -> List<Shift> {
  proved require shifts.all_distinct(shift => shift.key())
  claim result.sum(shift => shift.hours) == min(shifts.sum(shift => shift.hours), hours)
  claim result.all_distinct(shift => shift.key()) and are_parts_of(result, shifts)

  var kept = List<Shift>(), left = hours
  for at, shift in shifts {
    invariant kept.sum(it => it.hours) == min(shifts[..at].sum(it => it.hours), hours)
    invariant kept.sum(it => it.hours) + left == hours
    invariant kept.all_distinct(it => it.key()) and are_parts_of(kept, shifts[..at])

    fitting = min(shift.hours, left)
    if fitting > 0 { kept.push(Shift { ..shift, hours: fitting }) }
    left -= fitting
  }

  kept
}

spec fn are_parts_of(parts: [Shift], wholes: [Shift]) -> Bool {
  every piece in parts {
    any whole in wholes { piece.key() == whole.key() and piece.hours <= whole.hours }
  }
}

fn replace_shifts(edit db: State, removed: [Shift], added: [Shift]) {
  proved require added.all_distinct(shift => shift.key())
  claim identical(db, State { ..old db, shifts: db.shifts })
  claim every shift in added { is_saved(db, shift) }
  claim every key: ShiftKey {
    has_key(added, key)
      or db.shifts.row(key) == if has_key(removed, key) { none } else { (old db).shifts.row(key) }
  }

  for at, shift in removed {
    invariant every key: ShiftKey {
      db.shifts.row(key)
        == if has_key(removed[..at], key) { none } else { (old db).shifts.row(key) }
    }

    db.shifts.remove(shift.key())
  }

  spec emptied = db
  for at, shift in added {
    invariant every done in added[..at] { is_saved(db, done) }
    invariant every key: ShiftKey {
      has_key(added, key) or db.shifts.row(key) == emptied.shifts.row(key)
    }

    db.shifts.put(shift.key(), shift.hours)
  }
}

spec fn has_key(shifts: [Shift], key: ShiftKey) -> Bool {
  any shift in shifts { shift.key() == key }
}
