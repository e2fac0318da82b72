// What happens to a closed day when an editor lowers their hours. Its own form takes work off it,
// for someone who goes home ill, and the usual week doesn't.
import time { Date }
import ./office { hours_entered, hours_of_editor, is_saved, saved_shifts }
import ./profile { DayHours }
import ./state { Shift, ShiftKey, State }

// Sets the day to the hours that it `had`, if its work doesn't fit the editor's new usual week.
pub fn keep_hours(edit db: State, editor_id: Text, day: Date, had: DayHours) {
  claim hours_of_editor(saved_shifts(db), editor_id, day) <= hours_entered(db, editor_id, day)
  claim identical(db, State { ..old db, day_hours: db.day_hours })
  claim db.day_hours.differs_only_at((old db).day_hours, (editor_id, day))

  work = own_shifts(db, editor_id, day).sum(shift => shift.hours)
  if work <= db.hours_entered(editor_id, day) { return }
  if work > had { panic("a closed day's work fits its editor's hours") }
  db.day_hours.put((editor_id, day), had)
}

// Takes off the work that doesn't fit the editor's hours. Returns their shifts as they were.
pub fn trim(edit db: State, editor_id: Text, day: Date) -> List<Shift> {
  spec had = hours_of_editor(saved_shifts(old db), editor_id, day)
  spec limit = hours_entered(old db, editor_id, day)
  claim hours_of_editor(saved_shifts(db), editor_id, day) == min(had, limit)
  claim identical(db, State { ..old db, shifts: db.shifts })
  claim every key: ShiftKey {
    db.shifts.row(key) == (old db).shifts.row(key)
      or (key.0 == day
        and key.1 == editor_id
        and had > limit
        and (old db).shifts.row(key) is some(was)
        and (db.shifts.row(key) else 0) <= was)
  }

  own = own_shifts(db, editor_id, day)
  hours = db.hours_entered(editor_id, day)
  if own.sum(shift => shift.hours) <= hours { return own }

  kept = first_hours(own, hours)
  replace_shifts(edit db, own, kept)
  prove every key: ShiftKey {
    if key.0 == day and key.1 == editor_id and (old db).shifts.row(key) is some(was) {
      own.has(Shift { day, editor_id, book_id: key.2, hours: was })
    }
  }

  proof office.are_all_hours(db, kept, editor_id, day)
  own
}

fn own_shifts(db: State, editor_id: Text, day: Date) -> List<Shift> {
  own = db.planned_shifts_from(day)
    .filter(shift => shift.editor_id == editor_id and shift.day == day)
  proof office.are_all_hours(db, own, editor_id, day)
  own
}

// An editor's shifts on one day are in the order of booking, so the latest loses its hours first.
fn first_hours(shifts: [Shift], hours: DayHours) -> List<Shift> {
  proved require shifts.all_distinct(shift => shift.key())
  claim result.sum(shift => shift.hours) == min(shifts.sum(shift => shift.hours), hours)
  claim result.all_distinct(shift => shift.key()) and are_parts_of(result, shifts)

  var kept = List<Shift>(), left = hours
  for at, shift in shifts {
    invariant kept.sum(it => it.hours) == min(shifts[..at].sum(it => it.hours), hours)
    invariant kept.sum(it => it.hours) + left == hours
    invariant kept.all_distinct(it => it.key()) and are_parts_of(kept, shifts[..at])

    fitting = min(shift.hours, left)
    if fitting > 0 { kept.push(Shift { ..shift, hours: fitting }) }
    left -= fitting
  }

  kept
}

spec fn are_parts_of(parts: [Shift], wholes: [Shift]) -> Bool {
  every piece in parts {
    any whole in wholes { piece.key() == whole.key() and piece.hours <= whole.hours }
  }
}

fn replace_shifts(edit db: State, removed: [Shift], added: [Shift]) {
  proved require added.all_distinct(shift => shift.key())
  claim identical(db, State { ..old db, shifts: db.shifts })
  claim every shift in added { is_saved(db, shift) }
  claim every key: ShiftKey {
    has_key(added, key)
      or db.shifts.row(key) == if has_key(removed, key) { none } else { (old db).shifts.row(key) }
  }

  for at, shift in removed {
    invariant every key: ShiftKey {
      db.shifts.row(key)
        == if has_key(removed[..at], key) { none } else { (old db).shifts.row(key) }
    }

    db.shifts.remove(shift.key())
  }

  spec emptied = db
  for at, shift in added {
    invariant every done in added[..at] { is_saved(db, done) }
    invariant every key: ShiftKey {
      has_key(added, key) or db.shifts.row(key) == emptied.shifts.row(key)
    }

    db.shifts.put(shift.key(), shift.hours)
  }
}

spec fn has_key(shifts: [Shift], key: ShiftKey) -> Bool {
  any shift in shifts { shift.key() == key }
}
