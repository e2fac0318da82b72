// The one change that a closed day allows, for an editor who goes home ill.
import time { Date }
import ./profile { DayHours }
import ./state { Shift, State }

// Takes off the work that doesn't fit the editor's hours. Returns their shifts as they were.
pub fn trim(edit db: State, editor_id: Text, day: Date) -> List<Shift> {
  own = db.shifts_from(day).filter(shift => shift.editor_id == editor_id and shift.day == day)
  hours = db.hours_on(editor_id, day)
  if own.sum(shift => shift.hours) <= hours { return own }

  for shift in own { db.shifts.remove(shift.key()) }
  for shift in first_hours(own, hours) { db.shifts.put(shift.key(), shift.hours) }
  own
}

// An editor's shifts on one day are in the order of booking, so the latest loses its hours first.
fn first_hours(shifts: [Shift], hours: DayHours) -> List<Shift> {
  var kept = List<Shift>(), left = hours
  for shift in shifts {
    fitting = min(shift.hours, left)
    if fitting > 0 { kept.push(Shift { ..shift, hours: fitting }) }
    left -= fitting
  }

  kept
}
