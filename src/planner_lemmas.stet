// Carries what's proved of a Problem's shares over to the office's shifts.
part of planner

spec fn are_distinct(slots: [Slot]) -> Bool {
  every i, a in slots {
    every j, b in slots { i == j or a.editor_id != b.editor_id or a.day != b.day }
  }
}

spec fn is_true_of(db: State, slot: Slot) -> Bool {
  slot.hours == hours_available(db, slot.editor_id, slot.day)
}

// The two lists say the same thing, item by item.
spec fn correspond(shifts: [Shift], shares: [Share], ids: [Text], slots: [Slot]) -> Bool {
  shifts.size == shares.size
    and (every i, share in shares {
      share.job < ids.size
        and share.slot < slots.size
        and shifts[i].book_id == ids[share.job]
        and shifts[i].editor_id == slots[share.slot].editor_id
        and shifts[i].day == slots[share.slot].day
        and shifts[i].hours == share.hours
    })
}

proof fn same_hours_of_editor(
  shifts: [Shift],
  shares: [Share],
  ids: [Text],
  slots: [Slot],
  at: Int,
) {
  require correspond(shifts, shares, ids, slots), are_distinct(slots), 0 <= at < slots.size
  claim hours_of_editor(shifts, slots[at].editor_id, slots[at].day) == taken_from(shares, at)

  last = shares.size - 1
  if last >= 0 {
    same_hours_of_editor(shifts[..last], shares[..last], ids, slots, at)
  }
}

proof fn shifts_fit_the_hours(
  db: State,
  today: Date,
  shifts: [Shift],
  shares: [Share],
  ids: [Text],
  problem: Problem,
) {
  require correspond(shifts, shares, ids, problem.slots), problem.allows(shares)
  require are_distinct(problem.slots), every slot in problem.slots { is_true_of(db, slot) }
  claim has_hours_for(db, today, shifts)

  prove every editor_id: Text {
    every day: Date {
      hours_of_editor(shifts, editor_id, day) <= hours_available(db, editor_id, day)
    }
  } by {
    if problem.slots.find_where(it => it.editor_id == editor_id and it.day == day) is some(at) {
      same_hours_of_editor(shifts, shares, ids, problem.slots, at)
    } else {
      prove every shift in shifts { shift.editor_id != editor_id or shift.day != day }
    }
  }
}
