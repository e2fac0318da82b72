// Carries what's proved of a Problem's shares over to the office's shifts.
part of planner

// ## When a Problem is the office's

spec fn are_distinct(slots: [Slot]) -> Bool {
  every i, a in slots {
    every j, b in slots { i == j or a.editor_id != b.editor_id or a.day != b.day }
  }
}

spec fn is_true_of(db: State, slot: Slot) -> Bool {
  0 < slot.hours
    and slot.hours == hours_available(db, slot.editor_id, slot.day)
    and (every key: Text {
      slot.specialties.has(key) == has_specialty(db, slot.editor_id, key)
    })
}

spec fn has_slot(slots: [Slot], editor_id: Text, day: Date) -> Bool {
  any slot in slots { slot.editor_id == editor_id and slot.day == day }
}

spec fn covers(db: State, slots: [Slot], editor_id: Text, days: [Date]) -> Bool {
  every day in days {
    hours_available(db, editor_id, day) == 0 or has_slot(slots, editor_id, day)
  }
}

spec fn is_job_for(db: State, first_open: Date, id: Str, asked: Book, job: Job) -> Bool {
  job.specialty == specialties.key(asked.request.specialty)
    and job.first_day == asked.request.delivery
    and job.last_day == asked.request.deadline
    and job.hours
      == asked.request.hours
        - asked.request.freelance_hours
        - office.hours_worked(db, first_open, id)
}

// Each book is one job. Each day that an editor works, from `first_open` to the last deadline, is
// one slot.
spec fn describes(wanted: Demand, ids: [Text], problem: Problem) -> Bool {
  ids.size == problem.jobs.size
    and ids.all_distinct(id => id)
    and (every id: Text { wanted.book(id) is none or ids.has(id) })
    and (every i, job in problem.jobs {
      wanted.book(ids[i]) is some(asked)
        and is_job_for(wanted.db, wanted.first_open, ids[i], asked, job)
    })
    and are_distinct(problem.slots)
    and (every slot in problem.slots {
      wanted.first_open <= slot.day and is_true_of(wanted.db, slot)
    })
    and misses_no_day(wanted.db, wanted.first_open, problem)
}

spec fn misses_no_day(db: State, first_open: Date, problem: Problem) -> Bool {
  every job in problem.jobs {
    every editor_id: Text {
      every day: Date {
        if first_open <= day <= job.last_day and hours_available(db, editor_id, day) > 0 {
          has_slot(problem.slots, editor_id, day)
        }
      }
    }
  }
}

// ## Shifts and shares

spec fn is_share_for(shift: Shift, share: Share, ids: [Text], slots: [Slot]) -> Bool {
  share.job < ids.size
    and share.slot < slots.size
    and shift.book_id == ids[share.job]
    and shift.editor_id == slots[share.slot].editor_id
    and shift.day == slots[share.slot].day
    and shift.hours == share.hours
}

spec fn correspond(shifts: [Shift], shares: [Share], ids: [Text], slots: [Slot]) -> Bool {
  shifts.size == shares.size
    and (every i in 0..shares.size { is_share_for(shifts[i], shares[i], ids, slots) })
}

proof fn same_hours_of_editor(
  shifts: [Shift],
  shares: [Share],
  ids: [Text],
  slots: [Slot],
  at: Int,
) {
  require correspond(shifts, shares, ids, slots), are_distinct(slots), 0 <= at < slots.size
  claim hours_of_editor(shifts, slots[at].editor_id, slots[at].day) == taken_from(shares, at)

  last = shares.size - 1
  if last >= 0 {
    same_hours_of_editor(shifts[..last], shares[..last], ids, slots, at)
  }
}

proof fn same_hours_of_book(shifts: [Shift], shares: [Share], ids: [Text], slots: [Slot], at: Int) {
  require correspond(shifts, shares, ids, slots), ids.all_distinct(id => id), 0 <= at < ids.size
  claim hours_of_book(shifts, ids[at]) == given_to(shares, at)

  last = shares.size - 1
  if last >= 0 {
    same_hours_of_book(shifts[..last], shares[..last], ids, slots, at)
  }
}

// Whatever the Problem allows, the office does.
proof fn shifts_are_allowed(
  wanted: Demand,
  ids: [Text],
  problem: Problem,
  shifts: [Shift],
  shares: [Share],
) {
  require describes(wanted, ids, problem), correspond(shifts, shares, ids, problem.slots)
  require problem.allows(shares)
  claim wanted.allows(shifts)

  prove every i in 0..shifts.size { wanted.suits(shifts[i]) }
  prove every editor_id: Text {
    every day: Date {
      hours_of_editor(shifts, editor_id, day) <= hours_available(wanted.db, editor_id, day)
    }
  } by {
    if problem.slots.find_where(it => it.editor_id == editor_id and it.day == day) is some(at) {
      same_hours_of_editor(shifts, shares, ids, problem.slots, at)
    } else {
      prove every shift in shifts { shift.editor_id != editor_id or shift.day != day }
    }
  }

  prove every id: Text { hours_of_book(shifts, id) <= wanted.needs(id) } by {
    if ids.find(id) is some(at) {
      same_hours_of_book(shifts, shares, ids, problem.slots, at)
    } else {
      prove every shift in shifts { shift.book_id != id }
    }
  }
}

spec fn share_for(shift: Shift, ids: List<Text>, slots: List<Slot>) -> Share {
  Share {
    job: ids.find(shift.book_id) else 0,
    slot: slots.find_where(it => it.editor_id == shift.editor_id and it.day == shift.day) else 0,
    hours: shift.hours,
  }
}

proof fn shift_has_a_share(wanted: Demand, ids: List<Text>, problem: Problem, shift: Shift) {
  require describes(wanted, ids, problem), wanted.suits(shift)

  spec share = share_for(shift, ids, problem.slots)
  claim is_share_for(shift, share, ids, problem.slots)
    and problem.slots[share.slot].suits(problem.jobs[share.job])

  prove ids.has(shift.book_id)
  prove shift.day <= problem.jobs[share.job].last_day
  prove has_slot(problem.slots, shift.editor_id, shift.day)
}

// Whatever the office allows, the Problem does, so it has left nothing out.
proof fn shares_are_allowed(
  wanted: Demand,
  ids: List<Text>,
  problem: Problem,
  shifts: List<Shift>,
) {
  require describes(wanted, ids, problem), wanted.allows(shifts)

  spec shares = shifts.map(shift => share_for(shift, ids, problem.slots))
  claim correspond(shifts, shares, ids, problem.slots) and problem.allows(shares)

  prove every i, share in shares {
    is_share_for(shifts[i], share, ids, problem.slots)
      and problem.slots[share.slot].suits(problem.jobs[share.job])
  } by {
    shift_has_a_share(wanted, ids, problem, shifts[i])
  }

  prove every i, job in problem.jobs { given_to(shares, i) <= job.hours } by {
    same_hours_of_book(shifts, shares, ids, problem.slots, i)
  }

  prove every i, slot in problem.slots { taken_from(shares, i) <= slot.hours } by {
    same_hours_of_editor(shifts, shares, ids, problem.slots, i)
  }
}

proof fn shifts_are_best(
  wanted: Demand,
  ids: List<Text>,
  problem: Problem,
  shifts: List<Shift>,
  shares: List<Share>,
) {
  require describes(wanted, ids, problem), correspond(shifts, shares, ids, problem.slots)
  require problem.is_best(shares)
  claim wanted.is_best(shifts)

  prove every other: List<Shift> {
    every id: Text {
      if wanted.allows(other) and demand.spares_the_rest(other, shifts, id) {
        hours_of_book(other, id) <= hours_of_book(shifts, id)
      }
    }
  } by {
    if ids.find(id) is some(job) {
      rival = other.map(shift => share_for(shift, ids, problem.slots))
      shares_are_allowed(wanted, ids, problem, other)
      prove every i, each_id in ids {
        hours_of_book(other, each_id) == given_to(rival, i)
          and hours_of_book(shifts, each_id) == given_to(shares, i)
      } by {
        same_hours_of_book(other, rival, ids, problem.slots, i)
        same_hours_of_book(shifts, shares, ids, problem.slots, i)
      }

      allocation.shortage_is_exact(problem, shares, rival, job)
    } else {
      prove every shift in other { shift.book_id != id }
    }
  }
}
