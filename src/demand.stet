// What a right plan is, in terms of the saved rows. Like office.stet, this doesn't use the planner.
import time { Date }
import ./book { Book }
import ./office { has_hours_for, has_specialty, hours_available, hours_of_book, hours_worked }
import ./specialties
import ./state { Shift, State }

// The books that have to be planned. A `proposal` is one to add or to change, with its id.
pub spec data Demand { db: State, first_open: Date, proposal: (Text, Book)? }

pub spec fn Demand.book(self, id: Text) -> Book? {
  if @proposal is some((proposed_id, wanted)) and proposed_id == id { return wanted }
  office.book_due_from(@db, @first_open, id)
}

pub spec fn Demand.needs(self, id: Text) -> Int {
  wanted = @book(id) else return 0
  wanted.request.hours - wanted.request.freelance_hours - hours_worked(@db, @first_open, id)
}

pub spec fn Demand.suits(self, shift: Shift) -> Bool {
  wanted = @book(shift.book_id) else return false
  @first_open <= shift.day
    and wanted.request.delivery <= shift.day <= wanted.request.deadline
    and hours_available(@db, shift.editor_id, shift.day) > 0
    and has_specialty(@db, shift.editor_id, specialties.key(wanted.request.specialty))
}

// Every shift suits its book, nobody is overbooked, and no book gets more than it needs.
pub spec fn Demand.allows(self, shifts: [Shift]) -> Bool {
  (every shift in shifts { @suits(shift) })
    and has_hours_for(@db, @first_open, shifts)
    and (every id: Text { hours_of_book(shifts, id) <= @needs(id) })
}

// No plan at all gives a book more hours than this one does, unless it gives another fewer.
pub spec fn Demand.is_best(self, shifts: [Shift]) -> Bool {
  opaque

  every other: List<Shift> {
    every id: Text {
      if @allows(other) and spares_the_rest(other, shifts, id) {
        hours_of_book(other, id) <= hours_of_book(shifts, id)
      }
    }
  }
}

pub spec fn spares_the_rest(other: [Shift], shifts: [Shift], id: Text) -> Bool {
  every rest: Text {
    rest == id or hours_of_book(other, rest) >= hours_of_book(shifts, rest)
  }
}

// ## What a manager is told

// Some allocation of whole hours satisfies every booking.
pub spec fn Demand.can_be_met(self) -> Bool {
  opaque

  any shifts: List<Shift> {
    @allows(shifts) and (every id: Text { hours_of_book(shifts, id) == @needs(id) })
  }
}

// A freelancer who supplied these hours would be enough, and none of them would be for nothing.
pub spec fn Demand.is_shortage(self, id: Text, hours: Int) -> Bool {
  opaque

  @is_enough(id, hours) and @is_needed(id, hours)
}

// Some plan gives the book the rest of its hours, and takes none from another.
spec fn Demand.is_enough(self, id: Text, hours: Int) -> Bool {
  any shifts: List<Shift> {
    @allows(shifts)
      and hours_of_book(shifts, id) + hours == @needs(id)
      and @takes_from_no_other(shifts, id)
  }
}

pub spec fn Demand.takes_from_no_other(self, shifts: [Shift], id: Text) -> Bool {
  every rest: Text {
    rest == id or hours_of_book(shifts, rest) >= office.hours_planned(@db, @first_open, rest)
  }
}

// No plan that satisfies the other books leaves this one less short.
spec fn Demand.is_needed(self, id: Text, hours: Int) -> Bool {
  every shifts: List<Shift> {
    if @allows(shifts)
        and (every rest: Text { rest == id or hours_of_book(shifts, rest) == @needs(rest) }) {
      hours_of_book(shifts, id) + hours <= @needs(id)
    }
  }
}
