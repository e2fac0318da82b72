// Where a book's hours stand.
import time { Date }
import ./book { Book }
import ./state { Shift }

pub data Tally { worked: Int, planned: Int, freelance: Int, short: Int }

// The most pressing come first, which is how a table sorts them.
pub table Status | label: Str {
  short          | "Short"
  in_progress    | "In progress"
  upcoming       | "Awaiting delivery"
  done           | "Done"
  ended_short    | "Ended short"
  canceled       | "Canceled"
}

// `shifts` are all of the book's.
pub fn tally(saved: Book, shifts: [Shift], today: Date) -> Tally {
  claim saved.is_canceled
    or result.worked + result.planned + result.freelance + result.short == saved.request.hours
  claim result.worked + result.planned == shifts.sum(shift => shift.hours)

  worked = shifts.sum(shift => if shift.day < today { shift.hours } else { 0 })
  placed = shifts.sum(shift => shift.hours)
  Tally {
    worked,
    planned: placed - worked,
    freelance: saved.request.freelance_hours,
    short: if saved.is_canceled { 0 } else { saved.editor_hours() - placed },
  }
}

// We don't know when a freelancer works, so a book that has one isn't done before its deadline.
pub fn status(saved: Book, hours: Tally, today: Date) -> Status {
  has_ended = saved.request.deadline < today
  if saved.is_canceled { return :canceled }
  if hours.short > 0 {
    return if has_ended { :ended_short } else { :short }
  }

  if has_ended or hours.worked == saved.request.hours { return :done }
  if today < saved.request.delivery { :upcoming } else { :in_progress }
}
