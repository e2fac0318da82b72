// Refuses a request that makes no sense, before the planner is asked whether it fits.
import calls
import time { Date }
import ../share/planning { hours_text }
import ./book { Book, Request }
import ./calendar
import ./specialties
import ./state { Shift }

pub fn checked_book(request: Request, manager_id: Str, today: Date) -> Book {
  calendar.check_plannable(request.deadline, today, field: "deadline")
  book_for(request, manager_id, [])
}

// `worked` is the work that has been done on the book. That includes today's, once today's plan has
// closed.
pub fn checked_change(saved: Book, request: Request, worked: [Shift], today: Date) -> Book {
  if not worked.is_empty()
      and specialties.key(request.specialty) != specialties.key(saved.request.specialty) {
    fail calls.invalid("The specialty can't change once work has begun.", field: "specialty")
  }

  // A book may keep a deadline that has passed, as when a freelancer makes up its missing hours.
  if request.deadline != saved.request.deadline {
    calendar.check_plannable(request.deadline, today, field: "deadline")
  }

  book_for(request, saved.manager_id, worked)
}

fn book_for(request: Request, manager_id: Str, worked: [Shift]) -> Book {
  if request.deadline < request.delivery {
    fail calls.invalid("The deadline can't be before the delivery.", field: "deadline")
  }

  if request.freelance_hours > request.hours {
    fail calls.invalid(
      "A freelancer can't have more hours than the book needs.",
      field: "freelance_hours",
    )
  }

  wanted = Book { request, manager_id }
  if worked.any(shift => shift.day < request.delivery) {
    fail calls.invalid("Work on this book began before that delivery day.", field: "delivery")
  }

  worked_hours = worked.sum(shift => shift.hours)
  if wanted.editor_hours() < worked_hours {
    fail calls.invalid(
      "Our editors have already worked {hours_text(worked_hours)} on this book.",
      field: "hours",
    )
  }

  wanted
}
