// What a production manager asks for, and what's saved once it's accepted.
import time { Date }
import ./profile { Specialty }

pub type Title = Text
  where not it.is_blank() and it.char_count() <= 160, "Enter a title of up to 160 characters."

pub type BookHours = Int where 1 <= it <= 10_000, "Enter whole hours, from 1 to 10,000."
pub type FreelanceHours = Int where 0 <= it <= 10_000, "Enter whole hours, from 0 to 10,000."

// `hours` includes the `freelance_hours`. Work may be planned on both the delivery and the
// deadline.
pub data Request {
  title: Title,
  specialty: Specialty,
  hours: BookHours,
  freelance_hours: FreelanceHours = 0,
  delivery: Date,
  deadline: Date,
}

pub data Book { request: Request, manager_id: Text, is_canceled: Bool = false }
  where request.delivery <= request.deadline and request.freelance_hours <= request.hours

// The hours that the publisher's own editors have to supply.
pub fn Book.editor_hours(self) -> Size { @request.hours - @request.freelance_hours }
