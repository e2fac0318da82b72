// What an editor says about their work.
import time { Date }

// A form shows the message that follows each `where`.
pub type Specialty = Text
  where not it.is_blank() and it.char_count() <= 40, "Enter a specialty of up to 40 characters."

pub type Specialties = List<Specialty> where it.size <= 20, "Keep to 20 specialties."
pub type DayHours = Int where 0 <= it <= 24, "Enter whole hours, from 0 to 24."
pub type Note = Text where it.char_count() <= 80, "Keep the note to 80 characters."

// The hours for each day, from Monday to Sunday.
pub type UsualWeek = List<DayHours> where it.size == 7, "Enter hours for all seven days."

pub data Profile { specialties: Specialties = [], usual_week: UsualWeek = [0, 0, 0, 0, 0, 0, 0] }

pub fn Profile.usual_hours(self, day: Date) -> DayHours { @usual_week[day.weekday() - 1] }

pub fn Profile.has_usual_week(self) -> Bool { @usual_week.any(hours => hours > 0) }

// Someone with no usual week is taken to work from Monday to Friday.
pub fn Profile.is_working_day(self, day: Date) -> Bool {
  if @has_usual_week() { @usual_hours(day) > 0 } else { day.weekday() <= 5 }
}
