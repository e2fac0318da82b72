// Which day it is at the office.
import calls
import time { Date }
import tzdata
import ../share/planning { max_days_ahead }

// `chosen_on` is the day that it was when the zone was chosen. Moving the zone west doesn't go back
// before that, or a day that had ended would be planned again.
pub data Calendar { zone: Text = "UTC", chosen_on: Date? = none }

pub fn Calendar.today(self, now: Moment) -> Date {
  zone = tzdata.load(@zone) else panic("a zone is checked before it's saved")
  local = zone.to_local(now).date
  if @chosen_on is some(day) and local < day { day } else { local }
}

pub fn check_plannable(day: Date, today: Date, field: Str? = none) {
  if day < today {
    fail calls.invalid("That day has already passed.", field: field)
  }

  if day.day_number() - today.day_number() > max_days_ahead {
    fail calls.invalid("We only plan {max_days_ahead} days ahead.", field: field)
  }
}

// The day that a screen's address asks for, which may be anything.
pub fn day_to_show(asked: Date?, today: Date) -> Date {
  day = asked else today
  if (day.year - today.year).abs() > 100 {
    fail calls.not_found("The calendar doesn't go that far.")
  }

  day
}
