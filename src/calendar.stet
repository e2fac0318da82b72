// Which day it is at the office.
import calls
import time { Date }
import tzdata
import server/store
import ../share/planning { max_days_ahead }

// `reached` is the day that it was when the plan or the zone was last saved. Neither moving the
// zone west nor setting the clock back goes before that, or a day that had ended would be planned
// again.
pub data Calendar { zone: Text = "UTC", reached: Date? = none }

pub Calendar is store.Row { reached as "chosen_on" }

pub fn Calendar.today(self, now: Moment) -> Date {
  claim if @reached is some(day) { day <= result }

  zone = tzdata.load(@zone) else panic("a zone is checked before it's saved")
  local = zone.to_local(now).date
  if @reached is some(day) and local < day { day } else { local }
}

pub fn check_plannable(day: Date, today: Date, field: Str? = none) {
  if day < today {
    fail calls.invalid("That day has already passed.", field: field)
  }

  if day.day_number() - today.day_number() > max_days_ahead {
    fail calls.invalid("We only plan {max_days_ahead} days ahead.", field: field)
  }
}

// The day that a screen's address asks for, which may be anything.
pub fn day_to_show(asked: Date?, today: Date) -> Date {
  day = asked else today
  if (day.year - today.year).abs() > 100 {
    fail calls.not_found("The calendar doesn't go that far.")
  }

  day
}
