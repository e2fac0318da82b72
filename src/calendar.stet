// Which day it is at the office, and whether that day's plan has closed.
import calls
import time { Date }
import tzdata
import zone { LocalTime }
import server/store
import ../share/dates { add_days }
import ../share/planning { closing_hour, max_days_ahead }

// `reached` is the day that it was when the plan or the zone was last saved, and `had_closed`
// is whether its plan had closed by then. Neither moving the zone west nor setting the clock back
// goes before that, or hours that had gone would be planned again.
pub data Calendar { zone: Text = "UTC", reached: Date? = none, had_closed: Bool = false }

pub Calendar is store.Row { reached as "chosen_on" }

pub fn Calendar.today(self, now: Moment) -> Date {
  claim if @reached is some(day) { day <= result }

  local = @wall_clock(now).date
  if @reached is some(day) and local < day { day } else { local }
}

pub fn Calendar.is_closed(self, now: Moment) -> Bool {
  (local, today) = (@wall_clock(now), @today(now))
  (local.date == today and local.time.hour >= closing_hour) or (@reached == today and @had_closed)
}

// The first day on which work can still be planned.
pub fn Calendar.first_open(self, now: Moment) -> Date {
  claim result.day_number() == @today(now).day_number() + if @is_closed(now) { 1 } else { 0 }
  claim if @reached is some(day) and @had_closed { day < result }

  if @is_closed(now) { add_days(@today(now), 1) } else { @today(now) }
}

// The calendar to save with a new plan or zone, which remembers how far the office has got.
pub fn Calendar.advanced_to(self, now: Moment) -> Calendar {
  Calendar { ..self, reached: @today(now), had_closed: @is_closed(now) }
}

fn Calendar.wall_clock(self, now: Moment) -> LocalTime {
  loaded = tzdata.load(@zone) else panic("a zone is checked before it's saved")
  loaded.to_local(now)
}

pub fn check_plannable(day: Date, today: Date, field: Str? = none) {
  if day < today {
    fail calls.invalid("That day has already passed.", field: field)
  }

  if day.day_number() - today.day_number() > max_days_ahead {
    fail calls.invalid("We only plan {max_days_ahead} days ahead.", field: field)
  }
}

// The day that a screen's address asks for, which may be anything.
pub fn day_to_show(asked: Date?, today: Date) -> Date {
  day = asked else today
  if (day.year - today.year).abs() > 100 {
    fail calls.not_found("The calendar doesn't go that far.")
  }

  day
}
