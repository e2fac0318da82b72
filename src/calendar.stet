// Which day it is at the office.
import time { Date }
import tzdata

// `chosen_on` is the day that it was when the zone was chosen. Moving the zone west doesn't go back
// before that, or a day that had ended would be planned again.
pub data Calendar { zone: Text = "UTC", chosen_on: Date? = none }

pub fn Calendar.today(self, now: Moment) -> Date {
  zone = tzdata.load(@zone) else panic("a zone is checked before it's saved")
  local = zone.to_local(now).date
  if @chosen_on is some(day) and local < day { day } else { local }
}
