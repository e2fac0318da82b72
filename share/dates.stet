import time { Date }

pub fn add_days(day: Date, count: Int) -> Date {
  day.plus_days(count) else panic("the planner's days are far from the calendar's ends")
}

// Monday to Sunday.
pub fn week_of(day: Date) -> List<Date> { day.monday().through(add_days(day.monday(), 6)) }
