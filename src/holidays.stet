// The days on which the office is shut. A holiday leaves the hours that editors entered as they
// are, so those count again if it's removed.
import calls { Seen }
import fields
import time { Date }
import server/backend { Now, User }
import ../share/planning { closing_hour }
import ./access
import ./calendar
import ./shortfall
import ./state { HolidayName, State }

pub data Holiday { key date: Date, name: Text, has_passed: Bool = false }

pub Holiday is fields.Fields

// Those that are still to come are first, so that years of old ones don't hide them.
export query list(user: User, db: State, now: Now) -> List<Holiday> {
  access.permit(user, :run_office)
  today = db.calendar.today(now)
  all = db.holidays.all()
    .to_list()
    .map(((date, name)) => Holiday { date, name, has_passed: date < today })
  all.filter(it => not it.has_passed) + all.filter(it => it.has_passed).reversed()
}

export mutation add(
  user: User,
  edit db: State,
  now: Now,
  date: Date,
  name: HolidayName,
  accepted_warning: Text? = none,
) {
  access.permit(user, :run_office)
  calendar.check_plannable(date, db.calendar.today(now), field: "date")
  if db.holidays.has(date) {
    fail calls.invalid("That day is already a holiday.", field: "date")
  }

  // Only its own editor can take work off a closed day, and a holiday can't have any.
  if date < db.calendar.first_open(now) and db.has_plan_for(date) {
    fail calls.invalid(
      "Today's plan closed at {closing_hour}:00 with work on it. Today can be a holiday once those editors have set their own hours for it to 0.",
      field: "date",
    )
  }

  db.holidays.put(date, name)
  shortfall.replan_or_warn(edit db, now, accepted_warning)
}

export mutation remove(user: User, edit db: State, now: Now, seen: Seen<Holiday>) {
  access.permit(user, :run_office)
  date = seen.value.date
  name = db.holidays.get(date) else fail calls.not_found("That day isn't a holiday.")
  if date < db.calendar.today(now) {
    fail calls.invalid("A holiday that has passed can't be removed.")
  }

  seen.check_unchanged(Holiday { date, name })
  db.holidays.remove(date)
  shortfall.replan_or_warn(edit db, now, none)
}
