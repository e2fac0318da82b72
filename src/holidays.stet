// The days on which the office is shut. A holiday leaves the hours that editors entered as they
// are, so those count again if it's removed.
import calls { Seen }
import fields
import time { Date }
import server/backend { Now, User }
import ../share/planning { closing_hour }
import ./access
import ./calendar
import ./office
import ./shortfall
import ./state { HolidayName, State }

pub data Holiday { key date: Date, name: Text, has_passed: Bool = false }

pub Holiday is fields.Fields

// Those that are still to come are first, so that years of old ones don't hide them.
export query list(user: User, db: State, now: Now) -> List<Holiday> {
  access.permit(user, :run_office)
  today = db.calendar.today(now)
  all = db.holidays.all()
    .to_list()
    .map(((date, name)) => Holiday { date, name, has_passed: date < today })
  all.filter(it => not it.has_passed) + all.filter(it => it.has_passed).reversed()
}

export mutation add(
  user: User,
  edit db: State,
  now: Now,
  date: Date,
  name: HolidayName,
  accepted_warning: Text? = none,
) {
  claim changes_only_holidays_and_plan(old db, db)
  claim if succeeds { db.holidays.row(date) == name and not db.has_plan_for(date) }
  claim if succeeds and accepted_warning is none {
    office.no_current_book_is_shorter(old db, db, now)
  }

  access.permit(user, :run_office)
  calendar.check_plannable(date, db.calendar.today(now), field: "date")
  if db.holidays.has(date) {
    fail calls.invalid("That day is already a holiday.", field: "date")
  }

  // Only its own editor can take work off a closed day, and a holiday can't have any.
  if date < db.calendar.first_open(now) and db.has_plan_for(date) {
    fail calls.invalid(
      "Today's plan closed at {closing_hour}:00 with work on it. Today can be a holiday once those editors have set their own hours for it to 0.",
      field: "date",
    )
  }

  db.holidays.put(date, name)
  spec shut = db
  shortfall.replan_or_warn(edit db, now, accepted_warning)
  prove every id: Text {
    office.hours_lacking(shut, id) == office.hours_lacking(old db, id)
  } by {
    office.same_hours_in_all(office.unrecorded_shifts(shut), office.unrecorded_shifts(old db), id)
    office.same_hours_in_all(office.recorded_shifts(shut), office.recorded_shifts(old db), id)
  }
}

export mutation remove(user: User, edit db: State, now: Now, seen: Seen<Holiday>) {
  claim changes_only_holidays_and_plan(old db, db)

  access.permit(user, :run_office)
  date = seen.value.date
  name = db.holidays.get(date) else fail calls.not_found("That day isn't a holiday.")
  if date < db.calendar.today(now) {
    fail calls.invalid("A holiday that has passed can't be removed.")
  }

  seen.check_unchanged(Holiday { date, name })
  db.holidays.remove(date)
  shortfall.replan_or_warn(edit db, now, none)
}

// So no booking or record changes, and nor do the hours that anyone has entered.
spec fn changes_only_holidays_and_plan(before: State, after: State) -> Bool {
  identical(after, State {
    ..before,
    holidays: after.holidays,
    calendar: after.calendar,
    shifts: after.shifts,
  })
}
