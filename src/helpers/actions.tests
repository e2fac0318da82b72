// What people do in a scene, by the calls that the page would make. A day is its number in March.
//
// A helper that may be refused returns the refusal or the warning, or "" if the change was saved.
// To confirm a warning, call it again with that as `accepted`.
import calls { Edit, ExportCall, Seen }
import server/scenarios { TestClient, wait }
import ../availability
import ../book { Request }
import ../bookings
import ../days { DayEntry }
import ../holidays { Holiday }
import ../profile { DayHours, Profile }
import ../records { Line, Timesheet }
import ../state { HolidayName }
import ./answers { sheet_on }
import ./samples { march }

// `time` is since midnight, in UTC.
pub fn wait_until(day: Int, time: Duration) { wait(march(day).start_of_day() + time - Clock.now()) }

fn refusal_of<T: Owned>(client: TestClient, call: ExportCall<T>) -> Text {
  _ = client.send(call) catch e { return e.message }
  ""
}

// ## Managers

// For a book that has to be accepted. Returns its id.
pub fn booked(client: TestClient, wanted: Request) -> Text {
  client.send(Server.bookings.add(wanted))
}

pub fn add_booking(client: TestClient, wanted: Request) -> Text {
  refusal_of(client, Server.bookings.add(wanted))
}

pub fn change_booking(client: TestClient, id: Str, was: Request, wanted: Request) -> Text {
  refusal_of(client, Server.bookings.change(id, Edit.of(was, wanted)))
}

// ## Editors

pub fn set_profile(client: TestClient, wanted: Profile, accepted: Text? = none) -> Text {
  change = Edit.of(client.send(Server.availability.my_profile()), wanted)
  refusal_of(client, Server.availability.save_profile(change, accepted))
}

pub fn set_hours(client: TestClient, day: Int, hours: DayHours, accepted: Text? = none) -> Text {
  was = client.send(Server.days.my_month(none)).days[day - 1].entry
  refusal_of(client, Server.days.set(march(day), Edit.of(was, DayEntry { hours }), none, accepted))
}

// This confirms any warning.
pub fn take_day_off(client: TestClient, day: Int) {
  warning = set_hours(client, day, 0)
  expect warning == "" or set_hours(client, day, 0, warning) == ""
}

// `hours` has each book's id and hours.
pub fn record(
  client: TestClient,
  day: Int,
  hours: [(Str, DayHours)],
  accepted: Text? = none,
) -> Text {
  record_from(client, day, sheet_on(client, day), hours, accepted)
}

// Like `record`, from a form that began with `was`.
pub fn record_from(
  client: TestClient,
  day: Int,
  was: Timesheet,
  hours: [(Str, DayHours)],
  accepted: Text? = none,
) -> Text {
  typed = Timesheet { ..was, lines: hours.map(it => Line { book_id: it.0, hours: it.1 }) }
  refusal_of(client, Server.records.save(march(day), Edit.of(was, typed), accepted))
}

// ## Admins

pub fn add_holiday(
  client: TestClient,
  day: Int,
  name: HolidayName = "Snow",
  accepted: Text? = none,
) -> Text {
  refusal_of(client, Server.holidays.add(march(day), name, accepted))
}

// For one that's called "Snow".
pub fn remove_holiday(client: TestClient, day: Int) -> Text {
  refusal_of(client, Server.holidays.remove(Seen.of(Holiday { date: march(day), name: "Snow" })))
}

pub fn zone_change(was: Text?, wanted: Text?) -> Edit<Text?> { Edit.of(was, wanted) }
