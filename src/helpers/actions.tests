// What people do in a scene, by the calls that the page would make. A day is its number in March.
import calls { Edit, Seen }
import server/scenarios { TestClient, wait }
import ../book { Request }
import ../bookings
import ../days { DayEntry }
import ../holidays { Holiday }
import ../profile { DayHours }
import ../records { Line, Timesheet }
import ../state { HolidayName }
import ./answers { sheet_on }
import ./samples { march }

// `time` is since midnight on that day in March, in UTC.
pub fn wait_until(day: Int, time: Duration) { wait(march(day).start_of_day() + time - Clock.now()) }

// ## Managers

// Books the request, and returns why it was refused, or "" if it wasn't.
pub fn refusal(client: TestClient, wanted: Request) -> Text {
  _ = client.send(Server.bookings.add(wanted)) catch e { return e.message }
  ""
}

pub fn change_refusal(client: TestClient, id: Str, was: Request, wanted: Request) -> Text {
  _ = client.send(Server.bookings.change(id, Edit.of(was, wanted))) catch e { return e.message }
  ""
}

// ## Editors

// Returns the warning, or "" if the hours were saved.
pub fn set_hours(client: TestClient, day: Int, hours: DayHours, accepted: Text? = none) -> Text {
  was = client.send(Server.days.my_month(none)).days[day - 1].entry
  change = Edit.of(was, DayEntry { hours })
  _ = client.send(Server.days.set(march(day), change, none, accepted)) catch e { return e.message }
  ""
}

// Has an editor take a day in March off, whatever that costs.
pub fn take_day_off(client: TestClient, day: Int) {
  change =
    Edit.of(client.send(Server.days.my_month(none)).days[day - 1].entry, DayEntry { hours: 0 })
  _ = client.send(Server.days.set(march(day), change)) catch warning {
    client.send(Server.days.set(march(day), change, none, warning.message))
  }
}

// `hours` has each book's id and hours. Returns the refusal or the warning, or "" if it was saved.
pub fn record(
  client: TestClient,
  day: Int,
  hours: [(Str, DayHours)],
  accepted: Text? = none,
) -> Text {
  record_from(client, day, sheet_on(client, day), hours, accepted)
}

pub fn record_from(
  client: TestClient,
  day: Int,
  was: Timesheet,
  hours: [(Str, DayHours)],
  accepted: Text? = none,
) -> Text {
  typed = Timesheet { ..was, lines: hours.map(it => Line { book_id: it.0, hours: it.1 }) }
  _ = client.send(Server.records.save(march(day), Edit.of(was, typed), accepted)) catch e {
    return e.message
  }

  ""
}

// ## Admins

// Returns the refusal or the warning, or "" if it was added.
pub fn add_holiday(
  client: TestClient,
  day: Int,
  name: HolidayName = "Snow",
  accepted: Text? = none,
) -> Text {
  client.send(Server.holidays.add(march(day), name, accepted)) catch e { return e.message }
  ""
}

pub fn remove_holiday(client: TestClient, day: Int) -> Text {
  client.send(removal(day)) catch e { return e.message }
  ""
}

pub fn removal(day: Int) -> calls.ExportCall<()> {
  Server.holidays.remove(Seen.of(Holiday { date: march(day), name: "Snow" }))
}

pub fn zone_change(was: Text?, wanted: Text?) -> Edit<Text?> { Edit.of(was, wanted) }
