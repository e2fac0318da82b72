// What the server says in a scene, in a form that's easy to compare.
import server/scenarios { TestClient }
import ../catalog
import ../holidays
import ../progress { Tally }
import ../records { Timesheet }
import ./samples { march }

pub fn schedule(client: TestClient, id: Str) -> List<Text> {
  client.send(Server.catalog.details(id)).schedule
    .map(row => "{row.editor} {row.hours} h on {row.day.day}")
}

pub fn standing(client: TestClient, id: Str) -> Text {
  shown = client.send(Server.catalog.details(id)).book
  Tally { worked, planned, short, .. } = shown.tally
  "{shown.status.label}: {worked} worked, {planned} planned, {short} short"
}

// A day that can't be recorded has an empty sheet.
pub fn sheet_on(client: TestClient, day: Int) -> Timesheet {
  recent = client.send(Server.records.my_days())
  recent.first_where(it => it.date == march(day))?.sheet else Timesheet { lines: [] }
}

pub fn listed_holidays(admin: TestClient) -> List<Text> {
  admin.send(Server.holidays.list()).map(it => "{it.date} {it.name}")
}

// ## The words of a refusal

pub fn short_by(amount: Str) -> Text {
  "This won't fit. A freelancer would have to supply {amount}."
}

pub fn would_leave(losses: Str) -> Text {
  "This would leave {losses}, even after moving other work."
}
