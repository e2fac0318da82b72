// Ada has Rust, and 6 hours from Monday to Friday. Things happen at 09:00 unless a time is given.
import tasks
import server/scenarios
import server/scenarios { TestClient, kill, start }
import ./book { BookHours }
import ./bookings
import ./days
import ./helpers/actions {
  add_booking, add_holiday, booked, record, remove_holiday, set_hours, wait_until,
}
import ./helpers/answers { listed_holidays, schedule, short_by, standing, would_leave }
import ./helpers/cast { editor, invited, manager, signed_in }
import ./helpers/samples { march, request }
import ./main { play }
import ./outlook
import ./plans
import ./quotes

with scenarios

fn quote(client: TestClient, hours: BookHours, first: Int, last: Int) -> quotes.Quote {
  client.send(Server.quotes.quote(none, request("A", "Rust", hours, first, last)))
}

test "quotes, suggested deadlines and free hours leave out a holiday" {
  play(() => {
    (ada, admin) = (editor("ada", ["Rust"], 6), signed_in("admin"))
    expect add_holiday(admin, 3, "Founders' Day") == ""
    too_long = quote(admin, 30, 1, 5)
    expect too_long.tally.short == 6 and too_long.fitting_deadline == march(8)
    expect quote(admin, 24, 1, 5).tally.short == 0
    expect admin.send(Server.plans.team_week(none)).editors[0].free == 24
    expect admin.send(Server.outlook.from_week(none)).specialties[0].free[..2] == [24, 30]
    expect ada.send(Server.plans.my_week(none)).days.map(day => day.free) == [6, 6, 0, 6, 6, 0, 0]
  })
}

test "a holiday's work moves to other days, with no warning" {
  play(() => {
    (_, admin) = (editor("ada", ["Rust"], 6), signed_in("admin"))
    a = booked(admin, request("A", "Rust", 18, 1, 5))
    expect add_holiday(admin, 2) == ""
    expect schedule(admin, a) == ["ada 6 h on 1", "ada 6 h on 3", "ada 6 h on 4"]
  })
}

test "a holiday that leaves a book short has to be confirmed, and removing it makes that whole" {
  play(() => {
    (_, admin) = (editor("ada", ["Rust"], 6), signed_in("admin"))
    (a, b) =
      (booked(admin, request("A", "Rust", 12, 1, 2)), booked(admin, request("B", "Rust", 6, 1, 3)))
    told = add_holiday(admin, 2)
    expect told == would_leave("“A” 6 hours short")
    expect listed_holidays(admin).is_empty()
      and schedule(admin, a) == ["ada 6 h on 1", "ada 6 h on 2"]

    expect add_holiday(admin, 2, accepted: told) == ""
    expect standing(admin, a) == "Short: 0 worked, 6 planned, 6 short"
    expect schedule(admin, b) == ["ada 6 h on 3"]

    expect remove_holiday(admin, 2) == "" and listed_holidays(admin).is_empty()
    expect schedule(admin, a) == ["ada 6 h on 1", "ada 6 h on 2"]
  })
}

test "an admin is asked again if a holiday's cost changes while they read the warning" {
  play(() => {
    (_, admin) = (editor("ada", ["Rust"], 6), signed_in("admin"))
    _ = booked(admin, request("A", "Rust", 4, 2, 2))
    first = add_holiday(admin, 2)
    _ = booked(admin, request("B", "Rust", 1, 2, 2))
    expect add_holiday(admin, 2, accepted: first)
      == would_leave("“A” 4 hours short and “B” 1 hour short")
  })
}

test "an editor who joins later is off too, and a holiday can be a delivery day or a deadline" {
  play(() => {
    (_, admin) = (editor("ada", ["Rust"], 6), signed_in("admin"))
    expect add_holiday(admin, 3) == ""
    _ = editor("ben", ["Rust"], 4)
    rush = quote(admin, 1, 3, 3)
    expect rush.tally.short == 1 and rush.fitting_deadline == march(4)
    expect schedule(admin, booked(admin, request("A", "Rust", 10, 2, 3))).sorted()
      == ["ada 6 h on 2", "ben 4 h on 2"]
    expect schedule(admin, booked(admin, request("B", "Rust", 2, 3, 4))) == ["ada 2 h on 4"]
  })
}

test "snow shuts the office that morning, and an editor who worked anyway records that" {
  play(() => {
    (ada, admin) = (editor("ada", ["Rust"], 6), signed_in("admin"))
    a = booked(admin, request("A", "Rust", 6, 1, 2))
    expect add_holiday(admin, 1) == "" and schedule(admin, a) == ["ada 6 h on 2"]

    wait_until(2, 9h)
    expect record(ada, 1, [(a, 2)]) == ""
    expect standing(admin, a) == "In progress: 2 worked, 4 planned, 0 short"
    expect schedule(admin, a) == ["ada 2 h on 1", "ada 4 h on 2"]
    expect remove_holiday(admin, 1) == "A holiday that has passed can't be removed."

    kill()
    start([])
    expect listed_holidays(admin) == ["2027-03-01 Snow"]
  })
}

test "a holiday is from today to 730 days ahead, one to a date, with a name of 1 to 60 characters" {
  play(() => {
    admin = signed_in("admin")
    expect add_holiday(admin, 731) == ""
    expect add_holiday(admin, 731, "Another") == "That day is already a holiday."
    expect add_holiday(admin, 0) == "That day has already passed."
    expect add_holiday(admin, 732) == "We only plan 730 days ahead."
    for name in ["", "  ", "é".repeat(61), "é".repeat(60)] {
      reply = admin.post("/_calls/holidays/add", `{"date": "2027-03-02", "name": "` + name + `"}`)
      expect reply.status() == if name.char_count() == 60 { 200 } else { 400 }
    }

    expect listed_holidays(admin) == ["2027-03-02 {"é".repeat(60)}", "2029-02-28 Snow"]
  })
}

test "nobody but an admin can list, add or remove a holiday" {
  play(() => {
    (admin, (other, _)) = (signed_in("admin"), invited("max", each(:newcomer, :editor, :manager)))
    expect add_holiday(admin, 3) == ""
    expect add_holiday(other, 4) == "Only an admin can do that."
    expect remove_holiday(other, 3) == "Only an admin can do that."
    expect other.send(Server.holidays.list()) fails e and e.kind is :forbidden
    expect listed_holidays(admin) == ["2027-03-03 Snow"]
  })
}

test "an outdated list doesn't remove a holiday that has taken another's place" {
  play(() => {
    admin = signed_in("admin")
    expect remove_holiday(admin, 3) == "That day isn't a holiday."
    expect add_holiday(admin, 3, "Founders' Day") == ""
    expect remove_holiday(admin, 3).contains("changed")
    expect listed_holidays(admin) == ["2027-03-03 Founders' Day"]
  })
}

test "the hours that an editor sets for a holiday only count once it's removed" {
  play(() => {
    (ada, admin) = (editor("ada", ["Rust"], 6), signed_in("admin"))
    expect add_holiday(admin, 3) == ""
    expect ada.send(Server.days.my_month(none)).days[2].entry.hours == 6
    expect set_hours(ada, 3, 4) == "" and quote(admin, 9, 3, 3).tally.short == 9
    expect remove_holiday(admin, 3) == "" and quote(admin, 9, 3, 3).tally.short == 5
  })
}

test "a closed day can't be a holiday until its editors have taken their work off it" {
  play(() => {
    (ada, admin) = (editor("ada", ["Rust"], 6), signed_in("admin"))
    a = booked(admin, request("A", "Rust", 6, 1, 2))
    wait_until(1, 10h)
    expect add_holiday(admin, 1).starts_with("Today's plan closed at 10:00 with work on it.")
    expect listed_holidays(admin).is_empty() and schedule(admin, a) == ["ada 6 h on 1"]
    expect set_hours(ada, 1, 0) == "" and add_holiday(admin, 1) == ""
  })
}

test "a canceled book's work keeps a closed day from being a holiday, but not the next" {
  play(() => {
    (_, admin, was) =
      (editor("ada", ["Rust"], 6), signed_in("admin"), request("A", "Rust", 6, 1, 2))
    a = booked(admin, was)
    wait_until(1, 11h)
    admin.send(Server.bookings.cancel(a, Seen.of(was)))
    expect add_holiday(admin, 1).starts_with("Today's plan closed at 10:00 with work on it.")
    expect add_holiday(admin, 2) == "" and listed_holidays(admin) == ["2027-03-02 Snow"]
  })
}

test "tomorrow's holiday moves no work into a closed day" {
  play(() => {
    (_, admin) = (editor("ada", ["Rust"], 6), signed_in("admin"))
    (_, _) =
      (booked(admin, request("A", "Rust", 6, 1, 1)), booked(admin, request("B", "Rust", 4, 1, 2)))
    _ = editor("ben", ["Rust"], 6)
    is_closed = each(false, true)
    wait_until(1, if is_closed { 10h } else { 9h + 59m })
    expect add_holiday(admin, 2) == if is_closed { would_leave("“B” 4 hours short") } else { "" }
  })
}

test "removing today's holiday gives its hours back until 10:00, and not after" {
  play(() => {
    (_, admin, is_closed) = (editor("ada", ["Rust"], 6), signed_in("admin"), each(false, true))
    a = booked(admin, request("A", "Rust", 6, 1, 1))
    expect add_holiday(admin, 1, accepted: would_leave("“A” 6 hours short")) == ""
    wait_until(1, if is_closed { 10h } else { 9h + 59m })
    expect remove_holiday(admin, 1) == ""
    expect schedule(admin, a).size == if is_closed { 0 } else { 1 }
  })
}

test "if two admins add a holiday as a manager books its day, just one of them gets the day" {
  play(() => {
    (_, mia) = (editor("ada", ["Rust"], 6), manager("mia"))
    admins = [signed_in("admin"), invited("ann", :admin).0]
    statuses = simulate(only: [], () => {
      tasks.map_index(3, i => {
        if i < 2 {
          return admins[i].post_call(Server.holidays.add(march(2), "Snow")).status()
        }

        mia.post_call(Server.bookings.add(request("A", "Rust", 4, 2, 2))).status()
      })
    })

    expect statuses.sorted() == [200, 400, 400]
    expect listed_holidays(admins[0]).is_empty() == (statuses[2] == 200)
    expect add_booking(mia, request("B", "Rust", 6, 2, 2))
      == short_by(if statuses[2] == 200 { "4 hours" } else { "6 hours" })
  })
}
